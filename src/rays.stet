// Tries a row of rays against a slab at once.
//
// Places here are F32s, measured from a scene's origin. They're all within 2^21 units of it, so
// they're held exactly, and only their products are rounded.
import ./rows { Floats, Lane, Mask, has_lane, lanes, lanes_where }

// A rectangle, by its middle and the distances from there to its edges.
pub data Box { x: F32, y: F32, half_width: F32, half_height: F32 }

pub data Lamp { x: F32, y: F32, level: F32 }
pub data LampRow { x: Floats, y: Floats, level: Floats }

// `frame` is a box around them all.
pub data Viewers { x: Floats, y: Floats, frame: Box }

pub inline fn LampRow.lamp(self, lane: Lane) -> Lamp {
  Lamp { x: @x[lane], y: @y[lane], level: @level[lane] }
}

// Rounding moves a slab's edge by less than this many units.
const doubt: F32 = 2.0

// Returns the places that are less than `distance` from the box, and perhaps some at just over it.
pub inline fn Box.lanes_within(self, distance: Int, xs: Floats, ys: Floats) -> Mask {
  limit = F32(distance) + doubt
  lanes_where(k => {
    (across, down) = ((xs[k] - @x).abs() - @half_width, (ys[k] - @y).abs() - @half_height)
    (x, y) = (if across > 0.0 { across } else { 0.0 }, if down > 0.0 { down } else { 0.0 })
    x.mul_add(x, y * y) < limit * limit
  })
}

// The rays from a lamp to the viewers. `depth` is the furthest that each has cut into a slab, at
// right angles to itself and times its length. It's negative for a ray that has missed them all.
pub type Rays { lamp: Lamp, x: Floats, y: Floats, depth: Floats }

pub inline fn Rays.new(lamp: Lamp, viewers: Viewers) -> Rays {
  var x: Floats = [0.0; lanes], y: Floats = [0.0; lanes]
  for k in 0..lanes {
    (x[k], y[k]) = (viewers.x[k] - lamp.x, viewers.y[k] - lamp.y)
  }

  Rays { lamp, x, y, depth: [-F32.max_value(); lanes] }
}

// A ray touches a slab if they overlap across the map, down the map, and at right angles to the
// ray.
pub inline fn Rays.try_slab(edit self, slab: Box) {
  for k in 0..lanes {
    (x, y) = (@x[k], @y[k])
    (slab_x, slab_y) = (slab.x - @lamp.x, slab.y - @lamp.y)
    overlaps = ((slab_x - 0.5 * x).abs() <= 0.5 * x.abs() + slab.half_width)
      & ((slab_y - 0.5 * y).abs() <= 0.5 * y.abs() + slab.half_height)
    depth = slab.half_width.mul_add(y.abs(), slab.half_height * x.abs())
      - slab_x.mul_add(y, slab_y * -x).abs()
    @depth[k] = if overlaps & (depth > @depth[k]) { depth } else { @depth[k] }
  }
}

// Returns the rays that are surely clear, and those that are too near a corner to tell.
pub inline fn Rays.verdict(self) -> (Mask, Mask) {
  var margin: Floats = [0.0; lanes]
  for k in 0..lanes { margin[k] = doubt * (@x[k].abs() + @y[k].abs()) }
  (lanes_where(k => @depth[k] < -margin[k]), lanes_where(k => @depth[k].abs() <= margin[k]))
}

// Returns, for each lamp, a bit for each of the first 32 slabs that may shade the frame from it.
pub inline fn suspects_among(slabs: [Box], lamps: LampRow, frame: Box, reach: Int) -> [u32; lanes] {
  var bits = [u32(0); lanes], bit: u32 = 1
  for slab in slabs {
    suspected = may_shade(slab, lamps, frame) & slab.lanes_within(reach, lamps.x, lamps.y)
    for k in 0..lanes {
      bits[k] = if has_lane(suspected, k) { bits[k] | bit } else { bits[k] }
    }

    if bit == 1 << 31 { break }
    bit <<= 1
  }

  bits
}

// Returns the lamps for which a slab may lie in the fan of rays to a frame. Each lamp's view is
// mirrored, so that the frame's middle is to its right and below it.
pub inline fn may_shade(slab: Box, lamps: LampRow, frame: Box) -> Mask {
  (half_width, half_height) = (slab.half_width + doubt, slab.half_height + doubt)
  lanes_where(k => {
    (to_x, to_y) = (frame.x - lamps.x[k], frame.y - lamps.y[k])
    x = if to_x < 0.0 { lamps.x[k] - slab.x } else { slab.x - lamps.x[k] }
    y = if to_y < 0.0 { lamps.y[k] - slab.y } else { slab.y - lamps.y[k] }
    (near_x, far_x) = (to_x.abs() - frame.half_width, to_x.abs() + frame.half_width)
    (near_y, far_y) = (to_y.abs() - frame.half_height, to_y.abs() + frame.half_height)
    (left, right, top, bottom) = (x - half_width, x + half_width, y - half_height, y + half_height)
    (left <= far_x)
      & (top <= far_y)
      & ((right >= 0.0) | (right >= near_x))
      & ((bottom >= 0.0) | (bottom >= near_y))
      & ((near_y <= 0.0) | (left * near_y <= bottom * far_x))
      & ((near_x <= 0.0) | (top * near_x <= right * far_y))
  })
}
