// Tries a row of rays against a slab at once.
//
// Places and their differences are whole numbers, so they're exact anywhere on the map. Only
// products are taken in F32s, and rounded.
import ./geometry { Box, Coordinates, NarrowCoordinate, Point }
import ./rows { Floats, Lane, Mask, has_lane, lanes, lanes_where }

pub data Lamp { x: NarrowCoordinate, y: NarrowCoordinate, level: F32 }
pub data LampRow { x: Coordinates, y: Coordinates, level: Floats }

// `frame` is a box around them all.
pub data Viewers { x: Coordinates, y: Coordinates, frame: Box }

pub inline fn Lamp.at(self) -> Point { Point { x: @x, y: @y } }

pub inline fn LampRow.lamp(self, lane: Lane) -> Lamp {
  Lamp { x: @x[lane], y: @y[lane], level: @level[lane] }
}

pub inline fn Viewers.new(x: Coordinates, y: Coordinates) -> Viewers {
  var left = x[0], right = x[0], top = y[0], bottom = y[0]
  for k in 0..lanes { left = min(left, x[k]) }
  for k in 0..lanes { right = max(right, x[k]) }
  for k in 0..lanes { top = min(top, y[k]) }
  for k in 0..lanes { bottom = max(bottom, y[k]) }
  Viewers { x, y, frame: Box { left, top, right, bottom } }
}

pub inline fn Viewers.at(self, lane: Lane) -> Point { Point { x: @x[lane], y: @y[lane] } }

// Rounding moves a slab's edge by less than this many units.
const doubt = 2

// No light reaches this far, which is what keeps the rounding so small.
pub type Reach = Int where 0 <= it < 1 << 20

// Returns the places that are less than `distance` from a box, and perhaps some at just over it.
pub inline fn lanes_within(distance: Reach, box: Box, xs: Coordinates, ys: Coordinates) -> Mask {
  lanes_where(k => {
    is_within(distance, gap(xs[k], box.left, box.right), gap(ys[k], box.top, box.bottom))
  })
}

pub inline fn is_within(distance: Reach, across: i32, down: i32) -> Bool {
  (x, y, limit) = (F32(across), F32(down), F32(distance + doubt))
  x.mul_add(x, y * y) < limit * limit
}

inline fn gap(at: NarrowCoordinate, low: NarrowCoordinate, high: NarrowCoordinate) -> i32 {
  at - min(max(at, low), high)
}

// The rays from a lamp to the viewers. `depth` is the furthest that each has cut into a slab, in
// half units at right angles to itself, times its length. It's negative if it has missed them all.
pub type Rays {
  lamp: Lamp,
  left: Coordinates,
  top: Coordinates,
  right: Coordinates,
  bottom: Coordinates,
  x: Floats,
  y: Floats,
  depth: Floats,
}

pub inline fn Rays.new(lamp: Lamp, viewers: Viewers) -> Rays {
  var left = viewers.x, right = viewers.x, top = viewers.y, bottom = viewers.y
  var x: Floats = [0.0; lanes], y: Floats = [0.0; lanes]
  for k in 0..lanes {
    (left[k], right[k]) = (min(viewers.x[k], lamp.x), max(viewers.x[k], lamp.x))
    (top[k], bottom[k]) = (min(viewers.y[k], lamp.y), max(viewers.y[k], lamp.y))
    (x[k], y[k]) = (F32(viewers.x[k] - lamp.x), F32(viewers.y[k] - lamp.y))
  }

  Rays { lamp, left, top, right, bottom, x, y, depth: [-F32.max_value(); lanes] }
}

// A ray touches a slab if they overlap across the map, down the map, and at right angles to the
// ray.
pub inline fn Rays.try_slab(edit self, slab: Box) {
  for k in 0..lanes {
    overlaps = (@left[k] <= slab.right)
      & (slab.left <= @right[k])
      & (@top[k] <= slab.bottom)
      & (slab.top <= @bottom[k])
    depth = depth_in(slab, @lamp, @x[k], @y[k])
    @depth[k] = if overlaps & (depth > @depth[k]) { depth } else { @depth[k] }
  }
}

inline fn depth_in(slab: Box, lamp: Lamp, x: F32, y: F32) -> F32 {
  (left, right) = (F32(slab.left - lamp.x), F32(slab.right - lamp.x))
  (top, bottom) = (F32(slab.top - lamp.y), F32(slab.bottom - lamp.y))

  // In half units, these are the way to the slab's middle, and from there to its corner.
  (to_x, to_y) = (left + right, top + bottom)
  (width, height) = (right - left + 1.0, bottom - top + 1.0)
  width.mul_add(y.abs(), height * x.abs()) - to_x.mul_add(y, to_y * -x).abs()
}

// Returns the rays that are surely clear, and those that are too near a corner to tell.
pub inline fn Rays.verdict(self) -> (Mask, Mask) {
  var margin: Floats = [0.0; lanes]
  for k in 0..lanes { margin[k] = F32(2 * doubt) * (@x[k].abs() + @y[k].abs()) }
  (lanes_where(k => @depth[k] < -margin[k]), lanes_where(k => @depth[k].abs() <= margin[k]))
}

// Returns, for each lamp, a bit for each of the first 32 slabs that may shade the frame from it.
pub inline fn suspects_among(
  slabs: [Box],
  lamps: LampRow,
  frame: Box,
  reach: Reach,
) -> [u32; lanes] {
  var bits = [u32(0); lanes], bit: u32 = 1
  for slab in slabs {
    suspected = may_shade(slab, lamps, frame) & lanes_within(reach, slab, lamps.x, lamps.y)
    for k in 0..lanes {
      bits[k] = if has_lane(suspected, k) { bits[k] | bit } else { bits[k] }
    }

    if bit == 1 << 31 { break }
    bit <<= 1
  }

  bits
}

// Returns the lamps for which a slab may lie in the fan of rays to a frame. Each lamp's view is
// mirrored, so that the frame's middle is to its right and below it.
pub inline fn may_shade(slab: Box, lamps: LampRow, frame: Box) -> Mask {
  lanes_where(k => {
    (x, y) = (lamps.x[k], lamps.y[k])
    (flips_x, flips_y) = (frame.left + frame.right < 2 * x, frame.top + frame.bottom < 2 * y)
    (near_x, far_x) = span_from(x, frame.left, frame.right, flips_x)
    (near_y, far_y) = span_from(y, frame.top, frame.bottom, flips_y)
    (left, right) = span_from(x, slab.left - doubt, slab.right + doubt, flips_x)
    (top, bottom) = span_from(y, slab.top - doubt, slab.bottom + doubt, flips_y)
    (left <= far_x)
      & (top <= far_y)
      & (right >= min(near_x, 0))
      & (bottom >= min(near_y, 0))
      & ((near_y <= 0) | (F32(left) * F32(near_y) <= F32(bottom) * F32(far_x)))
      & ((near_x <= 0) | (F32(top) * F32(near_x) <= F32(right) * F32(far_y)))
  })
}

// Returns the ways from a place to both ends of a span, the lower first.
inline fn span_from(at: NarrowCoordinate, low: i32, high: i32, flips: Bool) -> (i32, i32) {
  (if flips { at - high } else { low - at }, if flips { at - low } else { high - at })
}
