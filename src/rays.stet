// Tries a row of rays against a slab at once.
//
// Places and their differences are whole numbers, so they're exact anywhere on the map. Only
// products are taken in F32s, and rounded.
part proofs/rays

import ./geometry { Box, Coordinates, NarrowCoordinate, Point }
import ./rows { Floats, Lane, Mask, has_lane, lanes, lanes_where }
import ./shadow
import ./walls { Slab, is_slab, is_slab_over }

pub data Lamp { x: NarrowCoordinate, y: NarrowCoordinate, level: F32 }
pub data LampRow { x: Coordinates, y: Coordinates, level: Floats }

// `frame` is a box around them all.
pub data Viewers { x: Coordinates, y: Coordinates, frame: Box }

pub inline fn Lamp.at(self) -> Point { Point { x: @x, y: @y } }

pub inline fn LampRow.lamp(self, lane: Lane) -> Lamp {
  Lamp { x: @x[lane], y: @y[lane], level: @level[lane] }
}

pub inline fn Viewers.new(x: Coordinates, y: Coordinates) -> Viewers {
  claim result.x == x and result.y == y and result.is_framed()

  var left = x[0], right = x[0], top = y[0], bottom = y[0]
  for k in 0..lanes { left = min(left, x[k]) }
  for k in 0..lanes { right = max(right, x[k]) }
  for k in 0..lanes { top = min(top, y[k]) }
  for k in 0..lanes { bottom = max(bottom, y[k]) }
  Viewers { x, y, frame: Box { left, top, right, bottom } }
}

pub inline fn Viewers.at(self, lane: Lane) -> Point { Point { x: @x[lane], y: @y[lane] } }

pub spec fn Viewers.is_framed(self) -> Bool {
  every k in 0..lanes { @frame.has(@at(k)) }
}

// Whether the ray between two places touches a slab. The sides of the last test are in half units.
pub spec fn stops(slab: Box, lamp: Point, at: Point) -> Bool {
  (x, y) = (at.x - lamp.x, at.y - lamp.y)
  (to_x, to_y) = (slab.left + slab.right - 2 * lamp.x, slab.top + slab.bottom - 2 * lamp.y)
  (width, height) = (slab.right - slab.left + 1, slab.bottom - slab.top + 1)
  is_slab(slab)
    and min(at.x, lamp.x) <= slab.right
    and slab.left <= max(at.x, lamp.x)
    and min(at.y, lamp.y) <= slab.bottom
    and slab.top <= max(at.y, lamp.y)
    and (to_x * y - to_y * x).abs() <= width * y.abs() + height * x.abs()
}

// The extra unit is for an eye's own rounding.
pub spec fn is_in_reach(reach: Int, lamp: Point, at: Point) -> Bool {
  is_short(reach, at.x - lamp.x, at.y - lamp.y)
}

pub spec fn is_short(reach: Int, across: Int, down: Int) -> Bool {
  across.abs() <= reach
    and down.abs() <= reach
    and across * across + down * down < (reach + 1) * (reach + 1)
}

// Rounding moves a slab's edge by less than this many units.
const doubt = 2

// No light reaches this far, which is what keeps the rounding so small.
pub type Reach = Int where 0 <= it <= max_reach
pub const max_reach = 1 << 20

// Returns the places that are less than `distance` from a box, and perhaps some at just over it.
pub inline fn lanes_within(distance: Reach, box: Box, xs: Coordinates, ys: Coordinates) -> Mask {
  claim every k in 0..lanes {
    if is_short(distance, gap(xs[k], box.left, box.right), gap(ys[k], box.top, box.bottom)) {
      has_lane(result, k)
    }
  }

  lanes_where(k => {
    is_within(distance, gap(xs[k], box.left, box.right), gap(ys[k], box.top, box.bottom))
  })
}

pub inline fn is_within(distance: Reach, across: i32, down: i32) -> Bool {
  claim if is_short(distance, across, down) { result }

  (x, y, limit) = (F32(across), F32(down), F32(distance + doubt))
  x.mul_add(x, y * y) < limit * limit
}

inline fn gap(at: NarrowCoordinate, low: NarrowCoordinate, high: NarrowCoordinate) -> i32 {
  at - min(max(at, low), high)
}

// The rays from a lamp to the viewers. `depth` is the furthest that each has cut into a slab, in
// half units at right angles to itself, times its length. It's negative if it has missed them all.
pub type Rays {
  pub readonly lamp: Lamp,
  pub readonly viewers: ProofOnly<Viewers>,
  left: Coordinates,
  top: Coordinates,
  right: Coordinates,
  bottom: Coordinates,
  x: Floats,
  y: Floats,
  depth: Floats,
}
  claim every k in 0..lanes {
    @left[k] == min(@viewers.x[k], @lamp.x)
      and @right[k] == max(@viewers.x[k], @lamp.x)
      and @top[k] == min(@viewers.y[k], @lamp.y)
      and @bottom[k] == max(@viewers.y[k], @lamp.y)
      and identical(@x[k], F32(@viewers.x[k] - @lamp.x))
      and identical(@y[k], F32(@viewers.y[k] - @lamp.y))
  }

pub inline fn Rays.seems_clear(self, lane: Lane) -> Bool {
  @depth[lane] < -margin(@x[lane], @y[lane])
}

inline fn margin(x: F32, y: F32) -> F32 { F32(2 * doubt) * (x.abs() + y.abs()) }

pub inline fn Rays.new(lamp: Lamp, viewers: Viewers) -> Rays {
  claim result.lamp.at() == lamp.at() and result.viewers == viewers

  var left = viewers.x, right = viewers.x, top = viewers.y, bottom = viewers.y
  var x: Floats = [0.0; lanes], y: Floats = [0.0; lanes]
  for k in 0..lanes {
    (left[k], right[k]) = (min(viewers.x[k], lamp.x), max(viewers.x[k], lamp.x))
    (top[k], bottom[k]) = (min(viewers.y[k], lamp.y), max(viewers.y[k], lamp.y))
    (x[k], y[k]) = (F32(viewers.x[k] - lamp.x), F32(viewers.y[k] - lamp.y))
  }

  Rays {
    lamp,
    viewers: proof_only(viewers),
    left,
    top,
    right,
    bottom,
    x,
    y,
    depth: [-F32.max_value(); lanes],
  }
}

// Whether none of the rays that a slab stops seems clear.
pub spec fn Rays.has_tried(self, slab: Box) -> Bool {
  every k in 0..lanes {
    if is_in_reach(max_reach, @lamp.at(), @viewers.at(k))
        and stops(slab, @lamp.at(), @viewers.at(k)) {
      not @seems_clear(k)
    }
  }
}

// A ray touches a slab if they overlap across the map, down the map, and at right angles to the
// ray.
pub inline fn Rays.try_slab(edit self, slab: Slab) {
  claim @has_tried(slab.box)
  claim every other: Box {
    if (old self).has_tried(other) { @has_tried(other) }
  }

  prove every k in 0..lanes {
    if is_in_reach(max_reach, @lamp.at(), @viewers.at(k))
        and stops(slab.box, @lamp.at(), @viewers.at(k)) {
      depth_in(slab, @lamp, @x[k], @y[k]) >= -margin(@x[k], @y[k])
    }
  } by {
    touching_is_deep(slab, @lamp, @viewers.at(k))
  }

  for k in 0..lanes {
    overlaps = (@left[k] <= slab.box.right)
      & (slab.box.left <= @right[k])
      & (@top[k] <= slab.box.bottom)
      & (slab.box.top <= @bottom[k])
    depth = depth_in(slab, @lamp, @x[k], @y[k])
    @depth[k] = if overlaps & (depth > @depth[k]) { depth } else { @depth[k] }
  }
}

inline fn depth_in(slab: Slab, lamp: Lamp, x: F32, y: F32) -> F32 {
  (to_x, to_y) = (F32(slab.x - 2 * lamp.x), F32(slab.y - 2 * lamp.y))
  slab.width.mul_add(y.abs(), slab.height * x.abs()) - to_x.mul_add(y, to_y * -x).abs()
}

// Returns the rays that are surely clear, and those that are too near a corner to tell.
pub inline fn Rays.verdict(self) -> (Mask, Mask) {
  claim every k in 0..lanes { has_lane(result.0, k) == @seems_clear(k) }

  (lanes_where(k => @seems_clear(k)), lanes_where(k => @depth[k].abs() <= margin(@x[k], @y[k])))
}

// Returns, for each lamp, a bit for each of the first 32 slabs that may shade the frame from it.
pub inline fn suspects_among(
  slabs: [Slab],
  lamps: LampRow,
  frame: Box,
  reach: Reach,
) -> [u32; lanes] {
  claim every index in 0..min(slabs.size, 32), k in 0..lanes {
    if shades(slabs[index].box, lamps.lamp(k).at(), frame, reach) { has_bit(result[k], index) }
  }

  var bits = [u32(0); lanes]
  for index, slab in slabs.first_items(32) {
    suspected = may_shade(slab.box, lamps, frame, reach)
    bit = u32(1) << index
    for k in 0..lanes {
      bits[k] = if has_lane(suspected, k) { bits[k] | bit } else { bits[k] }
    }
  }

  bits
}

// Whether a slab stops a ray from a lamp to some place in a frame that's within its reach.
pub spec fn shades(slab: Box, lamp: Point, frame: Box, reach: Int) -> Bool {
  any at: Point {
    frame.has(at) and is_in_reach(reach, lamp, at) and stops(slab, lamp, at)
  }
}

// Returns the lamps for which a slab may be within reach, and in the fan of rays to a frame.
pub inline fn may_shade(slab: Box, lamps: LampRow, frame: Box, reach: Reach) -> Mask {
  claim every k in 0..lanes {
    if shades(slab, lamps.lamp(k).at(), frame, reach) { has_lane(result, k) }
  } by {
    shade_is_in_fan(slab, lamps.lamp(k), frame, reach)
  }

  lanes_where(k => is_in_fan(slab, lamps.x[k], lamps.y[k], frame, reach))
}

// The lamp's view is mirrored, so that the frame's middle is to its right and below it.
inline fn is_in_fan(
  slab: Box,
  x: NarrowCoordinate,
  y: NarrowCoordinate,
  frame: Box,
  reach: Reach,
) -> Bool {
  (flips_x, flips_y) = (frame.left + frame.right < 2 * x, frame.top + frame.bottom < 2 * y)
  (near_x, far_x) = span_from(x, frame.left, frame.right, 0, flips_x)
  (near_y, far_y) = span_from(y, frame.top, frame.bottom, 0, flips_y)
  (left, right) = span_from(x, slab.left, slab.right, doubt, flips_x)
  (top, bottom) = span_from(y, slab.top, slab.bottom, doubt, flips_y)
  (left <= far_x)
    & (top <= far_y)
    & (right >= min(near_x, 0))
    & (bottom >= min(near_y, 0))
    & is_inside_edge(left, bottom, far_x, near_y)
    & is_inside_edge(top, right, far_y, near_x)
    & is_within(reach, nearest(left, right), nearest(top, bottom))
}

inline fn nearest(low: i32, high: i32) -> i32 { min(max(low, 0), high) }

// Whether a slab's corner is on the inner side of the ray to a frame's corner, if that's an edge of
// the fan.
inline fn is_inside_edge(left: i32, bottom: i32, far_x: i32, near_y: i32) -> Bool {
  (near_y <= 0) | (F32(left) * F32(near_y) <= F32(bottom) * F32(far_x))
}

// Returns the ways from a place to both ends of a span that's been grown, the lower first.
inline fn span_from(
  at: NarrowCoordinate,
  low: NarrowCoordinate,
  high: NarrowCoordinate,
  grown: i32,
  flips: Bool,
) -> (i32, i32) {
  (to_low, to_high) = (low - (at + grown), high - (at - grown))
  (if flips { -to_high } else { to_low }, if flips { -to_low } else { to_high })
}
