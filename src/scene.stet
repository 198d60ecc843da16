// The lamps and walls around one part of the map, and which of a row of viewers each lamp reaches.
//
// Places here are F32s, measured from the scene's origin. They're all within 2^21 units of it, so
// they're held exactly, and only their products are rounded. A ray that passes so near a corner
// that the rounding could matter is left to `shadow.is_clear`, so every answer is the walk's.
import ./arena { Arena }
import ./geometry { Area, Coordinates, Point }
import ./nearby { Nearby, Spot }
import ./rows {
  Floats, Lane, LaneCount, Mask, all_lanes, each_bit, each_lane, first_lanes, has_lane, lanes,
  lanes_where,
}
import ./shadow
import ./walls { Walls, tile_size }

// A scene's viewers have to be in an area that's no wider or taller than this.
pub const max_span = 2 * tile_size

// A rectangle, by its middle and the distances from there to its edges.
pub data Box { x: F32, y: F32, half_width: F32, half_height: F32 }

pub data Lamp { x: F32, y: F32, level: F32 }
data LampRow { x: Floats, y: Floats, level: Floats }

// `frame` is a box around them all.
pub data Viewers { x: Floats, y: Floats, frame: Box }

pub type Scene {
  pub readonly origin: Point = Point { x: 0, y: 0 },
  lamp_count: Size = 0,
  lamps: List<LampRow> = [],
  slabs: List<Box> = [],
  is_cluttered: Bool = false,  // Then the slabs are ignored, and every ray is walked.
}

pub fn Scene.new() -> Scene { Scene {} }

// Rounding moves a slab's edge by less than this many units.
const doubt: F32 = 2.0

// Empties the scene, for viewers in another area.
pub fn Scene.move_to(edit self, area: Area) {
  require area.right - area.left <= max_span, area.bottom - area.top <= max_span

  @origin = Point { x: max(area.left, 0), y: max(area.top, 0) }
  @lamp_count = 0
  @slabs.clear()
  @is_cluttered = false
}

pub fn Scene.clear_lamps(edit self) { @lamp_count = 0 }

// In a maze, it's quicker to walk each viewer's rays, since most of those soon meet a wall.
const max_slabs_per_viewer = 50
const max_slabs = 512

// Adds the slabs in an area that `matters` accepts.
pub inline fn Scene.add_walls(
  edit self,
  area: Area,
  walls: Walls,
  viewer_count: Int,
  matters: fn(Box) -> Bool,
) {
  @is_cluttered = walls.count_near(area) > max_slabs_per_viewer * (viewer_count + 1)
  if @is_cluttered { return }
  walls.each_in(area, covered => {
    slab = @slab_of(covered)
    if matters(slab) { @slabs.push(slab) }
  })

  @is_cluttered = @slabs.size > max_slabs
}

pub inline fn Scene.add_lamp(edit self, lamp: Lamp) {
  if @lamp_count == @lamps.size * lanes {
    @lamps.push(LampRow { x: [0.0; lanes], y: [0.0; lanes], level: [0.0; lanes] })
  }

  edit row = @lamps[@lamp_count / lanes]
  lane = @lamp_count % lanes
  (row.x[lane], row.y[lane], row.level[lane]) = (lamp.x, lamp.y, lamp.level)
  @lamp_count += 1
}

// Fills the scene with the lights that reach an area, in the order that `lights` has them, and with
// the slabs that could shade it from them.
pub simd fn Scene.survey(
  edit self,
  area: Area,
  lights: Nearby,
  reach: Int,
  walls: Walls,
  viewer_count: Int,
) {
  @move_to(area)
  var crossed = area
  lights.each_in(area.grown(reach), light => {
    if area.is_within(reach, light.at) {
      (x, y) = (F32(light.at.x - @origin.x), F32(light.at.y - @origin.y))
      @add_lamp(Lamp { x, y, level: F32(light.lamp) })
      crossed = crossed.joined(light.at.area())
    }
  })

  frame = @frame_of(area)
  if @lamp_count == 0 { return }
  (lamps, lamp_count) = (@lamps.take(), @lamp_count)
  @add_walls(crossed, walls, viewer_count, slab => {
    var shaded: Mask = 0
    for index in 0..lamp_count.ceil_div(lanes) {
      shaded |= may_shade(slab, lamps[index], frame) & lanes_in_row(lamp_count, index)
    }

    shaded != 0
  })

  @lamps = lamps
}

pub inline fn Scene.viewers_at(self, x: Coordinates, y: Coordinates) -> Viewers {
  var viewers = Viewers { x: [0.0; lanes], y: [0.0; lanes], frame: @frame_of(area_around(x, y)) }
  (left, top) = (i32(@origin.x), i32(@origin.y))
  for k in 0..lanes {
    (viewers.x[k], viewers.y[k]) = (F32(x[k] - left), F32(y[k] - top))
  }

  viewers
}

pub inline fn area_around(x: Coordinates, y: Coordinates) -> Area {
  var left = x[0], right = x[0], top = y[0], bottom = y[0]
  for k in 0..lanes { left = min(left, x[k]) }
  for k in 0..lanes { right = max(right, x[k]) }
  for k in 0..lanes { top = min(top, y[k]) }
  for k in 0..lanes { bottom = max(bottom, y[k]) }
  Area { left, top, right, bottom }
}

// Visits each lamp that's less than `distance` from a viewer.
pub inline fn Scene.each_lamp_within(self, distance: Int, at: Point, visit: fn(Spot)) {
  frame = @frame_of(at.area())
  for index in 0..@lamp_count.ceil_div(lanes) {
    row = @lamps[index]
    each_lane(
      frame.lanes_within(distance, row.x, row.y) & lanes_in_row(@lamp_count, index),
      lamp => {
        spot = @spot_of(row.lamp(lamp))
        if at.is_within(distance, spot.at) { visit(spot) }
      },
    )
  }
}

// Returns the places that are less than `distance` from the box, and perhaps some at just over it.
pub inline fn Box.lanes_within(self, distance: Int, xs: Floats, ys: Floats) -> Mask {
  limit = F32(distance) + doubt
  lanes_where(k => {
    (across, down) = ((xs[k] - @x).abs() - @half_width, (ys[k] - @y).abs() - @half_height)
    (x, y) = (if across > 0.0 { across } else { 0.0 }, if down > 0.0 { down } else { 0.0 })
    x.mul_add(x, y * y) < limit * limit
  })
}

// These undo the change to F32s, which loses nothing.
inline fn Scene.point_at(self, x: F32, y: F32) -> Point {
  Point { x: @origin.x + whole(x), y: @origin.y + whole(y) }
}

inline fn Scene.spot_of(self, lamp: Lamp) -> Spot {
  Spot { at: @point_at(lamp.x, lamp.y), id: 0, lamp: i32(whole(lamp.level)) }
}

inline fn whole(number: F32) -> Int { number.to_int() else panic("it was made from an integer") }

inline fn Scene.frame_of(self, area: Area) -> Box {
  Box {
    x: F32(area.left + area.right - 2 * @origin.x) * 0.5,
    y: F32(area.top + area.bottom - 2 * @origin.y) * 0.5,
    half_width: F32(area.right - area.left) * 0.5,
    half_height: F32(area.bottom - area.top) * 0.5,
  }
}

// A ray runs between the middles of units, which is the same as moving each slab back by a half.
inline fn Scene.slab_of(self, covered: Area) -> Box {
  box = @frame_of(covered)
  Box { ..box, x: box.x - 0.5, y: box.y - 0.5 }
}

inline fn lanes_in_row(lamp_count: Size, index: Size) -> Mask {
  first_lanes(LaneCount(min(lamp_count - index * lanes, lanes)))
}

// Visits each lamp that some viewer can see, in order, with those of `wanted` that can. It may be
// wrong about a viewer that's beyond the lamp's reach.
pub inline fn Scene.each_seen(
  self,
  arena: Arena,
  viewers: Viewers,
  wanted: Mask,
  reach: Int,
  visit: fn(Lamp, Mask),
) {
  // For each lamp in a row, these have a bit for each slab that may shade a viewer from it.
  var suspects = [[u32(0); lanes]; max_slabs / 32]
  words = if @is_cluttered { 0 } else { @slabs.size.ceil_div(32) }
  for index in 0..@lamp_count.ceil_div(lanes) {
    row = @lamps[index]
    var shining = lanes_in_row(@lamp_count, index)
    var doubtful: Mask = if @is_cluttered { all_lanes } else { 0 }
    for word in 0..words {
      bits = suspects_among(@slabs[word * 32..].first_items(32), row, viewers.frame, reach)
      suspects[word] = bits
      doubtful |= lanes_where(k => bits[k] != 0)
    }

    var seen_by = [wanted; lanes]
    each_lane(doubtful & shining, lamp => {
      var rays = Rays(row.lamp(lamp), viewers)
      for word in 0..words {
        each_bit(suspects[word][lamp], bit => rays.try_slab(@slabs[word * 32 + bit]))
      }

      (clear, unsure) = if @is_cluttered { (Mask(0), all_lanes) } else { rays.verdict() }
      var seen = clear & wanted
      if (unsure & wanted) != 0 {
        seen |= @walk_rays(arena, row.lamp(lamp), viewers, unsure & wanted, reach)
      }

      seen_by[lamp] = seen
      shining &= ~(u16(seen == 0) << lamp)
    })

    each_lane(shining, lamp => visit(row.lamp(lamp), seen_by[lamp]))
  }
}

inline fn LampRow.lamp(self, lane: Lane) -> Lamp {
  Lamp { x: @x[lane], y: @y[lane], level: @level[lane] }
}

// Returns those of some viewers that are within a lamp's reach, and whose rays to it are clear.
simd fn Scene.walk_rays(
  self,
  arena: Arena,
  lamp: Lamp,
  viewers: Viewers,
  wanted: Mask,
  reach: Int,
) -> Mask {
  to = @point_at(lamp.x, lamp.y)
  near = Box { x: lamp.x, y: lamp.y, half_width: 0.0, half_height: 0.0 }.lanes_within(
    reach, viewers.x, viewers.y,
  )
  var clear: Mask = 0
  each_lane(wanted & near, k => {
    clear |= u16(shadow.is_clear(arena, @point_at(viewers.x[k], viewers.y[k]), to)) << k
  })

  clear
}

// The rays from a lamp to the viewers. `depth` is the furthest that each has cut into a slab, at
// right angles to itself and times its length. It's negative for a ray that has missed them all.
type Rays { lamp: Lamp, x: Floats, y: Floats, depth: Floats }

inline fn Rays.new(lamp: Lamp, viewers: Viewers) -> Rays {
  var x: Floats = [0.0; lanes], y: Floats = [0.0; lanes]
  for k in 0..lanes {
    (x[k], y[k]) = (viewers.x[k] - lamp.x, viewers.y[k] - lamp.y)
  }

  Rays { lamp, x, y, depth: [-F32.max_value(); lanes] }
}

// A ray touches a slab if they overlap across the map, down the map, and at right angles to the
// ray.
inline fn Rays.try_slab(edit self, slab: Box) {
  for k in 0..lanes {
    (x, y) = (@x[k], @y[k])
    (slab_x, slab_y) = (slab.x - @lamp.x, slab.y - @lamp.y)
    overlaps = ((slab_x - 0.5 * x).abs() <= 0.5 * x.abs() + slab.half_width)
      & ((slab_y - 0.5 * y).abs() <= 0.5 * y.abs() + slab.half_height)
    depth = slab.half_width.mul_add(y.abs(), slab.half_height * x.abs())
      - slab_x.mul_add(y, slab_y * -x).abs()
    @depth[k] = if overlaps & (depth > @depth[k]) { depth } else { @depth[k] }
  }
}

// Returns the rays that are surely clear, and those that are too near a corner to tell.
inline fn Rays.verdict(self) -> (Mask, Mask) {
  var margin: Floats = [0.0; lanes]
  for k in 0..lanes { margin[k] = doubt * (@x[k].abs() + @y[k].abs()) }
  (lanes_where(k => @depth[k] < -margin[k]), lanes_where(k => @depth[k].abs() <= margin[k]))
}

// Returns, for each lamp, a bit for each of the first 32 slabs that may shade the frame from it.
inline fn suspects_among(slabs: [Box], lamps: LampRow, frame: Box, reach: Int) -> [u32; lanes] {
  var bits = [u32(0); lanes], bit: u32 = 1
  for slab in slabs {
    suspected = may_shade(slab, lamps, frame) & slab.lanes_within(reach, lamps.x, lamps.y)
    for k in 0..lanes {
      bits[k] = if has_lane(suspected, k) { bits[k] | bit } else { bits[k] }
    }

    if bit == 1 << 31 { break }
    bit <<= 1
  }

  bits
}

// Returns the lamps for which a slab may lie in the fan of rays to a frame. Each lamp's view is
// mirrored, so that the frame's middle is to its right and below it.
inline fn may_shade(slab: Box, lamps: LampRow, frame: Box) -> Mask {
  (half_width, half_height) = (slab.half_width + doubt, slab.half_height + doubt)
  lanes_where(k => {
    (to_x, to_y) = (frame.x - lamps.x[k], frame.y - lamps.y[k])
    x = if to_x < 0.0 { lamps.x[k] - slab.x } else { slab.x - lamps.x[k] }
    y = if to_y < 0.0 { lamps.y[k] - slab.y } else { slab.y - lamps.y[k] }
    (near_x, far_x) = (to_x.abs() - frame.half_width, to_x.abs() + frame.half_width)
    (near_y, far_y) = (to_y.abs() - frame.half_height, to_y.abs() + frame.half_height)
    (left, right, top, bottom) = (x - half_width, x + half_width, y - half_height, y + half_height)
    (left <= far_x)
      & (top <= far_y)
      & ((right >= 0.0) | (right >= near_x))
      & ((bottom >= 0.0) | (bottom >= near_y))
      & ((near_y <= 0.0) | (left * near_y <= bottom * far_x))
      & ((near_x <= 0.0) | (top * near_x <= right * far_y))
  })
}
