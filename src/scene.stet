// The lamps and walls around one part of the map, and which of a row of viewers each lamp reaches.
// A ray that passes so near a corner that rounding could matter is left to `shadow.is_clear`, so
// every answer is the walk's.
import ./arena { Arena }
import ./geometry { Area, Coordinates, Point }
import ./nearby { Nearby, Spot }
import ./rays { Box, Lamp, LampRow, Rays, Viewers, may_shade, suspects_among }
import ./rows { LaneCount, Mask, all_lanes, each_bit, each_lane, first_lanes, lanes, lanes_where }
import ./shadow
import ./walls { Walls, tile_size }

// A scene's viewers have to be in an area that's no wider or taller than this.
pub const max_span = 2 * tile_size

pub type Scene {
  pub readonly origin: Point = Point { x: 0, y: 0 },
  lamp_count: Size = 0,
  lamps: List<LampRow> = [],
  slabs: List<Box> = [],
  is_cluttered: Bool = false,  // Then the slabs are ignored, and every ray is walked.
}

pub fn Scene.new() -> Scene { Scene {} }

// Empties the scene, for viewers in another area.
pub fn Scene.move_to(edit self, area: Area) {
  require area.right - area.left <= max_span, area.bottom - area.top <= max_span

  @origin = Point { x: max(area.left, 0), y: max(area.top, 0) }
  @lamp_count = 0
  @slabs.clear()
  @is_cluttered = false
}

pub fn Scene.clear_lamps(edit self) { @lamp_count = 0 }

// In a maze, it's quicker to walk each viewer's rays, since most of those soon meet a wall.
const max_slabs_per_viewer = 50
const max_slabs = 512

// Adds the slabs in an area that `matters` accepts.
pub inline fn Scene.add_walls(
  edit self,
  area: Area,
  walls: Walls,
  viewer_count: Int,
  matters: fn(Box) -> Bool,
) {
  @is_cluttered = walls.count_near(area) > max_slabs_per_viewer * (viewer_count + 1)
  if @is_cluttered { return }
  walls.each_in(area, covered => {
    slab = @slab_of(covered)
    if matters(slab) { @slabs.push(slab) }
  })

  @is_cluttered = @slabs.size > max_slabs
}

pub inline fn Scene.add_lamp(edit self, lamp: Lamp) {
  if @lamp_count == @lamps.size * lanes {
    @lamps.push(LampRow { x: [0.0; lanes], y: [0.0; lanes], level: [0.0; lanes] })
  }

  edit row = @lamps[@lamp_count / lanes]
  lane = @lamp_count % lanes
  (row.x[lane], row.y[lane], row.level[lane]) = (lamp.x, lamp.y, lamp.level)
  @lamp_count += 1
}

// Fills the scene with the lights that reach an area, in the order that `lights` has them, and with
// the slabs that could shade it from them.
pub simd fn Scene.survey(
  edit self,
  area: Area,
  lights: Nearby,
  reach: Int,
  walls: Walls,
  viewer_count: Int,
) {
  @move_to(area)
  var crossed = area
  lights.each_in(area.grown(reach), light => {
    if area.is_within(reach, light.at) {
      (x, y) = (F32(light.at.x - @origin.x), F32(light.at.y - @origin.y))
      @add_lamp(Lamp { x, y, level: F32(light.lamp) })
      crossed = crossed.joined(light.at.area())
    }
  })

  frame = @frame_of(area)
  if @lamp_count == 0 { return }
  (lamps, lamp_count) = (@lamps.take(), @lamp_count)
  @add_walls(crossed, walls, viewer_count, slab => {
    var shaded: Mask = 0
    for index in 0..lamp_count.ceil_div(lanes) {
      shaded |= may_shade(slab, lamps[index], frame) & lanes_in_row(lamp_count, index)
    }

    shaded != 0
  })

  @lamps = lamps
}

pub inline fn Scene.viewers_at(self, x: Coordinates, y: Coordinates) -> Viewers {
  var viewers = Viewers { x: [0.0; lanes], y: [0.0; lanes], frame: @frame_of(area_around(x, y)) }
  (left, top) = (i32(@origin.x), i32(@origin.y))
  for k in 0..lanes {
    (viewers.x[k], viewers.y[k]) = (F32(x[k] - left), F32(y[k] - top))
  }

  viewers
}

pub inline fn area_around(x: Coordinates, y: Coordinates) -> Area {
  var left = x[0], right = x[0], top = y[0], bottom = y[0]
  for k in 0..lanes { left = min(left, x[k]) }
  for k in 0..lanes { right = max(right, x[k]) }
  for k in 0..lanes { top = min(top, y[k]) }
  for k in 0..lanes { bottom = max(bottom, y[k]) }
  Area { left, top, right, bottom }
}

// Visits each lamp that's less than `distance` from a viewer.
pub inline fn Scene.each_lamp_within(self, distance: Int, at: Point, visit: fn(Spot)) {
  frame = @frame_of(at.area())
  for index in 0..@lamp_count.ceil_div(lanes) {
    row = @lamps[index]
    near = frame.lanes_within(distance, row.x, row.y)
    each_lane(near & lanes_in_row(@lamp_count, index), lamp => {
      spot = @spot_of(row.lamp(lamp))
      if at.is_within(distance, spot.at) { visit(spot) }
    })
  }
}

// These undo the change to F32s, which loses nothing.
inline fn Scene.point_at(self, x: F32, y: F32) -> Point {
  Point { x: @origin.x + whole(x), y: @origin.y + whole(y) }
}

inline fn Scene.spot_of(self, lamp: Lamp) -> Spot {
  Spot { at: @point_at(lamp.x, lamp.y), id: 0, lamp: i32(whole(lamp.level)) }
}

inline fn whole(number: F32) -> Int { number.to_int() else panic("it was made from an integer") }

inline fn Scene.frame_of(self, area: Area) -> Box {
  Box {
    x: F32(area.left + area.right - 2 * @origin.x) * 0.5,
    y: F32(area.top + area.bottom - 2 * @origin.y) * 0.5,
    half_width: F32(area.right - area.left) * 0.5,
    half_height: F32(area.bottom - area.top) * 0.5,
  }
}

// A ray runs between the middles of units, which is the same as moving each slab back by a half.
inline fn Scene.slab_of(self, covered: Area) -> Box {
  box = @frame_of(covered)
  Box { ..box, x: box.x - 0.5, y: box.y - 0.5 }
}

inline fn lanes_in_row(lamp_count: Size, index: Size) -> Mask {
  first_lanes(LaneCount(min(lamp_count - index * lanes, lanes)))
}

// Visits each lamp that some viewer can see, in order, with those of `wanted` that can. It may be
// wrong about a viewer that's beyond the lamp's reach.
pub inline fn Scene.each_seen(
  self,
  arena: Arena,
  viewers: Viewers,
  wanted: Mask,
  reach: Int,
  visit: fn(Lamp, Mask),
) {
  // For each lamp in a row, these have a bit for each slab that may shade a viewer from it.
  var suspects = [[u32(0); lanes]; max_slabs / 32]
  words = if @is_cluttered { 0 } else { @slabs.size.ceil_div(32) }
  for index in 0..@lamp_count.ceil_div(lanes) {
    row = @lamps[index]
    var shining = lanes_in_row(@lamp_count, index)
    var doubtful: Mask = if @is_cluttered { all_lanes } else { 0 }
    for word in 0..words {
      bits = suspects_among(@slabs[word * 32..], row, viewers.frame, reach)
      suspects[word] = bits
      doubtful |= lanes_where(k => bits[k] != 0)
    }

    var seen_by = [wanted; lanes]
    each_lane(doubtful & shining, lamp => {
      var rays = Rays(row.lamp(lamp), viewers)
      for word in 0..words {
        each_bit(suspects[word][lamp], bit => rays.try_slab(@slabs[word * 32 + bit]))
      }

      (clear, unsure) = if @is_cluttered { (Mask(0), all_lanes) } else { rays.verdict() }
      var seen = clear & wanted
      if (unsure & wanted) != 0 {
        seen |= @walk_rays(arena, row.lamp(lamp), viewers, unsure & wanted, reach)
      }

      seen_by[lamp] = seen
      shining &= ~(u16(seen == 0) << lamp)
    })

    each_lane(shining, lamp => visit(row.lamp(lamp), seen_by[lamp]))
  }
}

// Returns those of some viewers that are within a lamp's reach, and whose rays to it are clear.
simd fn Scene.walk_rays(
  self,
  arena: Arena,
  lamp: Lamp,
  viewers: Viewers,
  wanted: Mask,
  reach: Int,
) -> Mask {
  to = @point_at(lamp.x, lamp.y)
  place = Box { x: lamp.x, y: lamp.y, half_width: 0.0, half_height: 0.0 }
  near = place.lanes_within(reach, viewers.x, viewers.y)
  var clear: Mask = 0
  each_lane(wanted & near, k => {
    clear |= u16(shadow.is_clear(arena, @point_at(viewers.x[k], viewers.y[k]), to)) << k
  })

  clear
}
