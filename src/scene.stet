// The lamps and walls around one part of the map, and which of a row of viewers each lamp reaches.
// A ray that passes so near a corner that rounding could matter is left to `shadow.is_clear`, so
// every answer is the walk's.
import ./arena { Arena }
import ./geometry { Area, Box, Point }
import ./nearby { Nearby, Spot }
import ./rays { Lamp, LampRow, Rays, Reach, Viewers, lanes_within, may_shade, suspects_among }
import ./rows { LaneCount, Mask, all_lanes, each_bit, each_lane, first_lanes, lanes, lanes_where }
import ./shadow
import ./walls { Walls }

pub type Scene {
  lamp_count: Size = 0,
  lamps: List<LampRow> = [],
  slabs: List<Box> = [],
  is_maze: Bool = false,  // Then the slabs weren't listed.
}

pub fn Scene.new() -> Scene { Scene {} }

pub fn Scene.clear_lamps(edit self) { @lamp_count = 0 }

// In a maze, it's quicker to walk each viewer's rays, since most of those soon meet a wall.
const max_slabs_per_viewer = 50
const max_slabs = 512

// Whether the slabs are ignored, and every ray is walked.
inline fn Scene.is_cluttered(self) -> Bool { @is_maze or @slabs.size > max_slabs }

// Replaces the slabs with those that meet an area.
pub fn Scene.find_walls(edit self, area: Area, walls: Walls, viewer_count: Int) {
  @slabs.clear()
  @is_maze = walls.count_near(area) > max_slabs_per_viewer * (viewer_count + 1)
  if not @is_maze { walls.list_slabs(area, edit @slabs) }
}

pub inline fn Scene.add_lamp(edit self, lamp: Lamp) {
  if @lamp_count == @lamps.size * lanes {
    @lamps.push(LampRow { x: [0; lanes], y: [0; lanes], level: [0.0; lanes] })
  }

  edit row = @lamps[@lamp_count / lanes]
  lane = @lamp_count % lanes
  (row.x[lane], row.y[lane], row.level[lane]) = (lamp.x, lamp.y, lamp.level)
  @lamp_count += 1
}

// Fills the scene with the lights that reach an area, in the order that `lights` has them, and with
// the slabs that could shade it from them.
pub simd fn Scene.survey(
  edit self,
  area: Area,
  lights: Nearby,
  reach: Reach,
  walls: Walls,
  viewer_count: Int,
) {
  @clear_lamps()
  var crossed = area
  lights.each_in(area.grown(reach), light => {
    if area.is_within(reach, light.at) {
      @add_lamp(Lamp { x: i32(light.at.x), y: i32(light.at.y), level: F32(light.lamp) })
      crossed = crossed.joined(light.at.area())
    }
  })

  if @lamp_count == 0 { return }
  @find_walls(crossed, walls, viewer_count)
  (lamps, lamp_count, frame) = (@lamps[..], @lamp_count, area.box())
  @slabs.retain(slab => may_shade_any(slab, lamps, lamp_count, frame))
}

inline fn may_shade_any(slab: Box, lamps: [LampRow], lamp_count: Size, frame: Box) -> Bool {
  for index in 0..lamp_count.ceil_div(lanes) {
    if (may_shade(slab, lamps[index], frame) & lanes_in_row(lamp_count, index)) != 0 { return true }
  }

  false
}

// Visits each lamp that's less than `distance` from a viewer.
pub inline fn Scene.each_lamp_within(self, distance: Reach, at: Point, visit: fn(Spot)) {
  place = at.area().box()
  for index in 0..@lamp_count.ceil_div(lanes) {
    row = @lamps[index]
    near = lanes_within(distance, place, row.x, row.y)
    each_lane(near & lanes_in_row(@lamp_count, index), lane => {
      lamp = row.lamp(lane)
      if at.is_within(distance, lamp.at()) {
        visit(Spot { at: lamp.at(), id: 0, lamp: i32(whole(lamp.level)) })
      }
    })
  }
}

inline fn whole(number: F32) -> Int { number.to_int() else panic("it was made from an integer") }

inline fn lanes_in_row(lamp_count: Size, index: Size) -> Mask {
  first_lanes(LaneCount(min(lamp_count - index * lanes, lanes)))
}

// Visits each lamp that some viewer can see, in order, with those of `wanted` that can. It may be
// wrong about a viewer that's beyond the lamp's reach.
pub inline fn Scene.each_seen(
  self,
  arena: Arena,
  viewers: Viewers,
  wanted: Mask,
  reach: Reach,
  visit: fn(Lamp, Mask),
) {
  // For each lamp in a row, these have a bit for each slab that may shade a viewer from it.
  var suspects = [[u32(0); lanes]; max_slabs / 32]
  is_cluttered = @is_cluttered()
  words = if is_cluttered { 0 } else { @slabs.size.ceil_div(32) }
  for index in 0..@lamp_count.ceil_div(lanes) {
    row = @lamps[index]
    var shining = lanes_in_row(@lamp_count, index)
    var doubtful: Mask = if is_cluttered { all_lanes } else { 0 }
    for word in 0..words {
      bits = suspects_among(@slabs[word * 32..], row, viewers.frame, reach)
      suspects[word] = bits
      doubtful |= lanes_where(k => bits[k] != 0)
    }

    var seen_by = [wanted; lanes]
    each_lane(doubtful & shining, lamp => {
      var rays = Rays(row.lamp(lamp), viewers)
      for word in 0..words {
        each_bit(suspects[word][lamp], bit => rays.try_slab(@slabs[word * 32 + bit]))
      }

      (clear, unsure) = if is_cluttered { (Mask(0), all_lanes) } else { rays.verdict() }
      var seen = clear & wanted
      if (unsure & wanted) != 0 {
        seen |= walk_rays(arena, row.lamp(lamp), viewers, unsure & wanted, reach)
      }

      seen_by[lamp] = seen
      shining &= ~(u16(seen == 0) << lamp)
    })

    each_lane(shining, lamp => visit(row.lamp(lamp), seen_by[lamp]))
  }
}

// Returns those of some viewers that are within a lamp's reach, and whose rays to it are clear.
simd fn walk_rays(arena: Arena, lamp: Lamp, viewers: Viewers, wanted: Mask, reach: Reach) -> Mask {
  near = lanes_within(reach, lamp.at().area().box(), viewers.x, viewers.y)
  var clear: Mask = 0
  each_lane(wanted & near, k => {
    clear |= u16(shadow.is_clear(arena, viewers.at(k), lamp.at())) << k
  })

  clear
}
