// The lamps and walls around one part of the map, and which of a row of viewers each lamp reaches.
// A ray that passes so near a corner that rounding could matter is left to `shadow.is_clear`, so
// every answer is the walk's.
import ./arena { Arena }
import ./geometry { Area, Box, Point }
import ./nearby { Nearby }
import ./rays {
  Lamp, LampRow, Rays, Reach, Viewers, is_in_reach, lanes_within, max_reach, may_shade, shades,
  stops, suspects_among,
}
import ./ring { Level, full_level }
import ./rows {
  Lane, LaneCount, Lanes, Mask, all_lanes, first_lanes, has_lane, lanes, lanes_where, take_bit,
}
import ./shadow { is_hidden, is_in_the_way }
import ./walls { Slab, Walls, has_slab_over, is_slab_over }

pub type Scene { pub readonly lamps: Lamps = Lamps {}, pub readonly slabs: Slabs = Slabs {} }

pub type Lamps {
  count: Size = 0,
  rows: List<LampRow> = [],
  pub readonly places: ProofOnly<List<Point>> = proof_only([]),
}
  claim @places.size == @count and @count <= @rows.size * lanes
  claim every index, at in @places { @rows[index / lanes].lamp(index % lanes).at() == at }

// In a maze, none are listed.
pub type Slabs { all: List<Slab> = [], is_maze: Bool = false }

// Whether a ray that meets a wall would be caught, by a slab or by being walked.
pub spec fn Slabs.would_catch(self, arena: Arena, lamp: Point, at: Point) -> Bool {
  @is_maze or not is_hidden(arena, at, lamp) or any slab in @all { stops(slab.box, lamp, at) }
}

// The same, of every ray that stays within `margin` of an area.
pub spec fn Slabs.cover(self, arena: Arena, area: Area, margin: Int) -> Bool {
  every lamp: Point, at: Point {
    if area.has_near(margin, lamp) and area.has_near(margin, at) { @would_catch(arena, lamp, at) }
  }
}

// The same, of the rays from the scene's lamps to an area.
pub spec fn Scene.is_ready_for(self, arena: Arena, area: Area, reach: Int) -> Bool {
  every lamp in @lamps.places {
    every at: Point {
      if area.has(at) and is_in_reach(reach, lamp, at) { @slabs.would_catch(arena, lamp, at) }
    }
  }
}

// The same, of the rays to some viewers.
pub spec fn Scene.suits(self, arena: Arena, viewers: Viewers, reach: Int) -> Bool {
  viewers.is_framed() and every lamp in @lamps.places, k in 0..lanes {
    if is_in_reach(reach, lamp, viewers.at(k)) { @slabs.would_catch(arena, lamp, viewers.at(k)) }
  }
}

pub fn Scene.new() -> Scene { Scene {} }

pub fn Scene.clear_lamps(edit self) {
  claim @lamps.places.is_empty()

  (@lamps.count, @lamps.places) = (0, proof_only([]))
}

pub inline fn Scene.add_lamp(edit self, lamp: Lamp) {
  claim @lamps.places == old @lamps.places + [lamp.at()]

  edit lamps = @lamps
  if lamps.count == lamps.rows.size * lanes {
    lamps.rows.push(LampRow { x: [0; lanes], y: [0; lanes], level: [0.0; lanes] })
  }

  edit row = lamps.rows[lamps.count / lanes]
  lane = lamps.count % lanes
  (row.x[lane], row.y[lane], row.level[lane]) = (lamp.x, lamp.y, lamp.level)
  lamps.count += 1
  lamps.places = proof_only(lamps.places + [lamp.at()])
}

inline fn Lamps.row_count(self) -> Size { @count.ceil_div(lanes) }

// Returns the lanes of a row that have a lamp.
inline fn Lamps.lanes_in(self, index: Size) -> Mask {
  first_lanes(LaneCount(min(@count - index * lanes, lanes)))
}

// In a maze, it's quicker to walk each viewer's rays, since most of those soon meet a wall.
const max_slabs_per_viewer = 50
const max_slabs = 512

// Whether the slabs are ignored, and every ray is walked.
inline fn Slabs.are_too_many(self) -> Bool { @is_maze or @all.size > max_slabs }

// Replaces the slabs with those that meet an area.
pub fn Scene.find_walls(edit self, area: Area, walls: Walls, viewer_count: Int) {
  claim @slabs.cover(walls.arena, area, 0)

  @slabs.all.clear()
  @slabs.is_maze = walls.count_near(area) > max_slabs_per_viewer * (viewer_count + 1)
  if @slabs.is_maze { return }
  walls.list_slabs(area, edit @slabs.all)
  prove every lamp: Point, at: Point {
    if area.has(lamp) and area.has(at) { @slabs.would_catch(walls.arena, lamp, at) }
  } by {
    listed_slabs_stop_rays(walls, area, @slabs.all, lamp, at)
  }
}

// Fills the scene with the fixed lights that reach an area, in the order that `lights` has them,
// and with the slabs that could shade it from them.
pub simd fn Scene.survey(
  edit self,
  area: Area,
  lights: Nearby,
  reach: Reach,
  walls: Walls,
  viewer_count: Int,
) {
  claim every lamp in @lamps.places { lights.has_spot_at(lamp) }
  claim @is_ready_for(walls.arena, area, reach)

  @clear_lamps()
  var crossed = area
  lights.each_in(area.grown(reach), light => {
    invariant every lamp in @lamps.places { lights.has_spot_at(lamp) and crossed.has(lamp) }
    invariant every at: Point {
      if area.has(at) { crossed.has(at) }
    }

    if area.is_within(reach, light.at) {
      @add_lamp(Lamp { x: i32(light.at.x), y: i32(light.at.y), level: F32(full_level) })
      crossed = crossed.joined(light.at.area())
    }
  })

  if @lamps.count == 0 { return }
  @find_walls(crossed, walls, viewer_count)
  frame = area.box()
  spec found = @slabs
  drop_idle_slabs(edit @slabs.all, @lamps, frame, reach)
  prove every lamp in @lamps.places {
    every at: Point {
      if area.has(at) and is_in_reach(reach, lamp, at) { @slabs.would_catch(walls.arena, lamp, at) }
    }
  } by {
    prove found.would_catch(walls.arena, lamp, at) and frame.has(at)
    prove every slab in found.all {
      if stops(slab.box, lamp, at) { shades(slab.box, lamp, frame, reach) }
    }
  }
}

inline fn drop_idle_slabs(edit slabs: List<Slab>, lamps: Lamps, frame: Box, reach: Reach) {
  claim every slab in old slabs, lamp in lamps.places {
    if shades(slab.box, lamp, frame, reach) {
      any kept in slabs { kept.box == slab.box }
    }
  }

  slabs.retain(slab => may_shade_any(slab.box, lamps, frame, reach))
}

inline fn may_shade_any(slab: Box, lamps: Lamps, frame: Box, reach: Reach) -> Bool {
  claim every lamp in lamps.places {
    if shades(slab, lamp, frame, reach) { result }
  }

  for index in 0..lamps.row_count() {
    invariant every i in 0..min(index * lanes, lamps.count) {
      not shades(slab, lamps.places[i], frame, reach)
    }

    if (may_shade(slab, lamps.rows[index], frame, reach) & lamps.lanes_in(index)) != 0 {
      return true
    }
  }

  false
}

// Visits the place and level of each lamp that's less than `distance` from a viewer.
pub inline fn Scene.each_lamp_within(self, distance: Reach, at: Point, visit: fn(Point, Level)) {
  place = at.area().box()
  for index in 0..@lamps.row_count() {
    row = @lamps.rows[index]
    for lane in Lanes(lanes_within(distance, place, row.x, row.y) & @lamps.lanes_in(index)) {
      invariant every k in 0..lanes {
        if _rest.has(k) { index * lanes + k < @lamps.count }
      }

      lamp = row.lamp(lane)

      // The callers' proofs need to know that this is one of the scene's lamps.
      prove lamp.at() == @lamps.places[index * lanes + lane]
      if at.is_within(distance, lamp.at()) { visit(lamp.at(), i32(whole(lamp.level))) }
    }
  }
}

inline fn whole(number: F32) -> Int { number.to_int() else panic("it was made from an integer") }

// Whether there's no wall between a lamp and those who are said to see it. This leaves out the
// viewers who are beyond its reach, and any that the scene wasn't made for.
pub spec fn Scene.is_fair(
  self,
  arena: Arena,
  lamp: Point,
  viewers: Viewers,
  reach: Int,
  seen_by: Mask,
) -> Bool {
  every k in 0..lanes {
    if has_lane(seen_by, k)
        and viewers.frame.has(viewers.at(k))
        and is_in_reach(reach, lamp, viewers.at(k))
        and @slabs.would_catch(arena, lamp, viewers.at(k)) {
      not is_hidden(arena, viewers.at(k), lamp)
    }
  }
}

// For each lamp in a row, these have a bit for each slab that may shade a viewer from it.
type Suspects = [[u32; lanes]; max_slabs / 32]

// Visits each lamp that some viewer can see, in order, with those of `wanted` that can. It may be
// wrong about a viewer that's beyond the lamp's reach.
pub inline fn Scene.each_seen(
  self,
  arena: Arena,
  viewers: Viewers,
  wanted: Mask,
  reach: Reach,
  visit: fn(Lamp, Mask),
) {
  var suspects: Suspects = [[0; lanes]; max_slabs / 32]
  for index in 0..@lamps.row_count() {
    row = @lamps.rows[index]
    (shining, seen_by) = @try_row(arena, index, viewers, wanted, reach, edit suspects)
    for lane in Lanes(shining) {
      invariant every k in 0..lanes {
        if _rest.has(k) { has_lane(shining, k) }
      }

      visit(row.lamp(lane), seen_by[lane])
    }
  }
}

// Returns the lamps in a row that some viewer can see, and the viewers who see each of them.
inline fn Scene.try_row(
  self,
  arena: Arena,
  index: Size,
  viewers: Viewers,
  wanted: Mask,
  reach: Reach,
  edit suspects: Suspects,
) -> (Mask, [Mask; lanes]) {
  claim every lane in 0..lanes {
    if has_lane(result.0, lane) {
      index * lanes + lane < @lamps.count
        and @lamps.places.has(@lamps.rows[index].lamp(lane).at())
        and @is_fair(arena, @lamps.rows[index].lamp(lane).at(), viewers, reach, result.1[lane])
    }
  }

  row = @lamps.rows[index]
  must_walk = @slabs.are_too_many()
  slabs = if must_walk { @slabs.all[..0] } else { @slabs.all[..] }
  suspected = find_suspects(slabs, row, viewers.frame, reach, edit suspects)
  var shining = @lamps.lanes_in(index), seen_by = [wanted; lanes]
  for lane in Lanes(if must_walk { shining } else { shining & suspected }) {
    invariant every k in 0..lanes {
      if has_lane(shining, k) {
        index * lanes + k < @lamps.count
          and (_rest.has(k) or @is_fair(arena, row.lamp(k).at(), viewers, reach, seen_by[k]))
      }
    }

    lamp = row.lamp(lane)
    (clear, unsure) = if must_walk {
      (Mask(0), all_lanes)
    } else {
      try_suspects(slabs, suspects, lane, lamp, viewers, proof_only(reach))
    }

    var seen = clear & wanted
    if (unsure & wanted) != 0 {
      seen |= walk_rays(arena, lamp, viewers, unsure & wanted, reach)
    }

    seen_by[lane] = seen
    shining &= ~(u16(seen == 0) << lane)
  }

  prove every k in 0..lanes {
    if has_lane(shining, k) { row.lamp(k).at() == @lamps.places[index * lanes + k] }
  }

  (shining, seen_by)
}

// Whether a lamp's suspects have each of these slabs that shades the frame from it.
spec fn are_suspected(
  slabs: [Slab],
  suspects: Suspects,
  lane: Lane,
  lamp: Point,
  frame: Box,
  reach: Int,
) -> Bool {
  slabs.size <= max_slabs and every index, slab in slabs {
    if shades(slab.box, lamp, frame, reach) { has_bit(suspects[index / 32][lane], index % 32) }
  }
}

// Returns the lamps that have any suspects.
inline fn find_suspects(
  slabs: [Slab],
  lamps: LampRow,
  frame: Box,
  reach: Reach,
  edit suspects: Suspects,
) -> Mask {
  require slabs.size <= max_slabs
  claim every k in 0..lanes {
    are_suspected(slabs, suspects, k, lamps.lamp(k).at(), frame, reach)
  }

  claim every k in 0..lanes, slab in slabs {
    if shades(slab.box, lamps.lamp(k).at(), frame, reach) { has_lane(result, k) }
  }

  var suspected: Mask = 0
  for word in 0..slabs.size.ceil_div(32) {
    invariant every k in 0..lanes, index in 0..min(word * 32, slabs.size) {
      if shades(slabs[index].box, lamps.lamp(k).at(), frame, reach) {
        has_bit(suspects[index / 32][k], index % 32) and has_lane(suspected, k)
      }
    }

    bits = suspects_among(slabs[word * 32..], lamps, frame, reach)

    suspects[word] = bits
    suspected |= lanes_where(k => bits[k] != 0)
  }

  suspected
}

// Returns the viewers whose rays to a lamp are surely clear, and those that are too near a corner.
inline fn try_suspects(
  slabs: [Slab],
  suspects: Suspects,
  lane: Lane,
  lamp: Lamp,
  viewers: Viewers,
  reach: ProofOnly<Reach>,
) -> (Mask, Mask) {
  proved require are_suspected(slabs, suspects, lane, lamp.at(), viewers.frame, reach)
  claim every k in 0..lanes, slab in slabs {
    if has_lane(result.0, k)
        and viewers.frame.has(viewers.at(k))
        and is_in_reach(reach, lamp.at(), viewers.at(k)) {
      not stops(slab.box, lamp.at(), viewers.at(k))
    }
  }

  var rays = Rays(lamp, viewers)
  for word in 0..slabs.size.ceil_div(32) {
    invariant every index in 0..min(word * 32, slabs.size) {
      if has_bit(suspects[index / 32][lane], index % 32) { rays.has_tried(slabs[index].box) }
    }

    var untried: u64 = suspects[word][lane]
    while untried != 0 {
      invariant every index in 0..min(word * 32 + 32, slabs.size) {
        if has_bit(suspects[index / 32][lane], index % 32) {
          rays.has_tried(slabs[index].box) or (index / 32 == word and has_bit(untried, index % 32))
        }
      }

      rays.try_slab(slabs[word * 32 + take_bit(edit untried)])
    }
  }

  prove every k in 0..lanes, index in 0..slabs.size {
    if viewers.frame.has(viewers.at(k))
        and is_in_reach(reach, lamp.at(), viewers.at(k))
        and stops(slabs[index].box, lamp.at(), viewers.at(k)) {
      shades(slabs[index].box, lamp.at(), viewers.frame, reach)
        and is_in_reach(max_reach, lamp.at(), viewers.at(k))
    }
  }

  rays.verdict()
}

// Returns those of some viewers that are within a lamp's reach, and whose rays to it are clear.
simd fn walk_rays(arena: Arena, lamp: Lamp, viewers: Viewers, wanted: Mask, reach: Reach) -> Mask {
  claim every k in 0..lanes {
    if has_lane(result, k) { not is_hidden(arena, viewers.at(k), lamp.at()) }
  }

  near = lanes_within(reach, lamp.at().area().box(), viewers.x, viewers.y)
  var clear: Mask = 0
  for lane in Lanes(wanted & near) {
    clear |= u16(shadow.is_clear(arena, viewers.at(lane), lamp.at())) << lane
  }

  clear
}

proof fn listed_slabs_stop_rays(walls: Walls, area: Area, slabs: [Slab], lamp: Point, at: Point) {
  require every column: Int, row: Int {
    if walls.has_wall_in(area, column, row) { has_slab_over(slabs, column, row) }
  }

  require area.has(lamp), area.has(at)
  claim if is_hidden(walls.arena, at, lamp) {
    any slab in slabs { stops(slab.box, lamp, at) }
  }

  prove every column: Int, row: Int {
    if is_in_the_way(walls.arena, at, lamp, column, row) {
      any slab in slabs { stops(slab.box, lamp, at) }
    }
  } by {
    prove every slab in slabs {
      if is_slab_over(slab.box, column, row) { stops(slab.box, lamp, at) }
    } by {
      rays.slab_stops_ray(slab.box, lamp, at, column, row)
    }
  }
}
