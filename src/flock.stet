// Up to 16 tortoises that are near each other, and so can look around together. A flock lasts for
// some ticks, and notes at the start all that could matter to it before then.
import ./arena { Arena, Square }
import ./geometry { Area, Box, Coordinates, NarrowCoordinate, NarrowHeading, Point }
import ./glance { Axes, Glance }
import ./light { Eyes, Glow, is_dark, is_lit, shines_on }
import ./nearby { Nearby, Run }
import ./rays { Lamp, Viewers, is_in_reach, is_within, lanes_within }
import ./ring { Level, Levels, full_level }
import ./rows { Lane, LaneCount, Lanes, Mask, first_lanes, has_lane, lanes, lanes_where }
import ./scene { Scene }
import ./shell
import ./walls { Walls }

// The things that never move.
pub type Scenery {
  pub readonly arena: Arena,
  pub readonly walls: Walls,
  pub readonly lamps: Nearby,
  pub readonly hutches: Nearby,
}
  claim @walls.arena == @arena
  claim every spot in @lamps.spots { @arena.is_center_of(:lamp, spot.at) }
  claim every spot in @hutches.spots { @arena.is_center_of(:hutch, spot.at) }

pub fn Scenery.new(arena: Arena) -> Scenery {
  claim result.arena == arena

  Scenery {
    arena,
    walls: Walls(arena),
    lamps: light.fixed_lights(arena, :lamp, :lamp),
    hutches: light.fixed_lights(arena, :hutch, :hutch),
  }
}

// Every tortoise at the instant when a tick begins, a flock after a flock. A place in these lists
// is a slot. They have a row to spare at the end, so that a row can start at any slot.
pub data Poses {
  x: List<NarrowCoordinate>,
  y: List<NarrowCoordinate>,
  heading: List<NarrowHeading>,
  lamp: List<Level>,
}

pub spec fn Poses.at(self, slot: Int) -> Point {
  Point { x: @x.get(slot) else 0, y: @y.get(slot) else 0 }
}

// Whether there's a pose for each spot, which is no further from it than `distance` either way.
pub spec fn Poses.are_near(self, everyone: Nearby, distance: Int) -> Bool {
  @x.size == everyone.spots.size + lanes
    and @y.size == @x.size
    and @lamp.size == @x.size
    and every slot, spot in everyone.spots {
      (@at(slot).x - spot.at.x).abs() <= distance and (@at(slot).y - spot.at.y).abs() <= distance
    }
}

// Whether the lamp of one of the first `count` tortoises shines on a place.
pub spec fn Poses.shine_on(self, count: Int, arena: Arena, at: Point) -> Bool {
  any slot in 0..count {
    (@lamp.get(slot) else 0) > 0 and shines_on(arena, @at(slot), :tortoise, at)
  }
}

pub const lifetime = 16  // ticks

// No step is longer than a motor's top speed, so this is as far as anyone gets in a flock's life.
pub const drift = (lifetime - 1) * full_level

// Two tortoises that are further apart than this can't meet in a tick.
pub const safe_distance = shell.diameter + 2 * full_level

// The members that are too near the tortoise in a later slot to be safe from it.
pub data Encounter { members: Mask, slot: Size }

pub type Flock {
  pub readonly slots: Run = Run { start: 0, end: 0 },
  pub readonly range: ProofOnly<Area> = proof_only(Area { left: 0, top: 0, right: 0, bottom: 0 }),

  // What each member's eyes read, as the left level plus 2^16 times the right.
  pub readonly eyes: [i32; lanes] = [0; lanes],
  pub readonly hutch_eyes: [i32; lanes] = [0; lanes],

  pub readonly encounters: List<Encounter> = [],

  // Gathering light is most of a tick's work, so it's skipped for eyes that have no links.
  uses_eyes: Mask = 0,
  uses_hutch_eyes: Mask = 0,

  lamps: Scene = Scene(),
  hutches: Scene = Scene(),
  lit_tortoises: Scene = Scene(),
  in_sight: List<Run> = [],  // These slots have all who may come within sight.
  in_touch: List<Run> = [],  // These have all who may come near, apart from earlier flocks.
}

pub fn Flock.new() -> Flock { Flock {} }

pub spec fn Flock.size(self) -> Int { @slots.end - @slots.start }
pub spec fn Flock.fits(self, count: Int) -> Bool { 0 < @size() <= lanes and @slots.end <= count }

pub fn Flock.enlist(edit self, slots: Run, uses_eyes: Mask, uses_hutch_eyes: Mask) {
  require 0 < slots.end - slots.start <= lanes
  claim @slots == slots

  (@slots, @uses_eyes, @uses_hutch_eyes) = (slots, uses_eyes, uses_hutch_eyes)
}

// Whether its notes hold good for as long as nobody is further than `drift` from their spot.
pub spec fn Flock.is_surveyed(self, arena: Arena, everyone: Nearby) -> Bool {
  @fits(everyone.spots.size)
    and has_members(@range, @slots, everyone)
    and has_neighbors(@in_touch, @range, @slots, everyone)
    and (@uses_eyes == 0 or is_survey(@lamps, arena, @range, :lamp, :lamp))
    and (@uses_eyes == 0 or @lit_tortoises.slabs.cover(arena, @range, Glow.tortoise.reach))
    and (@uses_eyes == 0 or every run in @in_sight { run.end <= everyone.spots.size })
    and (@uses_hutch_eyes == 0 or is_survey(@hutches, arena, @range, :hutch, :hutch))
}

spec fn has_members(range: Area, slots: Run, everyone: Nearby) -> Bool {
  every slot, spot in everyone.spots {
    if slots.has(slot) { range.has_near(-drift, spot.at) }
  }
}

spec fn has_neighbors(runs: [Run], range: Area, slots: Run, everyone: Nearby) -> Bool {
  (every run in runs { slots.start < run.start and run.end <= everyone.spots.size })
    and every slot, spot in everyone.spots {
      if slot > slots.start and range.has_near(safe_distance + drift, spot.at) {
        any run in runs { run.has(slot) }
      }
    }
}

spec fn is_survey(scene: Scene, arena: Arena, range: Area, kind: Square, glow: Glow) -> Bool {
  scene.is_ready_for(arena, range, glow.reach)
    and every lamp in scene.lamps.places { arena.is_center_of(kind, lamp) }
}

// `everyone` has a spot for each slot, and `is_new` is true in the flock's first tick.
pub inline fn Flock.sense(
  edit self,
  scenery: Scenery,
  poses: Poses,
  everyone: Nearby,
  is_new: Bool,
) {
  proved require poses.are_near(everyone, drift), not is_new or poses.are_near(everyone, 0)
  proved require if is_new {
    @fits(everyone.spots.size)
  } else {
    @is_surveyed(scenery.arena, everyone)
  }

  claim @slots == old @slots and @is_surveyed(scenery.arena, everyone)
  claim @has_seen_fairly(scenery.arena, poses, everyone.spots.size)
  claim are_encounters(@encounters, @slots, poses, everyone.spots.size)

  if is_new { @survey(scenery, poses, everyone) }
  @look(scenery.arena, poses, proof_only(everyone))
}

simd fn Flock.survey(edit self, scenery: Scenery, poses: Poses, everyone: Nearby) {
  proved require @fits(everyone.spots.size), poses.are_near(everyone, 0)
  claim @is_surveyed(scenery.arena, everyone)

  range = @viewers(poses).frame.area().grown(drift)
  @range = proof_only(range)
  prove has_members(range, @slots, everyone)
  everyone.list_runs(range.grown(safe_distance + drift), @slots.start + 1, edit @in_touch)
  prove has_neighbors(@in_touch, range, @slots, everyone)

  if @uses_eyes != 0 {
    @lamps.survey(range, scenery.lamps, Glow.lamp.reach, scenery.walls, @uses_eyes.count_ones())
    @lit_tortoises.find_walls(
      range.grown(Glow.tortoise.reach),
      scenery.walls,
      @uses_eyes.count_ones(),
    )
    everyone.list_runs(range.grown(Glow.tortoise.reach + drift), 0, edit @in_sight)
  }

  if @uses_hutch_eyes != 0 {
    @hutches.survey(
      range,
      scenery.hutches,
      Glow.hutch.reach,
      scenery.walls,
      @uses_hutch_eyes.count_ones(),
    )
  }
}

inline fn Flock.viewers(self, poses: Poses) -> Viewers {
  proved require @fits(poses.x.size), poses.y.size == poses.x.size
  claim result.is_framed()
  claim every k in 0..lanes {
    result.at(k) == poses.at(@slots.start + if k < @size() { k } else { 0 })
  }

  Viewers(@row_of(poses.x), @row_of(poses.y))
}

// Returns a number for each member. The spare lanes repeat the first.
inline fn Flock.row_of<T: Plain>(self, numbers: [T]) -> [T; lanes] {
  from_first = numbers[@slots.start..@slots.start + lanes]
  members = first_lanes(@slots.end - @slots.start)
  var row = [from_first[0]; lanes]
  for k in 0..lanes {
    row[k] = if has_lane(members, k) { from_first[k] } else { row[k] }
  }

  row
}

// Whether each member's eyes read 0, unless something shines on it.
pub spec fn Flock.has_seen_fairly(self, arena: Arena, poses: Poses, count: Int) -> Bool {
  every lane in 0..lanes {
    if lane < @size() {
      at = poses.at(@slots.start + lane)
      (@eyes[lane] == 0 or is_lit(arena, :lamp, :lamp, at) or poses.shine_on(count, arena, at))
        and (@hutch_eyes[lane] == 0 or is_lit(arena, :hutch, :hutch, at))
    }
  }
}

// Whether these are between members and later slots, and have all of those that could meet.
pub spec fn are_encounters(encounters: [Encounter], slots: Run, poses: Poses, count: Int) -> Bool {
  (every each in encounters { each.is_sound(slots, count) })
    and every slot in 0..count { has_encounters_with(encounters, slots, poses, slot) }
}

pub spec fn Encounter.is_sound(self, slots: Run, count: Int) -> Bool {
  @slot < count and every lane in 0..lanes {
    if has_lane(@members, lane) { slots.start + lane < min(slots.end, @slot) }
  }
}

pub spec fn has_encounters_with(
  encounters: [Encounter],
  slots: Run,
  poses: Poses,
  slot: Int,
) -> Bool {
  every lane in 0..lanes {
    if slots.start + lane < min(slots.end, slot)
        and could_meet(poses.at(slots.start + lane), poses.at(slot)) {
      any each in encounters { each.slot == slot and has_lane(each.members, lane) }
    }
  }
}

pub spec fn could_meet(a: Point, b: Point) -> Bool { is_in_reach(safe_distance, a, b) }

simd fn Flock.look(edit self, arena: Arena, poses: Poses, everyone: ProofOnly<Nearby>) {
  proved require @is_surveyed(arena, everyone), poses.are_near(everyone, drift)
  claim @is_surveyed(arena, everyone)
  claim @has_seen_fairly(arena, poses, everyone.spots.size)
  claim are_encounters(@encounters, @slots, poses, everyone.spots.size)

  spec count = everyone.spots.size
  viewers = @viewers(poses)
  prove every k in 0..lanes { @range.has(viewers.at(k)) }
  prove every slot in @slots.start + 1..count, lane in 0..@size() {
    if could_meet(poses.at(@slots.start + lane), poses.at(slot)) {
      any run in @in_touch { run.has(slot) }
    }
  }

  find_encounters(edit @encounters, @slots, @in_touch, poses, viewers, proof_only(count))

  axes = Axes.of(@row_of(poses.heading))
  (@eyes, @hutch_eyes) = ([0; lanes], [0; lanes])
  headings = poses.heading[@slots.start..@slots.end]
  if @uses_eyes != 0 {
    find_lit_tortoises(edit @lit_tortoises, @in_sight, poses, viewers.frame, proof_only(count))
    @eyes = read_eyes(arena, @lamps, @lit_tortoises, viewers, axes, headings, @uses_eyes)
  }

  if @uses_hutch_eyes != 0 {
    @hutch_eyes = read_hutch_eyes(arena, @hutches, viewers, axes, headings, @uses_hutch_eyes)
  }
}

inline fn read_eyes(
  arena: Arena,
  lamps: Scene,
  tortoises: Scene,
  viewers: Viewers,
  axes: Axes,
  headings: [NarrowHeading],
  wanted: Mask,
) -> [i32; lanes] {
  proved require lamps.suits(arena, viewers, Glow.lamp.reach)
  proved require tortoises.suits(arena, viewers, Glow.tortoise.reach)
  claim every k in 0..lanes {
    if is_dark(arena, lamps, :lamp, viewers.at(k))
        and is_dark(arena, tortoises, :tortoise, viewers.at(k)) {
      result[k] == 0
    }
  }

  var glance = Glance()
  glance.gather(arena, lamps, :lamp, viewers, axes, wanted)
  glance.gather(arena, tortoises, :tortoise, viewers, axes, wanted)
  settle(glance, wanted, lane => {
    var eyes = Eyes(viewers.at(lane), headings[lane])
    eyes.gather_from(arena, lamps, :lamp)
    eyes.gather_from(arena, tortoises, :tortoise)
    eyes
  })
}

inline fn read_hutch_eyes(
  arena: Arena,
  hutches: Scene,
  viewers: Viewers,
  axes: Axes,
  headings: [NarrowHeading],
  wanted: Mask,
) -> [i32; lanes] {
  proved require hutches.suits(arena, viewers, Glow.hutch.reach)
  claim every k in 0..lanes {
    if is_dark(arena, hutches, :hutch, viewers.at(k)) { result[k] == 0 }
  }

  var glance = Glance()
  glance.gather(arena, hutches, :hutch, viewers, axes, wanted)
  settle(glance, wanted, lane => {
    var eyes = Eyes(viewers.at(lane), headings[lane])
    eyes.gather_from(arena, hutches, :hutch)
    eyes
  })
}

// Takes the levels from a glance, and has `look` work out exactly those that it left open.
inline fn settle(glance: Glance, wanted: Mask, look: fn(Lane) -> Eyes) -> [i32; lanes] {
  (lefts, rights, unsure) = glance.levels()
  var levels = [i32(0); lanes]
  for k in 0..lanes { levels[k] = lefts[k] | (rights[k] << 16) }
  for lane in Lanes(unsure & wanted) {
    invariant every k in 0..lanes {
      if glance.is_unlit(k) { levels[k] == 0 and not _rest.has(k) }
    }

    (left, right) = look(lane).levels()
    levels[lane] = i32(left | (right << 16))
  }

  levels
}

inline fn find_encounters(
  edit encounters: List<Encounter>,
  slots: Run,
  in_touch: [Run],
  poses: Poses,
  viewers: Viewers,
  count: ProofOnly<Int>,
) {
  proved require viewers.is_framed(), slots.end - slots.start <= lanes
  proved require every k in 0..slots.end - slots.start {
    viewers.at(k) == poses.at(slots.start + k)
  }

  proved require every run in in_touch { run.end <= count }
  claim every each in encounters { each.is_sound(slots, count) }
  claim every run in in_touch, slot in run.start..run.end {
    has_encounters_with(encounters, slots, poses, slot)
  }

  encounters.clear()
  for done, run in in_touch {
    invariant every each in encounters { each.is_sound(slots, count) }
    invariant every earlier in in_touch[..done], slot in earlier.start..earlier.end {
      has_encounters_with(encounters, slots, poses, slot)
    }

    for start in run.start..run.end by lanes {
      invariant every each in encounters { each.is_sound(slots, count) }
      invariant every earlier in in_touch[..done], slot in earlier.start..earlier.end {
        has_encounters_with(encounters, slots, poses, slot)
      }

      invariant every slot in run.start..min(start, run.end) {
        has_encounters_with(encounters, slots, poses, slot)
      }

      add_encounters(
        edit encounters,
        slots,
        Run { start, end: min(start + lanes, run.end) },
        poses,
        viewers,
        count,
      )
    }
  }
}

// Adds the encounters with a row of other slots.
inline fn add_encounters(
  edit encounters: List<Encounter>,
  slots: Run,
  others: Run,
  poses: Poses,
  viewers: Viewers,
  count: ProofOnly<Int>,
) {
  proved require viewers.is_framed(), slots.end - slots.start <= lanes, others.end <= count
  proved require every k in 0..slots.end - slots.start {
    viewers.at(k) == poses.at(slots.start + k)
  }

  proved require every each in encounters { each.is_sound(slots, count) }
  claim every each in encounters { each.is_sound(slots, count) }
  claim every slot: Int {
    if others.has(slot) or has_encounters_with(old encounters, slots, poses, slot) {
      has_encounters_with(encounters, slots, poses, slot)
    }
  }

  (x, y) = poses.places_from(others.start)
  near = lanes_within(safe_distance, viewers.frame, x, y)
  prove every other in 0..lanes, k in 0..lanes {
    if could_meet(viewers.at(k), poses.at(others.start + other)) { has_lane(near, other) }
  } by {
    rays.box_is_nearer(safe_distance, viewers.frame, viewers.at(k), x[other], y[other])
  }

  for other in Lanes(near & first_lanes(others.end - others.start)) {
    invariant every k in 0..lanes {
      if _rest.has(k) { others.start + k < others.end }
    }

    invariant every each in encounters { each.is_sound(slots, count) }
    invariant every slot: Int {
      if has_encounters_with(old encounters, slots, poses, slot) {
        has_encounters_with(encounters, slots, poses, slot)
      }
    }

    invariant every k in 0..others.end - others.start {
      _rest.has(k) or has_encounters_with(encounters, slots, poses, others.start + k)
    }

    slot = others.start + other
    (other_x, other_y) = (x[other], y[other])
    members = first_lanes(min(slot, slots.end) - slots.start)
      & lanes_where(k => is_within(safe_distance, other_x - viewers.x[k], other_y - viewers.y[k]))
    if members != 0 { encounters.push(Encounter { members, slot }) }
    prove has_encounters_with(encounters, slots, poses, slot)
  }
}

inline fn find_lit_tortoises(
  edit scene: Scene,
  in_sight: [Run],
  poses: Poses,
  frame: Box,
  count: ProofOnly<Int>,
) {
  proved require every run in in_sight { run.end <= count }
  claim every lamp in scene.lamps.places { poses.has_lamp_at(count, lamp) }

  scene.clear_lamps()
  for run in in_sight {
    invariant every lamp in scene.lamps.places { poses.has_lamp_at(count, lamp) }

    for start in run.start..run.end by lanes {
      invariant every lamp in scene.lamps.places { poses.has_lamp_at(count, lamp) }

      (x, y) = poses.places_from(start)
      levels = poses.lamp[start..start + lanes]
      shining = lanes_within(Glow.tortoise.reach, frame, x, y) & lanes_where(k => levels[k] > 0)
      for lane in Lanes(shining & first_lanes(min(run.end - start, lanes))) {
        invariant every k in 0..lanes {
          if _rest.has(k) { start + k < run.end and levels[k] > 0 }
        }

        invariant every lamp in scene.lamps.places { poses.has_lamp_at(count, lamp) }

        prove poses.has_lamp_at(count, poses.at(start + lane))
        scene.add_lamp(Lamp { x: x[lane], y: y[lane], level: F32(levels[lane]) })
      }
    }
  }
}

spec fn Poses.has_lamp_at(self, count: Int, at: Point) -> Bool {
  any slot in 0..count { (@lamp.get(slot) else 0) > 0 and @at(slot) == at }
}

// Returns the places in a row of slots.
inline fn Poses.places_from(self, start: Size) -> (Coordinates, Coordinates) {
  claim every k in 0..lanes { Point { x: result.0[k], y: result.1[k] } == @at(start + k) }

  (xs, ys) = (@x[start..start + lanes], @y[start..start + lanes])
  var x: Coordinates = [0; lanes], y: Coordinates = [0; lanes]
  for k in 0..lanes { (x[k], y[k]) = (xs[k], ys[k]) }
  (x, y)
}

// What a tortoise's eyes read. A pair that has no links reads 0.
pub data Sight { eyes: i32, hutch_eyes: i32 }

pub inline fn Flock.sight_of(self, lane: Lane) -> Sight {
  Sight { eyes: @eyes[lane], hutch_eyes: @hutch_eyes[lane] }
}

// Returns the left and the right levels of a row of pairs of eyes.
pub inline fn levels_in(pairs: [i32; lanes]) -> (Levels, Levels) {
  var left: Levels = [0; lanes], right: Levels = [0; lanes]
  for k in 0..lanes { (left[k], right[k]) = (pairs[k] & 0xffff, pairs[k] >> 16) }
  (left, right)
}
