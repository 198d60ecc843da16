// Up to 16 tortoises that are near each other, and so can look around together. A flock lasts for
// some ticks, and notes at the start all that could matter to it before then.
import ./arena { Arena }
import ./encounters { Encounter, are_encounters, could_meet, find_encounters, safe_distance }
import ./eye_pair { EyePairs, unlit }
import ./geometry { Area, Box }
import ./glance { Axes }
import ./light { Glow, is_lamplit, is_lit }
import ./nearby { Nearby, Run }
import ./poses { Poses }
import ./rays { Lamp, Viewers, lanes_within }
import ./ring { full_level }
import ./rows { Lane, Lanes, Mask, first_lanes, has_lane, lanes, lanes_where }
import ./scene { Scene }
import ./sight { Sight, read_eyes, read_hutch_eyes }
import ./walls { Walls }

// The things that never change.
pub type Scenery {
  pub readonly arena: Arena,
  pub readonly walls: Walls,
  pub readonly hutches: Nearby,
}
  claim @walls.arena == @arena
  claim every spot in @hutches.spots { @arena.is_center_of(:hutch, spot.at) }

pub fn Scenery.new(arena: Arena) -> Scenery {
  claim result.arena == arena

  Scenery { arena, walls: Walls(arena), hutches: light.fixed_lights(arena, :hutch, :hutch) }
}

pub const lifetime = 16  // ticks

// No step is longer than a motor's top speed, so this is as far as anyone gets in a flock's life.
pub const drift = (lifetime - 1) * full_level

pub type Flock {
  pub readonly slots: Run = Run { start: 0, end: 0 },
  pub readonly range: ProofOnly<Area> = proof_only(Area { left: 0, top: 0, right: 0, bottom: 0 }),

  // What each member's eyes read.
  pub readonly eyes: EyePairs = [unlit; lanes],
  pub readonly hutch_eyes: EyePairs = [unlit; lanes],

  pub readonly encounters: List<Encounter> = [],

  // Gathering light is most of a tick's work, so it's skipped for eyes that have no links.
  uses_eyes: Mask = 0,
  uses_hutch_eyes: Mask = 0,

  lamps: Scene = Scene(),
  hutches: Scene = Scene(),
  lit_tortoises: Scene = Scene(),
  in_sight: List<Run> = [],  // These slots have all who may come within sight.
  in_touch: List<Run> = [],  // These have all who may come near, apart from earlier flocks.
}

pub fn Flock.new() -> Flock { Flock {} }

pub spec fn Flock.size(self) -> Int { @slots.end - @slots.start }
pub spec fn Flock.fits(self, count: Int) -> Bool { 0 < @size() <= lanes and @slots.end <= count }

pub fn Flock.enlist(edit self, slots: Run, uses_eyes: Mask, uses_hutch_eyes: Mask) {
  require 0 < slots.end - slots.start <= lanes
  claim @slots == slots

  (@slots, @uses_eyes, @uses_hutch_eyes) = (slots, uses_eyes, uses_hutch_eyes)
}

// Whether its notes hold good for as long as these lamps are lit, and nobody is further than
// `drift` from their spot.
pub spec fn Flock.is_surveyed(self, arena: Arena, lamps: Nearby, everyone: Nearby) -> Bool {
  @fits(everyone.spots.size)
    and has_members(@range, @slots, everyone)
    and has_neighbors(@in_touch, @range, @slots, everyone)
    and (@uses_eyes == 0 or is_lamp_survey(@lamps, arena, @range, lamps))
    and (@uses_eyes == 0 or @lit_tortoises.slabs.cover(arena, @range, Glow.tortoise.reach))
    and (@uses_eyes == 0 or every run in @in_sight { run.end <= everyone.spots.size })
    and (@uses_hutch_eyes == 0 or is_hutch_survey(@hutches, arena, @range))
}

spec fn has_members(range: Area, slots: Run, everyone: Nearby) -> Bool {
  every slot, spot in everyone.spots {
    if slots.has(slot) { range.has_near(-drift, spot.at) }
  }
}

spec fn has_neighbors(runs: [Run], range: Area, slots: Run, everyone: Nearby) -> Bool {
  (every run in runs { slots.start < run.start and run.end <= everyone.spots.size })
    and every slot, spot in everyone.spots {
      if slot > slots.start and range.has_near(safe_distance + drift, spot.at) {
        any run in runs { run.has(slot) }
      }
    }
}

spec fn is_lamp_survey(scene: Scene, arena: Arena, range: Area, lamps: Nearby) -> Bool {
  scene.is_ready_for(arena, range, Glow.lamp.reach)
    and every lamp in scene.lamps.places { lamps.has_spot_at(lamp) }
}

spec fn is_hutch_survey(scene: Scene, arena: Arena, range: Area) -> Bool {
  scene.is_ready_for(arena, range, Glow.hutch.reach)
    and every hutch in scene.lamps.places { arena.is_center_of(:hutch, hutch) }
}

// `everyone` has a spot for each slot, and `is_new` is true in the flock's first tick.
pub inline fn Flock.sense(
  edit self,
  scenery: Scenery,
  lamps: Nearby,
  poses: Poses,
  everyone: Nearby,
  is_new: Bool,
) {
  proved require poses.are_near(everyone, drift), not is_new or poses.are_near(everyone, 0)
  proved require if is_new {
    @fits(everyone.spots.size)
  } else {
    @is_surveyed(scenery.arena, lamps, everyone)
  }

  claim @slots == old @slots and @is_surveyed(scenery.arena, lamps, everyone)
  claim @has_seen_fairly(scenery.arena, lamps, poses, everyone.spots.size)
  claim are_encounters(@encounters, @slots, poses, everyone.spots.size)

  if is_new { @survey(scenery, lamps, poses, everyone) }
  @look(scenery.arena, proof_only(lamps), poses, proof_only(everyone))
}

simd fn Flock.survey(edit self, scenery: Scenery, lamps: Nearby, poses: Poses, everyone: Nearby) {
  proved require @fits(everyone.spots.size), poses.are_near(everyone, 0)
  claim @is_surveyed(scenery.arena, lamps, everyone)

  range = @viewers(poses).frame.area().grown(drift)
  @range = proof_only(range)
  prove has_members(range, @slots, everyone)
  everyone.list_runs(range.grown(safe_distance + drift), @slots.start + 1, edit @in_touch)

  if @uses_eyes != 0 {
    @lamps.survey(range, lamps, Glow.lamp.reach, scenery.walls, @uses_eyes.count_ones())
    @lit_tortoises.find_walls(
      range.grown(Glow.tortoise.reach),
      scenery.walls,
      @uses_eyes.count_ones(),
    )
    everyone.list_runs(range.grown(Glow.tortoise.reach + drift), 0, edit @in_sight)
  }

  if @uses_hutch_eyes != 0 {
    @hutches.survey(
      range,
      scenery.hutches,
      Glow.hutch.reach,
      scenery.walls,
      @uses_hutch_eyes.count_ones(),
    )
  }
}

inline fn Flock.viewers(self, poses: Poses) -> Viewers {
  proved require @fits(poses.x.size), poses.y.size == poses.x.size
  claim result.is_framed()
  claim every k in 0..lanes {
    result.at(k) == poses.at(@slots.start + if k < @size() { k } else { 0 })
  }

  Viewers(@row_of(poses.x), @row_of(poses.y))
}

// Returns a number for each member. The spare lanes repeat the first.
inline fn Flock.row_of<T: Plain>(self, numbers: [T]) -> [T; lanes] {
  from_first = numbers[@slots.start..@slots.start + lanes]
  members = first_lanes(@slots.end - @slots.start)
  var row = [from_first[0]; lanes]
  for k in 0..lanes {
    row[k] = if has_lane(members, k) { from_first[k] } else { row[k] }
  }

  row
}

// Whether each member's eyes read 0, unless something shines on it.
pub spec fn Flock.has_seen_fairly(
  self,
  arena: Arena,
  lamps: Nearby,
  poses: Poses,
  count: Int,
) -> Bool {
  every lane in 0..lanes {
    if lane < @size() {
      at = poses.at(@slots.start + lane)
      (@eyes[lane] == unlit or is_lamplit(arena, lamps, at) or poses.shine_on(count, arena, at))
        and (@hutch_eyes[lane] == unlit or is_lit(arena, :hutch, :hutch, at))
    }
  }
}

simd fn Flock.look(
  edit self,
  arena: Arena,
  lamps: ProofOnly<Nearby>,
  poses: Poses,
  everyone: ProofOnly<Nearby>,
) {
  proved require @is_surveyed(arena, lamps, everyone), poses.are_near(everyone, drift)
  claim @is_surveyed(arena, lamps, everyone)
  claim @has_seen_fairly(arena, lamps, poses, everyone.spots.size)
  claim are_encounters(@encounters, @slots, poses, everyone.spots.size)

  spec count = everyone.spots.size
  viewers = @viewers(poses)
  prove every k in 0..lanes { @range.has(viewers.at(k)) }

  find_encounters(edit @encounters, @slots, @in_touch, poses, viewers, proof_only(count))

  axes = Axes.of(@row_of(poses.heading))
  (@eyes, @hutch_eyes) = ([unlit; lanes], [unlit; lanes])
  headings = poses.heading[@slots.start..@slots.end]
  if @uses_eyes != 0 {
    find_lit_tortoises(edit @lit_tortoises, @in_sight, poses, viewers.frame, proof_only(count))
    @eyes = read_eyes(arena, @lamps, @lit_tortoises, viewers, axes, headings, @uses_eyes)
  }

  if @uses_hutch_eyes != 0 {
    @hutch_eyes = read_hutch_eyes(arena, @hutches, viewers, axes, headings, @uses_hutch_eyes)
  }
}

inline fn find_lit_tortoises(
  edit scene: Scene,
  in_sight: [Run],
  poses: Poses,
  frame: Box,
  count: ProofOnly<Int>,
) {
  proved require every run in in_sight { run.end <= count }
  claim every lamp in scene.lamps.places { poses.has_lamp_at(count, lamp) }

  scene.clear_lamps()
  for run in in_sight {
    for start in run.start..run.end by lanes {
      (x, y) = poses.places_from(start)
      levels = poses.lamp[start..start + lanes]
      shining = lanes_within(Glow.tortoise.reach, frame, x, y) & lanes_where(k => levels[k] > 0)
      for lane in Lanes(shining & first_lanes(min(run.end - start, lanes))) {
        invariant every k in 0..lanes {
          if _rest.has(k) { start + k < run.end and levels[k] > 0 }
        }

        scene.add_lamp(Lamp { x: x[lane], y: y[lane], level: F32(levels[lane]) })
      }
    }
  }
}

pub inline fn Flock.sight_of(self, lane: Lane) -> Sight {
  Sight { eyes: @eyes[lane], hutch_eyes: @hutch_eyes[lane] }
}
