// Up to 16 tortoises that are near each other, and so can look around together. A flock lasts for
// some ticks, and notes at the start all that could matter to it before then.
import ./arena { Arena }
import ./geometry { Box, Coordinates, NarrowCoordinate, NarrowHeading, Point }
import ./glance { Axes, Glance }
import ./light { Eyes, Glow }
import ./nearby { Nearby, Run }
import ./rays { Lamp, Viewers, is_within, lanes_within }
import ./ring { Level, Levels, full_level }
import ./rows { Lane, LaneCount, Mask, each_lane, first_lanes, has_lane, lanes, lanes_where }
import ./scene { Scene }
import ./shell
import ./walls { Walls }

// The things that never move.
pub data Scenery { arena: Arena, walls: Walls, lamps: Nearby, hutches: Nearby }

pub fn Scenery.new(arena: Arena) -> Scenery {
  Scenery {
    arena,
    walls: Walls(arena),
    lamps: light.fixed_lights(arena, :lamp, :lamp),
    hutches: light.fixed_lights(arena, :hutch, :hutch),
  }
}

// Every tortoise at the instant when a tick begins, a flock after a flock. A place in these lists
// is a slot. They have a row to spare at the end, so that a row can start at any slot.
pub data Poses {
  x: List<NarrowCoordinate>,
  y: List<NarrowCoordinate>,
  heading: List<NarrowHeading>,
  lamp: List<Level>,
}

pub const lifetime = 16  // ticks

// No step is longer than a motor's top speed, so this is as far as anyone gets in a flock's life.
pub const drift = (lifetime - 1) * full_level

// Two tortoises that are at least this far apart can't meet in a tick.
pub const safe_distance = shell.diameter + 2 * full_level

// The members that are too near the tortoise in a later slot to be safe from it.
pub data Encounter { members: Mask, slot: Size }

pub type Flock {
  pub readonly slots: Run = Run { start: 0, end: 0 },

  // What each member's eyes read, as the left level plus 2^16 times the right.
  eyes: [i32; lanes] = [0; lanes],
  hutch_eyes: [i32; lanes] = [0; lanes],

  pub readonly encounters: List<Encounter> = [],

  // Gathering light is most of a tick's work, so it's skipped for eyes that have no links.
  uses_eyes: Mask = 0,
  uses_hutch_eyes: Mask = 0,

  lamps: Scene = Scene(),
  hutches: Scene = Scene(),
  lit_tortoises: Scene = Scene(),
  in_sight: List<Run> = [],  // These slots have all who may come within sight.
  in_touch: List<Run> = [],  // These have all who may come near, apart from earlier flocks.
}

pub fn Flock.new() -> Flock { Flock {} }

pub fn Flock.enlist(edit self, slots: Run, uses_eyes: Mask, uses_hutch_eyes: Mask) {
  require 0 < slots.end - slots.start <= lanes

  (@slots, @uses_eyes, @uses_hutch_eyes) = (slots, uses_eyes, uses_hutch_eyes)
}

// Call this in the flock's first tick. `everyone` has a spot for each slot.
pub simd fn Flock.survey(edit self, scenery: Scenery, poses: Poses, everyone: Nearby) {
  range = Viewers(@row_of(poses.x), @row_of(poses.y)).frame.area().grown(drift)
  everyone.list_runs(range.grown(safe_distance + drift), @slots.start + 1, edit @in_touch)

  if @uses_eyes != 0 {
    @lamps.survey(range, scenery.lamps, Glow.lamp.reach, scenery.walls, @uses_eyes.count_ones())
    @lit_tortoises.find_walls(
      range.grown(Glow.tortoise.reach),
      scenery.walls,
      @uses_eyes.count_ones(),
    )
    everyone.list_runs(range.grown(Glow.tortoise.reach + drift), 0, edit @in_sight)
  }

  if @uses_hutch_eyes != 0 {
    @hutches.survey(
      range,
      scenery.hutches,
      Glow.hutch.reach,
      scenery.walls,
      @uses_hutch_eyes.count_ones(),
    )
  }
}

// Returns a number for each member. The spare lanes repeat the first.
inline fn Flock.row_of<T: Plain>(self, numbers: [T]) -> [T; lanes] {
  from_first = numbers[@slots.start..@slots.start + lanes]
  members = first_lanes(@slots.end - @slots.start)
  var row = [from_first[0]; lanes]
  for k in 0..lanes {
    row[k] = if has_lane(members, k) { from_first[k] } else { row[k] }
  }

  row
}

pub simd fn Flock.look(edit self, arena: Arena, poses: Poses) {
  viewers = Viewers(@row_of(poses.x), @row_of(poses.y))
  @find_encounters(poses, viewers)

  axes = Axes.of(@row_of(poses.heading))
  if @uses_eyes != 0 {
    @find_lit_tortoises(poses, viewers.frame)
    var glance = Glance()
    glance.gather(arena, @lamps, :lamp, viewers, axes, @uses_eyes)
    glance.gather(arena, @lit_tortoises, :tortoise, viewers, axes, @uses_eyes)
    @eyes = @settle(glance, @uses_eyes, poses, (edit eyes) => {
      eyes.gather_from(arena, @lamps, :lamp)
      eyes.gather_from(arena, @lit_tortoises, :tortoise)
    })
  }

  if @uses_hutch_eyes != 0 {
    var glance = Glance()
    glance.gather(arena, @hutches, :hutch, viewers, axes, @uses_hutch_eyes)
    @hutch_eyes = @settle(glance, @uses_hutch_eyes, poses, (edit eyes) => {
      eyes.gather_from(arena, @hutches, :hutch)
    })
  }
}

// Takes the levels from a glance, and has `gather` work out exactly those that it left open.
inline fn Flock.settle(
  self,
  glance: Glance,
  wanted: Mask,
  poses: Poses,
  gather: fn(edit Eyes),
) -> [i32; lanes] {
  (lefts, rights, unsure) = glance.levels()
  var levels = [i32(0); lanes]
  for k in 0..lanes { levels[k] = lefts[k] | (rights[k] << 16) }
  each_lane(unsure & wanted, lane => {
    slot = @slots.start + lane
    var eyes = Eyes(Point { x: poses.x[slot], y: poses.y[slot] }, poses.heading[slot])
    gather(edit eyes)
    (left, right) = eyes.levels()
    levels[lane] = i32(left | (right << 16))
  })

  levels
}

inline fn Flock.find_encounters(edit self, poses: Poses, viewers: Viewers) {
  @encounters.clear()
  for run in @in_touch {
    for start in run.start..run.end by lanes {
      (x, y) = poses.places_from(start)
      near = lanes_within(safe_distance, viewers.frame, x, y)
      each_lane(near & first_lanes(min(run.end - start, lanes)), other => {
        slot = start + other
        (other_x, other_y) = (x[other], y[other])
        members = first_lanes(min(slot, @slots.end) - @slots.start) & lanes_where(k => {
          is_within(safe_distance, viewers.x[k] - other_x, viewers.y[k] - other_y)
        })

        if members != 0 { @encounters.push(Encounter { members, slot }) }
      })
    }
  }
}

inline fn Flock.find_lit_tortoises(edit self, poses: Poses, frame: Box) {
  @lit_tortoises.clear_lamps()
  for run in @in_sight {
    for start in run.start..run.end by lanes {
      (x, y) = poses.places_from(start)
      levels = poses.lamp[start..start + lanes]
      shining = lanes_within(Glow.tortoise.reach, frame, x, y) & lanes_where(k => levels[k] > 0)
      each_lane(shining & first_lanes(min(run.end - start, lanes)), k => {
        @lit_tortoises.add_lamp(Lamp { x: x[k], y: y[k], level: F32(levels[k]) })
      })
    }
  }
}

// Returns the places in a row of slots.
inline fn Poses.places_from(self, start: Size) -> (Coordinates, Coordinates) {
  (xs, ys) = (@x[start..start + lanes], @y[start..start + lanes])
  var x: Coordinates = [0; lanes], y: Coordinates = [0; lanes]
  for k in 0..lanes { (x[k], y[k]) = (xs[k], ys[k]) }
  (x, y)
}

// What a tortoise's eyes read. A pair that has no links may read anything.
pub data Sight { eyes: i32, hutch_eyes: i32 }

pub inline fn Flock.sight_of(self, lane: Lane) -> Sight {
  Sight { eyes: @eyes[lane], hutch_eyes: @hutch_eyes[lane] }
}

// Returns the left and the right levels of a row of pairs of eyes.
pub inline fn levels_in(pairs: [i32; lanes]) -> (Levels, Levels) {
  var left: Levels = [0; lanes], right: Levels = [0; lanes]
  for k in 0..lanes { (left[k], right[k]) = (pairs[k] & 0xffff, pairs[k] >> 16) }
  (left, right)
}
