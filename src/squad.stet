// Up to 16 tortoises of one wiring, which think and step together wherever they are. Spare lanes
// copy the first tortoise's start, and nothing sees or meets them.
part proofs/squad

import ./arena { Arena }
import ./battery { Charges, full_charge }
import ./brain { Action, Actions, Brains, Circuit, Speed, signal_index }
import ./eye_pair { EyePairs, unlit }
import ./geometry { Coordinates, Headings, Offset, Point, direction, full_circle, unit_length }
import ./ground { Ground }
import ./puts { Put }
import ./ring { Levels, full_level }
import ./rows { Lane, LaneCount, Lanes, Mask, has_lane, lanes, lanes_where }
import ./shell { Bumpers, covers_charger, is_clear_of_walls }
import ./sight { Sight, levels_in }
import ./tortoise { Start, Tortoise, is_one_step, speed_of, turn_of }
import ./wiring { Sensor, Wiring }

pub type Squad {
  pub readonly wiring: Size,
  pub readonly size: LaneCount,
  pub readonly x: Coordinates,
  pub readonly y: Coordinates,
  pub readonly heading: Headings,
  pub readonly charge: Charges,
  pub readonly on_charger: Mask,
  pub readonly brains: Brains,
  pub readonly actions: Actions = Actions {},  // What the motors and lamps did in the latest tick.

  // Whose bumpers were pressed by what stopped the latest step.
  left_bumped: Mask = 0,
  right_bumped: Mask = 0,
  rear_bumped: Mask = 0,

  // Where they tried to step in the latest tick.
  goal_x: Coordinates,
  goal_y: Coordinates,
  goal_on_charger: Mask = 0,
  has_goal: Mask = 0,

  // What the eyes see, between `see` and `plan`.
  pub readonly eyes: EyePairs = [unlit; lanes],
  pub readonly hutch_eyes: EyePairs = [unlit; lanes],
}
  claim @brains.signals.get(Int(Sensor.always)) is some(levels)
    and levels.all(level => level == full_level)

  // A tortoise never feels a bump at the end that it's driving away from.
  claim every lane in 0..lanes {
    if @actions.left[lane] + @actions.right[lane] < 0 {
      not has_lane(@left_bumped, lane) and not has_lane(@right_bumped, lane)
    } else {
      not has_lane(@rear_bumped, lane)
    }
  }

pub fn Squad.new(starts: [Start], wiring: Wiring, circuit: Circuit, ground: Ground) -> Squad {
  require 0 < starts.size <= lanes
  proved require every start in starts { is_clear_of_walls(ground.arena, start.at) }
  proved require circuit.links == wiring.links
  claim result.is_well_placed(ground.arena) and result.size == starts.size
  claim every lane, start in starts { result.at(lane) == start.at }
  claim result.wiring == starts[0].wiring and result.brains.circuit == circuit

  var x: Coordinates = [0; lanes], y: Coordinates = [0; lanes]
  var heading: Headings = [0; lanes], charge: Charges = [0; lanes]
  for k in 0..lanes {
    start = starts[if k < starts.size { k } else { 0 }]
    (x[k], y[k]) = (i32(start.at.x), i32(start.at.y))
    (heading[k], charge[k]) = (i32(start.heading), start.charge)
  }

  var brains = Brains(wiring, circuit)
  brains.feel(:always, [full_level; lanes])
  prove every k in 0..lanes { ground.arena.has_point(Point { x: x[k], y: y[k] }) } by {
    shell.edge_is_far(ground.arena, Point { x: x[k], y: y[k] })
  }

  on_charger = ground.footing(x, y).on_charger
  Squad {
    wiring: starts[0].wiring,
    size: starts.size,
    x,
    y,
    heading,
    charge,
    on_charger,
    brains,
    goal_x: x,
    goal_y: y,
  }
}

pub inline fn Squad.at(self, lane: Lane) -> Point { Point { x: @x[lane], y: @y[lane] } }
pub inline fn Squad.goal(self, lane: Lane) -> Point { Point { x: @goal_x[lane], y: @goal_y[lane] } }
pub inline fn Squad.bumped(self) -> Mask { @left_bumped | @right_bumped | @rear_bumped }

// Whose steps nothing has stopped.
pub inline fn Squad.stepping(self) -> Mask { @has_goal & ~@bumped() }

// No shell is in a wall, and just those that are on a charging place are marked.
pub spec fn Squad.is_well_placed(self, arena: Arena) -> Bool {
  every lane in 0..lanes {
    is_clear_of_walls(arena, @at(lane))
      and has_lane(@on_charger, lane) == covers_charger(arena, @at(lane))
  }
}

// The same, of where the steps that nothing has stopped would end.
pub spec fn Squad.is_well_aimed(self, arena: Arena) -> Bool {
  every lane in 0..lanes {
    (not has_lane(@stepping(), lane) or is_clear_of_walls(arena, @goal(lane)))
      and has_lane(@goal_on_charger, lane) == covers_charger(arena, @goal(lane))
  }
}

// Each goal is a step away, and so far only walls have stopped anyone.
pub spec fn Squad.has_planned(self, arena: Arena) -> Bool {
  every lane in 0..lanes {
    is_one_step(@at(lane), @goal(lane))
      and has_lane(@stepping(), lane)
        == (@goal(lane) != @at(lane) and is_clear_of_walls(arena, @goal(lane)))
  }
}

pub fn Squad.tortoise(self, lane: Lane, name: Str) -> Tortoise {
  Tortoise {
    name,
    wiring: @wiring,
    at: @at(lane),
    heading: @heading[lane],
    charge: @charge[lane],
    action: Action {
      left: @actions.left[lane],
      right: @actions.right[lane],
      lamp: @actions.lamp[lane],
    },
    bumpers: Bumpers {
      left: has_lane(@left_bumped, lane),
      right: has_lane(@right_bumped, lane),
      rear: has_lane(@rear_bumped, lane),
    },
    pushes: @brains.pushes.map(row => Int(row[lane])),
  }
}

// Whether this is what `before` became by having some tortoises carried, or none.
pub spec fn Squad.is_only_carried(self, before: Squad) -> Bool {
  identical(self, Squad { ..before, x: @x, y: @y, heading: @heading, on_charger: @on_charger })
}

// Carries a tortoise to another place. All but its footing comes with it.
pub fn Squad.put_down(edit self, lane: Lane, put: Put, arena: Arena) {
  proved require @is_well_placed(arena), arena.is_open_center(put.at)
  claim @is_well_placed(arena) and @is_only_carried(old self)
  claim @at(lane) == put.at and @heading[lane] == (put.heading else (old @heading)[lane])
  claim every k in 0..lanes {
    k == lane or (@at(k) == (old self).at(k) and @heading[k] == (old @heading)[k])
  }

  (@x[lane], @y[lane]) = (i32(put.at.x), i32(put.at.y))
  if put.heading is some(heading) { @heading[lane] = i32(heading) }
  is_on_charger = shell.is_on_charger(arena, put.at)
  @on_charger = lanes_where(k => if k == lane { is_on_charger } else { has_lane(@on_charger, k) })
}

pub inline fn Squad.see(edit self, lane: Lane, sight: Sight) {
  (@eyes[lane], @hutch_eyes[lane]) = (sight.eyes, sight.hutch_eyes)
}

// What a sensor would tell its links now.
pub spec fn Squad.reading(self, sensor: Sensor, lane: Lane) -> Int {
  match sensor {
    :left_eye => @eyes[lane].left()
    :right_eye => @eyes[lane].right()
    :left_hutch_eye => @hutch_eyes[lane].left()
    :right_hutch_eye => @hutch_eyes[lane].right()
    :left_bumper => full_level * Int(has_lane(@left_bumped, lane))
    :right_bumper => full_level * Int(has_lane(@right_bumped, lane))
    :rear_bumper => full_level * Int(has_lane(@rear_bumped, lane))
    :battery => Int(@charge[lane]) * full_level / full_charge
    :charging => full_level * Int(has_lane(@on_charger, lane))
    :always => full_level
  }
}

// What it told them in the latest tick.
pub spec fn Squad.said(self, sensor: Sensor, lane: Lane) -> Int {
  @brains.past.said(signal_index(:sensor(sensor)), lane, 0)
}

// Whether that's what a pair of eyes saw.
pub spec fn Squad.has_passed_on(self, lane: Lane, sight: Sight) -> Bool {
  @said(:left_eye, lane) == sight.eyes.left()
    and @said(:right_eye, lane) == sight.eyes.right()
    and @said(:left_hutch_eye, lane) == sight.hutch_eyes.left()
    and @said(:right_hutch_eye, lane) == sight.hutch_eyes.right()
}

// Whether each sensor but the eyes told them what it would have read in `before`.
pub spec fn Squad.has_felt(self, before: Squad) -> Bool {
  every sensor in Sensor.all, lane in 0..lanes {
    sensor is :left_eye | :right_eye | :left_hutch_eye | :right_hutch_eye
      or @said(sensor, lane) == before.reading(sensor, lane)
  }
}

// Whether this has the wiring that `before` had, and just one more tick in its past.
pub spec fn Squad.has_aged_from(self, before: Squad) -> Bool {
  @size == before.size
    and @wiring == before.wiring
    and @brains.circuit == before.brains.circuit
    and @brains.past.ticks.size > 0
    and @brains.past.ticks[1..] == before.brains.past.ticks
}

// Senses, thinks and turns, and picks steps. Those that would end in a wall are stopped.
pub simd fn Squad.plan(edit self, circuit: Circuit, is_cut: [Bool], arena: Arena, ground: Ground) {
  proved require ground.arena == arena, @is_well_placed(arena), circuit == @brains.circuit
  claim @has_aged_from(old self) and @brains.is_cut == is_cut
  claim every sensor in Sensor.all, lane in 0..lanes {
    @said(sensor, lane) == (old self).reading(sensor, lane)
  }

  claim @charge == old @charge and @x == old @x and @y == old @y
  claim @is_well_placed(arena) and @is_well_aimed(arena) and @has_planned(arena)

  @sense()
  (@left_bumped, @right_bumped, @rear_bumped) = (0, 0, 0)
  wanted = @brains.think(circuit, is_cut)
  for k in 0..lanes {
    has_power = @charge[k] > 0
    @actions.left[k] = if has_power { wanted.left[k] } else { 0 }
    @actions.right[k] = if has_power { wanted.right[k] } else { 0 }
    @actions.lamp[k] = if has_power { wanted.lamp[k] } else { 0 }
  }

  @aim()
  prove every lane in 0..lanes { arena.has_point(@goal(lane)) } by {
    shell.edge_is_far(arena, @at(lane))
  }

  footing = ground.footing(@goal_x, @goal_y)
  @goal_on_charger = footing.on_charger
  @has_goal = lanes_where(k => (@goal_x[k] != @x[k]) | (@goal_y[k] != @y[k]))
  for lane in Lanes(footing.on_wall) {
    invariant every k in 0..lanes {
      has_lane(footing.on_wall, k) == (_rest.has(k) or has_lane(@bumped(), k))
    }

    @bump_walls(lane, arena)
  }
}

inline fn Squad.sense(edit self) {
  claim every sensor in Sensor.all, lane in 0..lanes {
    @brains.signals.get(Int(sensor)) is some(levels) and levels[lane] == @reading(sensor, lane)
  }

  (left_eyes, right_eyes) = levels_in(@eyes)
  (left_hutch_eyes, right_hutch_eyes) = levels_in(@hutch_eyes)
  var gauges: Levels = [0; lanes]
  for k in 0..lanes { gauges[k] = battery.gauge(@charge[k]) }

  @brains.feel(:left_eye, left_eyes)
  @brains.feel(:right_eye, right_eyes)
  @brains.feel(:left_hutch_eye, left_hutch_eyes)
  @brains.feel(:right_hutch_eye, right_hutch_eyes)
  @brains.feel(:left_bumper, switches(@left_bumped))
  @brains.feel(:right_bumper, switches(@right_bumped))
  @brains.feel(:rear_bumper, switches(@rear_bumped))
  @brains.feel(:battery, gauges)
  @brains.feel(:charging, switches(@on_charger))
}

inline fn switches(on: Mask) -> Levels {
  var levels: Levels = [0; lanes]
  for k in 0..lanes {
    levels[k] = if has_lane(on, k) { full_level } else { 0 }
  }

  levels
}

type Unit = i32 where -unit_length <= it <= unit_length
const directions_x: List<Unit> = List.filled_by(full_circle, heading => Unit(direction(heading).x))
const directions_y: List<Unit> = List.filled_by(full_circle, heading => Unit(direction(heading).y))

// Turns, and sets the goals a step along the new headings.
inline fn Squad.aim(edit self) {
  claim every lane in 0..lanes { is_one_step(@at(lane), @goal(lane)) }

  for k in 0..lanes {
    ahead = @heading[k] + turn_of(@actions.left[k], @actions.right[k])
    @heading[k] = ahead
      + (if ahead < 0 { full_circle } else if ahead >= full_circle { -full_circle } else { 0 })
  }

  var along_x: [Unit; lanes] = [0; lanes], along_y: [Unit; lanes] = [0; lanes]
  for k in 0..lanes { along_x[k] = directions_x[@heading[k]] }
  for k in 0..lanes { along_y[k] = directions_y[@heading[k]] }
  proof directions_are_units()
  for k in 0..lanes {
    speed = speed_of(@actions.left[k], @actions.right[k])
    proof step_is_short(along_x[k], along_y[k], speed)
    @goal_x[k] = @x[k] + along_x[k] * speed / unit_length
    @goal_y[k] = @y[k] + along_y[k] * speed / unit_length
  }
}

// Stops a tortoise's step. `contact` is the way to what it met.
pub fn Squad.bump(edit self, lane: Lane, contact: Offset) {
  claim every k in 0..lanes {
    has_lane(@bumped(), k) == (has_lane((old self).bumped(), k) or k == lane)
  }

  var bumpers = Bumpers {}
  is_reversing = @actions.left[lane] + @actions.right[lane] < 0
  bumpers.press(@heading[lane], is_reversing, contact)
  @left_bumped |= u16(bumpers.left) << lane
  @right_bumped |= u16(bumpers.right) << lane
  @rear_bumped |= u16(bumpers.rear) << lane
}

// Stops a tortoise's step at each wall that's in its way.
fn Squad.bump_walls(edit self, lane: Lane, arena: Arena) {
  proved require not is_clear_of_walls(arena, @goal(lane))
  claim every k in 0..lanes {
    has_lane(@bumped(), k) == (has_lane((old self).bumped(), k) or k == lane)
  }

  for done, contact in shell.wall_contacts(arena, @goal(lane)) {
    invariant every k in 0..lanes {
      has_lane(@bumped(), k) == (has_lane((old self).bumped(), k) or (k == lane and done > 0))
    }

    @bump(lane, contact)
  }
}

// Whether this is what `before` became by having some steps stopped, or none.
pub spec fn Squad.is_only_bumped(self, before: Squad) -> Bool {
  identical(self, Squad {
    ..before,
    left_bumped: @left_bumped,
    right_bumped: @right_bumped,
    rear_bumped: @rear_bumped,
  })
    and every lane in 0..lanes {
      has_lane(before.stepping(), lane) or not has_lane(@stepping(), lane)
    }
}

// Whether this is what `before` became by taking its steps, and charging where it's marked.
pub spec fn Squad.has_moved_from(self, before: Squad) -> Bool {
  @size == before.size
    and @goal_x == before.goal_x
    and @goal_y == before.goal_y
    and @wiring == before.wiring
    and @brains == before.brains
    and every lane in 0..lanes {
      @at(lane)
          == (if has_lane(before.stepping(), lane) { before.goal(lane) } else { before.at(lane) })
        and if has_lane(@on_charger, lane) {
          @charge[lane] > before.charge[lane] or @charge[lane] == full_charge
        } else {
          @charge[lane] <= before.charge[lane]
        }
    }
}

// Takes the steps that nothing has stopped.
pub inline fn Squad.move(edit self) {
  claim @has_moved_from(old self)
  claim every arena: Arena {
    if (old self).is_well_placed(arena) and (old self).is_well_aimed(arena) {
      @is_well_placed(arena)
    }
  }

  stepping = @stepping()
  @on_charger = (@goal_on_charger & stepping) | (@on_charger & ~stepping)
  for k in 0..lanes {
    @x[k] = if has_lane(stepping, k) { @goal_x[k] } else { @x[k] }
    @y[k] = if has_lane(stepping, k) { @goal_y[k] } else { @y[k] }
    action = Action { left: @actions.left[k], right: @actions.right[k], lamp: @actions.lamp[k] }
    @charge[k] = battery.after_tick(@charge[k], action, has_lane(@on_charger, k))
  }
}
