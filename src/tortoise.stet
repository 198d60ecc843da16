// One tortoise's part in a tick. It never sees another tortoise, only spots and light.
import ./arena { Arena }
import ./battery { Charge }
import ./brain { Action, Brain, Readings }
import ./flock { Sight, levels_in }
import ./geometry { Heading, Point, step_along, turned }
import ./nearby { Nearby }
import ./ring { Level, full_level }
import ./shell { Bumpers }
import ./wiring { Wiring }

// How a tortoise begins. `wiring` is a position in the world's list of them.
pub data Start { name: Text, wiring: Size, at: Point, heading: Heading, charge: Charge }

pub type Tortoise {
  pub readonly name: Text,
  pub readonly wiring: Size,
  pub readonly at: Point,
  pub readonly heading: Heading,
  pub readonly charge: Charge,
  pub readonly brain: Brain,
  pub readonly action: Action,    // What its motors and lamp did in the latest tick.
  pub readonly bumpers: Bumpers,  // What stopped its latest step.
  pub readonly goal: Point?,      // Where it's about to step, between `plan` and `move`.
}

pub fn Tortoise.new(start: Start, wiring: Wiring) -> Tortoise {
  Tortoise {
    name: start.name,
    wiring: start.wiring,
    at: start.at,
    heading: start.heading,
    charge: start.charge,
    brain: Brain(wiring),
    action: Action {},
    bumpers: Bumpers {},
    goal: none,
  }
}

// Returns the latest tick's turn, in tenths of a degree clockwise.
pub fn Tortoise.turn(self) -> Int { (@action.left - @action.right) / 10 }

// Returns the length of the step that it tried in the latest tick, which is negative in reverse.
pub fn Tortoise.speed(self) -> Int { (@action.left + @action.right) / 2 }

// Senses, thinks and turns, and picks a step that's clear of the walls and of where the others are.
pub fn Tortoise.plan(
  edit self,
  id: Size,
  wiring: Wiring,
  arena: Arena,
  sight: Sight,
  others: Nearby,
) {
  claim @charge == old @charge and @at == old @at
  claim if @goal is some(chosen) { shell.is_clear_of_walls(arena, chosen) }

  readings = @sense(arena, sight)
  wanted = @brain.think(wiring, readings)
  @action = if @charge > 0 { wanted } else { Action {} }
  @heading = turned(@heading, @turn())

  step = step_along(@heading, @speed())
  goal = Point { x: @at.x + step.x, y: @at.y + step.y }
  var bumpers = @bumps_at(goal, id, others)
  if shell.wall_contact(arena, goal) is some(contact) { bumpers.press(@heading, contact) }

  @bumpers = bumpers
  @goal = if goal == @at or bumpers.any_pressed() { none } else { goal }
}

// Takes the planned step, unless it meets another's. Then both stay put, so that neither is
// favored.
pub fn Tortoise.move(edit self, id: Size, arena: Arena, goals: Nearby) {
  claim @at == old @at or old @goal == @at
  claim if @charge > old @charge { shell.covers_charger(arena, @at) }

  if @goal.take() is some(goal) {
    @bumpers = @bumps_at(goal, id, goals)
    if not @bumpers.any_pressed() { @at = goal }
  }

  @charge = battery.after_tick(@charge, @action, shell.is_on_charger(arena, @at))
}

fn Tortoise.bumps_at(self, goal: Point, id: Size, others: Nearby) -> Bumpers {
  var bumpers = Bumpers {}
  others.each_within(shell.diameter, goal, other => {
    if other.id != id { bumpers.press(@heading, @at.offset_to(other.at)) }
  })

  bumpers
}

fn Tortoise.sense(self, arena: Arena, sight: Sight) -> Readings {
  (left_eye, right_eye) = levels_in(sight.eyes)
  (left_hutch_eye, right_hutch_eye) = levels_in(sight.hutch_eyes)
  [
    left_eye,
    right_eye,
    left_hutch_eye,
    right_hutch_eye,
    switch(@bumpers.left),
    switch(@bumpers.right),
    switch(@bumpers.rear),
    battery.gauge(@charge),
    switch(shell.is_on_charger(arena, @at)),
    full_level,
  ]
}

fn switch(is_on: Bool) -> Level {
  if is_on { full_level } else { 0 }
}
