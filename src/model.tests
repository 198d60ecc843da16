// A slow and plain version of the rules, which the tests compare with the real one. It shares the
// program's types, but none of its logic.
import math { pi }
import ./arena { Arena, Square }
import ./brain { Action }
import ./geometry { Point }
import ./puts { Put }
import ./shell { Bumpers }
import ./tortoise { Start, Tortoise }
import ./wiring { Source, Target, Wiring }
import ./world { Setup }

const square = 8192
const radius = 3072

// A line touches a square if their bounding boxes meet and the square's corners aren't all on one
// side of it. The lengths here are doubled, to put the line's ends in the middles of their units.
fn touches(a: Point, b: Point, column: Int, row: Int) -> Bool {
  (ax, ay, bx, by) = (2 * a.x + 1, 2 * a.y + 1, 2 * b.x + 1, 2 * b.y + 1)
  (left, top) = (2 * square * column, 2 * square * row)
  (right, bottom) = (left + 2 * square, top + 2 * square)
  if max(ax, bx) < left or min(ax, bx) > right { return false }
  if max(ay, by) < top or min(ay, by) > bottom { return false }

  corners = [(left, top), (right, top), (left, bottom), (right, bottom)]
  sides = corners.map(((x, y)) => (bx - ax) * (y - ay) - (by - ay) * (x - ax))
  sides.any(side => side <= 0) and sides.any(side => side >= 0)
}

pub fn can_see(arena: Arena, a: Point, b: Point) -> Bool {
  for row in 0..arena.height {
    for column in 0..arena.width {
      if arena.square(column, row) == :wall and touches(a, b, column, row) { return false }
    }
  }

  true
}

pub data Robot {
  start: Start,
  at: Point,
  heading: Int,
  charge: Int,
  left: Int = 0,
  right: Int = 0,
  lamp: Int = 0,
  pushes: List<Int> = [],
  contacts: List<(Int, Int)> = [],  // The way to each thing that stopped its latest step.
  felt: Bumpers = Bumpers {},
  past: List<Map<Source, Int>> = [],  // Every signal in every tick, newest first.
  inputs: Map<Target, Int> = Map(),
}

pub fn robot(start: Start) -> Robot {
  Robot { start, at: start.at, heading: start.heading, charge: start.charge }
}

// Returns all that a report could say of it.
pub fn Robot.tortoise(self) -> Tortoise {
  Tortoise {
    name: @start.name,
    wiring: @start.wiring,
    at: @at,
    heading: @heading,
    charge: i32(@charge),
    action: Action { left: i32(@left), right: i32(@right), lamp: i32(@lamp) },
    bumpers: @felt,
    pushes: @pushes,
  }
}

fn Robot.bumpers(self) -> Bumpers {
  if @left + @right < 0 { return Bumpers { rear: not @contacts.is_empty() } }
  felt = @contacts.map(to => (dot(axis(@heading), to), dot(axis(@heading + 900), to)))
  Bumpers {
    left: felt.any(((on, right)) => right <= 0 or 8 * right <= on),
    right: felt.any(((on, right)) => right >= 0 or -8 * right <= on),
  }
}

fn axis(heading: Int) -> (Int, Int) {
  angle = F64(heading) * pi / 1800.0
  (rounded(16384.0 * angle.sin()), rounded(-16384.0 * angle.cos()))
}

fn rounded(x: F64) -> Int { x.round().to_int() else panic("it's finite") }
fn way(from: Point, to: Point) -> (Int, Int) { (to.x - from.x, to.y - from.y) }
fn dot(a: (Int, Int), b: (Int, Int)) -> Int { a.0 * b.0 + a.1 * b.1 }
fn squared(a: (Int, Int)) -> Int { dot(a, a) }
pub fn overlap(a: Point, b: Point) -> Bool { squared(way(a, b)) < 4 * radius * radius }

pub fn charger_under(arena: Arena, at: Point) -> Point? {
  for center in arena.centers_of(:hutch) {
    if squared(way(at, center)) < radius * radius { return center }
  }

  none
}

pub fn walls_under(arena: Arena, at: Point) -> List<(Int, Int)> {
  var contacts = List<(Int, Int)>()
  for row in -1..=arena.height {
    for column in -1..=arena.width {
      x = max(column * square, min(at.x, column * square + square - 1)) - at.x
      y = max(row * square, min(at.y, row * square + square - 1)) - at.y
      if arena.square(column, row) == :wall and x * x + y * y < radius * radius {
        contacts.push((x, y))
      }
    }
  }

  // A square is shielded by one that's nearer along one axis, and level with it along the other.
  contacts.filter(
    a => not contacts.any(b => (a.0 == b.0 or a.1 == b.1) and squared(b) < squared(a))
  )
}

data Light { at: Point, power: Int, reach: Int }

fn eye(arena: Arena, at: Point, bearing: Int, lights: [Light]) -> Int {
  var total = 0
  for light in lights {
    distance = squared(way(at, light.at))
    reach = (light.reach * square).pow(2)
    facing = dot(axis(bearing), way(at, light.at))
    if distance >= reach or facing <= 0 or not can_see(arena, at, light.at) { continue }
    faded = light.power * (reach - distance) / reach
    total += facing * (faded * square * 1_048_576 / (distance + square * square)) / (1 << 34)
  }

  min(total / 1000, 1000)
}

fn senses(arena: Arena, me: Robot, others: [Robot]) -> Map<Source, Int> {
  lamps = arena.centers_of(:lamp).map(at => Light { at, power: 2_000_000, reach: 24 })
    + others.map(other => Light { at: other.at, power: 500 * other.lamp, reach: 6 })
  hutches = arena.centers_of(:hutch).map(at => Light { at, power: 2_000_000, reach: 40 })

  var levels = Map<Source, Int>()
  levels[:sensor(:left_eye)] = eye(arena, me.at, me.heading - 450, lamps)
  levels[:sensor(:right_eye)] = eye(arena, me.at, me.heading + 450, lamps)
  levels[:sensor(:left_hutch_eye)] = eye(arena, me.at, me.heading - 450, hutches)
  levels[:sensor(:right_hutch_eye)] = eye(arena, me.at, me.heading + 450, hutches)
  levels[:sensor(:left_bumper)] = 1000 * Int(me.felt.left)
  levels[:sensor(:right_bumper)] = 1000 * Int(me.felt.right)
  levels[:sensor(:rear_bumper)] = 1000 * Int(me.felt.rear)
  levels[:sensor(:battery)] = me.charge / 100
  levels[:sensor(:charging)] = 1000 * Int(charger_under(arena, me.at) is not none)
  levels[:sensor(:always)] = 1000
  levels
}

// A target that no link reaches hears 0.
fn Robot.input(self, target: Target, lowest: Int) -> Int {
  max(lowest, min(@inputs.get(target) else 0, 1000))
}

fn Robot.think(edit self, wiring: Wiring, take levels: Map<Source, Int>) {
  for nerve in 0..wiring.nerves.size { levels[:nerve(nerve)] = @input(:nerve(nerve), 0) }
  @past.insert(0, levels)
  (@inputs, @pushes) = (Map(), [])
  for link in wiring.links {
    var heard = 0
    for age in link.delay..min(link.delay + link.memory, @past.size) {
      heard += @past[age].get(link.from) else panic("every source has a level")
    }

    push = heard * link.weight.units / 100 / link.memory
    @inputs.get_or_insert(link.to, 0) += push
    @pushes.push(push)
  }
}

// Returns the setup that has no changes, and is drawn as this one stands in a tick. A cut link has
// a weight of 0.
pub fn as_in_tick(setup: Setup, number: Int) -> Setup {
  (width, height) = (setup.arena.width, setup.arena.height)
  var squares = List.filled_by(width * height, at => setup.arena.square(at % width, at / width))
  var wirings = copy setup.wirings
  for change in setup.changes.filter(each => each.after + 1 <= number) {
    :switch(part, is_on) = change.act else continue
    match part {
      :lamp(at) => {
        kind: Square = if is_on { :lamp } else { :floor }
        squares[at.y / square * width + at.x / square] = kind
      }
      :links(wiring, from, to) => for index, link in setup.wirings[wiring].links {
        if link.from != from or link.to != to { continue }
        wirings[wiring].links[index].weight = if is_on { link.weight } else { 0 }
      }
    }
  }

  Setup { arena: Arena(width, height, squares), wirings, starts: setup.starts }
}

// Gives up each put that would land on a tortoise that isn't lifted, until none would.
pub fn possible_puts(puts: [Put], places: [Point]) -> List<Put> {
  standing = List.filled_by(places.size, id => id).filter(id => puts.all(put => put.id != id))
  clear = puts.filter(put => standing.all(id => not overlap(put.at, places[id])))
  if clear.size == puts.size { clear } else { possible_puts(clear, places) }
}

// Takes where the tortoises stand after a tick, and returns the puts that are then made.
pub fn puts_after(setup: Setup, number: Int, places: [Point]) -> List<Put> {
  var puts = List<Put>()
  for change in setup.changes {
    if change.after == number and change.act is :put(put) { puts.push(put) }
  }

  possible_puts(puts, places)
}

// The first tick is number 1.
pub fn tick(setup: Setup, number: Int, robots: [Robot]) -> List<Robot> {
  var before = copy robots
  for put in puts_after(setup, number - 1, robots.map(each => each.at)) {
    before[put.id].at = put.at
    if put.heading is some(heading) { before[put.id].heading = heading }
  }

  Setup { arena, wirings, .. } = as_in_tick(setup, number)
  var after = copy before, goals = Map<Int, Point>()
  for id, edit me in after {
    others = before[..id] + before[id + 1..]
    me.think(wirings[me.start.wiring], senses(arena, before[id], others))
    power = Int(me.charge > 0)
    left = power * me.input(:output(:left_motor), -1000)
    right = power * me.input(:output(:right_motor), -1000)
    (me.left, me.right) = (left, right)
    me.lamp = power * me.input(:output(:lamp), 0)
    me.charge -= 4 + (left.abs() + right.abs()) / 100 + me.lamp / 200
    me.heading = (me.heading + (left - right) / 10 + 3600) % 3600

    (x, y) = axis(me.heading)
    speed = (left + right) / 2
    goal = Point { x: me.at.x + x * speed / 16384, y: me.at.y + y * speed / 16384 }
    me.contacts =
      others.filter(other => overlap(goal, other.at)).map(other => way(before[id].at, other.at))
    me.contacts.extend(walls_under(arena, goal))
    if me.contacts.is_empty() and goal != me.at { goals[id] = goal }
  }

  for id, goal in goals {
    for other_id, other in goals {
      if other_id != id and overlap(goal, other) {
        after[id].contacts.push(way(before[id].at, other))
      }
    }

    if after[id].contacts.is_empty() { after[id].at = goal }
  }

  for edit me in after {
    me.felt = me.bumpers()
    if charger_under(arena, me.at) is not none { me.charge += 500 }
    me.charge = max(0, min(me.charge, 100_000))
  }

  after
}
