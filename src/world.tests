import random
import ./arena { Square }
import ./battery { Charge, full_charge }
import ./changes { Part, links_like }
import ./flock { lifetime }
import ./geometry { cell_size, degree, square_center, step_along, turned }
import ./helpers { any_experiment, any_setup, arena_of }
import ./model
import ./shell { Bumpers }
import ./tortoise { speed_of }
import ./wiring { Link, Output, Sensor, Target, Weight }

fn link(from: Sensor, to: Output, weight: Weight) -> Link {
  Link { from: :sensor(from), to: :output(to), weight }
}

fn driver(speed: Weight) -> Wiring {
  links = [link(:always, :left_motor, speed), link(:always, :right_motor, speed)]
  Wiring { name: "driver", links }
}

fn start(column: Int, bearing: Int, wiring: Size = 0, charge: Charge = full_charge) -> Start {
  Start {
    name: "{column}",
    wiring,
    at: square_center(column, 0),
    heading: bearing * degree,
    charge,
  }
}

fn put_after(tick: Int, id: Size, column: Int) -> Change {
  Change {
    after: tick,
    act: :put(Put { id, at: square_center(column, 0), heading: none }),
    name: "",
  }
}

fn after(ticks: Int, row: Str, wirings: [Wiring], starts: [Start]) -> List<Tortoise> {
  var world = World(Setup { arena: arena_of([row]), wirings, starts })
  for _ in 0..ticks { world.tick() }
  world.tortoises()
}

test "a tortoise drives until a wall stops it" {
  stopped = after(50, "..#.", [driver(1)], [start(0, 90)])[0]
  expect stopped.at.x == 4096 + 9 * 1000
  expect stopped.bumpers == Bumpers { left: true, right: true }
}

// The step that's stopped would have ended just past the wall's corner.
test "a tortoise that clips a corner feels it at the end that's leading" {
  (speed, bearing, expected) =
    each((Weight(1), 141, Bumpers { left: true }), (Weight(-1), 321, Bumpers { rear: true }))

  arena = arena_of([".....", ".....", "...#.", ".....", "....."])
  var world = World(Setup { arena, wirings: [driver(speed)], starts: [start(0, bearing)] })
  for _ in 0..30 { world.tick() }
  expect world.tortoise(0).bumpers == expected
}

test "a tortoise that drives into a room's corner feels both walls" {
  stopped = after(5, ".", [driver(1)], [start(0, each(45, 135, 225, 315, 40))])[0]
  expect stopped.bumpers == Bumpers { left: true, right: true }
}

test "a faster left wheel turns it to the right" {
  wiring = Wiring { name: "spinner", links: [link(:always, :left_motor, 0.5)] }
  expect after(3, ".", [wiring], [start(0, 0)])[0].heading == 15 * degree
}

test "two that race for a charging place from equally far both stop short" {
  pair = after(50, ".H.", [driver(1)], [start(0, 90), start(2, 270)])
  expect pair[0].at.x - 4096 == 5000 and 2 * 8192 + 4096 - pair[1].at.x == 5000
  expect pair[0].charge == pair[1].charge and pair[0].charge < full_charge
}

test "a fast tortoise that presses on a slow one doesn't hold it back" {
  pair = after(100, "......", [driver(1), driver(0.1)], [start(0, 90), start(1, 90, wiring: 1)])
  expect pair[1].at.x == 8192 + 4096 + 100 * 100
}

test "a flat tortoise stays put, unless it's on a charging place" {
  pair = after(2, ".H.", [driver(1)], [start(0, 270, charge: 0), start(1, 90, charge: 0)])
  expect pair[0].at == square_center(0, 0) and pair[0].charge == 0
  expect pair[1].at.x == 8192 + 4096 + 1000 and pair[1].charge > 0
}

test "a lamp that's lit in one tick is seen in the next, by the earlier and the later alike" {
  links = [link(:always, :lamp, 1), link(:left_eye, :left_motor, 1)]
  wirings = [Wiring { name: "watcher", links }]
  starts = [start(0, 90), start(2, 270)]
  expect after(1, "...", wirings, starts).map(each => each.action.left) == [0, 0]
  expect after(2, "...", wirings, starts).map(each => each.action.left) == [125, 125]
  expect after(2, ".#.", wirings, starts).map(each => each.action.left) == [0, 0]
}

fn expect_agreement(setup: Setup, ticks: Int) {
  var world = World(setup), robots = setup.starts.map(start => model.robot(start))
  for number in 1..=ticks {
    world.tick()
    robots = model.tick(setup, number, robots)
    expect world.tortoises() == robots.map(robot => robot.tortoise())
  }
}

test "every tick agrees with the plain model" (width: u8, height: u8) {
  expect_agreement(any_setup(1 + width % 8, 1 + height % 6), 40)
}

// A link of weight 1 pushes by just what its source says, so every reading shows in the pushes.
fn with_probes(take setup: Setup) -> Setup {
  for edit each in setup.wirings {
    each.nerves.push("probe")
    to = Target.nerve(each.nerves.size - 1)
    each.links.extend(Sensor.all.map(sensor => Link { from: :sensor(sensor), to, weight: 1 }))
  }

  setup
}

test "so does every sensor's reading" (width: u8, height: u8) {
  expect_agreement(with_probes(any_setup(1 + width % 8, 1 + height % 6)), lifetime + 2)
}

test "so does a world with several flocks and squads, past the flocks' lifetime" (is_wide: Bool) {
  set_time_limit(120s)
  expect_agreement(if is_wide { any_setup(50, 3) } else { any_setup(12, 12) }, lifetime + 2)
}

test "so does a run with changes" (width: u8, height: u8) {
  set_time_limit(120s)
  setup = any_experiment(1 + width % 12, 1 + height % 6, switching: 24, putting: 0)
  expect_agreement(with_probes(setup), 24)
}

test "so does a run with puts" (width: u8, height: u8) {
  set_time_limit(120s)
  setup = any_experiment(1 + width % 12, 1 + height % 6, switching: 0, putting: 24)
  expect_agreement(with_probes(setup), 24)
}

test "so do puts that go from one flock and squad to another" (is_wide: Bool) {
  set_time_limit(120s)
  (width, height) = if is_wide { (50, 3) } else { (12, 12) }
  expect_agreement(any_experiment(width, height, switching: 0, putting: 12), 12)
}

test "putting a tortoise where it stands changes nothing, even while it feels a bump" {
  late = driver(1).links.map(each => Link { ..each, delay: 3 })
  setup = Setup {
    arena: arena_of(["..."]),
    wirings: [Wiring { name: "late", links: late + [link(:left_bumper, :lamp, 1)] }, driver(1)],
    starts: [start(0, 90), start(1, 270, wiring: 1)],
  }

  var plain = World(setup), lifted = World(Setup { ..setup, changes: [put_after(4, 0, 0)] })
  for tick in 1..10 {
    plain.tick()
    lifted.tick()
    expect lifted.tortoises() == plain.tortoises()
    if tick == 5 {
      expect lifted.carried.size == 1 and lifted.tortoise(0).action.lamp > 0
    }
  }
}

test "a tortoise charges from the tick after it's put on a charging place until it's taken off" {
  var world = World(Setup {
    arena: arena_of(["..H"]),
    wirings: [Wiring { name: "sitter", links: [link(:charging, :lamp, 0.1)] }],
    starts: [start(0, 0, charge: 0)],
    changes: [put_after(1, 0, 2), put_after(3, 0, 1)],
  })

  for expected in [(0, 0), (100, 496), (100, 992), (0, 988)] {
    world.tick()
    expect (world.tortoise(0).pushes[0], Int(world.charge(0))) == expected
  }
}

test "a change never reaches back" (size: u8, ticks: u8) {
  (setup, last_tick) = (any_experiment(2 + size % 12, 6, switching: 40, putting: 40), ticks % 40)
  earlier = setup.changes.filter(change => change.after < last_tick)
  var with_later = World(setup), without = World(Setup { ..setup, changes: earlier })
  for _ in 0..last_tick {
    with_later.tick()
    without.tick()
    expect with_later.tortoises() == without.tortoises()
  }
}

// Returns what the first tortoise's first link gave in each tick.
fn first_pushes(setup: Setup, ticks: Int) -> List<Int> {
  var world = World(setup), pushes = List<Int>()
  for _ in 0..ticks {
    world.tick()
    pushes.push(world.tortoise(0).pushes[0])
  }

  pushes
}

test "a lamp is dark from the tick after it's put out, at any point in a flock's life" {
  (lit, part) = (each(0..=lifetime), Part.lamp(square_center(4, 0)))
  setup = Setup {
    arena: arena_of(["....*"]),
    wirings: [Wiring { name: "watcher", links: [link(:left_eye, :lamp, 1)] }],
    starts: [start(0, 90)],
    changes: [
      Change { after: lit, act: :switch(part, false), name: "4 0" },
      Change { after: lit + 2, act: :switch(part, true), name: "4 0" },
    ],
  }

  expect first_pushes(setup, lit + 3) == List.filled(lit, 323) + [0, 0, 323]
}

test "tortoises whose links are all cut don't move, turn or light up" (size: u8, after: u8) {
  var setup = any_setup(2 + size % 20, 6)
  for wiring, each in setup.wirings {
    for link in each.links {
      setup.changes.push_unique(Change {
        after: after % 20,
        act: :switch(links_like(wiring, link), false),
        name: "",
      })
    }
  }

  var world = World(setup)
  for _ in 0..after % 20 { world.tick() }
  poses = world.tortoises().map(each => (each.at, each.heading, 0))
  for _ in 0..lifetime {
    world.tick()
    expect world.tortoises().map(each => (each.at, each.heading, Int(each.action.lamp))) == poses
  }
}

// The 16 make one flock, which has 576 pillars around it. That's more slabs than a scene tries, but
// too few for it to give up on them at once. The last pillars are between the lowest tortoises.
test "light doesn't pass through any of a forest of pillars" {
  squares = List.filled_by(48 * 48, at => if at % 2 == 1 and at / 48 % 2 == 1 {
    Square.wall
  } else {
    :floor
  })

  var starts = List<Start>()
  for row in [8, 39] {
    for column in [8, 10, 12, 14, 32, 34, 36, 38] {
      starts.push(Start { ..start(starts.size, 90), at: square_center(column, row) })
    }
  }

  wirings = [Wiring { name: "lit", links: [link(:always, :lamp, 1)] }]
  expect_agreement(with_probes(Setup { arena: Arena(48, 48, squares), wirings, starts }), 2)
}

// Walls off `columns` to the left of the map, and `rows` above it.
fn moved(setup: Setup, columns: Int, rows: Int) -> Setup {
  (width, height) = (columns + setup.arena.width, rows + setup.arena.height)
  squares = List.filled_by(
    width * height,
    at => setup.arena.square(at % width - columns, at / width - rows),
  )

  starts = setup.starts.map(each => Start { ..each, at: moved_point(each.at, columns, rows) })
  Setup { arena: Arena(width, height, squares), wirings: setup.wirings, starts }
}

fn moved_point(at: Point, columns: Int, rows: Int) -> Point {
  Point { x: at.x + columns * cell_size, y: at.y + rows * cell_size }
}

// An F32 can't hold every place that's more than 2,048 squares out.
test "a run far from the map's top left corner is the same as one beside it" (is_wide: Bool) {
  set_time_limit(120s)
  setup = with_probes(if is_wide { any_setup(12, 3) } else { any_setup(3, 12) })
  (columns, rows) = if is_wide { (9000, 0) } else { (0, 9000) }
  var near = World(setup), far = World(moved(setup, columns, rows))
  for _ in 0..40 {
    near.tick()
    far.tick()
    expect far.tortoises()
      == near.tortoises().map(each => Tortoise { ..each, at: moved_point(each.at, columns, rows) })
  }
}

fn in_order(world: World) -> List<Tortoise> {
  world.tortoises()
    .map(each => Tortoise { ..each, pushes: each.pushes.sorted() })
    .sorted_by(each => each.name[..])
}

// The larger of these worlds have several flocks, and several squads of each wiring.
test "the order of the tortoises and of their links changes nothing" (size: u8, seed: u32) {
  setup = any_setup(2 + size % 20, 10)
  var shuffled = copy setup, rng = random.new(seed)
  rng.shuffle(edit shuffled.starts)
  for edit each in shuffled.wirings { rng.shuffle(edit each.links) }

  var first = World(setup), second = World(shuffled)
  for _ in 0..40 {
    first.tick()
    second.tick()
  }

  expect in_order(first) == in_order(second)
}

test "nobody overlaps, shares a charging place or gains charge away from one" (size: u8) {
  setup = any_experiment(2 + size % 7, 6, switching: 0, putting: each(0, 60))
  var world = World(setup)
  for _ in 0..60 {
    charges = world.tortoises().map(each => each.charge)
    world.tick()

    var taken = Set<(Int, Int)>()
    tortoises = world.tortoises()
    for id, each in tortoises {
      expect model.walls_under(setup.arena, each.at).is_empty()
      expect not tortoises[..id].any(other => model.overlap(each.at, other.at))
      if each.charge > charges[id] {
        place = model.charger_under(setup.arena, each.at) else panic("charged away from a hutch")
        expect not taken.has((place.x, place.y))
        taken.add((place.x, place.y))
      }
    }
  }
}

// Whether the part of a shell's rim that's along a heading would have ended its step in a wall.
fn rim_met_wall(arena: Arena, stopped: Tortoise, heading: Int) -> Bool {
  step = step_along(stopped.heading, speed_of(stopped.action.left, stopped.action.right))
  rim = step_along(heading, shell.radius - 1)
  (x, y) = (stopped.at.x + step.x + rim.x, stopped.at.y + step.y + rim.y)
  arena.is_wall(x.floor_div(cell_size), y.floor_div(cell_size))
}

test "every wall that stops a step forward is felt on its own side" (size: u8) {
  setup = any_setup(2 + size % 7, 6)
  var world = World(setup)
  for _ in 0..20 {
    world.tick()
    for each in world.tortoises().filter(each => each.bumpers.left or each.bumpers.right) {
      for bearing in [0, 90, 180, 270] {
        if not rim_met_wall(setup.arena, each, bearing * degree) { continue }
        is_on_right = turned(bearing * degree, -each.heading) < 180 * degree
        expect if is_on_right { each.bumpers.right } else { each.bumpers.left }
      }
    }
  }
}
