// Arenas, points and whole worlds for other modules' tests.
import sim
import ./arena { Arena, Square }
import ./changes { Change, Part }
import ./geometry { Heading, Point, cell_size, degree, full_circle }
import ./puts { Put }
import ./tortoise { Start }
import ./wiring { Link, Output, Sensor, Source, Target, Weight, Wiring }
import ./world { Setup }

pub fn arena_of(rows: [Str]) -> Arena {
  var squares = List<Square>()
  for row in rows {
    for symbol in row.bytes {
      squares.push(Square.all.first_where(each => each.symbol == symbol) else panic("a symbol"))
    }
  }

  Arena(rows[0].size, rows.size, squares)
}

// About `walls` percent of the squares are walls, and `lights` in 1,000 are lamps and hutches.
pub fn any_arena(width: Int, height: Int, walls: Int = 20, lights: Int = 150) -> Arena {
  squares = List.filled_by(width * height, _ => match Sim.below(3000) {
    drawn if drawn < 30 * walls => Square.wall
    drawn if drawn >= 3000 - lights => Square.lamp
    drawn if drawn >= 3000 - 3 * lights => Square.hutch
    else => Square.floor
  })

  Arena(width, height, squares)
}

// This favors the centers and edges of squares, which send rays through corners.
fn any_coordinate(squares: Int) -> Int {
  within = match Sim.below(5) {
    0 => 0
    1 => cell_size - 1
    2 => cell_size / 2
    3 => cell_size / 2 - 1
    else => Sim.below(cell_size)
  }

  Sim.below(squares) * cell_size + within
}

pub fn any_point(arena: Arena) -> Point {
  Point { x: any_coordinate(arena.width), y: any_coordinate(arena.height) }
}

fn any_link() -> Link {
  from: Source = if Sim.below(5) == 0 {
    :nerve(Sim.below(2))
  } else {
    :sensor(sim.one_of(Sensor.all))
  }

  to: Target = if Sim.below(5) == 0 {
    :nerve(Sim.below(2))
  } else {
    :output(sim.one_of(Output.all))
  }

  limit = sim.one_of([50, 100, 300, 100_000])
  weight = Weight.units(Sim.below(2 * limit + 1) - limit)
  Link { from, to, weight, delay: sim.one_of([0, 0, 1, 15]), memory: sim.one_of([1, 1, 3, 16]) }
}

// It starts from a lit lamp and a forward drive, so that tortoises meet and see each other.
fn any_wiring(name: Str) -> Wiring {
  drive =
    Output.all.map(output => Link { from: :sensor(:always), to: :output(output), weight: 0.8 })
  Wiring {
    name,
    nerves: ["one", "two"],
    links: drive + List.filled_by(Sim.below(12), _ => any_link()),
  }
}

// About a third of the open squares have a tortoise.
pub fn any_setup(width: Int, height: Int) -> Setup {
  arena = any_arena(width, height)
  var starts = List<Start>()
  for at in arena.centers_of(:floor) + arena.centers_of(:hutch) + arena.centers_of(:lamp) {
    if Sim.below(3) != 0 { continue }
    heading = sim.one_of([Sim.below(full_circle), Sim.below(8) * full_circle / 8])
    charge = i32(sim.one_of([100_000, 50_000, 200, 0]))
    starts.push(Start { name: "t{starts.size}", wiring: Sim.below(2), at, heading, charge })
  }

  Setup { arena, wirings: [any_wiring("first"), any_wiring("second")], starts }
}

// The same, with changes. Lamps and links are switched in the first `switching` ticks, and
// tortoises are put in the first `putting`.
pub fn any_experiment(width: Int, height: Int, switching: Int, putting: Int) -> Setup {
  var setup = any_setup(width, height)
  add_switches(edit setup, switching)
  add_puts(edit setup, putting)
  setup.changes.sort_by(change => change.after)
  setup
}

// They keep to a few parts, so that those are switched back and forth.
fn add_switches(edit setup: Setup, ticks: Int) {
  var parts = Map<Part, Bool>()
  for kind in [Square.lamp, :floor] {
    centers = setup.arena.centers_of(kind)
    for _ in 0..min(centers.size, 3) { parts[:lamp(sim.one_of(centers))] = kind == :lamp }
  }

  for wiring, each in setup.wirings {
    for _ in 0..2 {
      link = sim.one_of(each.links)
      parts[:links(wiring, link.from, link.to)] = true
    }
  }

  for after in 0..ticks {
    if Sim.below(4) != 0 { continue }
    for part, edit is_on in parts {
      if Sim.below(3) != 0 { continue }
      is_on = not is_on
      setup.changes.push(Change { after, act: :switch(part, is_on), name: "{part}" })
    }
  }
}

// Some carry one tortoise and some nearly all, and many are blocked.
fn add_puts(edit setup: Setup, ticks: Int) {
  for after in 0..ticks {
    if Sim.below(4) != 0 { continue }
    var free = [Square.floor, :hutch, :lamp].flat_map(kind => setup.arena.centers_of(kind))
    odds = sim.one_of([1, 3, 10])
    for id, start in setup.starts {
      if Sim.below(odds) != 0 { continue }
      at = free.swap_remove(Sim.below(free.size))
      heading: Heading? = if Sim.below(2) == 0 { Sim.below(360) * degree } else { none }
      setup.changes.push(Change { after, act: :put(Put { id, at, heading }), name: start.name })
    }
  }
}
