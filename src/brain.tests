import sim
import ./wiring { Weight }

// Shows the left eye each level in turn, and returns the left motor's speeds. The first link is cut
// for the levels at the positions in `cut`.
fn left_speeds(links: [Link], levels: [Level], cut: [Int] = []) -> List<Int> {
  wiring = Wiring { name: "test", nerves: ["only"], links }
  circuit = Circuit(wiring)
  var brains = Brains(wiring, circuit), speeds = List<Int>()
  brains.feel(:always, [full_level; lanes])
  for at, level in levels {
    brains.feel(:left_eye, [level; lanes])
    is_cut = List.filled_by(links.size, index => index == 0 and cut.has(at))
    speeds.push(brains.think(circuit, is_cut).left[0])
  }

  speeds
}

const direct = Link { from: :sensor(:left_eye), to: :output(:left_motor), weight: 1 }

test "a link scales its signal, up to the motor's top speed" {
  expect left_speeds([Link { ..direct, weight: 1.5 }], [100, 1, 900]) == [150, 1, 1000]
  expect left_speeds([Link { ..direct, weight: -1.5 }], [100, 1, 900]) == [-150, -1, -1000]
}

test "a delay makes a signal late, and a memory spreads it out" {
  flash: List<Level> = [900, 0, 0, 0, 0, 0]
  expect left_speeds([Link { ..direct, delay: 2 }], flash) == [0, 0, 900, 0, 0, 0]
  expect left_speeds([Link { ..direct, memory: 3 }], flash) == [300, 300, 300, 0, 0, 0]
  expect left_speeds([Link { ..direct, delay: 1, memory: 2 }], flash) == [0, 450, 450, 0, 0, 0]
}

test "a cut link gives 0 at once, and once it's joined passes on what was said meanwhile" {
  late = Link { ..direct, delay: 1, memory: 2 }
  levels: List<Level> = [100, 200, 300, 400, 500, 600]
  expect left_speeds([late], levels) == [0, 50, 150, 250, 350, 450]
  expect left_speeds([late], levels, cut: [2, 3]) == [0, 50, 0, 0, 350, 450]
}

test "a nerve takes a tick, and never goes below 0, which makes a threshold" {
  var links: List<Link> = [
    Link { ..direct, to: :nerve(0) },
    Link { from: :sensor(:always), to: :nerve(0), weight: -0.5 },
    Link { ..direct, from: :nerve(0) },
  ]

  if each(false, true) { links.reverse() }
  expect left_speeds(links, [400, 700, 0, 0]) == [0, 0, 200, 0]
}

test "a nerve that's linked to itself holds what it heard" {
  links: List<Link> = [
    Link { ..direct, to: :nerve(0) },
    Link { from: :nerve(0), to: :nerve(0), weight: 1 },
    Link { ..direct, from: :nerve(0) },
  ]

  expect left_speeds(links, [600, 0, 0, 600, 0]) == [0, 600, 600, 600, 1000]
}

test "a scale gives the push that whole numbers do, for every total" (
  weight: Weight,
  memory: Memory,
) {
  for scaled in [weight, Weight.units(Sim.below(200_001) - 100_000)] {
    scale = Scale.of(Link { ..direct, weight: scaled, memory })
    for total in 0..=memory * full_level {
      expect scale.times(u16(total)) == scaled.units * total / (100 * memory)
    }
  }
}
