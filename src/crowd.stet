// Scatters many tortoises of one wiring over the floor.
import random
import ./arena { Arena }
import ./battery { full_charge }
import ./geometry { full_circle }
import ./tortoise { Start }
import ./wiring { Wiring }
import ./words { Mistake }

// A `crowd` line.
pub data Crowd { line: Int, count: Size, wiring: Size }

// Gives each member a floor square that nobody has, a heading, and a battery that's at least half
// full. Crowds are placed in the order of their wirings, whatever the order of their lines.
pub fn scatter(
  crowds: [Crowd],
  arena: Arena,
  wirings: [Wiring],
  placed: [Start],
  seed: Int,
) -> List<Start> {
  claim if succeeds {
    every start in result { arena.is_open_center(start.at) }
  }

  taken = Set.of(placed.map(start => start.at))
  var free = arena.centers_of(:floor)
  free.retain(at => not taken.has(at))

  var counts = List.filled(wirings.size, 0), room = free.size
  for crowd in crowds {
    if crowd.count > room {
      fail Mistake { line: crowd.line, message: "there's only room for {room} more on the floor" }
    }

    room -= crowd.count
    counts[crowd.wiring] += crowd.count
  }

  var rng = random.new(seed), starts = List<Start>()
  for wiring, count in counts {
    invariant every at in free { arena.is_center_of(:floor, at) }
    invariant every start in starts { arena.is_open_center(start.at) }

    for number in 1..count + 1 {
      invariant every at in free { arena.is_center_of(:floor, at) }
      invariant every start in starts { arena.is_open_center(start.at) }

      // A pupil's own names can't have a dash, so these never clash with them.
      name = "{wirings[wiring].name}-{number.zero_pad("{count}".size)}"
      at = free.swap_remove(rng.below(free.size))
      heading = rng.below(full_circle)
      charge = i32(full_charge - rng.below(full_charge / 2))
      starts.push(Start { name, wiring, at, heading, charge })
    }
  }

  starts
}
