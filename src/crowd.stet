// Scatters many tortoises of one wiring over the floor.
import random
import ./arena { Arena }
import ./battery { full_charge }
import ./geometry { Point, full_circle }
import ./tortoise { Start, are_spread_out }
import ./wiring { Wiring }
import ./words { Mistake }

// A `crowd` line.
pub data Crowd { line: Int, count: Size, wiring: Size }

// Gives each member a floor square that nobody has, a heading, and a battery that's at least half
// full. Crowds are placed in the order of their wirings, whatever the order of their lines.
pub fn scatter(
  crowds: [Crowd],
  arena: Arena,
  wirings: [Wiring],
  placed: [Start],
  seed: Int,
) -> List<Start> {
  claim if succeeds and are_spread_out(placed, arena) { are_spread_out(placed + result, arena) }

  taken = Set.of(placed.map(start => start.at))
  var free = arena.centers_of(:floor)
  free.retain(at => not taken.has(at))

  var counts = List.filled(wirings.size, 0), room = free.size
  for crowd in crowds {
    if crowd.count > room {
      fail Mistake { line: crowd.line, message: "there's only room for {room} more on the floor" }
    }

    room -= crowd.count
    counts[crowd.wiring] += crowd.count
  }

  var rng = random.new(seed), starts = List<Start>()
  for wiring, count in counts {
    invariant are_free(free, placed, arena) and are_free(free, starts, arena)
    invariant if are_spread_out(placed, arena) { are_spread_out(placed + starts, arena) }

    for number in 1..count + 1 {
      invariant are_free(free, placed, arena) and are_free(free, starts, arena)
      invariant if are_spread_out(placed, arena) { are_spread_out(placed + starts, arena) }

      // A pupil's own names can't have a dash, so these never clash with them.
      name = "{wirings[wiring].name}-{number.zero_pad("{count}".size)}"
      at = free.swap_remove(rng.below(free.size))
      heading = rng.below(full_circle)
      charge = i32(full_charge - rng.below(full_charge / 2))
      starts.push(Start { name, wiring, at, heading, charge })
    }
  }

  starts
}

// Whether these are floor squares that nobody has, with none listed twice.
spec fn are_free(free: [Point], starts: [Start], arena: Arena) -> Bool {
  free.all_distinct(at => at) and every at in free {
    arena.is_center_of(:floor, at) and every start in starts { start.at != at }
  }
}
