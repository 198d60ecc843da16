// Scatters many tortoises of one wiring over the floor.
import random
import ./arena { Arena }
import ./battery { full_charge }
import ./geometry { Point, full_circle }
import ./tortoise { Start, are_spread_out }
import ./wiring { Wiring }

// Returns the middle of each floor square that nobody has.
pub fn free_squares(arena: Arena, placed: [Start]) -> List<Point> {
  claim are_free(result, placed, arena)

  taken = Set.of(placed.map(start => start.at))
  var free = arena.centers_of(:floor)
  free.retain(at => not taken.has(at))
  free
}

// Gives each member a floor square that nobody has, a heading, and a battery that's at least half
// full. `counts` has the number for each wiring, and there has to be room for them all.
pub fn scatter(
  counts: [Size],
  arena: Arena,
  wirings: [Wiring],
  placed: [Start],
  seed: Int,
) -> List<Start> {
  claim if are_spread_out(placed, arena) { are_spread_out(placed + result, arena) }

  var free = free_squares(arena, placed)
  var rng = random.new(seed), starts = List<Start>()
  for wiring, count in counts {
    invariant are_free(free, placed, arena) and are_free(free, starts, arena)

    for number in 1..count + 1 {
      invariant are_free(free, placed, arena) and are_free(free, starts, arena)
      invariant if are_spread_out(placed, arena) { are_spread_out(placed + starts, arena) }

      // A pupil's own names can't have a dash, so these never clash with them.
      name = "{wirings[wiring].name}-{number.zero_pad("{count}".size)}"
      at = free.swap_remove(rng.below(free.size))
      heading = rng.below(full_circle)
      charge = i32(full_charge - rng.below(full_charge / 2))
      starts.push(Start { name, wiring, at, heading, charge })
    }
  }

  starts
}

// Whether these are floor squares that nobody has, with none listed twice.
spec fn are_free(free: [Point], starts: [Start], arena: Arena) -> Bool {
  free.all_distinct(at => at) and every at in free {
    arena.is_center_of(:floor, at) and every start in starts { start.at != at }
  }
}
