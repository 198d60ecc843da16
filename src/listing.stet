// Turns what an arena file lists into a setup, which is the same whatever order it was listed in.
part proofs/listing

import ./arena { Arena }
import ./battery { full_charge }
import ./changes { are_in_time_order, are_on_map, have_sound_puts }
import ./crowd
import ./geometry { degree, square_center }
import ./lines { Crowd, Placement, Request, find_wiring, wiring_called }
import ./shell
import ./timetable { are_arranged }
import ./tortoise { Start, are_spread_out }
import ./wiring { Wiring }
import ./words { Mistake }
import ./world { Setup }

pub data Listing {
  wirings: List<Wiring> = [],
  placements: List<Placement> = [],
  crowds: List<Crowd> = [],
  requests: List<Request> = [],
}

// The wirings and tortoises come out sorted by name, so even the reports don't depend on the order
// of the file. The seed decides where crowds start.
pub fn Listing.setup(self, arena: Arena, seed: Int) -> Setup {
  proved require @wirings.all_distinct(each => each.name)
  claim if succeeds { result.is_sound() }
  claim if succeeds { result.arena == arena and is_made_from(result, self, seed) }

  wirings = by_name(@wirings)
  placed = place(@placements, arena, wirings)
  sizes = crowd_sizes(@crowds, wirings, crowd.free_squares(arena, placed).size)
  starts = line_up(placed, sizes, arena, wirings, seed)
  changes = timetable.arrange(@requests, arena, wirings, starts)
  proof spread_out_is_sound(Setup { arena, wirings, starts, changes })
  Setup { arena, wirings, starts, changes }
}

// Listing the wirings, tortoises, crowds and changes in another order gives just the same setup.
pub proof fn order_changes_nothing(a: Listing, b: Listing, arena: Arena, seed: Int) {
  require a.wirings.all_distinct(each => each.name), b.wirings.all_distinct(each => each.name)
  require is_permutation(a.wirings, b.wirings)
  require is_permutation(
    a.placements.map(each => each.unnumbered()),
    b.placements.map(each => each.unnumbered()),
  )
  require is_permutation(
    a.crowds.map(each => each.unnumbered()),
    b.crowds.map(each => each.unnumbered()),
  )
  require is_permutation(
    a.requests.map(each => each.unnumbered()),
    b.requests.map(each => each.unnumbered()),
  )
  claim if a.setup(arena, seed) returns first and b.setup(arena, seed) returns second {
    first == second
  }

  if a.setup(arena, seed) returns first and b.setup(arena, seed) returns second {
    setups_agree(a, b, first, second, seed)
  }
}

fn by_name(wirings: [Wiring]) -> List<Wiring> {
  claim is_permutation(result, wirings)
  claim every i in 1..result.size { result[i - 1].name <= result[i].name }

  wirings.sorted_by(each => each.name[..])
}

// Each tortoise starts in the middle of an open square of its own, so it overlaps nothing.
fn place(placements: [Placement], arena: Arena, wirings: [Wiring]) -> List<Start> {
  claim if succeeds {
    are_spread_out(result, arena) and are_placed(result, placements, wirings)
  }

  var starts = List<Start>(), names = Set<Text>(), occupants = Map<(Int, Int), Text>()
  for done, each in placements {
    invariant are_spread_out(starts, arena) and starts.all_distinct(start => start.name)
    invariant starts == starts_of(placements[..done], wirings)
    invariant every start in starts {
      names.has(start.name) and occupants.has((start.at.column(), start.at.row()))
    }

    Placement { line, name, column, row, .. } = each
    if names.has(name) {
      fail Mistake { line, message: "there's already a tortoise called '{name}'" }
    }

    if not arena.has_square(column, row) { fail Mistake { line, message: "{name} is off the map" } }
    if arena.is_wall(column, row) { fail Mistake { line, message: "{name} is inside a wall" } }
    if occupants.get((column, row)) is some(other) {
      fail Mistake { line, message: "{name} is on the same square as {other}" }
    }

    names.add(name)
    occupants[(column, row)] = name
    starts.push(start_for(each, find_wiring(wirings, each.wiring, line)))
  }

  sort_by_name(edit starts, proof_only(arena))
  starts
}

fn start_for(placement: Placement, wiring: Size) -> Start {
  Start {
    name: placement.name,
    wiring,
    at: square_center(placement.column, placement.row),
    heading: placement.bearing * degree,
    charge: i32(placement.battery * full_charge / 100),
  }
}

// Returns how many tortoises of each wiring the crowds have, if there's room for them all.
fn crowd_sizes(crowds: [Crowd], wirings: [Wiring], room: Size) -> List<Size> {
  claim if succeeds { are_sizes_of(result, crowds, wirings) }

  indexes = crowds.map(each => find_wiring(wirings, each.wiring, each.line))
  var sizes: List<Size> = List.filled(wirings.size, 0), left = room
  for done, each in crowds {
    if each.count > left {
      fail Mistake { line: each.line, message: "there's only room for {left} more on the floor" }
    }

    left -= each.count
    sizes[indexes[done]] += each.count
  }

  sizes
}

// Adds the crowds to those who were placed.
fn line_up(
  placed: [Start],
  sizes: [Size],
  arena: Arena,
  wirings: [Wiring],
  seed: Int,
) -> List<Start> {
  claim if are_spread_out(placed, arena) { are_spread_out(result, arena) }

  var starts = placed + crowd.scatter(sizes, arena, wirings, placed, seed)
  sort_by_name(edit starts, proof_only(arena))
  starts
}

fn sort_by_name(edit starts: List<Start>, arena: ProofOnly<Arena>) {
  claim is_permutation(starts, old starts)
  claim every i in 1..starts.size { starts[i - 1].name <= starts[i].name }
  claim if are_spread_out(old starts, arena) { are_spread_out(starts, arena) }
  claim starts.all_distinct(start => start.name) == (old starts).all_distinct(start => start.name)

  starts.sort_by(start => start.name[..])
  proof permutation_distinct(starts, old starts, start => start.name)
}
