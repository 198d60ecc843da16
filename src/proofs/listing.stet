// Why a setup doesn't depend on the order of a listing.
part of listing

fn start_of(placement: Placement, wirings: [Wiring]) -> Start {
  claim never panics
  claim terminates

  start_for(placement, wiring_called(wirings, placement.wiring))
}

spec fn starts_of(placements: [Placement], wirings: [Wiring]) -> [Start] {
  placements.map(each => start_of(each, wirings))
}

// Whether these are the placements' starts, in the order of their names.
spec fn are_placed(starts: [Start], placements: [Placement], wirings: [Wiring]) -> Bool {
  is_permutation(starts, starts_of(placements, wirings))
    and every i in 1..starts.size { starts[i - 1].name < starts[i].name }
}

spec fn share_of(each: Crowd, wirings: [Wiring], wiring: Int) -> Int {
  if wiring_called(wirings, each.wiring) == wiring { each.count } else { 0 }
}

spec fn are_sizes_of(sizes: [Size], crowds: [Crowd], wirings: [Wiring]) -> Bool {
  sizes.size == wirings.size
    and every wiring, size in sizes { size == crowds.sum(each => share_of(each, wirings, wiring)) }
}

spec fn is_made_from(setup: Setup, listing: Listing, seed: Int) -> Bool {
  is_permutation(setup.wirings, listing.wirings)
    and (every i in 1..setup.wirings.size { setup.wirings[i - 1].name < setup.wirings[i].name })
    and are_arranged(setup.changes, listing.requests, setup.wirings, setup.starts)
    and any placed: List<Start>, sizes: List<Size> {
      is_made_with(setup, listing, seed, placed, sizes)
    }
}

spec fn is_made_with(
  setup: Setup,
  listing: Listing,
  seed: Int,
  placed: List<Start>,
  sizes: List<Size>,
) -> Bool {
  are_placed(placed, listing.placements, setup.wirings)
    and are_sizes_of(sizes, listing.crowds, setup.wirings)
    and lined_up(placed, sizes, setup.arena, setup.wirings, seed) == setup.starts
}

// To a proof, this is none if the call doesn't return.
fn lined_up(
  placed: [Start],
  sizes: [Size],
  arena: Arena,
  wirings: [Wiring],
  seed: Int,
) -> List<Start>? {
  line_up(placed, sizes, arena, wirings, seed)
}

proof fn setups_agree(a: Listing, b: Listing, first: Setup, second: Setup, seed: Int) {
  require is_made_from(first, a, seed), is_made_from(second, b, seed), first.arena == second.arena
  require is_permutation(a.wirings, b.wirings)
  require is_permutation(
    a.placements.map(each => each.unnumbered()),
    b.placements.map(each => each.unnumbered()),
  )
  require is_permutation(
    a.crowds.map(each => each.unnumbered()),
    b.crowds.map(each => each.unnumbered()),
  )
  require is_permutation(
    a.requests.map(each => each.unnumbered()),
    b.requests.map(each => each.unnumbered()),
  )
  claim first == second

  permutation_sorted(first.wirings, second.wirings, (x, y) => x.name < y.name)
  prove every placed: List<Start>, sizes: List<Size>, other_placed: List<Start>, other_sizes: List<Size> {
    if is_made_with(first, a, seed, placed, sizes)
        and is_made_with(second, b, seed, other_placed, other_sizes) {
      first.starts == second.starts
    }
  } by {
    placings_agree(a.placements, b.placements, placed, other_placed, first.wirings)
    sizes_agree(a.crowds, b.crowds, sizes, other_sizes, first.wirings)
  }

  timetable.arrangements_agree(
    a.requests, b.requests, first.changes, second.changes, first.wirings, first.starts,
  )
}

proof fn placings_agree(
  a: [Placement],
  b: [Placement],
  first: [Start],
  second: [Start],
  wirings: [Wiring],
) {
  require are_placed(first, a, wirings), are_placed(second, b, wirings)
  require is_permutation(a.map(each => each.unnumbered()), b.map(each => each.unnumbered()))
  claim first == second

  (plain_a, plain_b) = (a.map(each => each.unnumbered()), b.map(each => each.unnumbered()))
  prove starts_of(plain_a, wirings) == starts_of(a, wirings)
    and starts_of(plain_b, wirings) == starts_of(b, wirings)
  permutation_sorted(first, second, (x, y) => x.name < y.name)
}

proof fn sizes_agree(a: [Crowd], b: [Crowd], first: [Size], second: [Size], wirings: [Wiring]) {
  require are_sizes_of(first, a, wirings), are_sizes_of(second, b, wirings)
  require is_permutation(a.map(each => each.unnumbered()), b.map(each => each.unnumbered()))
  claim first == second

  prove every wiring in 0..first.size { first[wiring] == second[wiring] } by {
    // Each size is a sum over the lines, which neither their order nor their numbers can change.
    permutation_sum(
      a.map(each => each.unnumbered()),
      b.map(each => each.unnumbered()),
      each => share_of(each, wirings, wiring),
    )
    numbers_are_ignored(a, wirings, wiring)
    numbers_are_ignored(b, wirings, wiring)
  }
}

proof fn numbers_are_ignored(crowds: [Crowd], wirings: [Wiring], wiring: Int) {
  claim crowds.map(each => each.unnumbered()).sum(each => share_of(each, wirings, wiring))
    == crowds.sum(each => share_of(each, wirings, wiring))
}

proof fn spread_out_is_sound(setup: Setup) {
  require are_spread_out(setup.starts, setup.arena)
  require are_in_time_order(setup.changes), are_on_map(setup.changes, setup.arena)
  require have_sound_puts(setup.changes, setup.arena, setup.starts.size)
  claim setup.is_sound()

  Setup { arena, starts, .. } = setup
  prove every a in 0..starts.size, b in 0..starts.size {
    a == b or not shell.overlap(starts[a].at, starts[b].at)
  } by {
    shell.centers_are_apart(arena, starts[a].at, starts[b].at)
  }
}
