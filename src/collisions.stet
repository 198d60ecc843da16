// Stops the steps that would bring two tortoises together.
part proofs/collisions

import ./arena { Arena }
import ./encounters { could_meet }
import ./geometry { Point }
import ./rows { has_lane, lanes }
import ./seating { Seat, lane_of, squad_of }
import ./shell { diameter, overlap }
import ./squad { Squad }
import ./steps { Step }
import ./tortoise { is_one_step }

pub type Pair = (Seat, Seat)

pub spec fn step_at(squads: [Squad], seat: Int) -> Step {
  squad = squads.get(seat / lanes)
    else return Step { from: Point { x: 0, y: 0 }, to: Point { x: 0, y: 0 } }
  Step { from: squad.at(seat.floor_mod(lanes)), to: squad.goal(seat.floor_mod(lanes)) }
}

pub spec fn is_stepping_at(squads: [Squad], seat: Int) -> Bool {
  squads.get(seat / lanes) is some(squad) and has_lane(squad.stepping(), seat.floor_mod(lanes))
}

pub spec fn steps_of(squads: [Squad], seats: [Seat]) -> [Step] {
  seats.map(seat => step_at(squads, seat))
}

// Each seat is a lane that has a tortoise.
pub spec fn are_seated(squads: [Squad], seats: [Seat]) -> Bool {
  every seat in seats {
    squads.get(seat / lanes) is some(squad) and seat % lanes < squad.size
  }
}

// No two of these tortoises overlap.
pub spec fn are_apart(squads: [Squad], seats: [Seat]) -> Bool {
  every a in seats, b in seats {
    a == b or not overlap(step_at(squads, a).from, step_at(squads, b).from)
  }
}

// Whether these are pairs of tortoises, and have all of those who could meet.
pub spec fn are_pairs_of(pairs: [Pair], squads: [Squad], seats: [Seat]) -> Bool {
  (every (a, b) in pairs { a != b and seats.has(a) and seats.has(b) })
    and every a in seats, b in seats {
      if a != b and could_meet(step_at(squads, a).from, step_at(squads, b).from) {
        are_paired(pairs, a, b)
      }
    }
}

spec fn are_paired(pairs: [Pair], a: Seat, b: Seat) -> Bool {
  pairs.has((a, b)) or pairs.has((b, a))
}

pub spec fn are_only_bumped(squads: [Squad], before: [Squad]) -> Bool {
  squads.size == before.size
    and every index, squad in squads { squad.is_only_bumped(before[index]) }
}

// A step may not end where another tortoise stands. If two of the steps that are left would meet,
// both are stopped, so that neither is favored. `meetings` is scratch space.
pub fn stop_collisions(
  edit squads: [Squad],
  pairs: [Pair],
  edit meetings: List<Pair>,
  arena: ProofOnly<Arena>,
  seats: ProofOnly<List<Seat>>,
) {
  spec steps = steps_of(old squads, seats)
  proved require are_apart(squads, seats), are_pairs_of(pairs, squads, seats)
  proved require every seat in seats {
    is_one_step(step_at(squads, seat).from, step_at(squads, seat).to)
      and is_stepping_at(squads, seat) == step_at(squads, seat).is_clear(arena)
  }

  claim are_only_bumped(squads, old squads)
  claim every seat in seats {
    is_stepping_at(squads, seat) == step_at(old squads, seat).is_taken(arena, steps)
  }

  spec planned = squads
  proof shell.overlap_is_mutual()
  prove every a in seats, b in seats {
    if a != b
        and (overlap(step_at(planned, a).to, step_at(planned, b).from)
          or overlap(step_at(planned, a).to, step_at(planned, b).to)) {
      are_paired(pairs, a, b)
    }
  } by {
    only_neighbors_meet(step_at(planned, a), step_at(planned, b))
  }

  prove every a in seats, b in seats {
    (a == b) == (step_at(planned, a).from == step_at(planned, b).from)
  }

  prove every seat in seats { steps.has(step_at(planned, seat)) }
  prove every step in steps {
    any seat in seats { step == step_at(planned, seat) }
  }

  stop_at_standing(edit squads, pairs, edit meetings)
  spec opened = squads
  prove every seat in seats {
    is_stepping_at(opened, seat) == step_at(planned, seat).is_open(arena, steps)
  }

  spec met = meetings
  meetings.retain(((a, b)) => is_stepping(squads, a) & is_stepping(squads, b))
  prove every (a, b) in meetings {
    met.has((a, b)) and is_stepping_at(opened, a) and is_stepping_at(opened, b)
  }

  prove every (a, b) in met {
    if is_stepping_at(opened, a) and is_stepping_at(opened, b) { meetings.has((a, b)) }
  }

  prove every a in seats, b in seats {
    are_paired(meetings, a, b)
      == (a != b
        and is_stepping_at(opened, a)
        and is_stepping_at(opened, b)
        and would_meet(planned, (a, b)))
  }

  prove every (a, b) in meetings { seats.has(a) and seats.has(b) }
  stop_both(edit squads, meetings)
  prove every a in seats {
    is_stepping_at(squads, a)
      == (is_stepping_at(opened, a) and every b in seats { not are_paired(meetings, a, b) })
  }

  prove every a in seats {
    step_at(planned, a).is_taken(arena, steps)
      == (is_stepping_at(opened, a) and every b in seats { not are_paired(meetings, a, b) })
  }
}

spec fn runs_into(squads: [Squad], pair: Pair, seat: Int) -> Bool {
  (seat == pair.0 and overlap(step_at(squads, pair.0).to, step_at(squads, pair.1).from))
    or (seat == pair.1 and overlap(step_at(squads, pair.1).to, step_at(squads, pair.0).from))
}

spec fn would_meet(squads: [Squad], pair: Pair) -> Bool {
  overlap(step_at(squads, pair.0).to, step_at(squads, pair.1).to)
}

// Stops the steps that end where the other of a pair stands, and lists the pairs whose steps meet.
inline fn stop_at_standing(edit squads: [Squad], pairs: [Pair], edit meetings: List<Pair>) {
  claim are_only_bumped(squads, old squads)
  claim every seat: Seat {
    is_stepping_at(squads, seat)
      == (is_stepping_at(old squads, seat)
        and every pair in pairs { not runs_into(old squads, pair, seat) })
  }

  claim every pair in meetings { pairs.has(pair) and would_meet(old squads, pair) }
  claim every pair in pairs {
    if would_meet(old squads, pair) { meetings.has(pair) }
  }

  meetings.clear()
  for done, (a, b) in pairs {
    invariant every seat: Seat {
      is_stepping_at(squads, seat)
        == (is_stepping_at(old squads, seat)
          and every i in 0..done { not runs_into(old squads, pairs[i], seat) })
    }

    invariant every i in 0..done {
      if would_meet(old squads, pairs[i]) { meetings.has(pairs[i]) }
    }

    (at_a, at_b) = (place_of(squads, a), place_of(squads, b))
    (goal_a, goal_b) = (goal_of(squads, a), goal_of(squads, b))
    prove step_at(old squads, a) == Step { from: at_a, to: goal_a }
      and step_at(old squads, b) == Step { from: at_b, to: goal_b }
    if goal_a.is_within(diameter, at_b) { bump(edit squads, a, at_b) }
    if goal_b.is_within(diameter, at_a) { bump(edit squads, b, at_a) }
    if goal_a.is_within(diameter, goal_b) { meetings.push((a, b)) }
  }
}

inline fn stop_both(edit squads: [Squad], meetings: [Pair]) {
  claim are_only_bumped(squads, old squads)
  claim every seat: Seat {
    is_stepping_at(squads, seat)
      == (is_stepping_at(old squads, seat) and every (a, b) in meetings { seat != a and seat != b })
  }

  for (a, b) in meetings {
    bump(edit squads, a, goal_of(squads, b))
    bump(edit squads, b, goal_of(squads, a))
  }
}

inline fn place_of(squads: [Squad], seat: Seat) -> Point {
  squads[squad_of(seat)].at(lane_of(seat))
}

inline fn goal_of(squads: [Squad], seat: Seat) -> Point {
  squads[squad_of(seat)].goal(lane_of(seat))
}

inline fn is_stepping(squads: [Squad], seat: Seat) -> Bool {
  has_lane(squads[squad_of(seat)].stepping(), lane_of(seat))
}

inline fn bump(edit squads: [Squad], seat: Seat, other: Point) {
  claim are_only_bumped(squads, old squads)
  claim every each: Seat {
    is_stepping_at(squads, each) == (is_stepping_at(old squads, each) and each != seat)
  }

  edit squad = squads[squad_of(seat)]
  squad.bump(lane_of(seat), squad.at(lane_of(seat)).offset_to(other))
}
