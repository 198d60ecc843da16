// Lifts tortoises out of their places, and puts them down elsewhere.
import ./arena { Arena }
import ./collisions { are_apart, are_seated, step_at }
import ./geometry { Point }
import ./puts { Put, are_askable, have_room, lifts }
import ./rows { lanes }
import ./seating { Seat, lane_of, squad_of }
import ./shell { overlap }
import ./squad { Squad }

pub fn carry(edit squads: [Squad], seats: [Seat], puts: [Put], arena: Arena) {
  proved require are_seated(squads, seats), seats.all_distinct(seat => seat)
  proved require are_apart(squads, seats), every squad in squads { squad.is_well_placed(arena) }
  proved require are_askable(puts, arena, seats.size), have_room(puts, places_of(squads, seats))
  claim are_carried(squads, old squads, seats, puts)
  claim are_apart(squads, seats) and every squad in squads { squad.is_well_placed(arena) }

  for done, put in puts {
    invariant are_carried(squads, old squads, seats, puts[..done])
    invariant every squad in squads { squad.is_well_placed(arena) }

    seat = seats[put.id]
    squads[squad_of(seat)].put_down(lane_of(seat), put, arena)
  }

  proof shell.overlap_is_mutual()
  prove every a in puts, b in puts { a.id == b.id or not overlap(a.at, b.at) } by {
    if a.id != b.id { shell.centers_are_apart(arena, a.at, b.at) }
  }
}

pub spec fn places_of(squads: [Squad], seats: [Seat]) -> [Point] {
  seats.map(seat => step_at(squads, seat).from)
}

spec fn heading_at(squads: [Squad], seat: Seat) -> Int {
  if squads.get(seat / lanes) is some(squad) { squad.heading[seat % lanes] } else { 0 }
}

// Whether just these tortoises stand and face as their puts say, and nothing else has changed.
pub spec fn are_carried(squads: [Squad], before: [Squad], seats: [Seat], puts: [Put]) -> Bool {
  squads.size == before.size
    and (every index, squad in squads { squad.is_only_carried(before[index]) })
    and (every put in puts {
      seats.get(put.id) is some(seat)
        and step_at(squads, seat).from == put.at
        and heading_at(squads, seat) == (put.heading else heading_at(before, seat))
    })
    and every id, seat in seats {
      lifts(puts, id)
        or (step_at(squads, seat).from == step_at(before, seat).from
          and heading_at(squads, seat) == heading_at(before, seat))
    }
}
