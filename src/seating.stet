// Gives each tortoise a lane in a squad of its own wiring.
import ./rows { Lane, lanes }
import ./tortoise { Start }

// A tortoise's squad and its lane in that, as one number.
pub type Seat = Size

pub inline fn squad_of(seat: Seat) -> Size { seat / lanes }
pub inline fn lane_of(seat: Seat) -> Lane { seat % lanes }

// `rosters` has the ids in each squad, and `seats` has the seat of each id.
pub data Seating { rosters: List<List<Size>>, seats: List<Seat> }

// Every tortoise has a seat of its own, and no other lane is taken.
pub spec fn Seating.is_exact(self) -> Bool {
  (every id in 0..@seats.size { @has_seated(id) }) and @has_no_strays()
}

pub spec fn Seating.has_seated(self, id: Int) -> Bool {
  0 <= id < @seats.size
    and @rosters.get(@seats[id] / lanes) is some(roster)
    and roster.get(@seats[id] % lanes) == id
}

pub spec fn Seating.has_no_strays(self) -> Bool {
  every squad, roster in @rosters {
    0 < roster.size <= lanes and every lane, id in roster { @seats.get(id) == squad * lanes + lane }
  }
}

// The squads come in the order of their wirings, and only a wiring's last has spare lanes.
pub fn Seating.new(starts: [Start]) -> Seating {
  claim result.seats.size == starts.size and result.is_exact()
  claim every roster in result.rosters, id in roster {
    starts[id].wiring == starts[roster[0]].wiring
  }

  var seating = Seating { rosters: [], seats: List.filled(starts.size, 0) }
  order = List.filled_by(starts.size, id => Size(id)).sorted_by(id => starts[id].wiring)
  for done, id in order {
    invariant every i in 0..done { seating.has_seated(order[i]) }
    invariant every roster in seating.rosters {
      every each in roster { order[..done].has(each) }
    }

    has_room = seating.rosters.last() is some(last)
      and last.size < lanes
      and starts[last[0]].wiring == starts[id].wiring
    if not has_room { seating.rosters.push([]) }
    squad = seating.rosters.size - 1
    seating.seats[id] = squad * lanes + seating.rosters[squad].size
    seating.rosters[squad].push(id)
  }

  seating
}
