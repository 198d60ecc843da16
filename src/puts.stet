// Decides which tortoises can be put down where a pupil asks. Those that are put after one tick are
// all lifted first, so two may swap places.
part proofs/puts

import ./arena { Arena }
import ./geometry { Coordinate, Heading, Point, cell_size, max_side, square_center }
import ./shell { diameter, overlap }

// `at` is the center of a square. Without a heading, the tortoise keeps its own.
pub data Put { id: Size, at: Point, heading: Heading? }

pub spec fn lifts(puts: [Put], id: Int) -> Bool {
  any put in puts { put.id == id }
}

// Whether two puts could be made after the same tick.
pub spec fn Put.agrees_with(self, other: Put) -> Bool {
  self == other or (@id != other.id and @at != other.at)
}

// Whether each is of one of `count` tortoises, to an open square of its own.
pub spec fn are_askable(puts: [Put], arena: Arena, count: Int) -> Bool {
  (every put in puts { put.id < count and arena.is_open_center(put.at) })
    and every a in puts, b in puts { a.agrees_with(b) }
}

// Whether none would land on a tortoise that they leave standing.
pub spec fn have_room(puts: [Put], places: [Point]) -> Bool {
  every put in puts, id in 0..places.size { lifts(puts, id) or not overlap(put.at, places[id]) }
}

spec fn are_among(few: [Put], all: [Put]) -> Bool {
  every put in few { all.has(put) }
}

// Whether these have room, and include every choice from `asked` that does. Only one set can, so
// no order or name can matter.
pub spec fn are_most_with_room(made: [Put], asked: [Put], places: [Point]) -> Bool {
  are_among(made, asked) and have_room(made, places) and every choice: List<Put> {
    if are_among(choice, asked) and have_room(choice, places) { are_among(choice, made) }
  }
}

// Takes where each tortoise stands, and returns the puts that can be made. One is blocked by a
// tortoise that stays in its way. Then its own tortoise stays too, and may block another.
pub fn unblocked(puts: [Put], places: [Point]) -> List<Put> {
  proved require every put in puts { put.id < places.size and put.at.is_center() }
  proved require every a in puts, b in puts { a.agrees_with(b) }
  claim are_most_with_room(result, puts, places)

  var open = Map<Point, Put>(), is_lifted = List.filled(places.size, false)
  for done, put in puts {
    invariant every at, each in open { each.at == at and puts.has(each) }
    invariant every each in puts[..done] { open.get(each.at) == each }
    invariant every id, flag in is_lifted { flag == lifts(puts[..done], id) }

    open[put.at] = put
    is_lifted[put.id] = true
  }

  var staying = List<Size>()
  for id in 0..places.size {
    invariant every each in staying { each < id and not is_lifted[each] }
    invariant every each in 0..id { is_lifted[each] or staying.has(each) }

    if not is_lifted[id] { staying.push(id) }
  }

  while not staying.is_empty() {
    invariant are_open(open, puts, places) and must_stay(staying, puts, places)
    invariant every id in 0..places.size { is_no_obstacle(open, id, places[id]) or staying.has(id) }

    id = staying.remove(staying.size - 1)
    block_around(places[id], edit open, edit staying)
  }

  open.values()
}

// Takes away the puts that would land on a tortoise, and lists their own tortoises as staying.
fn block_around(place: Point, edit open: Map<Point, Put>, edit staying: List<Size>) {
  claim has_blocked(open, staying, old open, old staying, place)
  claim every at, _ in open { not (at.is_center() and overlap(at, place)) }

  centers = centers_around(place)
  for done, center in centers {
    invariant every each in centers[..done] { not (open.has(each) and overlap(each, place)) }

    if center.is_within(diameter, place) and open.swap_remove(center) is some(blocked) {
      staying.push(blocked.id)
    }
  }
}

// Returns the centers of the four nearest squares. At the edge of the grid, some are the same.
fn centers_around(at: Point) -> [Point; 4] {
  claim every center: Point {
    if center.is_center() and overlap(center, at) { result.has(center) }
  }

  proof overlap_is_near(at)
  ((left, right), (top, bottom)) = (squares_around(at.x), squares_around(at.y))
  [
    square_center(left, top),
    square_center(right, top),
    square_center(left, bottom),
    square_center(right, bottom),
  ]
}

fn squares_around(at: Coordinate) -> (Int, Int) {
  claim every square in 0..max_side {
    if (square * cell_size + cell_size / 2 - at).abs() < diameter {
      square == result.0 or square == result.1
    }
  }

  line = (at + cell_size / 2) / cell_size
  (max(line - 1, 0), min(line, max_side - 1))
}
