// Decides which tortoises can be put down where a pupil asks. Those that are put after one tick are
// all lifted first, so two may swap places.
import ./geometry { Heading, Point, cell_size, max_side, square_center }
import ./shell { diameter }

// `at` is the center of a square. Without a heading, the tortoise keeps its own.
pub data Put { id: Size, at: Point, heading: Heading? }

// Takes where each tortoise stands, and returns the puts that can be made. One is blocked by a
// tortoise that stays in its way. Then its own tortoise stays too, and may block another.
pub fn unblocked(puts: [Put], places: [Point]) -> List<Put> {
  var open = Map<Point, Put>(), is_lifted = List.filled(places.size, false)
  for put in puts {
    open[put.at] = put
    is_lifted[put.id] = true
  }

  var staying = List<Size>()
  for id in 0..places.size {
    if not is_lifted[id] { staying.push(id) }
  }

  while staying.pop() is some(id) {
    for center in centers_around(places[id]) {
      if center.is_within(diameter, places[id]) and open.swap_remove(center) is some(blocked) {
        staying.push(blocked.id)
      }
    }
  }

  open.values()
}

// Returns the centers of the four nearest squares. At the edge of the grid, some are the same.
fn centers_around(at: Point) -> [Point; 4] {
  ((left, right), (top, bottom)) = (squares_around(at.x), squares_around(at.y))
  [
    square_center(left, top),
    square_center(right, top),
    square_center(left, bottom),
    square_center(right, bottom),
  ]
}

fn squares_around(at: Int) -> (Int, Int) {
  line = (at + cell_size / 2) / cell_size
  (max(line - 1, 0), min(line, max_side - 1))
}
