// Finds whether a wall stands between two points.
//
// A ray runs between the middles of its two points' units, at x + 1/2 and y + 1/2. So it never lies
// along a grid line, where it would belong to the squares on both sides.
import ./arena { Arena }
import ./geometry { Point, cell_size }

// Whether the straight line between the points touches no wall, not even at a corner.
pub fn is_clear(arena: Arena, from: Point, to: Point) -> Bool {
  arena.is_open_between(from, to) or walk_is_clear(arena, from, to)
}

// Visits each square that the ray touches, in order, with only an addition for each.
fn walk_is_clear(arena: Arena, from: Point, to: Point) -> Bool {
  across = (to.x - from.x).abs()
  down = (to.y - from.y).abs()
  column_step = if to.x < from.x { -1 } else { 1 }
  row_step = if to.y < from.y { -1 } else { 1 }
  var column = from.column(), row = from.row()

  // This is negative if the ray reaches the next column before the next row, and positive if after.
  var lag = halves_to_next_line(from.x, to.x) * down - halves_to_next_line(from.y, to.y) * across
  while not arena.is_wall(column, row) {
    if column == to.column() and row == to.row() { return true }

    // A ray that goes exactly through a corner touches both squares beside it. This is what stops
    // light from slipping through a diagonal wall.
    if lag == 0 and arena.is_wall(column + column_step, row) { return false }

    if lag < 0 {
      column += column_step
      lag += 2 * cell_size * down
    } else {
      row += row_step
      lag -= 2 * cell_size * across
    }
  }

  false
}

// Returns how many half units a ray travels along one axis before it first crosses a grid line.
fn halves_to_next_line(from: Int, to: Int) -> Int {
  into_square = 2 * (from % cell_size) + 1
  if to < from { into_square } else { 2 * cell_size - into_square }
}
