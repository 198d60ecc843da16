// Finds whether a wall stands between two points.
//
// A ray runs between the middles of its two points' units, at x + 1/2 and y + 1/2. So it never lies
// along a grid line, where it would belong to the squares on both sides.
import ./arena { Arena }
import ./geometry { Coordinate, Point, cell_size }

// Whether the straight line between the points touches one of the map's walls, even at a corner.
pub spec fn is_hidden(arena: Arena, from: Point, to: Point) -> Bool {
  any column: Int, row: Int { is_in_the_way(arena, from, to, column, row) }
}

pub spec fn is_in_the_way(arena: Arena, from: Point, to: Point, column: Int, row: Int) -> Bool {
  arena.has_wall(column, row) and touches(from, to, column, row)
}

// If any point of the line is in a wall or on its edge, that counts.
pub proof fn walls_hide(
  arena: Arena,
  from: Point,
  to: Point,
  part: Int,
  whole: Int,
  column: Int,
  row: Int,
) {
  require arena.has_wall(column, row)
  require passes_through(from, to, part, whole, column, row)
  claim is_hidden(arena, from, to)

  passing_is_touching(from, to, part, whole, column, row)
}

// Whether the straight line between the points touches no wall, not even at a corner.
pub fn is_clear(arena: Arena, from: Point, to: Point) -> Bool {
  // Light never passes through a wall.
  claim every part: Int, whole: Int, column: Int, row: Int {
    if result and passes_through(from, to, part, whole, column, row) {
      not arena.is_wall(column, row)
    }
  }

  claim if result { not is_hidden(arena, from, to) }

  prove every part: Int, whole: Int, column: Int, row: Int {
    if passes_through(from, to, part, whole, column, row) { touches(from, to, column, row) }
  } by {
    if passes_through(from, to, part, whole, column, row) {
      passing_is_touching(from, to, part, whole, column, row)
    }
  }

  arena.is_open_between(from, to) or walk_is_clear(arena, from, to)
}

// Visits each square that the ray touches, in order, with only an addition for each.
fn walk_is_clear(arena: Arena, from: Point, to: Point) -> Bool {
  claim if result {
    every c: Int, r: Int {
      if touches(from, to, c, r) { not arena.is_wall(c, r) }
    }
  }

  across = (to.x - from.x).abs()
  down = (to.y - from.y).abs()
  column_step = if to.x < from.x { -1 } else { 1 }
  row_step = if to.y < from.y { -1 } else { 1 }
  var column = from.column(), row = from.row()

  // This is negative if the ray reaches the next column before the next row, and positive if after.
  var lag = halves_to_next_line(from.x, to.x) * down - halves_to_next_line(from.y, to.y) * across
  while not arena.is_wall(column, row) {
    // The additions keep `lag` equal to its formula, and the walk never leaves a wall behind it.
    invariant lag == lag_at(from, to, column, row)
    invariant is_onward(from.x, to.x, from.column(), column)
      and is_onward(from.y, to.y, from.row(), row)
    invariant every c: Int, r: Int {
      if touches(from, to, c, r) and arena.is_wall(c, r) {
        is_onward(from.x, to.x, column, c) and is_onward(from.y, to.y, row, r)
      }
    }

    if column == to.column() and row == to.row() { return true }

    // A ray that goes exactly through a corner touches both squares beside it. This is what stops
    // light from slipping through a diagonal wall.
    if lag == 0 and arena.is_wall(column + column_step, row) { return false }

    proof skipped_squares_are_missed(from, to, column, row, lag)
    if lag < 0 {
      column += column_step
      lag += 2 * cell_size * down
    } else {
      row += row_step
      lag -= 2 * cell_size * across
    }
  }

  false
}

// Returns how many half units a ray travels along one axis before it first crosses a grid line.
fn halves_to_next_line(from: Int, to: Int) -> Int {
  into_square = 2 * (from % cell_size) + 1
  if to < from { into_square } else { 2 * cell_size - into_square }
}

// How many half units a ray travels along one axis before it leaves a column or a row.
spec fn halves_to_leave(from: Int, to: Int, square: Int) -> Int {
  if to < from {
    2 * from + 1 - 2 * cell_size * square
  } else {
    2 * cell_size * (square + 1) - (2 * from + 1)
  }
}

// Whether a ray's direction along one axis leads from `square` to `other`, or they're the same.
spec fn is_onward(from: Int, to: Int, square: Int, other: Int) -> Bool {
  if to < from { other <= square } else { other >= square }
}

// A ray touches a square if it enters its column no later than it leaves its row, and the reverse.
pub spec fn touches(from: Point, to: Point, column: Int, row: Int) -> Bool {
  across = (to.x - from.x).abs()
  down = (to.y - from.y).abs()
  leaves_column = halves_to_leave(from.x, to.x, column)
  leaves_row = halves_to_leave(from.y, to.y, row)
  min(from.column(), to.column()) <= column <= max(from.column(), to.column())
    and min(from.row(), to.row()) <= row <= max(from.row(), to.row())
    and (leaves_column - 2 * cell_size) * down <= leaves_row * across
    and (leaves_row - 2 * cell_size) * across <= leaves_column * down
}

spec fn lag_at(from: Point, to: Point, column: Int, row: Int) -> Int {
  halves_to_leave(from.x, to.x, column) * (to.y - from.y).abs()
    - halves_to_leave(from.y, to.y, row) * (to.x - from.x).abs()
}

// A step leaves the rest of a column or a row behind. The ray touches none of that, apart from the
// square beside a corner.
proof fn skipped_squares_are_missed(from: Point, to: Point, column: Int, row: Int, lag: Int) {
  require lag == lag_at(from, to, column, row)
  require is_onward(from.x, to.x, from.column(), column)
  require is_onward(from.y, to.y, from.row(), row)
  claim every r: Int {
    if lag < 0 and is_onward(from.y, to.y, row, r) and touches(from, to, column, r) { r == row }
  }

  claim every c: Int {
    if lag >= 0 and is_onward(from.x, to.x, column, c) and touches(from, to, c, row) {
      c == column or (lag == 0 and (c - column).abs() == 1)
    }
  }
}

// Whether the point that's `part / whole` of the way along a ray is in a square or on its edge.
pub spec fn passes_through(
  from: Point,
  to: Point,
  part: Int,
  whole: Int,
  column: Int,
  row: Int,
) -> Bool {
  0 <= part <= whole
    and whole > 0
    and is_in_span(from.x, to.x, part, whole, column)
    and is_in_span(from.y, to.y, part, whole, row)
}

spec fn is_in_span(from: Int, to: Int, part: Int, whole: Int, square: Int) -> Bool {
  halves = (2 * from + 1) * whole + 2 * (to - from) * part
  2 * cell_size * square * whole <= halves <= 2 * cell_size * (square + 1) * whole
}

proof fn passing_is_touching(from: Point, to: Point, part: Int, whole: Int, column: Int, row: Int) {
  require passes_through(from, to, part, whole, column, row)
  claim touches(from, to, column, row)

  span_is_on_the_way(from.x, to.x, part, whole, column)
  span_is_on_the_way(from.y, to.y, part, whole, row)
}

proof fn span_is_on_the_way(from: Coordinate, to: Coordinate, part: Int, whole: Int, square: Int) {
  require 0 <= part <= whole, whole > 0, is_in_span(from, to, part, whole, square)
  claim min(from, to) / cell_size <= square <= max(from, to) / cell_size
  claim (halves_to_leave(from, to, square) - 2 * cell_size) * whole <= 2 * (to - from).abs() * part
  claim 2 * (to - from).abs() * part <= halves_to_leave(from, to, square) * whole
}
