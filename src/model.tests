// A slow and plain version of the rules, which the tests compare with the real one. It shares the
// program's types, but none of its logic.
import ./arena { Arena }
import ./geometry { Point }

const square = 8192

// A line touches a square if their bounding boxes meet and the square's corners aren't all on one
// side of it. The lengths here are doubled, to put the line's ends in the middles of their units.
fn touches(a: Point, b: Point, column: Int, row: Int) -> Bool {
  (ax, ay, bx, by) = (2 * a.x + 1, 2 * a.y + 1, 2 * b.x + 1, 2 * b.y + 1)
  (left, top) = (2 * square * column, 2 * square * row)
  (right, bottom) = (left + 2 * square, top + 2 * square)
  if max(ax, bx) < left or min(ax, bx) > right { return false }
  if max(ay, by) < top or min(ay, by) > bottom { return false }

  corners = [(left, top), (right, top), (left, bottom), (right, bottom)]
  sides = corners.map(((x, y)) => (bx - ax) * (y - ay) - (by - ay) * (x - ax))
  sides.any(side => side <= 0) and sides.any(side => side >= 0)
}

pub fn can_see(arena: Arena, a: Point, b: Point) -> Bool {
  for row in 0..arena.height {
    for column in 0..arena.width {
      if arena.square(column, row) == :wall and touches(a, b, column, row) { return false }
    }
  }

  true
}
