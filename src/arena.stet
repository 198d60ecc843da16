// The floor plan: a grid of squares, some of which are walls.
import ./geometry { Point, cell_size, max_side, square_center }

pub table Square | symbol: u8 {
  floor          | '.'
  wall           | '#'
  lamp           | '*'
  hutch          | 'H'
}

pub type Side = Int where 1 <= it <= max_side

pub type Arena {
  pub readonly width: Side,
  pub readonly height: Side,
  squares: List<Square>,

  // For each corner of the grid, the number of walls that are above it and to its left.
  walls_before: List<Int>,
} where squares.size == width * height
  claim @walls_before.size == (@width + 1) * (@height + 1)
  claim every row in 0..@height, column in 0..@width {
    is_counted(@walls_before, @squares, @width, column, row)
  }

// The squares are listed a row at a time, from the top.
pub fn Arena.new(width: Side, height: Side, take squares: List<Square>) -> Arena {
  require squares.size == width * height

  stride = width + 1
  var walls_before = List.filled(stride * (height + 1), 0)
  for row in 0..height {
    invariant every at in row * stride + stride..walls_before.size { walls_before[at] == 0 }
    invariant every r in 0..row, c in 0..width { is_counted(walls_before, squares, width, c, r) }

    var in_row = 0
    for column in 0..width {
      invariant in_row
        == corner(walls_before, width, column, row + 1) - corner(walls_before, width, column, row)

      in_row += Int(squares[row * width + column] == :wall)
      above = row * stride + column + 1
      walls_before[above + stride] = walls_before[above] + in_row
    }
  }

  Arena { width, height, squares, walls_before }
}

pub fn Arena.has_square(self, column: Int, row: Int) -> Bool {
  0 <= column < @width and 0 <= row < @height
}

pub spec fn Arena.has_point(self, at: Point) -> Bool { @has_square(at.column(), at.row()) }

// Everything beyond the map's edge is wall.
pub fn Arena.square(self, column: Int, row: Int) -> Square {
  if @has_square(column, row) { @squares[row * @width + column] } else { :wall }
}

pub fn Arena.is_wall(self, column: Int, row: Int) -> Bool { @square(column, row) == :wall }

// This is only true of the walls that are on the map.
pub spec fn Arena.has_wall(self, column: Int, row: Int) -> Bool {
  @has_square(column, row) and @is_wall(column, row)
}

pub spec fn Arena.is_center_of(self, kind: Square, at: Point) -> Bool {
  at.x % cell_size == cell_size / 2
    and at.y % cell_size == cell_size / 2
    and @square(at.column(), at.row()) == kind
}

pub spec fn Arena.is_open_center(self, at: Point) -> Bool {
  at.x % cell_size == cell_size / 2
    and at.y % cell_size == cell_size / 2
    and not @is_wall(at.column(), at.row())
}

// Returns the center of each square of one kind, in reading order.
pub fn Arena.centers_of(self, kind: Square) -> List<Point> {
  claim every at in result { @has_point(at) and @is_center_of(kind, at) }
  claim result.all_distinct(at => at)

  var centers = List<Point>()
  for row in 0..@height {
    for column in 0..@width {
      invariant every at in centers { at.row() < row or (at.row() == row and at.column() < column) }

      if @square(column, row) == kind { centers.push(square_center(column, row)) }
    }
  }

  centers
}

// Whether the rectangle of squares that has these two points in its corners is free of walls. It
// takes four lookups, whatever its size.
pub fn Arena.is_open_between(self, a: Point, b: Point) -> Bool {
  claim every row in min(a.row(), b.row())..=max(a.row(), b.row()), column in min(
    a.column(),
    b.column(),
  )..=max(a.column(), b.column()) {
    if result { not @is_wall(column, row) }
  }

  left = min(a.column(), b.column())
  right = max(a.column(), b.column()) + 1
  top = min(a.row(), b.row())
  bottom = max(a.row(), b.row()) + 1
  if right > @width or bottom > @height { return false }

  stride = @width + 1
  to_right = @walls_before[bottom * stride + right] - @walls_before[top * stride + right]
  to_left = @walls_before[bottom * stride + left] - @walls_before[top * stride + left]
  proof box_counts_its_walls(self, left, right, top, bottom)
  to_right == to_left
}

spec fn corner(walls_before: [Int], width: Int, column: Int, row: Int) -> Int {
  walls_before.get(row * (width + 1) + column) else 0
}

// What the table says of the squares in columns `left..right` and rows `top..bottom`.
spec fn box_count(
  walls_before: [Int],
  width: Int,
  left: Int,
  right: Int,
  top: Int,
  bottom: Int,
) -> Int {
  corner(walls_before, width, right, bottom)
    - corner(walls_before, width, right, top)
    - corner(walls_before, width, left, bottom)
    + corner(walls_before, width, left, top)
}

spec fn is_counted(
  walls_before: [Int],
  squares: [Square],
  width: Int,
  column: Int,
  row: Int,
) -> Bool {
  box_count(walls_before, width, column, column + 1, row, row + 1)
    == Int(squares.get(row * width + column) == :wall)
}

proof fn box_counts_its_walls(arena: Arena, left: Int, right: Int, top: Int, bottom: Int) {
  require 0 <= left <= right <= arena.width, 0 <= top <= bottom <= arena.height

  spec count = box_count(arena.walls_before, arena.width, left, right, top, bottom)
  claim count >= 0
  claim every row in top..bottom, column in left..right {
    if arena.is_wall(column, row) { count > 0 }
  }

  decreases right - left + bottom - top

  if bottom - top > 1 {
    box_counts_its_walls(arena, left, right, top, bottom - 1)
    box_counts_its_walls(arena, left, right, bottom - 1, bottom)
  } else if right - left > 1 {
    box_counts_its_walls(arena, left, right - 1, top, bottom)
    box_counts_its_walls(arena, right - 1, right, top, bottom)
  }
}
