// The floor plan: a grid of squares, some of which are walls.
import ./geometry { Point, cell_size, max_side, square_center }

pub table Square | symbol: u8 {
  floor          | '.'
  wall           | '#'
  lamp           | '*'
  hutch          | 'H'
}

pub type Side = Int where 1 <= it <= max_side

pub type Arena {
  pub readonly width: Side,
  pub readonly height: Side,
  squares: List<Square>,

  // For each corner of the grid, the number of walls that are above it and to its left.
  walls_before: List<Int>,
} where squares.size == width * height

// The squares are listed a row at a time, from the top.
pub fn Arena.new(width: Side, height: Side, take squares: List<Square>) -> Arena {
  require squares.size == width * height

  stride = width + 1
  var walls_before = List.filled(stride * (height + 1), 0)
  for row in 0..height {
    var in_row = 0
    for column in 0..width {
      in_row += Int(squares[row * width + column] == :wall)
      above = row * stride + column + 1
      walls_before[above + stride] = walls_before[above] + in_row
    }
  }

  Arena { width, height, squares, walls_before }
}

pub fn Arena.has_square(self, column: Int, row: Int) -> Bool {
  0 <= column < @width and 0 <= row < @height
}

// Everything beyond the map's edge is wall.
pub fn Arena.square(self, column: Int, row: Int) -> Square {
  if @has_square(column, row) { @squares[row * @width + column] } else { :wall }
}

pub fn Arena.is_wall(self, column: Int, row: Int) -> Bool { @square(column, row) == :wall }

// Returns the center of each square of one kind, in reading order.
pub fn Arena.centers_of(self, kind: Square) -> List<Point> {
  var centers = List<Point>()
  for row in 0..@height {
    for column in 0..@width {
      if @square(column, row) == kind { centers.push(square_center(column, row)) }
    }
  }

  centers
}

// Whether the rectangle of squares that has these two points in its corners is free of walls. It
// takes four lookups, whatever its size.
pub fn Arena.is_open_between(self, a: Point, b: Point) -> Bool {
  left = min(a.column(), b.column())
  right = max(a.column(), b.column()) + 1
  top = min(a.row(), b.row())
  bottom = max(a.row(), b.row()) + 1
  if right > @width or bottom > @height { return false }

  stride = @width + 1
  to_right = @walls_before[bottom * stride + right] - @walls_before[top * stride + right]
  to_left = @walls_before[bottom * stride + left] - @walls_before[top * stride + left]
  to_right == to_left
}
