// What a row of shells would touch. A shell can only reach the four squares around the corner of
// the grid that's nearest to it, so one lookup tells it all.
part proofs/ground

import ./arena { Arena, Square }
import ./geometry { Coordinates, NarrowCoordinate, Point, cell_size, max_side }
import ./rows { Mask, has_lane, lanes, lanes_where }
import ./shell { covers_charger, is_clear_of_walls, overlaps_wall, radius }

// For each corner, the low four bits say which squares around it are walls, in reading order. The
// high four say which are hutches.
pub type Ground { stride: Stride, corners: List<u8>, pub readonly arena: ProofOnly<Arena> }
  claim @stride == @arena.width + 1
  claim every row in 0..=@arena.height, column in 0..=@arena.width {
    @corners.get(row * @stride + column) == bits_around(@arena, column, row)
  }

type Stride = Int where 0 <= it <= max_side + 1

pub fn Ground.new(arena: Arena) -> Ground {
  claim result.arena == arena

  stride = arena.width + 1
  var corners = List<u8>()
  for row in 0..arena.height + 1 {
    invariant every r in 0..row, c in 0..stride {
      corners.get(r * stride + c) == bits_around(arena, c, r)
    }

    for column in 0..stride {
      invariant corners.size == row * stride + column
      invariant every r in 0..row, c in 0..stride {
        corners.get(r * stride + c) == bits_around(arena, c, r)
      }

      corners.push(bits_around(arena, column, row))
    }
  }

  Ground { stride, corners, arena: proof_only(arena) }
}

inline fn bits_around(arena: Arena, column: Int, row: Int) -> u8 {
  require 0 <= column <= max_side, 0 <= row <= max_side

  bits_of(arena.square(column - 1, row - 1))
    | (bits_of(arena.square(column, row - 1)) << 1)
    | (bits_of(arena.square(column - 1, row)) << 2)
    | (bits_of(arena.square(column, row)) << 3)
}

table bits_of(square: Square) -> u8 {
  :wall  => 0x01
  :hutch => 0x10
  else   => 0
}

pub data Footing { on_wall: Mask, on_charger: Mask }

const half = cell_size / 2

// Marks the shells that overlap a wall, and those that are on a charging place.
pub inline fn Ground.footing(self, xs: Coordinates, ys: Coordinates) -> Footing {
  proved require every k in 0..lanes { @arena.has_point(Point { x: xs[k], y: ys[k] }) }
  claim every k in 0..lanes {
    has_lane(result.on_wall, k) == not is_clear_of_walls(@arena, Point { x: xs[k], y: ys[k] })
  }

  claim every k in 0..lanes {
    has_lane(result.on_charger, k) == covers_charger(@arena, Point { x: xs[k], y: ys[k] })
  }

  var columns = [i32(0); lanes], rows = [i32(0); lanes], around = [i32(0); lanes]
  for k in 0..lanes {
    (columns[k], rows[k]) = (nearest_line(xs[k]), nearest_line(ys[k]))
  }

  for k in 0..lanes { around[k] = @corners[Int(rows[k]) * @stride + columns[k]] }

  on_wall = lanes_where(k => meets_wall(around[k], xs[k], ys[k]))
  on_charger = lanes_where(k => meets_charger(around[k], xs[k], ys[k]))
  prove every k in 0..lanes {
    has_lane(on_wall, k) == not is_clear_of_walls(@arena, Point { x: xs[k], y: ys[k] })
  } by {
    corner_has_the_walls(@arena, xs[k], ys[k])
  }

  prove every k in 0..lanes {
    has_lane(on_charger, k) == covers_charger(@arena, Point { x: xs[k], y: ys[k] })
  } by {
    corner_has_the_charger(@arena, xs[k], ys[k])
  }

  Footing { on_wall, on_charger }
}

inline fn meets_wall(around: i32, x: NarrowCoordinate, y: NarrowCoordinate) -> Bool {
  (left, right) = squared_gaps(past_corner(x))
  (above, below) = squared_gaps(past_corner(y))
  touches(around & 1, left + above)
    | touches(around & 2, right + above)
    | touches(around & 4, left + below)
    | touches(around & 8, right + below)
}

inline fn meets_charger(around: i32, at_x: NarrowCoordinate, at_y: NarrowCoordinate) -> Bool {
  (x, y) = (past_corner(at_x), past_corner(at_y))
  in_top_row: i32 = if x < 0 { 0x10 } else { 0x20 }
  (across, down) = (half - i32(x.abs()), half - i32(y.abs()))
  touches(
    around & (if y < 0 { in_top_row } else { in_top_row << 2 }),
    across * across + down * down,
  )
}

inline fn nearest_line(at: NarrowCoordinate) -> i32 { (at + half) / cell_size }

inline fn past_corner(at: NarrowCoordinate) -> i32 {
  claim result == at - nearest_line(at) * cell_size

  ((at + half) & (cell_size - 1)) - half
}

// Returns the squares of the distances to the nearest units before a grid line and after it.
inline fn squared_gaps(past: i32) -> (i32, i32) {
  (before, after) = (max(past + 1, 0), max(-past, 0))
  (before * before, after * after)
}

inline fn touches(bit: i32, squared_distance: i32) -> Bool {
  (bit != 0) & (squared_distance < radius * radius)
}
