// What a row of shells would touch. A shell can only reach the four squares around the corner of
// the grid that's nearest to it, so one lookup tells it all.
import ./arena { Arena, Square }
import ./geometry { Coordinates, cell_size, max_side }
import ./rows { Mask, lanes, lanes_where }
import ./shell { radius }

// For each corner, the low four bits say which squares around it are walls, in reading order. The
// high four say which are hutches.
pub type Ground { stride: Stride, corners: List<u8> }

type Stride = Int where 0 <= it <= max_side + 1

pub fn Ground.new(arena: Arena) -> Ground {
  var corners = List<u8>()
  for row in 0..=arena.height {
    for column in 0..=arena.width {
      corners.push(
        bits_of(arena.square(column - 1, row - 1))
          | (bits_of(arena.square(column, row - 1)) << 1)
          | (bits_of(arena.square(column - 1, row)) << 2)
          | (bits_of(arena.square(column, row)) << 3)
      )
    }
  }

  Ground { stride: arena.width + 1, corners }
}

table bits_of(square: Square) -> u8 {
  :wall  => 0x01
  :hutch => 0x10
  else   => 0
}

pub data Footing { on_wall: Mask, on_charger: Mask }

const half = cell_size / 2

// This agrees with `shell.wall_contact` and `shell.is_on_charger`, for places on the map.
pub inline fn Ground.footing(self, xs: Coordinates, ys: Coordinates) -> Footing {
  var columns = [i32(0); lanes], rows = [i32(0); lanes], around = [i32(0); lanes]
  for k in 0..lanes {
    (columns[k], rows[k]) = ((xs[k] + half) / cell_size, (ys[k] + half) / cell_size)
  }

  for k in 0..lanes { around[k] = @corners[Int(rows[k]) * @stride + columns[k]] }

  on_wall = lanes_where(k => {
    (left, right) = squared_gaps(past_corner(xs[k]))
    (above, below) = squared_gaps(past_corner(ys[k]))
    touches(around[k] & 1, left + above)
      | touches(around[k] & 2, right + above)
      | touches(around[k] & 4, left + below)
      | touches(around[k] & 8, right + below)
  })

  on_charger = lanes_where(k => {
    (x, y) = (past_corner(xs[k]), past_corner(ys[k]))
    in_top_row: i32 = if x < 0 { 0x10 } else { 0x20 }
    (across, down) = (half - i32(x.abs()), half - i32(y.abs()))
    touches(
      around[k] & (if y < 0 { in_top_row } else { in_top_row << 2 }),
      across * across + down * down,
    )
  })

  Footing { on_wall, on_charger }
}

inline fn past_corner(at: i32) -> i32 { ((at + half) & (cell_size - 1)) - half }

// Returns the squares of the distances to the nearest units before a grid line and after it.
inline fn squared_gaps(past: i32) -> (i32, i32) {
  (before, after) = (max(past + 1, 0), max(-past, 0))
  (before * before, after * after)
}

inline fn touches(bit: i32, squared_distance: i32) -> Bool {
  (bit != 0) & (squared_distance < radius * radius)
}
