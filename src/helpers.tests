// Arenas and points for other modules' tests.
import sim
import ./arena { Arena, Square }
import ./geometry { Point, cell_size }

pub fn arena_of(rows: [Str]) -> Arena {
  var squares = List<Square>()
  for row in rows {
    for symbol in row.bytes {
      squares.push(Square.all.first_where(each => each.symbol == symbol) else panic("a symbol"))
    }
  }

  Arena(rows[0].size, rows.size, squares)
}

// About a fifth of the squares are walls, and a few are lamps and hutches.
pub fn any_arena(width: Int, height: Int) -> Arena {
  squares = List.filled_by(width * height, _ => match Sim.below(20) {
    0..=3 => Square.wall
    4 => Square.lamp
    5 | 6 => Square.hutch
    else => Square.floor
  })

  Arena(width, height, squares)
}

// This favors the centers and edges of squares, which send rays through corners.
fn any_coordinate(squares: Int) -> Int {
  within = match Sim.below(5) {
    0 => 0
    1 => cell_size - 1
    2 => cell_size / 2
    3 => cell_size / 2 - 1
    else => Sim.below(cell_size)
  }

  Sim.below(squares) * cell_size + within
}

pub fn any_point(arena: Arena) -> Point {
  Point { x: any_coordinate(arena.width), y: any_coordinate(arena.height) }
}
