// Why one corner's bits are enough for a shell.
part of ground

proof fn bits_name_the_squares(arena: Arena, column: Int, row: Int) {
  require 0 <= column <= max_side, 0 <= row <= max_side

  spec bits = i32(bits_around(arena, column, row))
  claim ((bits & 1) != 0) == arena.is_wall(column - 1, row - 1)
  claim ((bits & 2) != 0) == arena.is_wall(column, row - 1)
  claim ((bits & 4) != 0) == arena.is_wall(column - 1, row)
  claim ((bits & 8) != 0) == arena.is_wall(column, row)
  claim ((bits & 0x10) != 0) == (arena.square(column - 1, row - 1) == :hutch)
  claim ((bits & 0x20) != 0) == (arena.square(column, row - 1) == :hutch)
  claim ((bits & 0x40) != 0) == (arena.square(column - 1, row) == :hutch)
  claim ((bits & 0x80) != 0) == (arena.square(column, row) == :hutch)
}

proof fn corner_has_the_walls(arena: Arena, x: NarrowCoordinate, y: NarrowCoordinate) {
  spec at = Point { x, y }
  spec column = Int(nearest_line(x))
  spec row = Int(nearest_line(y))
  claim meets_wall(bits_around(arena, column, row), x, y) == not is_clear_of_walls(arena, at)

  bits_name_the_squares(arena, column, row)
  prove meets_wall(bits_around(arena, column, row), x, y)
    == (overlaps_wall(arena, at, column - 1, row - 1)
      or overlaps_wall(arena, at, column, row - 1)
      or overlaps_wall(arena, at, column - 1, row)
      or overlaps_wall(arena, at, column, row))
  prove every c: Int, r: Int {
    if overlaps_wall(arena, at, c, r) { column - 1 <= c <= column and row - 1 <= r <= row }
  }
}

proof fn corner_has_the_charger(arena: Arena, x: NarrowCoordinate, y: NarrowCoordinate) {
  spec column = Int(nearest_line(x))
  spec row = Int(nearest_line(y))
  claim meets_charger(bits_around(arena, column, row), x, y)
    == covers_charger(arena, Point { x, y })

  bits_name_the_squares(arena, column, row)
}
