import ./geometry { square_center }
import ./helpers { any_arena, any_point, arena_of }
import ./model

test "a wall casts a shadow, and a doorway lets light in" {
  arena = arena_of([
    "..#..",
    ".....",
    "..#..",
  ])

  expect not is_clear(arena, square_center(0, 0), square_center(4, 0))
  expect is_clear(arena, square_center(0, 1), square_center(4, 1))
  expect is_clear(arena, square_center(0, 0), square_center(4, 2))
  expect not is_clear(arena, square_center(1, 0), square_center(3, 1))
}

test "light can't slip between walls that meet at a corner" {
  arena = arena_of([
    "..#",
    ".#.",
    "#..",
  ])

  near = square_center(each(0, 1), 0)
  far = square_center(each(1, 2), 2)
  expect not is_clear(arena, near, far)
  expect not is_clear(arena, far, near)
  expect not is_clear(arena, square_center(1, 0), square_center(2, 1))
}

test "a ray that grazes one corner is stopped, on either side" {
  arena = arena_of([each(".#", ".."), each("#.", "..")])
  is_empty = arena.centers_of(:wall).is_empty()
  expect is_clear(arena, square_center(0, 0), square_center(1, 1)) == is_empty
  expect is_clear(arena, square_center(1, 1), square_center(0, 0)) == is_empty
}

test "nothing is seen beyond the map's edge" {
  expect not is_clear(arena_of([".."]), square_center(0, 0), square_center(2, 0))
}

test "the walk agrees with trying every wall, from either end" (width: u8, height: u8) {
  arena = any_arena(1 + width % 9, 1 + height % 9)
  for _ in 0..40 {
    a = any_point(arena)
    b = any_point(arena)
    expected = model.can_see(arena, a, b)
    expect is_clear(arena, a, b) == expected
    expect walk_is_clear(arena, b, a) == expected
  }
}
