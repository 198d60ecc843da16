import ./geometry { step_along }
import ./helpers { arena_of }

fn felt(bearing: Int, is_reversing: Bool = false) -> Bumpers {
  heading = each(0, 123 * degree, 359 * degree)
  var bumpers = Bumpers {}
  bumpers.press(heading, is_reversing, step_along(turned(heading, bearing * degree), radius))
  bumpers
}

test "a contact to the left" {
  expect felt(each(-8, -45, -89, -91)) == Bumpers { left: true }
}

test "a contact to the right" { expect felt(each(8, 45, 89, 91)) == Bumpers { right: true } }

test "a contact ahead" {
  expect felt(each(-6, 0, 6)) == Bumpers { left: true, right: true }
}

test "a contact behind" {
  expect felt(each(89, 91, 180, -91, -89), is_reversing: true) == Bumpers { rear: true }
}

test "a shell meets a wall's face, its corner and the map's edge" {
  arena = arena_of(["...", ".#.", "..."])
  middle = cell_size * 3 / 2
  expect wall_contacts(arena, Point { x: cell_size - radius, y: middle }).is_empty()
  expect wall_contacts(arena, Point { x: cell_size - 3071, y: middle })
    == [Offset { x: 3071, y: 0 }]
  expect wall_contacts(arena, Point { x: 6000, y: 6000 }).is_empty()
  expect wall_contacts(arena, Point { x: 6192, y: 6192 }) == [Offset { x: 2000, y: 2000 }]
  expect wall_contacts(arena, Point { x: 4096, y: 2999 }) == [Offset { x: 0, y: -3000 }]
}

test "a long wall is one contact, and the inside of a corner is two" {
  arena = arena_of(["...", "..."])
  expect wall_contacts(arena, Point { x: cell_size - 500, y: 2499 }) == [Offset { x: 0, y: -2500 }]
  expect wall_contacts(arena, Point { x: 2099, y: 2199 })
    == [Offset { x: -2100, y: 0 }, Offset { x: 0, y: -2200 }]
}

test "a shell charges only while it covers the middle of a hutch square" {
  arena = arena_of(["H*."])
  expect is_on_charger(arena, square_center(0, 0))
  expect is_on_charger(arena, Point { x: 4096 + radius - 1, y: 4096 })
  expect not is_on_charger(arena, Point { x: 4096 + radius, y: 4096 })
  expect not is_on_charger(arena, square_center(each(1, 2), 0))
}
