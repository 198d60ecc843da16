import sim
import ./geometry { full_circle, square_center }
import ./helpers { any_point, arena_of }

fn lamp_levels(arena: Arena, at: Point, heading: Heading) -> (Level, Level) {
  var eyes = Eyes(at, heading)
  eyes.gather(arena, fixed_lights(arena, :lamp, :lamp), :lamp, _ => full_level)
  eyes.levels()
}

test "the eye on the lamp's side reads more, and neither sees behind" {
  arena = arena_of(["....*"])
  at = square_center(0, 0)
  expect lamp_levels(arena, at, 90 * degree) == (323, 323)
  expect lamp_levels(arena, at, 45 * degree) == (0, 457)
  expect lamp_levels(arena, at, 135 * degree) == (457, 0)
  expect lamp_levels(arena, at, 270 * degree) == (0, 0)
}

test "a lamp is dark behind a wall, beyond its reach and from underneath" {
  row = each("..#.*", "........................*", "*")
  expect lamp_levels(arena_of([row]), square_center(0, 0), 90 * degree) == (0, 0)
}

test "lamps add up until the eyes are dazzled" {
  expect lamp_levels(arena_of([".****"]), square_center(0, 0), 90 * degree) == (1000, 1000)
}

test "the integers follow the law of light to within a tenth" (column: u8) {
  arena = arena_of([".".repeat(column % 16) + "*", ".".repeat(column % 16 + 1)])
  at = any_point(arena)
  heading = Sim.below(full_circle)

  offset = at.offset_to(square_center(column % 16, 0))
  (x, y) = (F64(offset.x) / F64(cell_size), F64(offset.y) / F64(cell_size))
  distance = (x * x + y * y).sqrt()
  facing = 2000.0 * distance / (distance * distance + 1.0) * (1.0 - (distance / 24.0).powi(2))
  off_axis = x.atan2(-y) - (F64(heading) / 10.0 - 45.0).to_radians()
  expected = facing * max(off_axis.cos(), 0.0)
  expect (F64(lamp_levels(arena, at, heading).0) - expected).abs() < 1.1
}

// A glance relies on this.
test "the right eye looks exactly a quarter turn from the left" {
  for heading in 0..full_circle {
    Eyes { left_axis: left, right_axis: right, .. } = Eyes(square_center(0, 0), heading)
    expect right == Offset { x: -left.y, y: left.x }
  }
}
