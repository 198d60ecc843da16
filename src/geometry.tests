test "headings are compass bearings" {
  expect step_along(0, 100) == Offset { x: 0, y: -100 }
  expect step_along(90 * degree, 100) == Offset { x: 100, y: 0 }
  expect step_along(180 * degree, 100) == Offset { x: 0, y: 100 }
  expect step_along(270 * degree, -100) == Offset { x: 100, y: 0 }
  expect step_along(30 * degree, 1000) == Offset { x: 500, y: -866 }
}

test "turning goes round the compass both ways" {
  expect turned(350 * degree, 20 * degree) == 10 * degree
  expect turned(0, -1) == full_circle - 1
}

test "steps favor neither side, and have the length that was asked for" {
  for heading in 0..full_circle {
    step = step_along(heading, 1000)
    expect step_along(turned(0, -heading), 1000) == Offset { x: -step.x, y: step.y }
    expect 998 * 998 <= step.length_squared() < 1001 * 1001
  }
}

test "the farthest two points can be compared" {
  corner = square_center(max_side - 1, max_side - 1)
  expect (corner.column(), corner.row()) == (max_side - 1, max_side - 1)
  expect not Point { x: 0, y: 0 }.is_within(cell_size, corner)
}
