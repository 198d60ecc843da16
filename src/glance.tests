import sim
import ./geometry { Coordinates, Heading, Offset, Point, degree, turned }
import ./helpers { any_arena }
import ./light { gain_at, gain_scale }
import ./rows { all_lanes }

// Returns the light that the exact law gives an eye, and what it would be with no rounding down.
fn light_from(way: Offset, axis: Offset, glow: Glow) -> (Int, F64) {
  (facing, squared, reach) = (axis.dot(way), way.length_squared(), glow.reach * glow.reach)
  if facing <= 0 or squared >= reach { return (0, 0.0) }
  faded = F64(glow.strength * full_level) * F64(reach - squared) / F64(reach)
  (
    facing * gain_at(squared, full_level, glow) / (unit_length * gain_scale),
    F64(facing) / F64(unit_length) * faded * F64(cell_size) / F64(squared + cell_size * cell_size),
  )
}

// A bound that's a little too tight seldom changes a level, so this looks at the bounds themselves.
// It favors the places near the lamp, where the most is lost to rounding.
test "a glance's bounds have the exact light between them, with their leeway unspent" (glow: Glow) {
  (arena, lamp) = (any_arena(90, 90, walls: 0), Point { x: 45 * cell_size, y: 45 * cell_size })
  var scene = Scene()
  scene.add_lamp(Lamp { x: i32(lamp.x), y: i32(lamp.y), level: F32(full_level) })
  for _ in 0..20 {
    span = sim.one_of([cell_size, 2 * cell_size, glow.reach])
    var x: Coordinates = [0; lanes], y: Coordinates = [0; lanes], headings: Headings = [0; lanes]
    for k in 0..lanes {
      x[k] = i32(lamp.x - span + Sim.below(2 * span))
      y[k] = i32(lamp.y - span + Sim.below(2 * span))
      headings[k] = i32(Sim.below(full_circle))
    }

    viewers = Viewers(x, y)
    var glance = Glance()
    glance.gather(arena, scene, glow, viewers, Axes.of(headings), all_lanes)
    for k in 0..lanes {
      way = viewers.at(k).offset_to(lamp)
      expect_between(glance.left, k, way, headings[k], glow)
      expect_between(glance.right, k, way, turned(headings[k], 90 * degree), glow)
    }
  }
}

fn expect_between(bounds: Bounds, lane: Lane, way: Offset, heading: Heading, glow: Glow) {
  (exact, unrounded) = light_from(way, left_axis(heading), glow)
  expect F64(bounds.low[lane] + leeway) <= F64(exact)
  expect F64(exact) <= unrounded <= F64(bounds.high[lane] - leeway)
}
