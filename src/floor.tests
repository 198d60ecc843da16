import sim
import ./arena { Arena }
import ./canvas { color_of, mix }
import ./helpers { any_arena }
import ./ring { full_level }
import ./shadow

test "each pixel has the color that the plain way gives it" (width: u8, height: u8) {
  scale = sim.one_of([1, 2, 5])
  arena = any_arena(1 + width % (40 / scale), 1 + height % (20 / scale), sim.one_of([3, 20]))
  (scenery, lamps) = (Scenery(arena), light.fixed_lights(arena, :lamp, :lamp))
  floor = Floor { scenery, lamps, scale }
  var canvas = Canvas(arena.width * scale + 3, arena.height * scale, night)
  floor.paint(edit canvas)
  for index in 0..canvas.width * canvas.height {
    pixel = color_of(canvas.pixels, index)
    (column, row) = (index % canvas.width, index / canvas.width)
    at = Point { x: floor.middle_of(column), y: floor.middle_of(row) }
    expect pixel == if column < arena.width * scale { floor.color_at(at) } else { night }
  }
}

// This is the plain way, a pixel at a time.
fn Floor.color_at(self, at: Point) -> Color {
  if @scenery.arena.is_wall(at.column(), at.row()) { return wall }
  (by_hutch, by_lamp) = shares_of(
    brightness(@scenery.arena, @scenery.hutches, :hutch, at),
    brightness(@scenery.arena, @lamps, :lamp, at),
  )

  mix(mix(night, hutch_light, by_hutch), lamplight, by_lamp)
}

fn brightness(arena: Arena, lights: Nearby, glow: Glow, at: Point) -> F64 {
  var total = 0.0
  lights.each_within(glow.reach, at, spot => {
    if shadow.is_clear(arena, at, spot.at) {
      distance_squared = at.offset_to(spot.at).length_squared()
      slant = F64(distance_squared + cell_size * cell_size).sqrt()
      total += F64(light.gain_at(distance_squared, full_level, glow)) * slant
    }
  })

  total / F64(light.gain_scale * full_level)
}
