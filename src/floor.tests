import sim
import ./canvas { color_of }
import ./helpers { any_arena }

test "each pixel has the color that the plain way gives it" (width: u8, height: u8) {
  scale = sim.one_of([1, 2, 5])
  arena = any_arena(1 + width % (40 / scale), 1 + height % (20 / scale), sim.one_of([3, 20]))
  scenery = Scenery(arena)
  floor = Floor { scenery, scale }
  var canvas = Canvas(arena.width * scale + 3, arena.height * scale, night)
  floor.paint(edit canvas)
  for index in 0..canvas.width * canvas.height {
    pixel = color_of(canvas.pixels, index)
    (column, row) = (index % canvas.width, index / canvas.width)
    at = Point { x: floor.middle_of(column), y: floor.middle_of(row) }
    expect pixel == if column < arena.width * scale { floor.color_at(at) } else { night }
  }
}
