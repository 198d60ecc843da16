import sim
import ./helpers { any_experiment }

// Paints one tick's part of a track, the plain way.
fn plain_follow(
  edit pen: (F64, F64),
  to: (F64, F64),
  edit canvas: Canvas,
  brush: Brush,
  color: Color,
) {
  distance = ((to.0 - pen.0).powi(2) + (to.1 - pen.1).powi(2)).sqrt()
  (across, down) = ((to.0 - pen.0) / distance, (to.1 - pen.1) / distance)
  for _ in 0..distance.to_int_clamped(0, max_scale) {
    pen = (pen.0 + across, pen.1 + down)
    canvas.disc(pen.0, pen.1, brush.radius, color, brush.opacity)
  }
}

fn pixel_of(world: World, id: Size, scale: Int) -> (F64, F64) {
  (pixels_in(world.at(id).x, scale), pixels_in(world.at(id).y, scale))
}

test "the tracks are those of pens that paint each dot at once" (size: u8, has_puts: Bool) {
  scale = sim.one_of([1, 12, 20, max_scale])
  (width, height) = (2 + size % (1 + 120 / scale) % 12, min(8, 144 / scale))
  putting = if has_puts { 20 } else { 0 }
  var world = World(any_experiment(width, height, switching: 0, putting: putting))
  followed = List.filled_by(world.names.size, id => Size(id)).filter(_ => Sim.below(4) > 0)
  colors = followed.map(id => Color { red: u8.wrap(id * 90), green: 255, blue: u8.wrap(id * 50) })
  brush = Brush { radius: sim.one_of([0.6, 1.0]), opacity: sim.one_of([0.04, 0.7]) }

  var canvas = Canvas(width * scale, height * scale, Color { red: 9, green: 9, blue: 9 })
  var plain = copy canvas, pens = followed.map(id => pixel_of(world, id, scale))
  var tracks = Tracks(world, followed, colors, scale, brush, canvas)
  for tick in 0..20 {
    world.tick()
    tracks.observe(world, edit canvas)
    if tick % 7 == 6 { tracks.end_batch(edit canvas) }
    for index, edit pen in pens {
      if world.carried.first_where(put => put.id == followed[index]) is some(put) {
        pen = (pixels_in(put.at.x, scale), pixels_in(put.at.y, scale))
      }

      plain_follow(
        edit pen,
        pixel_of(world, followed[index], scale),
        edit plain,
        brush,
        colors[index],
      )
    }
  }

  tracks.finish(edit canvas)
  expect canvas.pixels == plain.pixels
}
