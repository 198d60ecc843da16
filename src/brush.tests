import sim

fn any_byte() -> u8 { u8(sim.one_of([0, 255, Sim.below(256)])) }

// This favors the middles and edges of pixels.
fn any_place(pixels: Int) -> F64 {
  F64(Sim.below(pixels + 2) - 1)
    + sim.one_of([0.0, 0.5, 0.6, F64(Sim.below(1 << 30)) / F64(1 << 30)])
}

test "a dab is the disc that the plain way paints" (_run: u8) {
  band = Band { width: 12, top: 3, bottom: 9 }
  opacity = sim.one_of([0.04, 0.7, 1.0, F64(Sim.below(1000)) / 1000.0])
  brush = Brush { radius: sim.one_of([0.6, 1.0]), opacity }
  var dabbed = List.filled_by(12 * 6 * pixel_bytes, _ => any_byte()), plain = copy dabbed
  for _ in 0..100 {
    (x, y) = (any_place(12), any_place(12))
    color = Color { red: any_byte(), green: any_byte(), blue: any_byte() }
    brush.dab(edit dabbed, band, x, y, color)
    paint_disc(edit plain, band, x, y, brush.radius, color, opacity)
    expect dabbed == plain
  }
}
