// The tortoises' tracks. Each has a pen that follows it, and leaves a dot for each pixel. Ticks are
// dealt with in batches: one core finds the dots of a batch, while the rest paint those of the
// last.
import parallel
import ./brush { Brush }
import ./canvas { Band, Canvas }
import ./geometry { Coordinates, Point, cell_size }
import ./png { Color, pixel_bytes }
import ./rows { Lanes, Mask, first_lanes, lanes, lanes_where }
import ./seating { Seat, lane_of, squad_of }
import ./world { World }

pub const max_scale = 48

// `scale` is the side of a square, in pixels.
pub inline fn pixels_in(length: Int, scale: Int) -> F64 { F64(length * scale) / F64(cell_size) }

// Where a row of tracks has been drawn up to. A seat here counts only the squads that are followed.
data Pens {
  x: [F64; lanes],
  y: [F64; lanes],
  seats: [Seat; lanes],
  colors: [Color; lanes],
  in_use: Mask,
}

data Places { x: Coordinates, y: Coordinates }
data Dot { x: F64, y: F64, color: Color }

// The dots in each band of the canvas, in the order that they were left.
type Dots = List<List<Dot>>

pub type Tracks {
  scale: Int,
  brush: Brush,
  pens: List<Pens>,
  pen_of: Map<Size, Size>,    // For each followed id, its pen's row times `lanes`, plus its lane.
  squads: List<Size>,         // These are the positions of the followed ones in the world's list.
  places: List<Places> = [],  // This has each of those squads, for each tick of the batch.
  found: Dots,
  painted: Dots,  // This is scratch space.
}

// A band is 2^band_shift pixels tall.
const band_shift = 6
const places_per_batch = 768

// There's a color for each followed tortoise.
pub fn Tracks.new(
  world: World,
  followed: [Size],
  colors: [Color],
  scale: Int,
  brush: Brush,
  canvas: Canvas,
) -> Tracks {
  var pens = List<Pens>(), pen_of = Map<Size, Size>(), squads = Map<Size, Size>()
  for first in 0..followed.size by lanes {
    count = min(followed.size - first, lanes)
    var row = Pens {
      x: [0.0; lanes],
      y: [0.0; lanes],
      seats: [0; lanes],
      colors: [colors[first]; lanes],
      in_use: first_lanes(count),
    }

    for k in 0..count {
      (at, seat) = (world.at(followed[first + k]), world.seats[followed[first + k]])
      (row.x[k], row.y[k]) = (pixels_in(at.x, scale), pixels_in(at.y, scale))
      row.seats[k] = squads.get_or_insert(squad_of(seat), squads.size) * lanes + lane_of(seat)
      row.colors[k] = colors[first + k]
      pen_of[followed[first + k]] = first + k
    }

    pens.push(row)
  }

  no_dots: Dots = List.filled(canvas.height.ceil_div(1 << band_shift), [])
  Tracks { scale, brush, pens, pen_of, squads: squads.keys(), found: no_dots, painted: no_dots }
}

// Call this after each tick.
pub fn Tracks.observe(edit self, world: World, edit canvas: Canvas) {
  for put in world.carried {
    if @pen_of.get(put.id) is some(pen) { @carry_pen(pen, put.at, edit canvas) }
  }

  for index in @squads {
    @places.push(Places { x: world.squads[index].x, y: world.squads[index].y })
  }

  if @places.size >= places_per_batch { @end_batch(edit canvas) }
}

// Draws a pen's track up to where its tortoise was lifted, and starts it again somewhere else.
fn Tracks.carry_pen(edit self, pen: Size, to: Point, edit canvas: Canvas) {
  if not @places.is_empty() { @end_batch(edit canvas) }
  edit row = @pens[pen / lanes]
  (row.x[pen % lanes], row.y[pen % lanes]) = (pixels_in(to.x, @scale), pixels_in(to.y, @scale))
}

// Brings the canvas up to date.
pub fn Tracks.finish(edit self, edit canvas: Canvas) {
  @end_batch(edit canvas)
  @end_batch(edit canvas)
}

fn Tracks.end_batch(edit self, edit canvas: Canvas) {
  swap(edit @found, edit @painted)
  (scale, brush, places, squad_count, to_paint) =
    (@scale, @brush, @places[..], @squads.size, @painted[..])
  edit pens = @pens[..]
  edit found = @found[..]
  _ = parallel.both_complete(
    () => {
      for edit dots in found { dots.clear() }
      for of_tick in places.chunks(max(squad_count, 1)) {
        follow(edit pens, of_tick, scale, brush, edit found)
      }
    },
    () => paint(edit canvas, to_paint, brush),
  )

  @places.clear()
}

// Moves each pen to within a pixel of its tortoise.
simd fn follow(
  edit all_pens: [Pens],
  places: [Places],
  scale: Int,
  brush: Brush,
  edit bands: [List<Dot>],
) {
  (per_unit, reach, last_row) =
    (pixels_in(1, scale), brush.radius + 0.5, (bands.size << band_shift) - 1)
  for edit pens in all_pens {
    var xs: Coordinates = [0; lanes], ys: Coordinates = [0; lanes]
    for k, seat in pens.seats {
      (xs[k], ys[k]) =
        (places[squad_of(seat)].x[lane_of(seat)], places[squad_of(seat)].y[lane_of(seat)])
    }

    var across = [0.0; lanes], down = [0.0; lanes], dots = [i32(0); lanes]
    for k in 0..lanes {
      (x, y) = (F64(xs[k]) * per_unit - pens.x[k], F64(ys[k]) * per_unit - pens.y[k])
      distance = (x * x + y * y).sqrt()
      (across[k], down[k]) = (x / distance, y / distance)
      dots[k] = i32(distance.to_int_clamped(0, max_scale))
    }

    for k in Lanes(pens.in_use & lanes_where(k => dots[k] > 0)) {
      for _ in 0..dots[k] {
        pens.x[k] += across[k]
        pens.y[k] += down[k]
        dot = Dot { x: pens.x[k], y: pens.y[k], color: pens.colors[k] }
        top = (dot.y - reach).to_int_clamped(0, last_row) >> band_shift
        bottom = (dot.y + reach).to_int_clamped(0, last_row) >> band_shift
        bands[top].push(dot)
        if bottom != top { bands[bottom].push(dot) }
      }
    }
  }
}

fn paint(edit canvas: Canvas, bands: [List<Dot>], brush: Brush) {
  (width, stride) = (canvas.width, canvas.width * pixel_bytes)
  canvas.pixels.parallel_chunks(stride << band_shift, (start, edit pixels) => {
    band = Band { width, top: start / stride, bottom: (start + pixels.size) / stride }
    paint_band(edit pixels, band, bands[band.top >> band_shift], brush)
  })
}

simd fn paint_band(edit pixels: [u8], band: Band, dots: [Dot], brush: Brush) {
  for dot in dots { brush.dab(edit pixels, band, dot.x, dot.y, dot.color) }
}
