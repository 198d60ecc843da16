// Paints the floor as the lamps and the hutches light it, with the shadows that the eyes get.
import ./canvas { Canvas, blend, set_color }
import ./flock { Scenery }
import ./geometry { Coordinates, NarrowCoordinate, Point, cell_size }
import ./light { Glow }
import ./nearby { Nearby }
import ./png { Color, pixel_bytes }
import ./rays { Viewers }
import ./rows { LaneCount, has_lane, lanes, lanes_where }
import ./scene { Scene }

pub const night = Color { red: 14, green: 17, blue: 28 }
const wall = Color { red: 92, green: 98, blue: 116 }
const lamplight = Color { red: 176, green: 136, blue: 62 }
const hutch_light = Color { red: 24, green: 104, blue: 84 }

// The lights are looked up once for each patch of this many pixels across and down.
const patch_side = lanes

// `scale` is the side of a square, in pixels.
pub data Floor { scenery: read Scenery, lamps: read Nearby, scale: Int }

pub fn Floor.paint(self, edit canvas: Canvas) {
  stride = canvas.width * pixel_bytes
  edit pixels = canvas.pixels[..stride * @scenery.arena.height * @scale]
  pixels.parallel_chunks(patch_side * stride, (start, edit band) => {
    @paint_band(start / stride, stride, edit band)
  })
}

fn Floor.middle_of(self, pixel: Int) -> Int { (2 * pixel + 1) * cell_size / (2 * @scale) }

simd fn Floor.paint_band(self, top: Int, stride: Size, edit band: [u8]) {
  height = band.size / stride
  var lamps = Scene(), hutches = Scene()
  for left in 0..@scenery.arena.width * @scale by patch_side {
    count = LaneCount(min(@scenery.arena.width * @scale - left, patch_side))
    var xs: Coordinates = [0; lanes]
    for k in 0..lanes { xs[k] = i32(@middle_of(left + min(k, count - 1))) }

    corner = Point { x: xs[0], y: @middle_of(top) }
    patch = corner.area().joined(Point { x: xs[lanes - 1], y: @middle_of(top + height - 1) }.area())
    lamps.survey(patch, @lamps, Glow.lamp.reach, @scenery.walls, lanes)
    hutches.survey(patch, @scenery.hutches, Glow.hutch.reach, @scenery.walls, lanes)
    for row in 0..height {
      edit pixels = band[row * stride + left * pixel_bytes..][..count * pixel_bytes]
      @paint_pixels(lamps, hutches, xs, @middle_of(top + row), edit pixels)
    }
  }
}

inline fn Floor.paint_pixels(
  self,
  lamps: Scene,
  hutches: Scene,
  xs: Coordinates,
  y: Int,
  edit pixels: [u8],
) {
  viewers = Viewers(xs, [NarrowCoordinate(y); lanes])
  open = lanes_where(k => not @scenery.arena.is_wall(Int(xs[k]) / cell_size, y / cell_size))
  greens = light.brightness_of_row(@scenery.arena, hutches, :hutch, viewers, open)
  yellows = light.brightness_of_row(@scenery.arena, lamps, :lamp, viewers, open)

  var red = [i32(0); lanes], green = [i32(0); lanes], blue = [i32(0); lanes]
  for k in 0..lanes {
    (by_hutch, by_lamp) = shares_of(greens[k], yellows[k])
    red[k] = blend(blend(night.red, hutch_light.red, by_hutch), lamplight.red, by_lamp)
    green[k] = blend(blend(night.green, hutch_light.green, by_hutch), lamplight.green, by_lamp)
    blue[k] = blend(blend(night.blue, hutch_light.blue, by_hutch), lamplight.blue, by_lamp)
  }

  count = LaneCount(pixels.size / pixel_bytes)
  for k in 0..count {
    lit = Color { red: u8(red[k]), green: u8(green[k]), blue: u8(blue[k]) }
    set_color(edit pixels, k, if has_lane(open, k) { lit } else { wall })
  }
}

inline fn shares_of(hutch_brightness: F64, lamp_brightness: F64) -> (F64, F64) {
  (hutch_brightness / (hutch_brightness + 1500.0), lamp_brightness / (lamp_brightness + 1200.0))
}
