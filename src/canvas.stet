// Pixels to paint on. Whatever falls outside the canvas is left out.
import ./png { Color, pixel_bytes }

// Each pixel is three bytes: its red, green and blue.
pub type Canvas { pub readonly width: Size, pub readonly height: Size, pub pixels: List<u8> }

pub fn Canvas.new(width: Size, height: Size, background: Color) -> Canvas {
  row = [background.red, background.green, background.blue].repeat(width)
  Canvas { width, height, pixels: row.repeat(height) }
}

pub inline fn color_of(pixels: [u8], index: Int) -> Color {
  bytes = pixels.chunk(index, pixel_bytes)
  Color { red: bytes[0], green: bytes[1], blue: bytes[2] }
}

pub inline fn set_color(edit pixels: [u8], index: Int, color: Color) {
  edit bytes = pixels.chunk(index, pixel_bytes)
  (bytes[0], bytes[1], bytes[2]) = (color.red, color.green, color.blue)
}

// Returns the color that's a share, from 0 to 1, of the way from one to the other.
pub fn mix(from: Color, to: Color, share: F64) -> Color {
  Color {
    red: u8(blend(from.red, to.red, share)),
    green: u8(blend(from.green, to.green, share)),
    blue: u8(blend(from.blue, to.blue, share)),
  }
}

// Mixes one of a color's three channels.
pub inline fn blend(from: i32, to: i32, share: F64) -> i32 {
  i32((F64(from) + (F64(to) - F64(from)) * share + 0.5).to_int_clamped(0, 255))
}

// Paints a disc with a soft edge. Pixel (0, 0) has its middle at (0.5, 0.5).
pub fn Canvas.disc(edit self, x: F64, y: F64, radius: F64, color: Color, opacity: F64 = 1.0) {
  band = Band { width: @width, top: 0, bottom: @height }
  paint_disc(edit @pixels, band, x, y, radius, color, opacity)
}

// The rows `top..bottom` of a canvas.
pub data Band { width: Size, top: Size, bottom: Size }

// Paints as much of a disc as is in a band, whose pixels these are.
pub fn paint_disc(
  edit pixels: [u8],
  band: Band,
  x: F64,
  y: F64,
  radius: F64,
  color: Color,
  opacity: F64,
) {
  left = (x - radius).to_int_clamped(0, band.width)
  right = (x + radius + 1.0).to_int_clamped(0, band.width)
  top = (y - radius).to_int_clamped(band.top, band.bottom)
  bottom = (y + radius + 1.0).to_int_clamped(band.top, band.bottom)
  for row in top..bottom {
    for column in left..right {
      (across, down) = (F64(column) + 0.5 - x, F64(row) + 0.5 - y)
      cover = (radius + 0.5 - (across * across + down * down).sqrt()).clamp(0.0, 1.0)
      index = (row - band.top) * band.width + column
      set_color(edit pixels, index, mix(color_of(pixels, index), color, cover * opacity))
    }
  }
}

// `radius` is to the middle of the ring's line.
pub fn Canvas.ring(
  edit self,
  x: F64,
  y: F64,
  radius: F64,
  line_width: F64,
  color: Color,
  opacity: F64,
) {
  @stroke(x, y, radius, line_width, color, opacity, (across, down) => {
    ((across * across + down * down).sqrt() - radius).abs()
  })
}

// Paints an X, whose tips are `reach` from its middle both across and down.
pub fn Canvas.cross(edit self, x: F64, y: F64, reach: F64, line_width: F64, color: Color) {
  @stroke(x, y, reach, line_width, color, 1.0, (across, down) => {
    along = ((across.abs() + down.abs()) / 2.0).clamp(0.0, reach)
    ((across.abs() - along).powi(2) + (down.abs() - along).powi(2)).sqrt()
  })
}

// Paints a line with a soft edge, which stays within `reach` of a place either way. `distance`
// takes the way from that place to a pixel, and says how far the pixel is from the line.
fn Canvas.stroke(
  edit self,
  x: F64,
  y: F64,
  reach: F64,
  line_width: F64,
  color: Color,
  opacity: F64,
  distance: fn(F64, F64) -> F64,
) {
  edge = (line_width + 1.0) / 2.0
  left = (x - reach - edge).to_int_clamped(0, @width)
  right = (x + reach + edge + 1.0).to_int_clamped(0, @width)
  top = (y - reach - edge).to_int_clamped(0, @height)
  bottom = (y + reach + edge + 1.0).to_int_clamped(0, @height)
  for row in top..bottom {
    for column in left..right {
      cover = (edge - distance(F64(column) + 0.5 - x, F64(row) + 0.5 - y)).clamp(0.0, 1.0)
      index = row * @width + column
      set_color(edit @pixels, index, mix(color_of(@pixels, index), color, cover * opacity))
    }
  }
}

fn Canvas.block(edit self, left: Int, top: Int, side: Int, color: Color) {
  for row in max(top, 0)..min(top + side, @height) {
    for column in max(left, 0)..min(left + side, @width) {
      set_color(edit @pixels, row * @width + column, color)
    }
  }
}

const glyph_side = 5
const dot_side = 2
pub const letter_width = (glyph_side + 1) * dot_side

// Any other character is drawn as the last of these.
const alphabet = "abcdefghijklmnopqrstuvwxyz0123456789-_?"
const glyphs_per_band = 13

const glyph_rows: List<Text> = [
  ".###. ####. .#### ####. ##### ##### .#### #...# .###. ....# #...# #.... #...#",
  "#...# #...# #.... #...# #.... #.... #.... #...# ..#.. ....# #..#. #.... ##.##",
  "##### ####. #.... #...# ####. ####. #..## ##### ..#.. ....# ###.. #.... #.#.#",
  "#...# #...# #.... #...# #.... #.... #...# #...# ..#.. #...# #..#. #.... #...#",
  "#...# ####. .#### ####. ##### #.... .#### #...# .###. .###. #...# ##### #...#",

  "#...# .###. ####. .###. ####. .#### ##### #...# #...# #...# #...# #...# #####",
  "##..# #...# #...# #...# #...# #.... ..#.. #...# #...# #...# .#.#. .#.#. ...#.",
  "#.#.# #...# ####. #.#.# ####. .###. ..#.. #...# #...# #.#.# ..#.. ..#.. ..#..",
  "#..## #...# #.... #..#. #..#. ....# ..#.. #...# .#.#. ##.## .#.#. ..#.. .#...",
  "#...# .###. #.... .##.# #...# ####. ..#.. .###. ..#.. #...# #...# ..#.. #####",

  ".###. ..#.. ####. ####. #..#. ##### .###. ##### .###. .###. ..... ..... .###.",
  "#..## .##.. ....# ....# #..#. #.... #.... ....# #...# #...# ..... ..... #...#",
  "#.#.# ..#.. .###. .###. ##### ####. ####. ...#. .###. .#### .###. ..... ..##.",
  "##..# ..#.. #.... ....# ...#. ....# #...# ..#.. #...# ....# ..... ..... .....",
  ".###. .###. ##### ####. ...#. ####. .###. ..#.. .###. .###. ..... ##### ..#..",
]

// Writes a name in capitals.
pub fn Canvas.label(edit self, left: Int, top: Int, name: Str, color: Color) {
  for index, letter in name.char_list() {
    glyph = alphabet.char_list().find(letter.lower_ascii()) else alphabet.size - 1
    for row in 0..glyph_side {
      dots = glyph_rows[glyph / glyphs_per_band * glyph_side + row].bytes
      for column in 0..glyph_side {
        if dots[glyph % glyphs_per_band * (glyph_side + 1) + column] != '#' { continue }
        @block(
          left + index * letter_width + column * dot_side,
          top + row * dot_side,
          dot_side,
          color,
        )
      }
    }
  }
}
