// Paints the dots of a track, just as `paint_disc` would but with a row of a dot's bytes at once.
// The new bytes are estimated in F32s, and a dot that has one too near to rounding the other way is
// left to `paint_disc`.
import ./canvas { Band, paint_disc }
import ./png { Color, pixel_bytes }
import ./rows { Floats, Mask, lanes, lanes_where }

// A dot is at most this many pixels across.
const side = 3

pub data Brush { radius: F64, opacity: F64 } where 0.5 <= radius <= 1.0, 0.0 <= opacity <= 1.0

// The first nine lanes are a dot's pixels in reading order, and the rest are far from it.
const dot_columns: Floats = [
  0.0, 1.0, 2.0, 0.0, 1.0, 2.0, 0.0, 1.0, 2.0, 9.0, 9.0, 9.0, 9.0, 9.0, 9.0, 9.0,
]

const dot_rows: Floats = [
  0.0, 0.0, 0.0, 1.0, 1.0, 1.0, 2.0, 2.0, 2.0, 9.0, 9.0, 9.0, 9.0, 9.0, 9.0, 9.0,
]

// `pixels` are those of the band.
pub inline fn Brush.dab(self, edit pixels: [u8], band: Band, x: F64, y: F64, color: Color) {
  if not @try_dab(edit pixels, band, x, y, color) {
    paint_disc(edit pixels, band, x, y, @radius, color, @opacity)
  }
}

// Returns false, and paints nothing, if the dot is at an edge or the estimate is unsure.
inline fn Brush.try_dab(self, edit pixels: [u8], band: Band, x: F64, y: F64, color: Color) -> Bool {
  left = (x - @radius).floor().to_int(0, band.width) else return false
  top = (y - @radius).floor().to_int(band.top, band.bottom) else return false
  if left * pixel_bytes + lanes > band.width * pixel_bytes or top + side > band.bottom {
    return false
  }

  (to_left, to_top) = (F32(F64(left) + 0.5 - x), F32(F64(top) + 0.5 - y))
  (reach, opacity) = (F32(@radius + 0.5), F32(@opacity))
  packed = u32(color.red) | (u32(color.green) << 8) | (u32(color.blue) << 16)
  var shares: Floats = [0.0; lanes], paint: Floats = [0.0; lanes]
  for k in 0..lanes {
    (across, down) = (dot_columns[k] + to_left, dot_rows[k] + to_top)
    cover = reach - across.mul_add(across, down * down).sqrt()
    shares[k] = opacity * (if cover > 1.0 { 1.0 } else if cover > 0.0 { cover } else { 0.0 })
  }

  for k in 0..lanes { paint[k] = F32(u8.wrap(packed >> (8 * (k % pixel_bytes)))) }

  // A cover is out by under 2^-20, and the last sum by 2^-16.
  doubt = (opacity + 0.25) / 4096.0
  (stride, start) = (band.width * pixel_bytes, ((top - band.top) * band.width + left) * pixel_bytes)
  var mixed = [[u8(0); lanes]; side], unsure: Mask = 0
  for row in 0..side {
    bytes = pixels[start + row * stride..][..lanes]
    var share: Floats = [0.0; lanes], exact: Floats = [0.0; lanes]
    for k in 0..lanes {
      share[k] =
        shares[if k < side * pixel_bytes { row * side + k / pixel_bytes } else { lanes - 1 }]
    }

    for k in 0..lanes {
      exact[k] = (paint[k] - F32(bytes[k])).mul_add(share[k], F32(bytes[k]) + 0.5)
    }

    for k in 0..lanes { mixed[row][k] = u8(exact[k].to_int_clamped(0, 255)) }
    unsure |= lanes_where(k => (exact[k] - exact[k].round_half_even()).abs() < doubt)
  }

  if unsure != 0 { return false }
  for row in 0..side {
    pixels[start + row * stride..][..lanes].copy_from(mixed[row])
  }

  true
}
