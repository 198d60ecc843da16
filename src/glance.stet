// What a row of tortoises' eyes read. It's estimated in F32s, along with how far out that could be.
// A level is a thousand times coarser than the sums, so the estimate nearly always settles it.
import ./arena { Arena }
import ./geometry { Headings, cell_size, full_circle, unit_length }
import ./light { Glow, left_axis }
import ./rays { Viewers }
import ./ring { full_level }
import ./rows { Floats, Mask, has_lane, lanes, lanes_where }
import ./scene { Scene }

// The way that each left eye looks. The right eye looks a quarter turn further round.
pub data Axes { x: Floats, y: Floats }

const left_axes_x: List<F32> = List.filled_by(full_circle, heading => F32(left_axis(heading).x))
const left_axes_y: List<F32> = List.filled_by(full_circle, heading => F32(left_axis(heading).y))

pub inline fn Axes.of(headings: Headings) -> Axes {
  var axes = Axes { x: [0.0; lanes], y: [0.0; lanes] }
  for k in 0..lanes { axes.x[k] = left_axes_x[headings[k]] }
  for k in 0..lanes { axes.y[k] = left_axes_y[headings[k]] }
  axes
}

// The sum that `light.Eyes` would have for each eye is between these.
type Bounds { low: Floats, high: Floats }

pub type Glance { left: Bounds, right: Bounds }

// This covers the rounding of the bounds themselves.
const leeway: F32 = 0.25

pub inline fn Glance.new() -> Glance {
  dark = Bounds { low: [-leeway; lanes], high: [leeway; lanes] }
  Glance { left: dark, right: dark }
}

// Adds the light from a scene's lamps, by `light.Eyes`'s law but with none of its rounding down.
pub inline fn Glance.gather(
  edit self,
  arena: Arena,
  scene: Scene,
  glow: Glow,
  viewers: Viewers,
  axes: Axes,
  wanted: Mask,
) {
  reach_squared = F32(glow.reach * glow.reach)
  scale = F32(F64(glow.strength * cell_size) / F64(glow.reach * glow.reach * unit_length))
  var left: Floats = [0.0; lanes], right: Floats = [0.0; lanes]
  var left_count: Floats = [0.0; lanes], right_count: Floats = [0.0; lanes]
  scene.each_seen(arena, viewers, wanted, glow.reach, (lamp, seen_by) => {
    power = scale * lamp.level
    for k in 0..lanes {
      (x, y) = (F32(lamp.x - viewers.x[k]), F32(lamp.y - viewers.y[k]))
      squared = x.mul_add(x, y * y)
      gain = power * (reach_squared - squared) / (squared + F32(cell_size * cell_size))
      is_seen = has_lane(seen_by, k) & (squared < reach_squared)
      to_left = axes.x[k].mul_add(x, axes.y[k] * y)
      to_right = axes.x[k].mul_add(y, -axes.y[k] * x)
      (lights_left, lights_right) = (is_seen & (to_left > 0.0), is_seen & (to_right > 0.0))
      left[k] = if lights_left { to_left.mul_add(gain, left[k]) } else { left[k] }
      right[k] = if lights_right { to_right.mul_add(gain, right[k]) } else { right[k] }
      left_count[k] = if lights_left { left_count[k] + 1.0 } else { left_count[k] }
      right_count[k] = if lights_right { right_count[k] + 1.0 } else { right_count[k] }
    }
  })

  @left.add(left, left_count, glow)
  @right.add(right, right_count, glow)
}

// The exact law rounds down three times, which takes less than this from one lamp's light: 1 at the
// end, and under 0.51 before that.
const rounded_away: F32 = 1.51

// A lamp gives at most half of its strength times its level. The F32s are out by 11 parts in 2^24
// of that, and by 1/16 as it's added to a sum that isn't yet dazzling. So 16 parts cover both, and
// since that's less than 1, a lamp that's wrongly left out had nothing to give.
inline fn Bounds.add(edit self, light: Floats, lamp_count: Floats, glow: Glow) {
  error = F32(glow.strength * full_level / 2) / F32(1 << 20)
  for k in 0..lanes {
    @low[k] += lamp_count[k].mul_add(-error - rounded_away, light[k])
    @high[k] += lamp_count[k].mul_add(error, light[k])
  }
}

// Returns the levels, and the lanes whose bounds leave them open.
inline fn Bounds.levels(self) -> ([i32; lanes], Mask) {
  var levels = [i32(0); lanes]
  for k in 0..lanes {
    levels[k] = i32((@high[k] / F32(full_level)).to_int_clamped(0, full_level))
  }

  (levels, lanes_where(k => (levels[k] > 0) & (@low[k] < F32(levels[k]) * F32(full_level))))
}

// Returns the left eyes' levels and the right eyes', and the lanes in which they may be wrong.
pub inline fn Glance.levels(self) -> ([i32; lanes], [i32; lanes], Mask) {
  (left, left_open) = @left.levels()
  (right, right_open) = @right.levels()
  (left, right, left_open | right_open)
}
