// What a row of tortoises' eyes read. It's estimated in F32s, along with how far out that could be.
// A level is a thousand times coarser than the sums, so the estimate nearly always settles it.
part proofs/glance

import ./arena { Arena }
import ./geometry { Headings, cell_size, full_circle, unit_length }
import ./light { Glow, is_dark, left_axis, shines_on }
import ./rays { Lamp, Viewers, is_in_reach, is_short }
import ./ring { full_level }
import ./rows { Floats, Lane, Mask, has_lane, lanes, lanes_where }
import ./scene { Scene }
import ./shadow { is_hidden }

// The way that each left eye looks. The right eye looks a quarter turn further round.
pub type Axes { x: Floats, y: Floats }
  claim every k in 0..lanes { is_unit(@x[k]) and is_unit(@y[k]) }

fn is_unit(part: F32) -> Bool { part.abs() <= F32(unit_length) }

const left_axes_x: List<F32> = List.filled_by(full_circle, heading => F32(left_axis(heading).x))
const left_axes_y: List<F32> = List.filled_by(full_circle, heading => F32(left_axis(heading).y))

pub inline fn Axes.of(headings: Headings) -> Axes {
  var x: Floats = [0.0; lanes], y: Floats = [0.0; lanes]
  for k in 0..lanes { x[k] = left_axes_x[headings[k]] }
  for k in 0..lanes { y[k] = left_axes_y[headings[k]] }
  proof axes_are_units()
  Axes { x, y }
}

// The sum that `light.Eyes` would have for each eye is between these.
type Bounds { low: Floats, high: Floats }

pub type Glance { left: Bounds, right: Bounds }

// This covers the rounding of the bounds themselves.
const leeway: F32 = 0.25

// Whether nothing has been added to a pair of eyes.
pub spec fn Glance.is_unlit(self, lane: Lane) -> Bool {
  @left.high[lane] == leeway and @right.high[lane] == leeway
}

pub inline fn Glance.new() -> Glance {
  claim every k in 0..lanes { result.is_unlit(k) }

  dark = Bounds { low: [-leeway; lanes], high: [leeway; lanes] }
  Glance { left: dark, right: dark }
}

// Adds the light from a scene's lamps, by `light.Eyes`'s law but with none of its rounding down.
pub inline fn Glance.gather(
  edit self,
  arena: Arena,
  scene: Scene,
  glow: Glow,
  viewers: Viewers,
  axes: Axes,
  wanted: Mask,
) {
  proved require scene.suits(arena, viewers, glow.reach)
  claim every k in 0..lanes {
    if (old self).is_unlit(k) and is_dark(arena, scene, glow, viewers.at(k)) { @is_unlit(k) }
  }

  var sums = Sums {}
  scene.each_seen(arena, viewers, wanted, glow.reach, (lamp, seen_by) => {
    invariant every k in 0..lanes {
      if is_dark(arena, scene, glow, viewers.at(k)) { sums.is_same_for(k, Sums {}) }
    }

    sums.add(arena, lamp, glow, viewers, axes, seen_by)
  })

  @left.add(sums.left, sums.left_count, glow)
  @right.add(sums.right, sums.right_count, glow)
}

// The light in each eye, and the number of lamps that it's from.
type Sums {
  left: Floats = [0.0; lanes],
  right: Floats = [0.0; lanes],
  left_count: Floats = [0.0; lanes],
  right_count: Floats = [0.0; lanes],
}

spec fn Sums.is_same_for(self, lane: Lane, other: Sums) -> Bool {
  identical(@left[lane], other.left[lane])
    and identical(@right[lane], other.right[lane])
    and identical(@left_count[lane], other.left_count[lane])
    and identical(@right_count[lane], other.right_count[lane])
}

inline fn Sums.add(
  edit self,
  arena: Arena,
  lamp: Lamp,
  glow: Glow,
  viewers: Viewers,
  axes: Axes,
  seen_by: Mask,
) {
  proved require every k in 0..lanes {
    if has_lane(seen_by, k) and is_in_reach(glow.reach, lamp.at(), viewers.at(k)) {
      not is_hidden(arena, viewers.at(k), lamp.at())
    }
  }

  // A lamp that's behind a wall adds nothing, whatever else the eyes can see.
  claim every k in 0..lanes {
    shines_on(arena, lamp.at(), glow, viewers.at(k)) or @is_same_for(k, old self)
  }

  reach_squared = F32(glow.reach * glow.reach)
  scale = F32(F64(glow.strength * cell_size) / F64(glow.reach * glow.reach * unit_length))
  power = scale * lamp.level
  for k in 0..lanes {
    (across, down) = (lamp.x - viewers.x[k], lamp.y - viewers.y[k])
    (x, y) = (F32(across), F32(down))
    squared = x.mul_add(x, y * y)
    gain = power * (reach_squared - squared) / (squared + F32(cell_size * cell_size))
    is_seen = has_lane(seen_by, k) & (squared < reach_squared)
    to_left = axes.x[k].mul_add(x, axes.y[k] * y)
    to_right = axes.x[k].mul_add(y, -axes.y[k] * x)
    (lights_left, lights_right) = (is_seen & (to_left > 0.0), is_seen & (to_right > 0.0))
    proof rounding_adds_little_reach(glow, across, down)
    proof overhead_is_dark(axes.x[k], axes.y[k], across, down)
    @left[k] = if lights_left { to_left.mul_add(gain, @left[k]) } else { @left[k] }
    @right[k] = if lights_right { to_right.mul_add(gain, @right[k]) } else { @right[k] }
    @left_count[k] = if lights_left { @left_count[k] + 1.0 } else { @left_count[k] }
    @right_count[k] = if lights_right { @right_count[k] + 1.0 } else { @right_count[k] }
  }
}

// The exact law rounds down three times, which takes less than this from one lamp's light: 1 at the
// end, and under 0.51 before that.
const rounded_away: F32 = 1.51

// A lamp gives at most half of its strength times its level. The F32s are out by 11 parts in 2^24
// of that, and by 1/16 as it's added to a sum that isn't yet dazzling. So 16 parts cover both, and
// since that's less than 1, a lamp that's wrongly left out had nothing to give.
inline fn Bounds.add(edit self, light: Floats, lamp_count: Floats, glow: Glow) {
  claim every k in 0..lanes {
    if (old @high)[k] == leeway and light[k] == 0.0 and lamp_count[k] == 0.0 { @high[k] == leeway }
  }

  error = F32(glow.strength * full_level / 2) / F32(1 << 20)
  for k in 0..lanes {
    @low[k] += lamp_count[k].mul_add(-error - rounded_away, light[k])
    @high[k] += lamp_count[k].mul_add(error, light[k])
  }
}

// Returns the levels, and the lanes whose bounds leave them open.
inline fn Bounds.levels(self) -> ([i32; lanes], Mask) {
  claim every k in 0..lanes {
    if @high[k] == leeway { result.0[k] == 0 and not has_lane(result.1, k) }
  }

  var levels = [i32(0); lanes]
  for k in 0..lanes {
    levels[k] = i32((@high[k] / F32(full_level)).to_int_clamped(0, full_level))
  }

  (levels, lanes_where(k => (levels[k] > 0) & (@low[k] < F32(levels[k]) * F32(full_level))))
}

// Returns the left eyes' levels and the right eyes', and the lanes in which they may be wrong.
pub inline fn Glance.levels(self) -> ([i32; lanes], [i32; lanes], Mask) {
  claim every k in 0..lanes {
    if @is_unlit(k) {
      result.0[k] == 0 and result.1[k] == 0 and not has_lane(result.2, k)
    }
  }

  (left, left_open) = @left.levels()
  (right, right_open) = @right.levels()
  (left, right, left_open | right_open)
}
