// Why rounding lights no eye that should be dark.
part of glance

proof fn rounding_adds_little_reach(glow: Glow, across: i32, down: i32) {
  spec x = F32(across)
  spec y = F32(down)
  claim if x.mul_add(x, y * y) < F32(glow.reach * glow.reach) { is_short(glow.reach, across, down) }
}

proof fn overhead_is_dark(axis_x: F32, axis_y: F32, across: i32, down: i32) {
  require is_unit(axis_x), is_unit(axis_y)

  spec x = F32(across)
  spec y = F32(down)
  claim if across == 0 and down == 0 {
    not (axis_x.mul_add(x, axis_y * y) > 0.0) and not (axis_x.mul_add(y, -axis_y * x) > 0.0)
  }
}

proof fn axes_are_units() {
  claim every heading in 0..full_circle {
    is_unit(left_axes_x[heading]) and is_unit(left_axes_y[heading])
  }
}
