// Why rounding never makes a ray that touches a slab seem clear.
part of rays

// A ray that touches a square touches any slab that's over it.
pub proof fn slab_stops_ray(slab: Box, lamp: Point, at: Point, column: Int, row: Int) {
  require is_slab_over(slab, column, row), shadow.touches(at, lamp, column, row)
  claim stops(slab, lamp, at)

  cases at.x < lamp.x, at.x == lamp.x, at.y < lamp.y, at.y == lamp.y
}

proof fn touching_is_deep(slab: Slab, lamp: Lamp, at: Point) {
  spec x = F32(at.x - lamp.x)
  spec y = F32(at.y - lamp.y)
  claim if is_in_reach(max_reach, lamp.at(), at) and stops(slab.box, lamp.at(), at) {
    depth_in(slab, lamp, x, y) >= -margin(x, y)
  }

  if is_in_reach(max_reach, lamp.at(), at) and stops(slab.box, lamp.at(), at) {
    (width, height) = (slab.box.right - slab.box.left + 1, slab.box.bottom - slab.box.top + 1)
    depth_is_close(
      slab.x - 2 * lamp.x,
      slab.y - 2 * lamp.y,
      width,
      height,
      at.x - lamp.x,
      at.y - lamp.y,
    )
  }
}

// The way from a lamp to a viewer within its reach.
type Near = Int where -max_reach <= it <= max_reach

// The way to the middle of a slab that's between them, in half units.
type Twice = Int where -3 * max_reach <= it <= 3 * max_reach

proof fn depth_is_close(to_x: Twice, to_y: Twice, width: Twice, height: Twice, x: Near, y: Near) {
  spec span = F32(width).mul_add(F32(y).abs(), F32(height) * F32(x).abs())
  spec cross = F32(to_x).mul_add(F32(y), F32(to_y) * -F32(x))

  require width > 0, height > 0, (to_x * y - to_y * x).abs() <= width * y.abs() + height * x.abs()

  claim span - cross.abs() >= -margin(F32(x), F32(y))

  if x != 0 or y != 0 {
    numbers_are_close(to_x, to_y, width, height)
    rounding_is_small(x)
    rounding_is_small(y)
    sum_is_close(
      F32(width),
      width,
      F32(y).abs(),
      y.abs(),
      F32(height),
      height,
      F32(x).abs(),
      x.abs(),
    )
    sum_is_close(F32(to_x), to_x, F32(y), y, F32(to_y), to_y, -F32(x), -x)
    margin_is_wide(x, y)
    difference_is_close(
      span,
      cross,
      margin(F32(x), F32(y)),
      width * y.abs() + height * x.abs(),
      to_x * y - to_y * x,
      x.abs() + y.abs(),
    )
  }
}

spec fn is_close(rounded: F32, exact: Int) -> Bool {
  exact.abs() <= 3 * max_reach and rounded.abs() <= 5e6 and (F64(rounded) - F64(exact)).abs() <= 0.6
}

spec fn is_rounded(rounded: F32, exact: Int) -> Bool {
  exact.abs() <= 2 * max_reach
    and rounded.abs() <= 3e6
    and (F64(rounded) - F64(exact)).abs() <= 1e-7 * F64(exact.abs()) + 1e-9
}

// Whether a product is out by no more than `error` for each unit of its factor `length`.
spec fn is_product(rounded: F64, exact: Int, length: Int, error: F64) -> Bool {
  0 <= length <= 3 * max_reach
    and exact.abs() <= 3 * max_reach * length
    and rounded.abs() <= 1e14
    and (rounded - F64(exact)).abs() <= error * (F64(length) + 0.01)
}

proof fn numbers_are_close(a: Twice, b: Twice, c: Twice, d: Twice) {
  claim is_close(F32(a), a) and is_close(F32(b), b) and is_close(F32(c), c) and is_close(F32(d), d)
}

proof fn rounding_is_small(x: Near) {
  claim is_rounded(F32(x), x) and is_rounded(-F32(x), -x) and is_rounded(F32(x).abs(), x.abs())
}

proof fn product_is_close(a: F32, exact_a: Twice, b: F32, exact_b: Near) {
  require is_close(a, exact_a), is_rounded(b, exact_b)
  claim is_product(F64(a) * F64(b), exact_a * exact_b, exact_b.abs(), 1.0)

  cases exact_b >= 0
}

proof fn rounded_product_is_close(a: F32, b: F32, exact: Int, length: Near) {
  require a.abs() <= 5e6, b.abs() <= 3e6, is_product(F64(a) * F64(b), exact, length, 1.0)
  claim is_product(F64(a * b), exact, length, 1.3)

  cases a >= 0.0, b >= 0.0
}

proof fn sum_is_close(
  a: F32,
  exact_a: Twice,
  b: F32,
  exact_b: Near,
  c: F32,
  exact_c: Twice,
  d: F32,
  exact_d: Near,
) {
  require is_close(a, exact_a), is_rounded(b, exact_b), is_close(c, exact_c), is_rounded(d, exact_d)
  require exact_b != 0 or exact_d != 0
  claim is_product(
    F64(a.mul_add(b, c * d)),
    exact_a * exact_b + exact_c * exact_d,
    exact_b.abs() + exact_d.abs(),
    1.7,
  )

  product_is_close(a, exact_a, b, exact_b)
  product_is_close(c, exact_c, d, exact_d)
  rounded_product_is_close(c, d, exact_c * exact_d, exact_d.abs())
  one_rounding(a, b, c * d)
  errors_add_up(
    F64(a.mul_add(b, c * d)),
    F64(a) * F64(b),
    exact_a * exact_b,
    exact_b.abs(),
    F64(c * d),
    exact_c * exact_d,
    exact_d.abs(),
  )
}

spec fn is_sum(sum: F64, a: F64, b: F64) -> Bool {
  sum.abs() <= 1e15 and (sum - (a + b)).abs() <= 7e-8 * (a.abs() + b.abs()) + 1e-6
}

proof fn one_rounding(a: F32, b: F32, c: F32) {
  require a.abs() <= 5e6, b.abs() <= 3e6, F64(c).abs() <= 1e14
  claim is_sum(F64(a.mul_add(b, c)), F64(a) * F64(b), F64(c))

  cases a >= 0.0, b >= 0.0, c >= 0.0
}

proof fn errors_add_up(
  sum: F64,
  a: F64,
  exact_a: Int,
  length_a: Near,
  b: F64,
  exact_b: Int,
  length_b: Near,
) {
  require is_product(a, exact_a, length_a, 1.0), is_product(b, exact_b, length_b, 1.3)
  require is_sum(sum, a, b), length_a + length_b > 0
  claim is_product(sum, exact_a + exact_b, length_a + length_b, 1.7)

  product_is_small(a, exact_a, length_a, 1.0)
  product_is_small(b, exact_b, length_b, 1.3)
}

proof fn product_is_small(rounded: F64, exact: Int, length: Near, error: F64) {
  require 0.0 <= error <= 2.0, is_product(rounded, exact, length, error)
  claim rounded.abs() <= 3.2e6 * (F64(length) + 0.01)
}

proof fn margin_is_wide(x: Near, y: Near) {
  require x != 0 or y != 0
  claim 3.9 * F64(x.abs() + y.abs()) <= F64(margin(F32(x), F32(y))) <= 1e8
}

proof fn difference_is_close(a: F32, b: F32, room: F32, span: Int, cross: Int, length: Twice) {
  require is_product(F64(a), span, length, 1.7), is_product(F64(b), cross, length, 1.7)
  require cross.abs() <= span, length > 0, 3.9 * F64(length) <= F64(room) <= 1e8
  claim a - b.abs() >= -room

  cases b >= 0.0, a - b.abs() >= 0.0
}

proof fn shorter_is_short(reach: Int, across: Int, down: Int, x: Int, y: Int) {
  claim if is_short(reach, x, y) and across.abs() <= x.abs() and down.abs() <= y.abs() {
    is_short(reach, across, down)
  }
}

proof fn shade_is_in_fan(slab: Box, lamp: Lamp, frame: Box, reach: Reach) {
  claim if shades(slab, lamp.at(), frame, reach) { is_in_fan(slab, lamp.x, lamp.y, frame, reach) }

  prove every at: Point {
    if frame.has(at) and is_in_reach(reach, lamp.at(), at) and stops(slab, lamp.at(), at) {
      is_in_fan(slab, lamp.x, lamp.y, frame, reach)
    }
  } by {
    ray_is_in_fan(slab, lamp, frame, reach, at)
  }
}

proof fn ray_is_in_fan(slab: Box, lamp: Lamp, frame: Box, reach: Reach, at: Point) {
  require frame.has(at), stops(slab, lamp.at(), at)
  require is_in_reach(reach, lamp.at(), at)
  claim is_in_fan(slab, lamp.x, lamp.y, frame, reach)

  (flips_x, flips_y) =
    (frame.left + frame.right < 2 * lamp.x, frame.top + frame.bottom < 2 * lamp.y)
  (near_x, far_x) = span_from(lamp.x, frame.left, frame.right, 0, flips_x)
  (near_y, far_y) = span_from(lamp.y, frame.top, frame.bottom, 0, flips_y)
  (left, right) = span_from(lamp.x, slab.left, slab.right, doubt, flips_x)
  (top, bottom) = span_from(lamp.y, slab.top, slab.bottom, doubt, flips_y)
  x = if flips_x { lamp.x - at.x } else { at.x - lamp.x }
  y = if flips_y { lamp.y - at.y } else { at.y - lamp.y }
  prove ((left + right) * y - (top + bottom) * x).abs()
      <= (right - left - 3) * y.abs() + (bottom - top - 3) * x.abs() by {
    cases flips_x, flips_y
  }

  shorter_is_short(reach, nearest(left, right), nearest(top, bottom), at.x - lamp.x, at.y - lamp.y)
  corner_is_inside(left, right, top, bottom, x, y, far_x, near_y)
  corner_is_inside(top, bottom, left, right, y, x, far_y, near_x)
}

// The slab has been grown by `doubt`, and the ray ends at `x` and `y`.
proof fn corner_is_inside(
  left: i32,
  right: i32,
  top: i32,
  bottom: i32,
  x: Int,
  y: Int,
  far_x: i32,
  near_y: i32,
) {
  require ((left + right) * y - (top + bottom) * x).abs()
    <= (right - left - 3) * y.abs() + (bottom - top - 3) * x.abs()
  require left + doubt <= max(x, 0), bottom - doubt >= min(y, 0)
  require x <= far_x, far_x >= 0, near_y <= y, x <= max_reach
  claim is_inside_edge(left, bottom, far_x, near_y)

  if near_y > 0 and left > 0 {
    // Growing the slab leaves a whole unit to spare, which is more than rounding can take.
    prove (left + 1) * near_y <= bottom * far_x
    product_is_less(left, near_y, bottom, far_x)
  }
}

proof fn product_is_less(a: i32, b: i32, c: i32, d: i32) {
  require 0 < a <= max_reach, b > 0, c > 0, d > 0, (a + 1) * b <= c * d
  claim F32(a) * F32(b) <= F32(c) * F32(d)
}

// A box is no further from a place than anything in it is.
pub proof fn box_is_nearer(
  distance: Int,
  box: Box,
  inside: Point,
  x: NarrowCoordinate,
  y: NarrowCoordinate,
) {
  spec across = gap(x, box.left, box.right)
  spec down = gap(y, box.top, box.bottom)
  claim if box.has(inside) and is_short(distance, x - inside.x, y - inside.y) {
    is_short(distance, across, down)
  }
}
