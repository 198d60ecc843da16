// Why tortoises that aren't paired can't meet.
part of collisions

proof fn only_neighbors_meet(a: Step, b: Step) {
  require is_one_step(a.from, a.to), is_one_step(b.from, b.to)
  claim if overlap(a.to, b.from) or overlap(a.to, b.to) { could_meet(a.from, b.from) }

  // These lengths are in half units.
  (step_x, step_y) = (2 * (a.to.x - a.from.x), 2 * (a.to.y - a.from.y))
  other = if overlap(a.to, b.from) { b.from } else { b.to }
  if overlap(a.to, other) {
    (gap_x, gap_y) = (2 * (other.x - a.to.x), 2 * (other.y - a.to.y))
    (back_x, back_y) = (2 * (b.from.x - other.x), 2 * (b.from.y - other.y))
    lengths_add_up(step_x, step_y, 2001, gap_x, gap_y, 2 * diameter)
    lengths_add_up(step_x + gap_x, step_y + gap_y, 2001 + 2 * diameter, back_x, back_y, 2001)
  }
}

// The triangle inequality.
proof fn lengths_add_up(a_x: Int, a_y: Int, a: Int, b_x: Int, b_y: Int, b: Int) {
  require a > 0, b > 0, a_x * a_x + a_y * a_y < a * a, b_x * b_x + b_y * b_y < b * b
  claim (a_x + b_x) * (a_x + b_x) + (a_y + b_y) * (a_y + b_y) < (a + b) * (a + b)

  prove (b * a_x - a * b_x) * (b * a_x - a * b_x) + (b * a_y - a * b_y) * (b * a_y - a * b_y) >= 0
  prove b * b * (a_x * a_x + a_y * a_y) < b * b * a * a
    and a * a * (b_x * b_x + b_y * b_y) < a * a * b * b
}
