// Why a step is no longer than a motor's top speed.
part of squad

fn is_unit(x: Unit, y: Unit) -> Bool { x * x + y * y <= (unit_length + 1) * (unit_length + 1) }

proof fn directions_are_units() {
  claim every heading in 0..full_circle { is_unit(directions_x[heading], directions_y[heading]) }
}

proof fn step_is_short(x: Unit, y: Unit, speed: Speed) {
  require is_unit(x, y)

  spec across = x * speed / unit_length
  spec down = y * speed / unit_length
  claim across.abs() <= full_level and down.abs() <= full_level
  claim across * across + down * down <= full_level * (full_level + 1)

  part_is_short(x, speed)
  part_is_short(y, speed)
}

proof fn part_is_short(along: Unit, speed: Speed) {
  spec part = along * speed / unit_length
  claim part.abs() <= full_level
  claim part * part * unit_length * unit_length <= along * along * full_level * full_level

  prove part.abs() * unit_length <= along.abs() * full_level
}
