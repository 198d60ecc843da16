// A tortoise's round shell: what it runs into, and which bumper feels that.
import ./arena { Arena }
import ./geometry { Heading, Offset, Point, cell_size, degree, direction, square_center, turned }

pub const radius = cell_size * 3 / 8
pub const diameter = 2 * radius

pub data Bumpers { left: Bool = false, right: Bool = false, rear: Bool = false }

pub fn Bumpers.any_pressed(self) -> Bool { @left or @right or @rear }

// Presses the bumpers that face a contact. The front two overlap by about 7 degrees each way.
pub fn Bumpers.press(edit self, heading: Heading, contact: Offset) {
  ahead = direction(heading).dot(contact)
  rightward = direction(turned(heading, 90 * degree)).dot(contact)
  if ahead < 0 {
    @rear = true
  } else {
    if 8 * rightward <= ahead { @left = true }
    if 8 * rightward >= -ahead { @right = true }
  }
}

// If a shell at this point would overlap a wall, returns the way to the nearest part of one.
pub fn wall_contact(arena: Arena, at: Point) -> Offset? {
  var nearest: Offset? = none, nearest_squared = radius * radius
  for row in (at.y - radius).floor_div(cell_size)..(at.y + radius) / cell_size + 1 {
    for column in (at.x - radius).floor_div(cell_size)..(at.x + radius) / cell_size + 1 {
      if not arena.is_wall(column, row) { continue }
      contact = Offset { x: gap_to_square(at.x, column), y: gap_to_square(at.y, row) }
      if contact.length_squared() < nearest_squared {
        nearest = contact
        nearest_squared = contact.length_squared()
      }
    }
  }

  nearest
}

// Returns the way to the nearest unit of a column or a row, along one axis.
fn gap_to_square(from: Int, square: Int) -> Int {
  from.clamp(square * cell_size, (square + 1) * cell_size - 1) - from
}

// A charging place is a contact in the middle of a hutch square, and a shell has to cover it. Two
// shells can't cover one point, so there's no need to choose which tortoise gets the charge.
pub fn is_on_charger(arena: Arena, at: Point) -> Bool {
  claim result == covers_charger(arena, at)

  arena.square(at.column(), at.row()) == :hutch
    and at.is_within(radius, square_center(at.column(), at.row()))
}

pub spec fn covers_charger(arena: Arena, at: Point) -> Bool {
  across = at.x % cell_size - cell_size / 2
  down = at.y % cell_size - cell_size / 2
  arena.square(at.x / cell_size, at.y / cell_size) == :hutch
    and across * across + down * down < radius * radius
}
