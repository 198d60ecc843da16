// A tortoise's round shell: what it runs into, and which bumper feels that.
import ./arena { Arena }
import ./geometry {
  Coordinate, Heading, Offset, Point, cell_size, degree, direction, square_center, turned,
}

pub const radius = cell_size * 3 / 8
pub const diameter = 2 * radius

pub data Bumpers { left: Bool = false, right: Bool = false, rear: Bool = false }

pub fn Bumpers.any_pressed(self) -> Bool { @left or @right or @rear }

// Presses the bumpers that face a contact, at the end that's leading. The front two overlap by
// about 7 degrees each way.
pub fn Bumpers.press(edit self, heading: Heading, is_reversing: Bool, contact: Offset) {
  claim @any_pressed()

  if is_reversing {
    @rear = true
  } else {
    along = direction(heading)
    ahead = max(along.dot(contact), 0)  // A step may end just past a corner that it grazes.
    rightward = Offset { x: -along.y, y: along.x }.dot(contact)
    if 8 * rightward <= ahead { @left = true }
    if 8 * rightward >= -ahead { @right = true }
  }
}

// Returns the way to the nearest part of each wall that a shell at this point would overlap. A
// square that's diagonal to it only counts if it juts out, since otherwise it's more of the same
// wall.
pub fn wall_contacts(arena: Arena, at: Point) -> List<Offset> {
  claim result.is_empty() == is_clear_of_walls(arena, at)

  (column, row) = (at.column(), at.row())
  (next_column, next_row) = (nearer_neighbor(at.x), nearer_neighbor(at.y))
  var contacts = List<Offset>()
  add_contact(edit contacts, arena, at, column, row)
  add_contact(edit contacts, arena, at, next_column, row)
  add_contact(edit contacts, arena, at, column, next_row)
  if contacts.is_empty() { add_contact(edit contacts, arena, at, next_column, next_row) }
  contacts
}

// Returns the only other column or row that a shell can reach.
fn nearer_neighbor(at: Coordinate) -> Int {
  at / cell_size + (if at % cell_size < cell_size / 2 { -1 } else { 1 })
}

inline fn add_contact(edit contacts: List<Offset>, arena: Arena, at: Point, column: Int, row: Int) {
  claim contacts.size == (old contacts).size + Int(overlaps_wall(arena, at, column, row))

  contact = Offset { x: gap_to_square(at.x, column), y: gap_to_square(at.y, row) }
  if arena.is_wall(column, row) and contact.length_squared() < radius * radius {
    contacts.push(contact)
  }
}

// Returns the way to the nearest unit of a column or a row, along one axis.
fn gap_to_square(from: Int, square: Int) -> Int {
  from.clamp(square * cell_size, (square + 1) * cell_size - 1) - from
}

// A charging place is a contact in the middle of a hutch square, and a shell has to cover it. Two
// shells can't cover one point, so there's no need to choose which tortoise gets the charge.
// This is the plain way, and `Ground.footing` is the quick one.
pub fn is_on_charger(arena: Arena, at: Point) -> Bool {
  claim result == covers_charger(arena, at)

  arena.square(at.column(), at.row()) == :hutch
    and at.is_within(radius, square_center(at.column(), at.row()))
}

pub spec fn covers_charger(arena: Arena, at: Point) -> Bool {
  across = at.x % cell_size - cell_size / 2
  down = at.y % cell_size - cell_size / 2
  arena.square(at.x / cell_size, at.y / cell_size) == :hutch
    and across * across + down * down < radius * radius
}

// Whether two shells overlap.
pub spec fn overlap(a: Point, b: Point) -> Bool {
  (b.x - a.x) * (b.x - a.x) + (b.y - a.y) * (b.y - a.y) < diameter * diameter
}

pub spec fn is_clear_of_walls(arena: Arena, at: Point) -> Bool {
  every column: Int, row: Int { not overlaps_wall(arena, at, column, row) }
}

pub spec fn overlaps_wall(arena: Arena, at: Point, column: Int, row: Int) -> Bool {
  across = max(max(column * cell_size - at.x, at.x - ((column + 1) * cell_size - 1)), 0)
  down = max(max(row * cell_size - at.y, at.y - ((row + 1) * cell_size - 1)), 0)
  across < radius
    and down < radius
    and across * across + down * down < radius * radius
    and arena.is_wall(column, row)
}

// Beyond the map's edge is wall, so a shell that's clear of walls is wholly on the map.
pub proof fn edge_is_far(arena: Arena, at: Point) {
  require is_clear_of_walls(arena, at)
  claim at.x + radius <= arena.width * cell_size and at.y + radius <= arena.height * cell_size

  prove not overlaps_wall(arena, at, (at.x + radius - 1) / cell_size, at.row())
  prove not overlaps_wall(arena, at, at.column(), (at.y + radius - 1) / cell_size)
}

pub proof fn overlap_is_mutual() {
  claim every a: Point, b: Point { overlap(a, b) == overlap(b, a) }
}

pub proof fn centers_are_apart(arena: Arena, a: Point, b: Point) {
  require arena.is_open_center(a), arena.is_open_center(b), a != b
  claim not overlap(a, b)
}

// Two shells can't be on one charging place without overlapping.
pub proof fn charger_feeds_one(arena: Arena, a: Point, b: Point) {
  require covers_charger(arena, a), covers_charger(arena, b), not overlap(a, b)
  claim a.column() != b.column() or a.row() != b.row()

  (a_x, a_y) = (a.x % cell_size - cell_size / 2, a.y % cell_size - cell_size / 2)
  (b_x, b_y) = (b.x % cell_size - cell_size / 2, b.y % cell_size - cell_size / 2)
  prove (a_x + b_x) * (a_x + b_x) + (a_y + b_y) * (a_y + b_y) >= 0
}
