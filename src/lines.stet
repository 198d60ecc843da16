// What an arena file's lines say, before they're checked against the map and each other.
import ./geometry { max_side }
import ./wiring { Wiring }
import ./words { Mistake }

// A `tortoise` line. It may name a wiring and a square that come later in the file.
pub data Placement {
  line: Int,
  name: Text,
  wiring: Text,
  column: Position,
  row: Position,
  bearing: Bearing,
  battery: Percent,
}

pub type Position = Int where 0 <= it < max_side
pub type Bearing = Int where 0 <= it < 360
pub type Percent = Int where 0 <= it <= 100

// A `crowd` line.
pub data Crowd { line: Int, count: Size, wiring: Text }

// An `after` line. It may name a wiring, a tortoise or a square that comes later in the file.
pub data Request { line: Int, after: Int, wish: Wish }

pub type Wish =
  | lamp(Position, Position, is_on: Bool)
  | links(wiring: Text, from: Text, to: Text, is_on: Bool)
  | put(name: Text, Position, Position, facing: Bearing?)

// Returns the position of the wiring that a line names.
pub fn find_wiring(wirings: [Wiring], name: Str, line: Int) -> Size {
  claim if succeeds { result == wiring_called(wirings, name) }

  wirings.find_where(each => each.name == name)
    else fail Mistake { line, message: "there's no wiring called '{name}'" }
}

// This is the proofs' own version of `find_wiring`, which is only right for a name that's there.
pub fn wiring_called(wirings: [Wiring], name: Str) -> Size {
  claim never panics
  claim terminates

  wirings.find_where(each => each.name == name) else 0
}

// A line as it would be anywhere in the file.
pub spec fn Placement.unnumbered(self) -> Placement { Placement { ..self, line: 0 } }
pub spec fn Crowd.unnumbered(self) -> Crowd { Crowd { ..self, line: 0 } }
pub spec fn Request.unnumbered(self) -> Request { Request { ..self, line: 0 } }
