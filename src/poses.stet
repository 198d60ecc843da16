// Where the tortoises are when they look around.
import ./arena { Arena }
import ./geometry { Coordinates, NarrowCoordinate, NarrowHeading, Point }
import ./light { shines_on }
import ./nearby { Nearby }
import ./ring { Level }
import ./rows { lanes }

// Every tortoise at the instant when a tick begins, a flock after a flock. A place in these lists
// is a slot. They have a row to spare at the end, so that a row can start at any slot.
pub data Poses {
  x: List<NarrowCoordinate>,
  y: List<NarrowCoordinate>,
  heading: List<NarrowHeading>,
  lamp: List<Level>,
}

pub spec fn Poses.at(self, slot: Int) -> Point {
  Point { x: @x.get(slot) else 0, y: @y.get(slot) else 0 }
}

// Whether there's a pose for each spot, which is no further from it than `distance` either way.
pub spec fn Poses.are_near(self, everyone: Nearby, distance: Int) -> Bool {
  @x.size == everyone.spots.size + lanes
    and @y.size == @x.size
    and @lamp.size == @x.size
    and every slot, spot in everyone.spots {
      (@at(slot).x - spot.at.x).abs() <= distance and (@at(slot).y - spot.at.y).abs() <= distance
    }
}

// Whether the lamp of one of the first `count` tortoises shines on a place.
pub spec fn Poses.shine_on(self, count: Int, arena: Arena, at: Point) -> Bool {
  any slot in 0..count {
    (@lamp.get(slot) else 0) > 0 and shines_on(arena, @at(slot), :tortoise, at)
  }
}

pub spec fn Poses.has_lamp_at(self, count: Int, at: Point) -> Bool {
  any slot in 0..count { (@lamp.get(slot) else 0) > 0 and @at(slot) == at }
}

// Returns the places in a row of slots.
pub inline fn Poses.places_from(self, start: Size) -> (Coordinates, Coordinates) {
  claim every k in 0..lanes { Point { x: result.0[k], y: result.1[k] } == @at(start + k) }

  (xs, ys) = (@x[start..start + lanes], @y[start..start + lanes])
  var x: Coordinates = [0; lanes], y: Coordinates = [0; lanes]
  for k in 0..lanes { (x[k], y[k]) = (xs[k], ys[k]) }
  (x, y)
}
