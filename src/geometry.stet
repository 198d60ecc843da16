// Points and headings, all in integers, so that a run gives the same tracks on every machine.
// x grows to the right, and y grows down the page.
import math { tau }
import ./rows { lanes }

pub const cell_size = 8192  // This is the side of one square of the map.

// With this many squares to a side, the product of two distances still fits in an Int.
pub const max_side = 100_000

pub type Coordinate = Int where 0 <= it < max_side * cell_size
pub data Point { x: Coordinate, y: Coordinate }

// The same, for a row of points.
pub type Coordinates = [NarrowCoordinate; lanes]
pub type NarrowCoordinate = i32 where 0 <= it < max_side * cell_size

// The way from one point to another.
pub data Offset { x: Int, y: Int }

pub fn square_center(column: Int, row: Int) -> Point {
  require 0 <= column < max_side, 0 <= row < max_side

  Point { x: column * cell_size + cell_size / 2, y: row * cell_size + cell_size / 2 }
}

pub spec fn Point.is_center(self) -> Bool {
  @x % cell_size == cell_size / 2 and @y % cell_size == cell_size / 2
}

pub fn Point.column(self) -> Int { @x / cell_size }
pub fn Point.row(self) -> Int { @y / cell_size }
pub fn Point.offset_to(self, other: Point) -> Offset { Offset { x: other.x - @x, y: other.y - @y } }

pub fn Point.is_within(self, distance: Int, other: Point) -> Bool {
  (across, down) = (other.x - @x, other.y - @y)
  across * across + down * down < distance * distance
}

pub fn Offset.dot(self, other: Offset) -> Int { @x * other.x + @y * other.y }
pub fn Offset.length_squared(self) -> Int { @dot(self) }

// A rectangle, with all four of its edges. It may reach beyond the map.
pub data Area { left: Int, top: Int, right: Int, bottom: Int }

pub fn Point.area(self) -> Area { Area { left: @x, top: @y, right: @x, bottom: @y } }

pub spec fn Area.has(self, at: Point) -> Bool {
  @left <= at.x <= @right and @top <= at.y <= @bottom
}

pub spec fn Area.has_near(self, distance: Int, at: Point) -> Bool {
  @left - distance <= at.x <= @right + distance and @top - distance <= at.y <= @bottom + distance
}

pub fn Area.grown(self, by: Int) -> Area {
  Area { left: @left - by, top: @top - by, right: @right + by, bottom: @bottom + by }
}

// Returns the smallest area that covers both.
pub fn Area.joined(self, other: Area) -> Area {
  Area {
    left: min(@left, other.left),
    top: min(@top, other.top),
    right: max(@right, other.right),
    bottom: max(@bottom, other.bottom),
  }
}

// Whether some part of the area is less than `distance` from a point.
pub fn Area.is_within(self, distance: Int, at: Point) -> Bool {
  gap = Offset {
    x: max(max(@left - at.x, at.x - @right), 0),
    y: max(max(@top - at.y, at.y - @bottom), 0),
  }

  gap.length_squared() < distance * distance
}

pub fn Area.meets(self, other: Area) -> Bool {
  (@left <= other.right) & (other.left <= @right) & (@top <= other.bottom) & (other.top <= @bottom)
}

// The same, for one that's on the map.
pub data Box {
  left: NarrowCoordinate,
  top: NarrowCoordinate,
  right: NarrowCoordinate,
  bottom: NarrowCoordinate,
}

// Cuts off what no map could hold.
pub fn Area.box(self) -> Box {
  Box { left: clipped(@left), top: clipped(@top), right: clipped(@right), bottom: clipped(@bottom) }
}

fn clipped(at: Int) -> NarrowCoordinate { i32(at.clamp(0, max_side * cell_size - 1)) }

pub spec fn Box.has(self, at: Point) -> Bool { @left <= at.x <= @right and @top <= at.y <= @bottom }

pub fn Box.area(self) -> Area {
  Area { left: @left, top: @top, right: @right, bottom: @bottom }
}

pub const degree = 10
pub const full_circle = 360 * degree

// A compass bearing in tenths of a degree: 0 is up the page, and it grows clockwise.
pub type Heading = Int where 0 <= it < full_circle

pub type Headings = [NarrowHeading; lanes]
pub type NarrowHeading = i32 where 0 <= it < full_circle

pub fn turned(heading: Heading, clockwise: Int) -> Heading {
  (heading + clockwise).floor_mod(full_circle)
}

pub const unit_length = 1 << 14

const sines: List<i16> = List.filled_by(full_circle, heading => sine(heading))

fn sine(heading: Int) -> i16 {
  exact = (tau * F64(heading) / F64(full_circle)).sin() * F64(unit_length)
  i16(exact.round().to_int() else panic("a sine is finite"))
}

// Returns an offset of `unit_length` that points along the heading.
pub fn direction(heading: Heading) -> Offset {
  Offset { x: sines[heading], y: -Int(sines[turned(heading, 90 * degree)]) }
}

// Returns the offset of a step along the heading, which is backward if the distance is negative.
pub fn step_along(heading: Heading, distance: Int) -> Offset {
  along = direction(heading)
  Offset { x: along.x * distance / unit_length, y: along.y * distance / unit_length }
}
