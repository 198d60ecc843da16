// The levels that a left and a right eye read.
import ./ring { full_level }
import ./rows { lanes }

// Both are in one number, so that a row of pairs is one vector. A row of records would be handled
// a lane at a time.
pub type EyePair = distinct i32
pub type EyePairs = [EyePair; lanes]

pub const unlit = EyePair(0)

pub inline fn pair_of(left: i32, right: i32) -> EyePair {
  claim if 0 <= left <= full_level and 0 <= right <= full_level {
    result.left() == left and result.right() == right
  }

  EyePair(left | (right << 16))
}

pub inline fn EyePair.left(self) -> i32 { i32(self) & 0xffff }
pub inline fn EyePair.right(self) -> i32 { i32(self) >> 16 }
