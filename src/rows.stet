// The hot loops work on 16 tortoises, lamps or pixels at once. Each has a lane, and a row holds one
// number for each lane, so that the processor can treat it as a vector.
import masks

pub const lanes = 16
pub type Lane = Int where 0 <= it < lanes
pub type LaneCount = Int where 0 <= it <= lanes

pub type Floats = [F32; lanes]

// A set of lanes, with a bit for each.
pub type Mask = u16
pub const all_lanes: Mask = 0xffff

pub fn first_lanes(count: LaneCount) -> Mask {
  claim every lane in 0..lanes { has_lane(result, lane) == (lane < count) }

  u16((1 << count) - 1)
}

pub inline fn has_lane(mask: Mask, lane: Lane) -> Bool { ((mask >> lane) & 1) != 0 }

pub inline fn lanes_where(test: fn(Lane) -> Bool) -> Mask {
  claim every lane in 0..lanes { has_lane(result, lane) == test(lane) }

  masks.bitmask_x16(lane => test(lane))
}

// Removes the lowest bit from a word, and returns its position.
pub inline fn take_bit(edit bits: u64) -> Int {
  require bits != 0
  claim has_bit(old bits, result)
  claim every bit in 0..64 {
    has_bit(bits, bit) == (has_bit(old bits, bit) and bit != result)
  }

  bit = masks.first_set_bit(bits)
  bits = masks.clear_first_set_bit(bits)
  bit
}

// To visit a mask's lanes, write `for lane in Lanes(mask)`. This holds those that are yet to come.
pub type Lanes { bits: u64 } where bits <= all_lanes

pub inline fn Lanes.new(mask: Mask) -> Lanes {
  claim every lane in 0..lanes { result.has(lane) == has_lane(mask, lane) }

  Lanes { bits: mask }
}

pub spec fn Lanes.has(self, lane: Lane) -> Bool { has_bit(@bits, lane) }

pub Lanes is Iterator {
  inline fn next(edit self) -> Lane? {
    claim if result is some(lane) { (old self).has(lane) }
    claim every lane in 0..lanes { @has(lane) == ((old self).has(lane) and result != lane) }
    claim if result is none {
      every lane in 0..lanes { not @has(lane) }
    }

    if @bits == 0 { return none }
    var bits = @bits
    lane = take_bit(edit bits)
    @bits = bits
    lane
  }
}
