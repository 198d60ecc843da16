// The hot loops work on 16 tortoises, lamps or pixels at once. Each has a lane, and a row holds one
// number for each lane, so that the processor can treat it as a vector.
import masks

pub const lanes = 16
pub type Lane = Int where 0 <= it < lanes
pub type LaneCount = Int where 0 <= it <= lanes

pub type Floats = [F32; lanes]

// A set of lanes, with a bit for each.
pub type Mask = u16
pub const all_lanes: Mask = 0xffff

pub fn first_lanes(count: LaneCount) -> Mask {
  claim every lane in 0..lanes { has_lane(result, lane) == (lane < count) }

  u16((1 << count) - 1)
}

pub inline fn has_lane(mask: Mask, lane: Lane) -> Bool { ((mask >> lane) & 1) != 0 }

pub inline fn lanes_where(test: fn(Lane) -> Bool) -> Mask {
  claim every lane in 0..lanes { has_lane(result, lane) == test(lane) }

  masks.bitmask_x16(lane => test(lane))
}

// Removes the lowest lane from a mask, and returns it.
pub inline fn take_lane(edit mask: Mask) -> Lane {
  require mask != 0
  claim has_lane(old mask, result)
  claim every lane in 0..lanes {
    has_lane(mask, lane) == (has_lane(old mask, lane) and lane != result)
  }

  lane = mask.trailing_zeros()
  mask &= mask - 1
  lane
}

pub inline fn each_lane(mask: Mask, visit: fn(Lane)) { each_bit(mask, bit => visit(bit)) }

pub inline fn each_bit(bits: u64, visit: fn(Int)) {
  var rest = bits
  while rest != 0 {
    visit(masks.first_set_bit(rest))
    rest = masks.clear_first_set_bit(rest)
  }
}
