// The recent past of one signal, in each of a row of tortoises.
import ./rows { Lane, lanes }

// A signal runs from 0 to 100, and is held in tenths.
pub const full_level = 1000
pub type Level = i32 where 0 <= it <= full_level
pub type Levels = [Level; lanes]

pub const max_delay = 15
pub const max_memory = 16
pub type Delay = Int where 0 <= it <= max_delay
pub type Memory = Int where 1 <= it <= max_memory

const slots = 32
pub const history = max_delay + max_memory
type Slot = u8 where it < slots

// Each slot holds the running total of all the levels up to its tick, so the total over any stretch
// is one subtraction. The totals wrap, which is harmless, as no stretch adds up to 2^16.
pub type Ring { totals: [[u16; lanes]; slots], newest: Slot }
  claim every lane in 0..lanes, age in 0..history { @heard(lane, age) <= full_level }

// A new ring has only ever heard 0.
pub fn Ring.new() -> Ring {
  claim every lane in 0..lanes, age in 0..history { result.heard(lane, age) == 0 }

  Ring { totals: [[0; lanes]; slots], newest: 0 }
}

// The level that was recorded `age` ticks ago.
pub spec fn Ring.heard(self, lane: Lane, age: Int) -> Int {
  later = @totals[(@newest - age).floor_mod(slots)][lane]
  earlier = @totals[(@newest - age - 1).floor_mod(slots)][lane]
  Int(later -% earlier)
}

// The sum of `count` levels, the latest of which was recorded `age` ticks ago.
pub spec fn Ring.heard_from(self, lane: Lane, age: Int, count: Int) -> Int {
  if count <= 0 {
    0
  } else {
    @heard_from(lane, age, count - 1) + @heard(lane, age + count - 1)
  }
}

pub inline fn Ring.record(edit self, levels: Levels) {
  claim every lane in 0..lanes { @heard(lane, 0) == levels[lane] }
  claim every lane in 0..lanes, age in 1..history {
    @heard(lane, age) == (old self).heard(lane, age - 1)
  }

  var totals = @totals[@newest]
  for k in 0..lanes { totals[k] +%= u16(levels[k]) }
  @newest = (@newest + 1) % slots
  @totals[@newest] = totals
}

// Adds up `memory` levels in a row, the latest of which was recorded `delay` ticks ago.
pub inline fn Ring.total(self, delay: Delay, memory: Memory) -> [u16; lanes] {
  claim every lane in 0..lanes { result[lane] == @heard_from(lane, delay, memory) } by {
    totals_add_up(self, lane, delay, memory)
  }

  var totals = @running_totals(delay)
  earlier = @running_totals(delay + memory)
  for k in 0..lanes { totals[k] -%= earlier[k] }
  totals
}

inline fn Ring.running_totals(self, age: Int) -> [u16; lanes] {
  require 0 <= age < slots

  @totals[(Int(@newest) - age).floor_mod(slots)]
}

proof fn totals_add_up(ring: Ring, lane: Lane, delay: Delay, count: Int) {
  require 0 <= count <= max_memory
  claim ring.heard_from(lane, delay, count)
    == Int(ring.running_totals(delay)[lane] -% ring.running_totals(delay + count)[lane])
  claim ring.heard_from(lane, delay, count) <= count * full_level

  if count > 0 { totals_add_up(ring, lane, delay, count - 1) }
}
