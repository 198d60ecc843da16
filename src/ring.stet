// The recent past of one signal.

// A signal runs from 0 to 100, and is held in tenths.
pub const full_level = 1000
pub type Level = Int where 0 <= it <= full_level

pub const max_delay = 15
pub const max_memory = 16
pub type Delay = Int where 0 <= it <= max_delay
pub type Memory = Int where 1 <= it <= max_memory

const slots = 32
const history = max_delay + max_memory
type Slot = u8 where it < slots

// Each slot holds the running total of all the levels up to its tick, so the total over any stretch
// is one subtraction. The totals wrap, which is harmless, as no stretch adds up to 2^16.
pub type Ring { totals: [u16; slots], newest: Slot }
  claim every age in 0..history { @heard(age) <= full_level }

// A new ring has only ever heard 0.
pub fn Ring.new() -> Ring {
  claim every age in 0..history { result.heard(age) == 0 }

  Ring { totals: [0; slots], newest: 0 }
}

// The level that was recorded `age` ticks ago.
pub spec fn Ring.heard(self, age: Int) -> Int {
  later = @totals[(@newest - age).floor_mod(slots)]
  earlier = @totals[(@newest - age - 1).floor_mod(slots)]
  Int(later -% earlier)
}

// The sum of `count` levels, the latest of which was recorded `age` ticks ago.
pub spec fn Ring.heard_from(self, age: Int, count: Int) -> Int {
  if count <= 0 { 0 } else { @heard_from(age, count - 1) + @heard(age + count - 1) }
}

pub fn Ring.record(edit self, level: Level) {
  claim @heard(0) == level
  claim every age in 1..history { @heard(age) == (old self).heard(age - 1) }

  total = @totals[@newest] +% u16(level)
  @newest = (@newest + 1) % slots
  @totals[@newest] = total
}

// Adds up `memory` levels in a row, the latest of which was recorded `delay` ticks ago.
pub fn Ring.total(self, delay: Delay, memory: Memory) -> Int {
  claim result == @heard_from(delay, memory)

  proof totals_add_up(self, delay, memory)
  Int(@running_total(delay) -% @running_total(delay + memory))
}

fn Ring.running_total(self, age: Int) -> u16 {
  require 0 <= age < slots

  @totals[(Int(@newest) + slots - age) % slots]
}

proof fn totals_add_up(ring: Ring, delay: Delay, count: Int) {
  require 0 <= count <= max_memory
  claim ring.heard_from(delay, count)
    == Int(ring.running_total(delay) -% ring.running_total(delay + count))
  claim ring.heard_from(delay, count) <= count * full_level

  if count > 0 { totals_add_up(ring, delay, count - 1) }
}
