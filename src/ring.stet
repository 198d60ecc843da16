// The recent past of one signal.

// A signal runs from 0 to 100, and is held in tenths.
pub const full_level = 1000
pub type Level = Int where 0 <= it <= full_level

pub const max_delay = 15
pub const max_memory = 16
pub type Delay = Int where 0 <= it <= max_delay
pub type Memory = Int where 1 <= it <= max_memory

const slots = 32
type Slot = u8 where it < slots

// Each slot holds the running total of all the levels up to its tick, so the total over any stretch
// is one subtraction. The totals wrap, which is harmless, as no stretch adds up to 2^16.
pub type Ring { totals: [u16; slots], newest: Slot }

// A new ring has only ever heard 0.
pub fn Ring.new() -> Ring { Ring { totals: [0; slots], newest: 0 } }

pub fn Ring.record(edit self, level: Level) {
  total = @totals[@newest] +% u16(level)
  @newest = (@newest + 1) % slots
  @totals[@newest] = total
}

// Adds up `memory` levels in a row, the latest of which was recorded `delay` ticks ago.
pub fn Ring.total(self, delay: Delay, memory: Memory) -> Int {
  Int(@running_total(delay) -% @running_total(delay + memory))
}

fn Ring.running_total(self, age: Int) -> u16 {
  require 0 <= age < slots

  @totals[(Int(@newest) + slots - age) % slots]
}
