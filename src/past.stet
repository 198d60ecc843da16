// All that a tortoise's sources have said, for claims. The program only keeps the rings.
import ./brain { signal_index }
import ./ring { Levels }
import ./rows { Lane }
import ./wiring { Link }

// What every source said in each tick so far, the latest first.
pub spec data Past { ticks: List<List<Levels>> }

// Before the first tick, every signal was 0.
pub spec fn Past.said(self, signal: Int, lane: Lane, age: Int) -> Int {
  if @ticks.get(age) is some(signals) and signals.get(signal) is some(levels) {
    levels[lane]
  } else {
    0
  }
}

// The sum of `count` levels in a row, the latest of which was said `age` ticks ago.
pub spec fn Past.said_from(self, signal: Int, lane: Lane, age: Int, count: Int) -> Int {
  if count <= 0 {
    0
  } else {
    @said_from(signal, lane, age, count - 1) + @said(signal, lane, age + count - 1)
  }
}

// A link's weight, which is in hundredths, times the average of the levels that it remembers.
pub spec fn Past.push_of(self, link: Link, lane: Lane) -> Int {
  link.weight.units * @said_from(signal_index(link.from), lane, link.delay, link.memory)
    / (100 * link.memory)
}
