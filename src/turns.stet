// Follows the turns of one squad's tortoises. A turn is a run of ticks that swing the same way, led
// by the same sensor or nerve.
import leb128
import ./geometry { degree }
import ./rows { Lane, Mask, all_lanes, each_lane, has_lane, lanes, lanes_where }
import ./squad { Squad }
import ./steering { Cause, Sign, Steering }
import ./tortoise { turn_of }

pub const smallest_told = 5 * degree

// Each tortoise's turns to one side that were too small to tell, added up.
data Total { side: Sign, angle: [Int; lanes] = [0; lanes], pushes: List<[Int; lanes]> }

// The turn that each tortoise is in, and a log of those that have ended.
pub type Turns {
  followed: Mask = 0,
  side: [Sign; lanes] = [0; lanes],   // It's 1 for right, and 0 between turns.
  leader: [Int; lanes] = [0; lanes],  // This is a position in the steering's sources.
  first_tick: [Int; lanes] = [0; lanes],
  angle: [Int; lanes] = [0; lanes],
  pushes: List<[Int; lanes]>,  // Each rein's total toward the side.
  smaller: List<Total>,        // The left comes first.
  // A log is in blocks of whole turns, so that it needn't move to grow.
  logs: List<List<List<u8>>>,
  causes: List<Cause> = [],  // This is scratch space.
}

pub fn Turns.new(steering: Steering) -> Turns {
  pushes = List.filled(steering.reins.size, [0; lanes])
  Turns {
    pushes,
    smaller: [Total { side: -1, pushes }, Total { side: 1, pushes }],
    logs: List.filled(lanes, []),
  }
}

pub fn Turns.follow(edit self, lane: Lane) { @followed |= u16(1) << lane }

// Ends the turns that are under way in some lanes, so that the next tick begins new ones.
pub fn Turns.interrupt(edit self, ending: Mask, steering: Steering, last_tick: Int) {
  @end(ending, steering, last_tick)
  for k in 0..lanes {
    @side[k] = if has_lane(ending, k) { 0 } else { @side[k] }
    @angle[k] = if has_lane(ending, k) { 0 } else { @angle[k] }
  }
}

// Call this once, after the last tick. It logs each side's total as if that were one more turn.
pub fn Turns.finish(edit self, steering: Steering, last_tick: Int) {
  @end(all_lanes, steering, last_tick)
  for total in replace(edit @smaller, []) {
    (@side, @angle, @pushes) = ([total.side; lanes], total.angle, total.pushes)
    @first_tick = [no_tick; lanes]
    @end(all_lanes, steering, no_tick)
  }
}

// Call this after each tick.
pub simd fn Turns.observe(edit self, squad: Squad, steering: Steering, tick: Int) {
  var side: [Sign; lanes] = [0; lanes], angle = [i32(0); lanes]
  for k in 0..lanes {
    turn = turn_of(squad.actions.left[k], squad.actions.right[k])
    (side[k], angle[k]) = (turn.clamp(-1, 1), i32(turn.abs()))
  }

  leader = leaders(squad, steering, side)
  going_on = lanes_where(k => side[k] == @side[k]) & lanes_where(k => leader[k] == @leader[k])
  @end(~going_on, steering, tick - 1)

  (@side, @leader) = (side, leader)
  for k in 0..lanes {
    @first_tick[k] = if has_lane(going_on, k) { @first_tick[k] } else { tick }
    @angle[k] = (if has_lane(going_on, k) { @angle[k] } else { 0 }) + angle[k]
  }

  for index, rein in steering.reins {
    given = squad.brains.pushes[rein.link]
    edit totals = @pushes[index]
    for k in 0..lanes {
      totals[k] =
        (if has_lane(going_on, k) { totals[k] } else { 0 }) + side[k] * rein.clockwise * given[k]
    }
  }
}

// Returns the source that `Steering.find_causes` would put first, in each lane that's turning.
inline fn leaders(squad: Squad, steering: Steering, side: [Sign; lanes]) -> [Int; lanes] {
  var leader = [0; lanes], most = [0; lanes], earliest = [0; lanes]
  for source, reins in steering.sources {
    var push = [0; lanes], first_link = [0; lanes]
    for rein in reverse steering.reins[reins.start..reins.end] {
      given = squad.brains.pushes[rein.link]
      for k in 0..lanes {
        push[k] += side[k] * rein.clockwise * given[k]
        first_link[k] = if given[k] != 0 { rein.link } else { first_link[k] }
      }
    }

    for k in 0..lanes {
      leads = (push[k] > most[k]) | ((push[k] == most[k]) & (first_link[k] < earliest[k]))
      leader[k] = if leads { source } else { leader[k] }
      most[k] = if leads { push[k] } else { most[k] }
      earliest[k] = if leads { first_link[k] } else { earliest[k] }
    }
  }

  leader
}

// Logs the turns in some lanes if they're large enough to tell, and otherwise adds them to their
// side's total. Between turns, the side and the angle are 0.
inline fn Turns.end(edit self, ending: Mask, steering: Steering, last_tick: Int) {
  (ended, large) = (ending & @followed, lanes_where(k => @angle[k] >= smallest_told))
  each_lane(ended & large, lane => @log(lane, steering, last_tick))
  for edit total in @smaller {
    adding = ended & ~large & lanes_where(k => @side[k] == total.side)
    if adding == 0 { continue }
    add_lanes(edit total.angle, @angle, adding)
    for rein, pushes in @pushes { add_lanes(edit total.pushes[rein], pushes, adding) }
  }
}

inline fn add_lanes(edit sums: [Int; lanes], row: [Int; lanes], adding: Mask) {
  for k in 0..lanes {
    sums[k] += if has_lane(adding, k) { row[k] } else { 0 }
  }
}

const block_size = 256
const usual_turn_size = 28

// The log is about a tenth of the size of the words. It has a turn's first tick, its length, and
// its degrees clockwise. Then each cause has its percentage and its reins, and each list ends with
// a 0. The items of those lists are stored plus 1.
fn Turns.log(edit self, lane: Lane, steering: Steering, last_tick: Int) {
  steering.find_causes(edit @causes, rein => @pushes[rein][lane])
  total = @causes.sum(cause => cause.push)
  edit blocks = @logs[lane]
  if blocks.is_empty() or blocks[blocks.size - 1].size > block_size - usual_turn_size {
    blocks.push([])
    blocks[blocks.size - 1].reserve_exact(block_size)
  }

  edit log = blocks[blocks.size - 1]
  put(edit log, @first_tick[lane])
  put(edit log, last_tick - @first_tick[lane])
  leb128.put_zigzag(edit log, @side[lane] * ((@angle[lane] + degree / 2) / degree))
  for cause in @causes {
    put(
      edit log,
      1 + (cause.push.mul_div(100, total, :half_up) else panic("a share is at most the whole")),
    )
    for rein in cause.reins.start..cause.reins.end {
      if @pushes[rein][lane] > 0 { put(edit log, 1 + rein) }
    }

    put(edit log, 0)
  }

  put(edit log, 0)
}

inline fn put(edit log: List<u8>, number: Int) { leb128.put(edit log, u64(number)) }

pub data Turn { first_tick: Size, last_tick: Size, degrees_clockwise: Int }

// Ticks count from 1, so this can stand for those of a total.
const no_tick = 0

pub fn Turn.is_total(self) -> Bool { @first_tick == no_tick }

// Reads a log back. After each turn come its causes, and after each of those its reins.
pub type Reader { log: [u8] = [], at: Int = 0, later_blocks: [List<u8>] }

pub fn Turns.reader(self, lane: Lane) -> Reader { Reader { later_blocks: @logs[lane] } }

pub inline fn Reader.next_turn(edit self) -> Turn? {
  if @at == @log.size {
    blocks = @later_blocks
    if blocks.is_empty() { return none }
    (@log, @at, @later_blocks) = (blocks[0], 0, blocks[1..])
  }

  first_tick = Size(@number())
  last_tick = first_tick + Size(@number())
  Turn { first_tick, last_tick, degrees_clockwise: leb128.from_zigzag(@number()) }
}

// Returns the next cause's percentage, or the next rein's position, unless their list has ended.
pub inline fn Reader.next_item(edit self) -> Size? { Size.of(Int(@number()) - 1) }

inline fn Reader.number(edit self) -> u64 {
  leb128.read(@log, edit @at) else panic("a log has only whole turns")
}
