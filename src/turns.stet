// Follows the turns of one squad's tortoises. A turn is a run of ticks that swing the same way, led
// by the same sensor or nerve.
import ./geometry { degree }
import ./rows { Lane, Lanes, Mask, all_lanes, has_lane, lanes, lanes_where }
import ./squad { Squad }
import ./steering { Cause, Sign, Steering }
import ./tortoise { turn_of }
import ./turn_log { Entry, Kind, Reader, TurnLog }

pub const smallest_told = 5 * degree

// How far each tortoise has swung toward a side, and what pushed it that way.
data Swings {
  side: [Sign; lanes],  // It's 1 for right, and -1 for left.
  angle: [Int; lanes] = [0; lanes],
  pushes: List<[Int; lanes]>,  // Each rein's total toward the side.
}

fn Swings.new(side: Sign, steering: Steering) -> Swings {
  Swings { side: [side; lanes], pushes: List.filled(steering.reins.size, [0; lanes]) }
}

inline fn Swings.large_enough(self) -> Mask { lanes_where(k => @angle[k] >= smallest_told) }

// Adds those of some lanes' swings that are toward the same side.
inline fn Swings.add(edit self, other: Swings, among: Mask) {
  adding = among & lanes_where(k => other.side[k] == @side[k])
  if adding == 0 { return }
  add_lanes(edit @angle, other.angle, adding)
  for rein, pushes in other.pushes { add_lanes(edit @pushes[rein], pushes, adding) }
}

inline fn add_lanes(edit sums: [Int; lanes], row: [Int; lanes], adding: Mask) {
  for k in 0..lanes {
    sums[k] += if has_lane(adding, k) { row[k] } else { 0 }
  }
}

// Each tortoise's log. `causes` is scratch space.
data Logs { by_lane: List<TurnLog>, causes: List<Cause> = [] }

fn Logs.add(edit self, lane: Lane, kind: Kind, swings: Swings, steering: Steering) {
  steering.find_causes(edit @causes, rein => swings.pushes[rein][lane])
  degrees_clockwise = swings.side[lane] * ((swings.angle[lane] + degree / 2) / degree)
  entry = Entry { kind, degrees_clockwise }
  @by_lane[lane].add(entry, @causes, rein => swings.pushes[rein][lane] > 0)
}

// The turn that each tortoise is in, and what's kept of those that have ended.
pub type Turns {
  followed: Mask = 0,
  current: Swings,                    // Between turns, the side and the angle are 0.
  leader: [Int; lanes] = [0; lanes],  // This is a position in the steering's sources.
  first_tick: [Int; lanes] = [0; lanes],
  totals: List<Swings>,  // The turns that were too small to tell, to the left and to the right.
  logs: Logs,
}

pub fn Turns.new(steering: Steering) -> Turns {
  Turns {
    current: Swings(0, steering),
    totals: [Swings(-1, steering), Swings(1, steering)],
    logs: Logs { by_lane: List.filled(lanes, TurnLog()) },
  }
}

pub fn Turns.follow(edit self, lane: Lane) { @followed |= u16(1) << lane }

// Ends the turns that are under way in some lanes, so that the next tick begins new ones.
pub fn Turns.interrupt(edit self, ending: Mask, steering: Steering, last_tick: Int) {
  @end(ending, steering, last_tick)
  for k in 0..lanes {
    @current.side[k] = if has_lane(ending, k) { 0 } else { @current.side[k] }
    @current.angle[k] = if has_lane(ending, k) { 0 } else { @current.angle[k] }
  }
}

// Call this once, after the last tick. It logs each side's total, if that's large enough to tell.
pub fn Turns.finish(edit self, steering: Steering, last_tick: Int) {
  @end(all_lanes, steering, last_tick)
  for total in @totals {
    for lane in Lanes(total.large_enough()) { @logs.add(lane, :total, total, steering) }
  }
}

pub fn Turns.reader(self, lane: Lane) -> Reader { @logs.by_lane[lane].reader() }

// Call this after each tick.
pub simd fn Turns.observe(edit self, squad: Squad, steering: Steering, tick: Int) {
  var side: [Sign; lanes] = [0; lanes], angle = [i32(0); lanes]
  for k in 0..lanes {
    turn = turn_of(squad.actions.left[k], squad.actions.right[k])
    (side[k], angle[k]) = (turn.clamp(-1, 1), i32(turn.abs()))
  }

  leader = leaders(squad, steering, side)
  going_on =
    lanes_where(k => side[k] == @current.side[k]) & lanes_where(k => leader[k] == @leader[k])
  @end(~going_on, steering, tick - 1)

  (@current.side, @leader) = (side, leader)
  for k in 0..lanes {
    @first_tick[k] = if has_lane(going_on, k) { @first_tick[k] } else { tick }
    @current.angle[k] = (if has_lane(going_on, k) { @current.angle[k] } else { 0 }) + angle[k]
  }

  for index, rein in steering.reins {
    given = squad.brains.pushes[rein.link]
    edit pushes = @current.pushes[index]
    for k in 0..lanes {
      pushes[k] =
        (if has_lane(going_on, k) { pushes[k] } else { 0 }) + side[k] * rein.clockwise * given[k]
    }
  }
}

// Returns the source that `Steering.find_causes` would put first, in each lane that's turning.
inline fn leaders(squad: Squad, steering: Steering, side: [Sign; lanes]) -> [Int; lanes] {
  var leader = [0; lanes], most = [0; lanes], earliest = [0; lanes]
  for source, reins in steering.sources {
    var push = [0; lanes], first_link = [0; lanes]
    for rein in reverse steering.reins[reins.start..reins.end] {
      given = squad.brains.pushes[rein.link]
      for k in 0..lanes {
        push[k] += side[k] * rein.clockwise * given[k]
        first_link[k] = if given[k] != 0 { rein.link } else { first_link[k] }
      }
    }

    for k in 0..lanes {
      leads = (push[k] > most[k]) | ((push[k] == most[k]) & (first_link[k] < earliest[k]))
      leader[k] = if leads { source } else { leader[k] }
      most[k] = if leads { push[k] } else { most[k] }
      earliest[k] = if leads { first_link[k] } else { earliest[k] }
    }
  }

  leader
}

// Logs the turns in some lanes if they're large enough to tell, and otherwise adds them to their
// side's total.
inline fn Turns.end(edit self, ending: Mask, steering: Steering, last_tick: Int) {
  (ended, large) = (ending & @followed, @current.large_enough())
  for lane in Lanes(ended & large) {
    @logs.add(lane, :turn(@first_tick[lane], last_tick), @current, steering)
  }

  for edit total in @totals { total.add(@current, ended & ~large) }
}
