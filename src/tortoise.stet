// One tortoise, as it begins and as the reports see it.
import ./arena { Arena }
import ./battery { Charge }
import ./brain { Action, Speed }
import ./geometry { Heading, Point }
import ./ring { full_level }
import ./shell { Bumpers }

// `wiring` is a position in the world's list of them.
pub data Start { name: Text, wiring: Size, at: Point, heading: Heading, charge: Charge }

// Whether each stands in the middle of an open square of its own.
pub spec fn are_spread_out(starts: [Start], arena: Arena) -> Bool {
  starts.all_distinct(start => start.at)
    and every start in starts { arena.is_open_center(start.at) }
}

pub data Tortoise {
  name: Text,
  wiring: Size,
  at: Point,
  heading: Heading,
  charge: Charge,
  action: Action,     // What its motors and lamp did in the latest tick.
  bumpers: Bumpers,   // What stopped its latest step.
  pushes: List<Int>,  // What each of its links gave in the latest tick.
}

pub fn Tortoise.turn(self) -> Int { turn_of(@action.left, @action.right) }

// Returns a tick's turn, in tenths of a degree clockwise.
pub inline fn turn_of(left: Speed, right: Speed) -> i32 { (left - right) / 10 }

// Returns the length of the step that a tortoise tries, which is negative in reverse.
pub inline fn speed_of(left: Speed, right: Speed) -> Speed { (left + right) / 2 }

// No step goes further than a motor's top speed, apart from the rounding of its direction.
pub spec fn is_one_step(from: Point, to: Point) -> Bool {
  (across, down) = (to.x - from.x, to.y - from.y)
  across.abs() <= full_level
    and down.abs() <= full_level
    and across * across + down * down <= full_level * (full_level + 1)
}
