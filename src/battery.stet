// What driving and shining cost, and what the hutch gives back.
import ./brain { Action }
import ./ring { Level, full_level }
import ./rows { lanes }

pub const full_charge = 100_000
pub type Charge = i32 where 0 <= it <= full_charge
pub type Charges = [Charge; lanes]

const charge_per_tick = 500
const idle_drain = 4

pub inline fn gauge(charge: Charge) -> Level { charge / (full_charge / full_level) }

pub inline fn after_tick(charge: Charge, action: Action, is_on_charger: Bool) -> Charge {
  claim if result > charge { is_on_charger }

  // The hutch does its job, however hard the tortoise is working.
  claim if is_on_charger { result > charge or result == full_charge }

  drain = idle_drain + i32(action.left.abs() + action.right.abs()) / 100 + action.lamp / 200
  gain: i32 = if is_on_charger { charge_per_tick } else { 0 }
  (charge + gain - drain).clamp(0, full_charge)
}

expect after_tick(1000, Action {}, false) == 996
expect after_tick(1000, Action { left: -1000, right: 1000, lamp: 1000 }, false) == 971
expect after_tick(3, Action {}, false) == 0
expect after_tick(0, Action {}, true) == 496
