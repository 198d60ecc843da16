// Finds who a flock's members could meet in a tick.
import ./geometry { Point }
import ./nearby { Run }
import ./poses { Poses }
import ./rays { Viewers, is_in_reach, is_within, lanes_within }
import ./ring { full_level }
import ./rows { Lanes, Mask, first_lanes, has_lane, lanes, lanes_where }
import ./shell { diameter }

// Two tortoises that are further apart than this can't meet in a tick.
pub const safe_distance = diameter + 2 * full_level

// The members that are too near the tortoise in a later slot to be safe from it.
pub data Encounter { members: Mask, slot: Size }

// Whether these are between members and later slots, and have all of those that could meet.
pub spec fn are_encounters(encounters: [Encounter], slots: Run, poses: Poses, count: Int) -> Bool {
  (every each in encounters { each.is_sound(slots, count) })
    and every slot in 0..count { has_encounters_with(encounters, slots, poses, slot) }
}

pub spec fn Encounter.is_sound(self, slots: Run, count: Int) -> Bool {
  @slot < count and every lane in 0..lanes {
    if has_lane(@members, lane) { slots.start + lane < min(slots.end, @slot) }
  }
}

pub spec fn has_encounters_with(
  encounters: [Encounter],
  slots: Run,
  poses: Poses,
  slot: Int,
) -> Bool {
  every lane in 0..lanes {
    if slots.start + lane < min(slots.end, slot)
        and could_meet(poses.at(slots.start + lane), poses.at(slot)) {
      any each in encounters { each.slot == slot and has_lane(each.members, lane) }
    }
  }
}

pub spec fn could_meet(a: Point, b: Point) -> Bool { is_in_reach(safe_distance, a, b) }

pub inline fn find_encounters(
  edit encounters: List<Encounter>,
  slots: Run,
  in_touch: [Run],
  poses: Poses,
  viewers: Viewers,
  count: ProofOnly<Int>,
) {
  proved require viewers.is_framed(), slots.end - slots.start <= lanes
  proved require every k in 0..slots.end - slots.start {
    viewers.at(k) == poses.at(slots.start + k)
  }

  proved require every run in in_touch { run.end <= count }
  claim every each in encounters { each.is_sound(slots, count) }
  claim every run in in_touch, slot in run.start..run.end {
    has_encounters_with(encounters, slots, poses, slot)
  }

  encounters.clear()
  for run in in_touch {
    for start in run.start..run.end by lanes {
      invariant every slot in run.start..min(start, run.end) {
        has_encounters_with(encounters, slots, poses, slot)
      }

      add_encounters(
        edit encounters,
        slots,
        Run { start, end: min(start + lanes, run.end) },
        poses,
        viewers,
        count,
      )
    }
  }
}

// Adds the encounters with a row of other slots.
inline fn add_encounters(
  edit encounters: List<Encounter>,
  slots: Run,
  others: Run,
  poses: Poses,
  viewers: Viewers,
  count: ProofOnly<Int>,
) {
  proved require viewers.is_framed(), slots.end - slots.start <= lanes, others.end <= count
  proved require every k in 0..slots.end - slots.start {
    viewers.at(k) == poses.at(slots.start + k)
  }

  proved require every each in encounters { each.is_sound(slots, count) }
  claim every each in encounters { each.is_sound(slots, count) }
  claim every slot: Int {
    if others.has(slot) or has_encounters_with(old encounters, slots, poses, slot) {
      has_encounters_with(encounters, slots, poses, slot)
    }
  }

  (x, y) = poses.places_from(others.start)
  near = lanes_within(safe_distance, viewers.frame, x, y)
  prove every other in 0..lanes, k in 0..lanes {
    if could_meet(viewers.at(k), poses.at(others.start + other)) { has_lane(near, other) }
  } by {
    rays.box_is_nearer(safe_distance, viewers.frame, viewers.at(k), x[other], y[other])
  }

  for other in Lanes(near & first_lanes(others.end - others.start)) {
    invariant every k in 0..lanes {
      if _rest.has(k) { others.start + k < others.end }
    }

    invariant every k in 0..others.end - others.start {
      _rest.has(k) or has_encounters_with(encounters, slots, poses, others.start + k)
    }

    slot = others.start + other
    (other_x, other_y) = (x[other], y[other])
    members = first_lanes(min(slot, slots.end) - slots.start)
      & lanes_where(k => is_within(safe_distance, other_x - viewers.x[k], other_y - viewers.y[k]))
    if members != 0 { encounters.push(Encounter { members, slot }) }
    prove has_encounters_with(encounters, slots, poses, slot)
  }
}
