// What a pupil changes during a run, and when.
import ./arena { Arena }
import ./geometry { Point, degree }
import ./puts { Put }
import ./wiring { Link, Source, Target }

// Something that can be switched on and off. A lamp is given by the center of its square. Links are
// all those between two ends, in the wiring at this position in the world's list.
pub type Part = lamp(Point) | links(wiring: Size, from: Source, to: Target)

pub fn links_like(wiring: Size, link: Link) -> Part { :links(wiring, link.from, link.to) }

pub type Act = switch(part: Part, is_on: Bool) | put(Put)

// It happens between tick `after` and the next. `name` is what it changes in a pupil's words, such
// as "12 7", "moth left_eye -> right_motor" or "elmer".
pub data Change { after: Int, act: Act, name: Text }

// No verb begins another, and a space comes before all that a name can hold. So sorting by the verb
// and then the name sorts by the whole text.
pub fn Change.verb(self) -> Str {
  match @act {
    :switch(:lamp(_), is_on) => if is_on { "lamp on" } else { "lamp off" }
    :switch(:links(_, _, _), is_on) => if is_on { "join" } else { "cut" }
    :put(_) => "put"
  }
}

pub fn Change.text(self) -> Text {
  var text = "after tick {@after}: {@verb()} {@name}"
  if @act is :put(put) {
    text.add(" at {put.at.column()} {put.at.row()}")
    if put.heading is some(heading) { text.add(" facing {heading / degree}") }
  }

  text
}

// Whether it concerns the tortoise that has this id and wiring.
pub fn Change.concerns(self, id: Size, wiring: Size) -> Bool {
  if @act is :put(put) { put.id == id } else { @concerns_all_of(wiring) }
}

pub fn Change.concerns_all_of(self, wiring: Size) -> Bool {
  match @act {
    :switch(:lamp(_), _) => true
    :switch(:links(own, _, _), _) => own == wiring
    :put(_) => false
  }
}

pub fn puts_among(changes: [Change]) -> List<Put> {
  claim are_puts_of(result, changes)

  changes.filter_map(change => if change.act is :put(put) { put } else { none })
}

pub spec fn are_in_time_order(changes: [Change]) -> Bool {
  every later in 0..changes.size, earlier in 0..later {
    changes[earlier].after <= changes[later].after
  }
}

pub spec fn are_on_map(changes: [Change], arena: Arena) -> Bool {
  every change in changes {
    if change.act is :switch(:lamp(at), _) { arena.has_point(at) }
  }
}

// Whether each put is of one of `count` tortoises, to an open square, and shares neither with
// another after the same tick.
pub spec fn have_sound_puts(changes: [Change], arena: Arena, count: Int) -> Bool {
  (every change in changes {
    if change.act is :put(put) { put.id < count and arena.is_open_center(put.at) }
  })
    and every a in changes, b in changes {
      if a.after == b.after and a.act is :put(first) and b.act is :put(second) {
        first.agrees_with(second)
      }
    }
}

pub spec fn are_puts_of(puts: [Put], changes: [Change]) -> Bool {
  (every put in puts {
    any change in changes { change.act == :put(put) }
  })
    and every change in changes {
      if change.act is :put(put) { puts.has(put) }
    }
}

// Whether a part is as one of these changes left it, or else as it was if none of them names it.
pub spec fn obeys(changes: [Change], part: Part, was_on: Bool, is_on: Bool) -> Bool {
  (any change in changes { change.act == :switch(part, is_on) })
    or (is_on == was_on and every change in changes { change.act != :switch(part, not is_on) })
}

// Whether these are just the changes that happen between a tick and the next.
pub spec fn are_due(due: [Change], changes: [Change], tick: Int) -> Bool {
  (every change in due { change.after == tick and changes.has(change) })
    and every change in changes { change.after != tick or due.has(change) }
}

pub fn due_after(changes: [Change], tick: Int) -> [Change] {
  claim if are_in_time_order(changes) { are_due(result, changes, tick) }

  start = changes.partition_point(change => change.after < tick)
  changes[start..changes.partition_point(change => change.after <= tick)]
}

// Returns those that happen in a run of this many ticks.
pub fn made_within(changes: [Change], ticks: Int) -> [Change] {
  changes[..changes.partition_point(change => change.after < ticks)]
}
