// The rule for which steps are taken, for claims. It knows a tortoise only by where it stands, so
// it can't favor one for its name, its wiring or its place in a list.
import ./arena { Arena }
import ./geometry { Point }
import ./shell { is_clear_of_walls, overlap }

// Where a tortoise stood when a tick began, and where it tried to go.
pub spec data Step { from: Point, to: Point }

pub spec fn Step.is_clear(self, arena: Arena) -> Bool {
  @to != @from and is_clear_of_walls(arena, @to)
}

// A step may not end in a wall, or where another tortoise stands.
pub spec fn Step.is_open(self, arena: Arena, steps: [Step]) -> Bool {
  @is_clear(arena) and every other in steps { other.from == @from or not overlap(@to, other.from) }
}

// If two open steps would meet, neither is taken.
pub spec fn Step.is_taken(self, arena: Arena, steps: [Step]) -> Bool {
  @is_open(arena, steps) and every other in steps {
    other.from == @from or not other.is_open(arena, steps) or not overlap(@to, other.to)
  }
}

pub spec fn Step.end(self, arena: Arena, steps: [Step]) -> Point {
  if @is_taken(arena, steps) { @to } else { @from }
}

// The order of the steps doesn't change where any of them ends.
pub proof fn order_is_ignored(arena: Arena, steps: [Step], shuffled: [Step], step: Step) {
  require is_permutation(steps, shuffled)
  claim step.end(arena, steps) == step.end(arena, shuffled)

  permutation_has_same_items(steps, shuffled)
}

// Two tortoises that were apart still are.
pub proof fn shells_stay_apart(arena: Arena, steps: [Step], a: Step, b: Step) {
  require steps.has(a), steps.has(b), not overlap(a.from, b.from)
  claim not overlap(a.end(arena, steps), b.end(arena, steps))
}
