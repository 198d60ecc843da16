// Remembers the puts that a run couldn't make, so that the reports can say so.
import ./changes { Change, due_after, puts_among }
import ./world { World }

// This has the tick and the tortoise's id of each.
pub type BlockedPuts { puts: Set<(Int, Size)> }

pub fn BlockedPuts.new() -> BlockedPuts { BlockedPuts { puts: Set() } }

// Call this after a tick that began with some changes.
pub fn BlockedPuts.observe(edit self, world: World) {
  (after, carried) = (world.ticks - 1, Set.of(world.carried.map(put => put.id)))
  for put in puts_among(due_after(world.changes, after)) {
    if not carried.has(put.id) { @puts.add((after, put.id)) }
  }
}

pub fn BlockedPuts.has(self, change: Change) -> Bool {
  change.act is :put(put) and @puts.has((change.after, put.id))
}

// Words any change whose time has passed, and says so if it's one of these.
pub fn BlockedPuts.report(self, change: Change) -> Text {
  var text = change.text()
  if @has(change) { text.add(" (not done: another tortoise was in the way)") }
  text
}
