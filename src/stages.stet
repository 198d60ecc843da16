// Divides a run at its changes, and says how each wiring fared in each stage.
import ./blocked_puts { BlockedPuts }
import ./changes { due_after }
import ./summary { Summary, Totals, wirings_table }
import ./world { World }

// The stage that's under way began after tick `start`, when the wirings had the totals in `before`.
pub type Stages { start: Size, before: List<Totals>, pub readonly text: Text }

pub fn Stages.new(summary: Summary, world: World) -> Stages {
  Stages { start: 0, before: summary.by_wiring(world), text: "" }
}

// Call this before a tick that begins with some changes, and after the last tick. A stage that has
// no ticks is left out.
pub fn Stages.end_stage(edit self, summary: Summary, world: World, blocked: BlockedPuts) {
  if world.ticks == @start { return }

  @text.add("\nTicks {@start + 1} to {world.ticks}:\n")
  for change in due_after(world.changes, @start) { @text.add("  {blocked.report(change)}\n") }

  now = summary.by_wiring(world)
  in_stage = List.filled_by(now.size, wiring => now[wiring].since(@before[wiring]))
  @text.add(wirings_table(world, in_stage))
  (@start, @before) = (world.ticks, now)
}
