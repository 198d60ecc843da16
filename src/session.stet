// A world that's being run, and the reports that grow as it does.
import ./blocked_puts { BlockedPuts }
import ./picture { Picture }
import ./stages { Stages }
import ./story { Story }
import ./summary { Summary }
import ./world { World }

// How long to run, and which reports to make besides the summary. `followed` has tortoises' ids.
pub data Plan {
  ticks: Int,
  followed: List<Size> = [],
  has_story: Bool = false,
  has_stages: Bool = false,
  has_picture: Bool = false,
}

pub type Session {
  pub readonly plan: Plan,
  pub readonly world: World,
  blocked: BlockedPuts = BlockedPuts(),
  summary: Summary,
  stages: Stages?,
  story: Story,
  picture: Picture?,
}

pub fn Session.new(take world: World, take plan: Plan) -> Session {
  summary = Summary(world)
  Session {
    stages: if plan.has_stages { Stages(summary, world) } else { none },
    summary,
    story: Story(world, if plan.has_story { plan.followed } else { [] }),
    picture: if plan.has_picture { Picture(world, plan.followed, plan.ticks) } else { none },
    plan,
    world,
  }
}

pub fn Session.is_over(self) -> Bool { @world.ticks >= @plan.ticks }

pub fn Session.advance(edit self) {
  due = @world.due_changes()
  has_changes = not due.is_empty()
  if has_changes {
    @story.interrupt(@world, due)
    if edit @picture is some(picture) { picture.mark(@world, due) }
    @end_stage()
  }

  @world.tick()
  if has_changes { @blocked.observe(@world) }
  @summary.observe(@world)
  @story.observe(@world)
  if edit @picture is some(picture) { picture.observe(@world) }
}

fn Session.end_stage(edit self) {
  if edit @stages is some(stages) { stages.end_stage(@summary, @world, @blocked) }
}

// Runs any ticks that are left, and ends the reports. Call this once, before reading those.
pub fn Session.finish(edit self) {
  while not @is_over() { @advance() }
  @story.finish(@world)
  @end_stage()
}

// Returns the picture as a PNG file, if the plan has one. This uses it up.
pub fn Session.take_picture(edit self) -> List<u8>? {
  var picture = try @picture.take()
  picture.finish(@world)
}

pub fn Session.tell_story<E>(self, add: fn([u8]) fails E) { @story.tell(@world, @blocked, add) }
pub fn Session.summary_text(self) -> Text { @summary.text(@world, @plan.followed) }

pub fn Session.stages_text(self) -> Str {
  if @stages is some(stages) { stages.text } else { "" }
}

// The summary lists no changes, so without these a pupil could take a put for done.
pub fn Session.warnings(self) -> List<Text> {
  @world.changes.filter(change => @blocked.has(change)).map(change => @blocked.report(change))
}
