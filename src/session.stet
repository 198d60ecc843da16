// A world that's being run, and the reports that grow as it does.
import ./picture { Picture }
import ./stages { Stages }
import ./story { Story }
import ./summary { Summary }
import ./world { World }

pub data Session {
  world: World,
  last_tick: Int,
  summary: Summary,
  stages: Stages?,
  story: Story,
  picture: Picture?,
}

pub fn Session.is_over(self) -> Bool { @world.ticks >= @last_tick }

pub fn Session.end_stage(edit self) {
  if edit @stages is some(stages) { stages.end_stage(@summary, @world) }
}

pub fn Session.advance(edit self) {
  due = @world.due_changes()
  if not due.is_empty() {
    @story.interrupt(@world, due)
    if edit @picture is some(picture) { picture.mark(@world, due) }
    @end_stage()
  }

  @world.tick()
  @summary.observe(@world)
  @story.observe(@world)
  if edit @picture is some(picture) { picture.observe(@world) }
}
