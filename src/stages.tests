import ./helpers { any_experiment, with_puts }
import ./plain_reports { plain_stages }
import ./session { Session }
import ./story { Story }
import ./tortoise { Tortoise }

test "the stages are those that are counted the plain way" (size: u8, ticks: u8, putting: u8) {
  setup = with_puts(any_experiment(2 + size % 16, 6, 60), putting % 60)
  world = World(setup)
  summary = Summary(world)
  var session = Session {
    last_tick: ticks % 60,
    stages: Stages(summary, world),
    summary,
    story: Story(world, []),
    picture: none,
    world,
  }

  var history = List<List<Tortoise>>()
  while not session.is_over() {
    session.advance()
    history.push(session.world.tortoises())
  }

  session.end_stage()
  stages = session.stages else panic("it was given stages")
  expect stages.text.lines().map(line => line.words().list().join(" "))
    == plain_stages(setup, history).lines().map(line => copy line)
}
