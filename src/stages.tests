import ./helpers { any_experiment }
import ./plain_reports { plain_stages }
import ./session { Plan, Session }
import ./tortoise { Tortoise }

test "the stages are those that are counted the plain way" (size: u8, ticks: u8, putting: u8) {
  setup = any_experiment(2 + size % 16, 6, switching: 60, putting: putting % 60)
  var session = Session(World(setup), Plan { ticks: ticks % 60, has_stages: true })
  var history = List<List<Tortoise>>()
  while not session.is_over() {
    session.advance()
    history.push(session.world.tortoises())
  }

  session.finish()
  expect session.stages_text().lines().map(line => line.words().list().join(" "))
    == plain_stages(setup, history).lines().map(line => copy line)
}
