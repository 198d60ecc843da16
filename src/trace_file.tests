import sim
import ./helpers { any_experiment }
import ./plain_reports { PlainTracer }

test "the rows are the ones that the plain tracer writes" (size: u8) {
  var world = World(any_experiment(2 + size % 16, 6, switching: 20, putting: 20))
  followed = List.filled_by(world.names.size, id => Size(id)).filter(_ => Sim.below(4) > 0)
  (tracer, plain) = (Tracer(world, followed), PlainTracer(world, followed))
  var tape = Tape(), expected = ""
  for _ in 0..20 {
    world.tick()
    tape.record(world, tracer.squads)
    expected.add(plain.rows(world))
  }

  page = tracer.typed(tape, Page())
  expect page.text().utf8() == expected
}
