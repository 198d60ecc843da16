import sim
import ./helpers { any_experiment, with_puts }
import ./plain_reports { PlainStory }

test "the story is the one that the plain teller gives" (
  size: u8,
  ticks: u8,
  changing: u8,
  putting: u8,
) {
  var world = World(with_puts(any_experiment(2 + size % 16, 6, changing % 100), putting % 100))
  followed = List.filled_by(world.names.size, id => Size(id)).filter(_ => Sim.below(4) > 0)
  var story = Story(world, followed), plain = PlainStory(followed), text = List<u8>()
  for _ in 0..ticks % 100 {
    story.interrupt(world, world.due_changes())
    world.tick()
    story.observe(world)
    plain.observe(world)
  }

  story.finish(world)
  story.tell(world, bytes => text.extend(bytes))
  expect text.utf8() == plain.finish(world)
}
