import sim
import ./helpers { any_experiment, with_puts }
import ./plain_reports { PlainStory, Side, side_of }

test "the story is the one that the plain teller gives" (
  size: u8,
  ticks: u8,
  changing: u8,
  putting: u8,
) {
  var world = World(with_puts(any_experiment(2 + size % 16, 6, changing % 100), putting % 100))
  followed = List.filled_by(world.names.size, id => Size(id)).filter(_ => Sim.below(4) > 0)
  var story = Story(world, followed), plain = PlainStory(followed), text = List<u8>()
  for _ in 0..ticks % 100 {
    story.interrupt(world, world.due_changes())
    world.tick()
    story.observe(world)
    plain.observe(world)
  }

  story.finish(world)
  story.tell(world, bytes => text.extend(bytes))
  expect text.utf8() == plain.finish(world)
}

// Returns the degrees in each of a story's lines that tells of turning to one side.
fn degrees_told(story: Str, side: Side) -> List<Int> {
  story.lines().filter_map(line => {
    amount = try line.cut_text(": {side.name} ").1
    (try amount.strip_suffix(" degrees")).to_int()
  })
}

test "a story leaves under 5 degrees untold to each side, and makes none up" (size: u8, ticks: u8) {
  var world = World(with_puts(any_experiment(2 + size % 8, 4, ticks), ticks))
  ids = List.filled_by(world.names.size, id => Size(id))
  var story = Story(world, ids), turned = Map<(Size, Side), Int>(), text = List<u8>()
  for _ in 0..ticks {
    story.interrupt(world, world.due_changes())
    world.tick()
    story.observe(world)
    for id in ids {
      turn = world.tortoise(id).turn()
      if side_of(turn) is some(side) { turned.get_or_insert((id, side), 0) += turn.abs() }
    }
  }

  story.finish(world)
  story.tell(world, bytes => text.extend(bytes))
  stories = text.utf8_lossy().split_text("\n\n").map(each => copy each)
  for (id, side), angle in turned {
    degrees = degrees_told(stories[id], side)
    (untold, rounding) = (angle - degrees.sum() * degree, degrees.size * degree / 2)
    expect -rounding <= untold < 5 * degree + rounding
  }
}
