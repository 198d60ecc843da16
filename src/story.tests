import sim
import ./helpers { any_experiment }
import ./plain_reports { PlainStory, Side, side_of }
import ./session { Plan, Session }

// Runs a world to its end, shows it to `watch` after each tick, and returns the story.
fn story_of(take world: World, ticks: Int, followed: [Size], watch: fn(World)) -> Text {
  var session = Session(world, Plan { ticks, followed, has_story: true }), text = List<u8>()
  while not session.is_over() {
    session.advance()
    watch(session.world)
  }

  session.finish()
  session.tell_story(bytes => text.extend(bytes))
  text.into_text() else panic("a story is UTF-8")
}

test "the story is the one that the plain teller gives" (
  size: u8,
  ticks: u8,
  switching: u8,
  putting: u8,
) {
  world = World(any_experiment(2 + size % 16, 6, switching % 100, putting % 100))
  followed = List.filled_by(world.names.size, id => Size(id)).filter(_ => Sim.below(4) > 0)
  var plain = PlainStory(followed)
  expect story_of(world, ticks % 100, followed, now => plain.observe(now)) == plain.finish(world)
}

// Returns the degrees in each of a story's lines that tells of turning to one side.
fn degrees_told(story: Str, side: Side) -> List<Int> {
  story.lines().filter_map(line => {
    amount = try line.cut_text(": {side.name} ").1
    (try amount.strip_suffix(" degrees")).to_int()
  })
}

test "a story leaves under 5 degrees untold to each side, and makes none up" (size: u8, ticks: u8) {
  world = World(any_experiment(2 + size % 8, 4, switching: ticks, putting: ticks))
  ids = List.filled_by(world.names.size, id => Size(id))
  var turned = Map<(Size, Side), Int>()
  story = story_of(
    world,
    ticks,
    ids,
    now => for id in ids {
      turn = now.tortoise(id).turn()
      if side_of(turn) is some(side) { turned.get_or_insert((id, side), 0) += turn.abs() }
    },
  )

  stories = story.split_text("\n\n").map(each => copy each)
  for (id, side), angle in turned {
    degrees = degrees_told(stories[id], side)
    (untold, rounding) = (angle - degrees.sum() * degree, degrees.size * degree / 2)
    expect -rounding <= untold < 5 * degree + rounding
  }
}
