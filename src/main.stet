// The command: reads an arena file, runs it, and reports what happened.
import cli
import io
import system
import ./arena_file
import ./picture { Picture }
import ./story { Story }
import ./summary { Summary }
import ./trace_file { Tracer }
import ./words { Mistake }
import ./world { World }

// Runs an arena of light-seeking toy tortoises.
data Options {
  arena: cli.File,
  ticks: Ticks = 2000,  // how long to run
  seed: Int = 1,        // scatter the crowds another way
  picture: cli.File?,   // draw the tracks in this PNG file
  trace: cli.File?,     // write every tick's signals to this CSV file
  explain: Bool,        // say which links drove each turn
  follow: List<Text>,   // report on this tortoise, rather than all of them
}

type Ticks = Int where it >= 0

Options is cli.Cli {
  arena as "ARENA",
  ticks as "-n --ticks N",
  seed as "--seed N",
  trace as "-t --trace FILE",
  explain as "-e --explain",
  picture as "-p --picture FILE",
  follow as "-f --follow NAME"
}

type BadOption { message: Text }

// Returns the tortoises' ids.
fn followed_ids(world: World, names: [Text]) -> List<Size> {
  for name in names {
    if not world.names.has(name) {
      fail BadOption { message: "there's no tortoise called '{name}'" }
    }
  }

  var ids = List<Size>()
  for id, name in world.names {
    if names.is_empty() or names.has(name) { ids.push(id) }
  }

  ids
}

fn refuse_overwriting(options: Options) {
  if options.picture is some(picture) and io.is_same_file(picture.path(), options.arena.path()) {
    fail BadOption { message: "the picture would overwrite the arena file" }
  }

  trace = options.trace else return
  if io.is_same_file(trace.path(), options.arena.path()) {
    fail BadOption { message: "the trace would overwrite the arena file" }
  }

  // Unlike `is_same_file`, this also compares files that don't exist yet.
  if options.picture is some(picture) and io.is_within(picture.path(), trace.path()) {
    fail BadOption { message: "the picture would overwrite the trace" }
  }
}

// The reports that grow as the world runs.
data Reports { summary: Summary, story: Story, picture: Picture? }

fn advance(edit world: World, edit reports: Reports) {
  world.tick()
  reports.summary.observe(world)
  reports.story.observe(world)
  if edit reports.picture is some(picture) { picture.observe(world) }
}

fn run(options: Options) {
  refuse_overwriting(options)
  var world = World(arena_file.parse(io.read_text(options.arena.path()), options.seed))
  followed = followed_ids(world, options.follow)
  var reports = Reports {
    summary: Summary(world),
    story: Story(if options.explain { followed } else { [] }),
    picture: options.picture.map(_ => Picture(world, followed, options.ticks)),
  }

  if options.trace is some(file) {
    tracer = Tracer(world, followed)
    io.save_or_print(file.path(), add => {
      add(trace_file.header)
      for _ in 0..options.ticks {
        advance(edit world, edit reports)
        add(tracer.rows(world))
      }
    })
  } else {
    for _ in 0..options.ticks { advance(edit world, edit reports) }
  }

  if options.picture is some(file) and edit reports.picture is some(picture) {
    io.save(file.path(), picture.finish(world))
  }

  io.with_stdout(add => {
    add(reports.story.finish(world))
    add(reports.summary.text(world, followed))
  })
}

fn report_error(exit_code: u8, message: Str) -> u8 {
  io.report(exit_code, "tortoises: {system.unquoted_line(message)}")
}

fn main() -> u8 {
  options = cli.read<Options>("tortoises") catch e { return cli.report(e) }
  run(options) catch failure {
    return match failure {
      Mistake(mistake) => report_error(1, "line {mistake.line}: {mistake.message}")
      BadOption(bad) => report_error(2, bad.message)
      io.Error(reason) => report_error(3, "{reason}")
    }
  }

  0
}
