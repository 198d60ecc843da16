// The command: reads an arena file, runs it, and reports what happened.
import cli
import io
import system
import ./arena_file
import ./saving { Stopped }
import ./session { Plan, Session }
import ./trace_file { Tracer }
import ./tracing
import ./words { Mistake }
import ./world { World }

// Runs an arena of light-seeking toy tortoises.
data Options {
  arena: cli.File,
  ticks: Ticks = 2000,  // how long to run
  seed: Int = 1,        // scatter the crowds another way
  picture: cli.File?,   // draw the tracks in this PNG file
  trace: cli.File?,     // write every tick's signals to this CSV file
  explain: Bool,        // say which links drove each turn
  stages: Bool,         // give the averages between one change and the next
  follow: List<Text>,   // report on this tortoise, rather than all of them
}

type Ticks = Int where it >= 0

Options is cli.Cli {
  arena as "ARENA",
  ticks as "-n --ticks N",
  seed as "--seed N",
  trace as "-t --trace FILE",
  explain as "-e --explain",
  picture as "-p --picture FILE",
  follow as "-f --follow NAME"
}

type BadOption { message: Text }

// Returns the tortoises' ids.
fn followed_ids(world: World, names: [Text]) -> List<Size> {
  for name in names {
    if not world.names.has(name) {
      fail BadOption { message: "there's no tortoise called '{name}'" }
    }
  }

  var ids = List<Size>()
  for id, name in world.names {
    if names.is_empty() or names.has(name) { ids.push(id) }
  }

  ids
}

// A file that doesn't exist yet can only be known by how its name is spelled.
fn leads_to(path: Path, file: Path) -> Bool {
  if io.exists(file) { io.is_same_file(path, file) } else { io.is_within(path, file) }
}

fn refuse_overwriting(options: Options) {
  if options.picture is some(picture) and io.is_same_file(picture.path(), options.arena.path()) {
    fail BadOption { message: "the picture would overwrite the arena file" }
  }

  trace = options.trace else return
  if io.is_same_file(trace.path(), options.arena.path()) {
    fail BadOption { message: "the trace would overwrite the arena file" }
  }

  if options.picture is some(picture) and leads_to(picture.path(), trace.path()) {
    fail BadOption { message: "the picture would overwrite the trace" }
  }
}

fn plan_for(world: World, options: Options) -> Plan {
  Plan {
    ticks: options.ticks,
    followed: followed_ids(world, options.follow),
    has_story: options.explain,
    has_stages: options.stages,
    has_picture: options.picture is not none,
  }
}

fn run(options: Options) {
  refuse_overwriting(options)
  world = World(arena_file.parse(io.read_text(options.arena.path()), options.seed))
  plan = plan_for(world, options)
  if options.picture is some(file) { saving.rehearse(file.path()) }

  var session = Session(world, plan)
  if options.trace is some(file) {
    tracer = Tracer(session.world, session.plan.followed)
    tracing.run(edit session, tracer, file.path())

    // Only now that the trace exists can the disk say whether the picture's name leads to it.
    refuse_overwriting(options)
  }

  session.finish()
  if options.picture is some(file) and session.take_picture() is some(png) {
    saving.save(file.path(), png)
  }

  print_reports(session)
}

fn print_reports(session: Session) {
  io.with_stdout(add => {
    session.tell_story(add)
    add(session.summary_text())
    add(session.stages_text())
  })

  warn_of_blocked_puts(session.world)
}

// The summary lists no changes, so without this a pupil could take a put for done.
fn warn_of_blocked_puts(world: World) {
  for change in world.changes {
    if world.has_blocked(change) { io.print_error("tortoises: {world.report(change)}") }
  }
}

fn report_error(exit_code: u8, message: Str) -> u8 {
  io.report(exit_code, "tortoises: {system.unquoted_line(message)}")
}

fn main() -> u8 {
  options = cli.read<Options>("tortoises") catch e { return cli.report(e) }
  run(options) catch failure {
    return match failure {
      Mistake(mistake) => report_error(1, "line {mistake.line}: {mistake.message}")
      BadOption(bad) => report_error(2, bad.message)
      io.Error(reason) => report_error(3, "{reason}")
      Stopped(stopped) => stopped.exit_code
    }
  }

  0
}
