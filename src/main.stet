// The command: reads an arena file, runs it, and reports what happened.
import cli
import io
import system
import ./arena_file
import ./saving { Clash, Files, Stopped }
import ./session { Plan, Session }
import ./words { Mistake }
import ./world { World }

// Runs an arena of light-seeking toy tortoises.
data Options {
  arena: cli.File,
  ticks: Ticks = 2000,  // how long to run
  seed: Int = 1,        // scatter the crowds another way
  picture: cli.File?,   // draw the tracks in this PNG file
  trace: cli.File?,     // write every tick's signals to this CSV file
  explain: Bool,        // say which links drove each turn
  stages: Bool,         // give the averages between one change and the next
  follow: List<Text>,   // report on this tortoise, rather than all of them
}

type Ticks = Int where it >= 0

Options is cli.Cli {
  arena as "ARENA",
  ticks as "-n --ticks N",
  seed as "--seed N",
  trace as "-t --trace FILE",
  explain as "-e --explain",
  picture as "-p --picture FILE",
  follow as "-f --follow NAME"
}

type BadOption { message: Text }

// Returns the tortoises' ids.
fn followed_ids(world: World, names: [Text]) -> List<Size> {
  for name in names {
    if not world.names.has(name) {
      fail BadOption { message: "there's no tortoise called '{name}'" }
    }
  }

  var ids = List<Size>()
  for id, name in world.names {
    if names.is_empty() or names.has(name) { ids.push(id) }
  }

  ids
}

fn plan_for(world: World, options: Options) -> Plan {
  Plan {
    ticks: options.ticks,
    followed: followed_ids(world, options.follow),
    has_story: options.explain,
    has_stages: options.stages,
    has_picture: options.picture is not none,
  }
}

fn files_in(options: Options) -> Files {
  Files {
    arena: options.arena.path(),
    picture: options.picture?.path(),
    trace: options.trace?.path(),
  }
}

fn run(options: Options) {
  files = files_in(options)
  var session = prepare(options, files)
  run_and_save(edit session, files)
  print_reports(session)
}

// Refuses all that can be refused before the first tick, without changing any file.
fn prepare(options: Options, files: Files) -> Session {
  files.refuse_clashes()
  world = World(arena_file.parse(io.read_text(files.arena), options.seed))
  plan = plan_for(world, options)
  if files.picture is some(path) { saving.rehearse_picture(path) }
  Session(world, plan)
}

fn run_and_save(edit session: Session, files: Files) {
  if files.trace is some(path) {
    saving.save_trace(path, edit session) catch Stopped(stop) {
      report_stopped_trace(path, stop)
      fail stop
    }

    // Only now that the trace exists can the disk say whether the picture's name leads to it.
    files.refuse_clashes()
  }

  session.finish()
  if files.picture is some(path) and session.take_picture() is some(png) {
    saving.save_picture(path, png)
  }
}

fn print_reports(session: Session) {
  io.with_stdout(add => {
    session.tell_story(add)
    add(session.summary_text())
    add(session.stages_text())
  })

  for warning in session.warnings() { io.print_error("tortoises: {warning}") }
}

// A pupil takes "it was stopped" to mean that the older trace is still there. Wording it as an
// `io.Error` quotes the name as the other messages about files do.
fn report_stopped_trace(path: Path, stop: Stopped) {
  if stop.is_file_unchanged {
    _ = report_error(stop.exit_code, "{io.error(path, :canceled)}")
  }
}

fn report_error(exit_code: u8, message: Str) -> u8 {
  io.report(exit_code, "tortoises: {system.unquoted_line(message)}")
}

pub fn main() -> u8 {
  options = cli.read<Options>("tortoises") catch e { return cli.report(e) }
  run(options) catch failure {
    return match failure {
      Mistake(mistake) => report_error(1, "line {mistake.line}: {mistake.message}")
      BadOption(bad) => report_error(2, bad.message)
      Clash(clash) => report_error(2, clash.message)
      io.Error(reason) => report_error(3, "{reason}")
      Stopped(stopped) => stopped.exit_code
    }
  }

  0
}
