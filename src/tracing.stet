// Runs the world while its trace is written. One core runs the world and tapes it, others turn the
// tapes before those into text, and one more writes the text before that.
import file_changes
import io
import parallel
import tasks
import ./page { Page }
import ./saving { Stopped }
import ./session { Session }
import ./tape { Tape }
import ./trace_file { Tracer }

// This many cores are enough to keep up with the one that writes.
const typists = 2

// `taping` and `taped` have a tape for each typist.
type Desk { tracer: Tracer, taping: List<Tape>, taped: List<Tape> }

// Runs some more ticks, and fills the pages with the rows of those before. Returns false once there
// are neither.
fn Desk.fill(edit self, edit pages: [Page], edit session: Session) -> Bool {
  swap(edit @taping, edit @taped)
  if session.is_over() and @taped[0].ticks.is_empty() { return false }

  (tracer, taped) = (@tracer, @taped[..])
  edit taping = @taping[..]
  _ = parallel.both_complete(
    () => for edit tape in taping { record(edit tape, tracer, edit session) },
    () => pages.parallel_each((index, edit page) => {
      page = tracer.typed(taped[index], replace(edit page, Page()))
    }),
  )

  true
}

// Running this many squads for a tick is enough work to be worth handing to another core. They
// count whether or not they're followed, since a signal is only noticed between fills.
const squad_ticks_per_tape = 48

fn record(edit tape: Tape, tracer: Tracer, edit session: Session) {
  tape.clear()
  length = squad_ticks_per_tape.ceil_div(max(session.world.squads.size, 1))
  while tape.ticks.size < length and not session.is_over() {
    session.advance()
    tape.record(session.world, tracer.squads)
  }
}

fn Desk.save(edit self, path: Path, edit session: Session) {
  file_changes.save_by_writer(path, (edit out) => {
    out.add(trace_file.header)
    var typed = List.filled(typists, Page()), typing = copy typed
    loop {
      (_, has_more) = parallel.both_complete(
        () => for page in typed { out.add(page.text()) },
        () => @fill(edit typing, edit session),
      )

      if not has_more { break }
      if not tasks.yield_now() { fail io.error(path, :canceled) }
      swap(edit typed, edit typing)
    }
  })
}

// A pipe or a device can't be written while the world runs, and any link may lead to one.
fn Desk.save_in_turns(edit self, path: Path, edit session: Session) {
  io.save_or_print(path, add => {
    add(trace_file.header)
    var pages = List.filled(typists, Page())
    while @fill(edit pages, edit session) {
      for page in pages { add(page.text()) }
      if not tasks.yield_now() { fail io.error(path, :canceled) }
    }
  })
}

pub fn run(edit session: Session, take tracer: Tracer, path: Path) {
  tapes = List.filled(typists, Tape())
  var desk = Desk { tracer, taping: tapes, taped: tapes }
  saving.stoppable(path, () => if is_plain_file(path) {
    desk.save(path, edit session)
  } else {
    desk.save_in_turns(path, edit session)
  }) catch Stopped { is_file_unchanged: true, .. } {
    // A pupil takes this message to mean that the older trace is still there.
    fail io.error(path, :canceled)
  }
}

// A free name counts as one. If the path can't be looked at, saving to it will say why.
fn is_plain_file(path: Path) -> Bool {
  found = io.stat_no_follow(path) catch _ { return false }
  if found is some(stat) { stat.kind is :file } else { true }
}
