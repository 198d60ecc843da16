// Turns a run into the pages of its trace. One core runs the world and tapes it, while others turn
// the tapes before those into text.
import parallel
import ./page { Page }
import ./session { Session }
import ./tape { Tape }
import ./trace_file { Tracer }

// This many cores are enough to keep up with the one that saves the pages.
const typists = 2

// `taping` and `taped` have a tape for each typist.
pub type Desk { tracer: Tracer, taping: List<Tape>, taped: List<Tape> }

pub fn Desk.new(session: Session) -> Desk {
  tapes = List.filled(typists, Tape())
  Desk { tracer: Tracer(session.world, session.plan.followed), taping: tapes, taped: tapes }
}

// Returns a page for each typist, with just the header on them.
pub fn header_pages() -> List<Page> {
  var pages = List.filled(typists, Page())
  pages[0].make_room(trace_file.header.size)
  pages[0].add(trace_file.header)
  pages
}

// Runs some more ticks, and fills the pages with the rows of those before. Returns false once there
// are neither.
pub fn Desk.fill(edit self, edit pages: [Page], edit session: Session) -> Bool {
  swap(edit @taping, edit @taped)
  if session.is_over() and @taped[0].ticks.is_empty() { return false }

  (tracer, taped) = (@tracer, @taped[..])
  edit taping = @taping[..]
  _ = parallel.both_complete(
    () => for edit tape in taping { record(edit tape, tracer, edit session) },
    () => pages.parallel_each((index, edit page) => {
      page = tracer.typed(taped[index], replace(edit page, Page()))
    }),
  )

  true
}

// Running this many squads for a tick is enough work to be worth handing to another core. They
// count whether or not they're followed, since a signal is only noticed between fills.
const squad_ticks_per_tape = 48

fn record(edit tape: Tape, tracer: Tracer, edit session: Session) {
  tape.clear()
  length = squad_ticks_per_tape.ceil_div(max(session.world.squads.size, 1))
  while tape.ticks.size < length and not session.is_over() {
    session.advance()
    tape.record(session.world, tracer.squads)
  }
}
