// Saves the picture and the trace, so that a save which fails or is stopped costs no other file.
import file_changes
import io
import parallel
import sockets
import tasks
import ./page { Page }
import ./session { Session }
import ./tracing { Desk, header_pages }

// The files that a run names.
pub data Files { arena: Path, picture: Path?, trace: Path? }

pub table Clash    | message: Str {
  picture_on_arena | "the picture would overwrite the arena file"
  trace_on_arena   | "the trace would overwrite the arena file"
  picture_on_trace | "the picture would overwrite the trace"
}

pub fn Files.refuse_clashes(self) {
  if @picture is some(picture) and io.is_same_file(picture, @arena) { fail Clash.picture_on_arena }
  trace = @trace else return
  if io.is_same_file(trace, @arena) { fail Clash.trace_on_arena }
  if @picture is some(picture) and leads_to(picture, trace) { fail Clash.picture_on_trace }
}

// A file that doesn't exist yet can only be known by how its name is spelled.
fn leads_to(path: Path, file: Path) -> Bool {
  if io.exists(file) { io.is_same_file(path, file) } else { io.is_within(path, file) }
}

// What a path leads to before it's saved.
type Target =
  | file(older: io.Stat?, is_linked: Bool)  // A regular file, or a free name.
  | stream                                  // A pipe or a device.
  | folder
  | unknown(io.Error)  // It can't be looked at, and saving to it will say why.

fn target_of(path: Path) -> Target {
  older = io.stat(path) catch e { return :unknown(e) }
  if older is some(found) and found.kind is not :file {
    return if found.kind is :folder { :folder } else { :stream }
  }

  // A name that can't be looked at by itself may be a link.
  name = io.stat_no_follow(path) catch _ { return :file(older, true) }
  :file(older, name is some(found) and found.kind is not :file)
}

// A signal came during a save, and ends the program as soon as main returns. If it came late, the
// new file is in place.
pub data Stopped { exit_code: u8, is_file_unchanged: Bool }

// A save that's still running this long after a signal is killed, and leaves its unfinished file. A
// stop should take two seconds at most, so this only ends one that's stuck, as on a dead disk.
const grace_period = 5s

// Runs a save so that a signal cancels it, which removes its unfinished file.
fn stoppable(path: Path, target: Target, write: fn() fails io.Error) {
  // Nothing else has an unfinished file, and a write to a full pipe couldn't be canceled.
  :file(older, _) = target else return write()

  (_, received) = sockets.until_signal([:int, :term, :hup], grace_period, () => {
    write() catch io.Error { reason: :canceled, .. } {}
  })

  signal = received else return
  Signals.exit_with_signal(signal)
  fail Stopped { exit_code: signal.exit_code(), is_file_unchanged: io.stat(path) == older }
}

pub fn save_picture(path: Path, png: [u8]) {
  stoppable(path, target_of(path), () => io.save(path, png))
}

type Rehearsed {}

// Fails if `save_picture` couldn't begin. The program's limits don't let it look at the file's
// folder, so this begins a save and abandons it, which changes no file.
pub fn rehearse_picture(path: Path) {
  target = target_of(path)
  stoppable(path, target, () => {
    io.save_with(path, _ => fail Rehearsed {}) catch Rehearsed(_) {}
  }) catch io.Error(refusal) {
    // `io.save` can write to a device or a standard stream, but `io.save_with` calls those invalid.
    if refusal.reason is :invalid and target.is_file_or_stream() { return }

    // Unlike `io.save`'s, this failure names a link's target in place of the link.
    fail io.error(path, refusal.reason)
  }
}

// An existing file counts, since a standard stream that has been sent to one looks just like it.
fn Target.is_file_or_stream(self) -> Bool {
  match self {
    :file(older, _) => older is not none
    :stream => true
    :folder => false
    :unknown(failure) => fail failure
  }
}

// Runs the session to its end while it saves the trace.
pub fn save_trace(path: Path, edit session: Session) {
  target = target_of(path)
  var desk = Desk(session)
  stoppable(path, target, () => if target is :file(_, false) {
    write_while_running(path, edit desk, edit session)
  } else {
    write_between_ticks(path, edit desk, edit session)
  })
}

fn write_while_running(path: Path, edit desk: Desk, edit session: Session) {
  file_changes.save_by_writer(path, (edit out) => each_batch(path, (batch, edit next) => {
    (_, has_next) = parallel.both_complete(
      () => for page in batch { out.add(page.text()) },
      () => desk.fill(edit next, edit session),
    )

    has_next
  }))
}

// A stream can't be written while the world runs, and any link may lead to one.
fn write_between_ticks(path: Path, edit desk: Desk, edit session: Session) {
  io.save_or_print(path, add => each_batch(path, (batch, edit next) => {
    for page in batch { add(page.text()) }
    desk.fill(edit next, edit session)
  }))
}

// `write_and_fill` writes one batch of a trace's pages and fills the next, or returns false if
// there's no next. A signal is only noticed between its calls.
fn each_batch(path: Path, write_and_fill: fn([Page], edit [Page]) -> Bool fails io.Error) {
  var batch = header_pages(), next = copy batch
  while write_and_fill(batch, edit next) {
    if not tasks.yield_now() { fail io.error(path, :canceled) }
    swap(edit batch, edit next)
  }
}
