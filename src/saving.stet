// Keeps a save that can't be finished from costing anything else.
import io
import sockets

// A signal came during a save. It ends the program as soon as main returns.
pub data Stopped { exit_code: u8, is_file_unchanged: Bool }

// Runs a save so that a signal cancels it, which removes its unfinished file. If the signal comes
// late, the new file is in place, and this still fails with `Stopped`.
pub fn stoppable(path: Path, write: fn() fails io.Error) {
  // If the path can't be looked at, saving to it will say why.
  older = io.stat(path) catch _ { return write() }

  // A pipe or a device has no unfinished file, and a write that's blocked couldn't be canceled.
  if older is some(found) and found.kind is not :file { return write() }

  (_, received) = sockets.until_signal([:int, :term, :hup], 5s, () => {
    write() catch io.Error { reason: :canceled, .. } {}
  })

  signal = received else return
  Signals.exit_with_signal(signal)
  fail Stopped { exit_code: signal.exit_code(), is_file_unchanged: io.stat(path) == older }
}

pub fn save(path: Path, data: [u8]) { stoppable(path, () => io.save(path, data)) }

type Rehearsed {}

// Fails if `save` couldn't begin. The program's limits don't let it look at the file's folder, so
// this begins a save and abandons it, which changes no file.
pub fn rehearse(path: Path) {
  stoppable(
    path,
    () => io.save_with(path, _ => fail Rehearsed {}) catch Rehearsed(_) {},
  ) catch io.Error(refusal) {
    // Unlike `io.save`'s, this failure names a link's target in place of the link.
    if not is_written_directly(path, refusal) { fail io.error(path, refusal.reason) }
  }
}

// `io.save` can write to a device or a standard stream, but `io.save_with` calls those invalid.
fn is_written_directly(path: Path, refusal: io.Error) -> Bool {
  refusal.reason is :invalid and io.stat(path) is some(found) and found.kind is not :folder
}
