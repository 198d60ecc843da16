// Keeps a save that can't be finished from costing anything else.
import io

type Rehearsed {}

// Fails if `io.save` couldn't begin. The program's limits don't let it look at the file's folder,
// so this begins a save and abandons it, which changes no file.
pub fn rehearse(path: Path) {
  io.save_with(path, _ => fail Rehearsed {}) catch failure {
    match failure {
      Rehearsed(_) => {}
      // Unlike `io.save`'s, this failure names a link's target in place of the link.
      io.Error(refusal) => if not is_written_directly(path, refusal) {
        fail io.error(path, refusal.reason)
      }
    }
  }
}

// `io.save` can write to a device or a standard stream, but `io.save_with` calls those invalid.
fn is_written_directly(path: Path, refusal: io.Error) -> Bool {
  refusal.reason is :invalid and io.stat(path) is some(found) and found.kind is not :folder
}
