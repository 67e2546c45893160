// Replaces a file by what's made from it, while other runs wait their turn. `io.update` alone would
// do that, but it doesn't let the work use several cores.
import io

// `change` returns none to leave the file as it is.
pub fn update<E>(path: Path, change: fn([u8]) -> List<u8>? fails E) {
  // Just that file is replaced, in one step.
  claim before io.update(updated, _, _, _) { updated == path }
  claim io.update.calls.size <= 1
  claim never uses files except [files.read, io.open_to_write, io.File.lock, io.update, change]
  claim before io.open_to_write(_, create, _) { not create }

  file = wait_for_turn(path)
  before = file.read_all()
  after = change(before)

  // With no change, this still syncs the file, which a run that was killed may not have done.
  io.update(path, found => {
    // Another program needn't have waited.
    if found != before[..] { fail io.error(path, :changed) }
    copy after else before
  })
}

// The turn is a lock on the file itself, which lasts until that's dropped or the program ends.
fn wait_for_turn(path: Path) -> io.File {
  loop {
    file = io.open_to_write(path, create: false)  // It's never written, but a lock needs this.
    file.lock()

    // The run that had the lock has probably put another file in this one's place.
    if io.stat(path) is some(latest) and latest.is_same_file(file.stat()) { return file }
  }
}
