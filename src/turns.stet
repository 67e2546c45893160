// Replaces a file by what's made from it, while other runs wait their turn. `io.update` alone would
// do that, but it doesn't let the work use several cores.
import io

// A turn is a lock on the file itself, which lasts until the turn is dropped or the program ends.
pub type Turn {
  pub readonly path: Path,
  pub readonly contents: List<u8>,  // as they were when the turn began
  locked: io.File,
}

pub fn wait_for(path: Path) -> Turn {
  claim if succeeds { result.path == path }

  // It creates nothing, and writes nothing.
  claim never uses files except [files.read, io.open_to_write, io.File.lock]
  claim before io.open_to_write(_, create, _) { not create }

  loop {
    file = io.open_to_write(path, create: false)  // It's never written, but a lock needs this.
    file.lock()

    // The run that had the lock has probably put another file in this one's place.
    if io.stat(path) is some(latest) and latest.is_same_file(file.stat()) {
      return Turn { path, contents: file.read_all(), locked: file }
    }
  }
}

// Ends the turn. With no `replacement`, the file is left as it is.
pub fn Turn.finish(take self, replacement: List<u8>?) {
  // Just that file is replaced, in one step.
  claim before io.update(updated, _, _, _) { updated == (old self).path }
  claim io.update.calls.size <= 1
  claim never uses files except [files.read, io.update]

  // With no change, this still syncs the file, which a run that was killed may not have done.
  io.update(@path, found => {
    // Another program needn't have waited.
    if found != @contents[..] { fail io.error(@path, :changed) }
    copy replacement else @contents
  })
}
