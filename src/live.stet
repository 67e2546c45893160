// Reads a folder that's in use, where files may go at any moment.
//
// An add reads a file several times, and what it does with one name depends on the others. So if a
// file has gone, the work begins again without it.
import ./budget { Budget }
import ./folders
import ./stored_name { is_folder }

pub data Gone { name: List<u8> }

// Files that were read ahead, so that it doesn't matter if they go.
type Held = Map<List<u8>, List<u8>>

pub type View { folder: Path, pub readonly names: List<List<u8>>, held: Held = Held() }

// Returns the contents of one of the names.
pub fn View.read(self, name: [u8]) -> List<u8> {
  if @held.get(name) is some(contents) { return contents }
  folders.read_if_there(@folder, name) else fail Gone { name }
}

// Calls `work` until none of the files that it wants has gone, and returns its answer. That ends,
// since each view has fewer files than the last. Those that come meanwhile wait for the next add.
pub inline fn with_view<R: Owned, E>(
  folder: Path,
  room: Budget,
  work: fn(View) -> R fails E | Gone,
) -> R {
  var view = View { folder, names: folders.list(folder, :leave_out) }, restarts = 0
  loop {
    return work(view) catch Gone(gone) {
      files = Set.of(view.names.filter(name => name != gone.name))

      // If files keep going, the work might begin again for each of them.
      restarts += 1
      if restarts == 2 { view.held = read_ahead(view, room) }

      // Others may have gone too, and left a folder empty.
      view.names =
        folders.list(folder, :leave_out).filter(name => is_folder(name) or files.has(name))
      continue
    }
  }
}

// Returns as many of the files as fit in `room`.
fn read_ahead(view: View, room: Budget) -> Held {
  var held = Held(), left = room
  for name in view.names {
    contents = folders.read_if_there(view.folder, name) else continue
    left = left.after(1, budget.per_held_file).after(name.size + contents.size) catch _ { continue }
    held[name] = contents
  }

  held
}
