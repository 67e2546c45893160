// Reads a folder into files, and writes files out as a new folder.
import cores
import error
import file_trees
import io
import system { FileKind }
import unix { FileInfo }
import ./archive { Archive }
import ./bulk_write
import ./stored_name { is_unfinished }

// `name` is the path below the top folder.
data Entry { name: Text, kind: FileKind, is_empty: Bool = false }

// Whether it's a folder that only matters for what's in it.
fn Entry.is_branch(self) -> Bool {
  @kind == :folder and not @is_empty and not is_unfinished(@name)
}

// What to do about a file or a folder that was listed, but has gone when it's wanted.
pub type IfGone = refuse | leave_out

// The last two mean that a file has taken a folder's place, or the other way around.
fn IfGone.excuses(self, failure: io.Error) -> Bool {
  self == :leave_out and failure.reason is :missing | :not_folder | :is_folder
}

// Returns the files' names, in order. It fails rather than leave out anything that's still there.
pub fn list(folder: Path, if_gone: IfGone) -> List<List<u8>> {
  var names = List<List<u8>>()
  for entry in take walk(io.Folder.open_to_read(folder), if_gone) {
    name = system.raw_name_bytes(entry.name)
    if is_unfinished(name) {
      fail error.other("{entry.name} is named like an unfinished save, so it couldn't be unpacked")
    }

    if entry.kind == :file {
      names.push(name)
    } else if entry.kind != :folder {
      fail error.other("{entry.name} is neither a file nor a folder")
    } else if entry.is_empty {
      names.push(stored_name.of_folder(name))
    }
  }

  names
}

// Finds what `io.walk` would, in the same order, apart from the branches. It lists the folders of
// each depth on all cores, and asks for nothing more about an entry than its folder says.
fn walk(top: io.Folder, if_gone: IfGone) -> List<Entry> fails io.Error {
  var entries = entries_in(top, if_gone), listed = 0
  while listed < entries.size {
    inner =
      List.filled_by(entries.size - listed, i => listed + i).filter(i => entries[i].is_branch())
    listed = entries.size
    found = cores.map(inner, index => entries_below(top, entries[index].name, if_gone))
    for number, inside in take found {
      more = inside else continue
      entries[inner[number]].is_empty = more.is_empty()
      entries.append(more)
    }
  }

  entries.retain(entry => not entry.is_branch())
  entries.sort_by(entry => entry.name[..])
  entries
}

// Opening a folder takes time in step with its path, and far more once that's too long for one
// call. So a folder whose path has more bytes than this is the top of a walk of its own.
const far_down = 2048

// Returns the entries of a folder, or of all its tree if it's far down, or none if it's left out.
fn entries_below(top: io.Folder, path: Str, if_gone: IfGone) -> List<Entry>? fails io.Error {
  {
    folder = top.subfolder(path)
    entries = if path.size > far_down { walk(folder, if_gone) } else { entries_in(folder, if_gone) }

    // A folder that's removed while it's open looks empty.
    if entries.is_empty() { _ = top.subfolder(path) }
    some(entries.map(entry => Entry { ..entry, name: "{path}/{entry.name}" }))
  } catch e {
    if if_gone.excuses(e) { none } else { fail e }
  }
}

fn entries_in(folder: io.Folder, if_gone: IfGone) -> List<Entry> {
  found = match FileInfo.read_folder(folder.handle) {
    :ok(all) => all
    :failed(reason) => fail folder.error("", reason)
  }

  var entries = List<Entry>()
  for entry in found {
    name = entry.text()
    seen = if entry.kind == :unknown { folder.stat(name)?.kind } else { some(entry.kind) }
    if seen is some(kind) {
      entries.push(Entry { name, kind })
    } else if if_gone == :refuse {
      fail folder.error(name, :missing)
    }
  }

  // Some disks list a name twice if its file is replaced meanwhile.
  entries.sort_by(entry => entry.name[..])
  entries.dedup_by(entry => entry.name[..])
  entries
}

// Returns the contents of a file that `list` gave.
pub fn read(folder: Path, name: [u8]) -> List<u8> {
  if stored_name.is_folder(name) { return [] }
  io.read(folder.inside(system.decode_file_name(name)) else panic("a listed name is inside"))
}

// The same, but returns none if the file has gone. It still fails if the whole folder has.
pub fn read_if_there(folder: Path, name: [u8]) -> List<u8>? {
  some(read(folder, name)) catch e {
    if not IfGone.leave_out.excuses(e) { fail e }
    _ = io.Folder.open_to_read(folder)
    none
  }
}

// The folder appears whole or not at all. A name that would lead out of it is refused.
pub fn write(folder: Path, opened: Archive) {
  claim before file_trees.save_tree_with(saved, _, _) { saved == folder }
  claim before bulk_write.try_to_fill(filled, _, _) { filled == folder }

  // Whatever could be packed has to fit.
  options = system.TreeOptions {
    max_total_bytes: Size.largest(),
    max_entries: Size.largest(),
    max_name_bytes: Size.largest(),
    max_depth: Size.largest(),
    allow_control_chars: true,
    mode: 0o666,
  }

  file_trees.save_tree_with(folder, options, (edit tree) => {
    if opened.part_count() > 1 and bulk_write.try_to_fill(folder, opened, edit tree) { return }

    for part in 0..opened.part_count() {
      opened.each_file(part, opened.room, (index, contents) => {
        name = opened.name_of(index)
        if stored_name.is_empty_folder(name, contents) {
          tree.add_folder(system.decode_file_name(stored_name.path_of(name)))
        } else {
          tree.add_file(system.decode_file_name(name), add => add(contents))
        }
      })
    }
  })
}
