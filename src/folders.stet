// Reads a folder into files, and writes files out as a new folder. A file's name is its path below
// the folder. An empty folder is kept as an empty file whose name ends with a slash.
import cores
import error
import file_trees
import io
import system { FileKind }
import unix { FileInfo }
import ./archive { Archive }
import ./bulk_write

// `name` is the path below the top folder.
data Entry { name: Text, kind: FileKind, is_empty: Bool = false }

// Returns the files' names, in order. It fails rather than leave anything out.
pub fn list(folder: Path) -> List<List<u8>> {
  var names = List<List<u8>>()
  for entry in take walk(folder) {
    name = system.raw_name_bytes(entry.name)
    if file_trees.is_unfinished(name[(name.find_last('/') else -1) + 1..]) {
      fail error.other("{entry.name} is named like an unfinished save, so it couldn't be unpacked")
    }

    if entry.kind == :file {
      names.push(name)
    } else if entry.kind != :folder {
      fail error.other("{entry.name} is neither a file nor a folder")
    } else if entry.is_empty {
      names.push(name + ['/'])
    }
  }

  names
}

// Finds what `io.walk` would, in the same order. But it lists the folders of each depth on all
// cores, and asks for nothing more about an entry than its folder says.
fn walk(folder: Path) -> List<Entry> {
  top = io.Folder.open_to_read(folder)
  var entries = entries_in(top, ""), listed = 0
  while listed < entries.size {
    inner =
      List.filled_by(entries.size - listed, i => listed + i).filter(i => entries[i].kind == :folder)
    listed = entries.size
    found = cores.map(
      inner,
      index => entries_in(top.subfolder(entries[index].name), "{entries[index].name}/"),
    )
    for number, more in take found {
      entries[inner[number]].is_empty = more.is_empty()
      entries.append(more)
    }
  }

  entries.sort_by(entry => entry.name[..])
  entries
}

fn entries_in(folder: io.Folder, prefix: Str) -> List<Entry> {
  found = match FileInfo.read_folder(folder.handle) {
    :ok(all) => all
    :failed(reason) => fail folder.error("", reason)
  }

  var entries = found.map(entry => {
    name = entry.text()
    kind = if entry.kind == :unknown { folder.stat(name)?.kind else :unknown } else { entry.kind }
    Entry { name: prefix + name, kind }
  })

  entries.sort_by(entry => entry.name[..])
  entries
}

// Returns the contents of a file that `list` gave.
pub fn read(folder: Path, name: [u8]) -> List<u8> {
  if name.ends_with("/") { return [] }
  io.read(folder.inside(system.decode_file_name(name)) else panic("a listed name is inside"))
}

// The folder appears whole or not at all. A name that would lead out of it is refused.
pub fn write(folder: Path, opened: Archive) {
  claim before file_trees.save_tree_with(saved, _, _) { saved == folder }
  claim before bulk_write.try_to_fill(filled, _, _) { filled == folder }

  // Whatever could be packed has to fit.
  options = system.TreeOptions {
    max_total_bytes: Size.largest(),
    max_entries: Size.largest(),
    max_name_bytes: Size.largest(),
    max_depth: Size.largest(),
    allow_control_chars: true,
    mode: 0o666,
  }

  file_trees.save_tree_with(folder, options, (edit tree) => {
    if opened.part_count() > 1 and bulk_write.try_to_fill(folder, opened, edit tree) { return }

    for part in 0..opened.part_count() {
      opened.each_file(part, opened.room, (index, contents) => {
        name = system.decode_file_name(opened.name_of(index))
        if name.strip_suffix("/") is some(path) and contents.is_empty() {
          tree.add_folder(path)
        } else {
          tree.add_file(name, add => add(contents))
        }
      })
    }
  })
}
