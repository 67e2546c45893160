// Reads a folder into files, and writes files out as a new folder. A file's name is its path below
// the folder. An empty folder is kept as an empty file whose name ends with a slash.
import error
import file_trees
import io
import system
import ./archive { Archive }
import ./bulk_write

// Returns the files' names, in order. It fails rather than leave anything out.
pub fn list(folder: Path) -> List<List<u8>> {
  entries = io.walk(folder, enter: _ => true)
  parents = Set.of(entries
    .map(entry => entry.name.cut_last('/'))
    .filter_map(((parent, rest)) => { rest.map(_ => parent) }))

  var names = List<List<u8>>()
  for entry in entries {
    name = system.raw_name_bytes(entry.name)
    if name.split('/').any(part => file_trees.is_unfinished(part)) {
      fail error.other("{entry.name} is named like an unfinished save, so it couldn't be unpacked")
    }

    if entry.stat.kind == :file {
      names.push(name)
    } else if entry.stat.kind != :folder {
      fail error.other("{entry.name} is neither a file nor a folder")
    } else if not parents.has(entry.name) {
      names.push(name + ['/'])
    }
  }

  names
}

// Returns the contents of a file that `list` gave.
pub fn read(folder: Path, name: [u8]) -> List<u8> {
  if name.ends_with("/") { return [] }
  io.read(folder.inside(system.decode_file_name(name)) else panic("a listed name is inside"))
}

// The folder appears whole or not at all. A name that would lead out of it is refused.
pub fn write(folder: Path, opened: Archive) {
  // Whatever could be packed has to fit.
  options = system.TreeOptions {
    max_total_bytes: Size.largest(),
    max_entries: Size.largest(),
    max_name_bytes: Size.largest(),
    max_depth: Size.largest(),
    allow_control_chars: true,
    mode: 0o666,
  }

  file_trees.save_tree_with(folder, options, (edit tree) => {
    if opened.part_count() > 1 and bulk_write.try_to_fill(folder, opened, edit tree) { return }

    for part in 0..opened.part_count() {
      opened.each_file(part, (index, contents) => {
        name = system.decode_file_name(opened.name_of(index))
        if name.strip_suffix("/") is some(path) and contents.is_empty() {
          tree.add_folder(path)
        } else {
          tree.add_file(name, add => add(contents))
        }
      })
    }
  })
}
