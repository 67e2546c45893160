// Works out the names that an archive has once a folder's are added to it.
import system
import ./stored_name { folders_of, is_folder, path_of }

pub data Merged {
  names: List<List<u8>>,  // in the order that packing them all at once would give
  // Where each of the archive's names is among those. It's none for a folder that's no longer
  // empty.
  places: List<Size?>,
  fresh: List<Size>,        // where the new names are
  is_repeated: List<Bool>,  // whether each of the archive's names is a file's on both sides
  clashes: List<List<u8>>,  // the names that are a file's on one side and a folder's on the other
}

// The archive `had` some names, and the folder has the `given` ones. With those of new versions
// among them, they may clash with each other too.
pub fn merge(had: [[u8]], given: [[u8]]) -> Merged {
  (had_names, had_folders) = (Set.of(had), folders_of(had))
  added = given.filter(name => {
    if is_folder(name) { not had_folders.has(path_of(name)) } else { not had_names.has(name) }
  })

  added_folders = folders_of(added)
  clashes = added.filter(name => had_folders.has(name) or added_folders.has(name))
    + added_folders.keys().filter(path => had_names.has(path))

  // Each entry is a name, and its position in the archive if it has one.
  var entries = added.map(name => (name, Size.of(-1)))
  for index, name in had {
    if not (is_folder(name) and added_folders.has(path_of(name))) { entries.push((name, index)) }
  }

  var names = List<List<u8>>(), places = List<Size?>.filled(had.size, none), fresh = List<Size>()
  for next in listing_order(entries.map(((name, _)) => name)) {
    (name, position) = entries[next]
    if position is some(index) { places[index] = names.size } else { fresh.push(names.size) }
    names.push(copy name)
  }

  given_files = Set.of(given.filter(name => not is_folder(name)))
  is_repeated = had.map(name => given_files.has(name))
  Merged { names, places, fresh, is_repeated, clashes: clashes.map(name => copy name) }
}

// A folder is listed in order of its paths as text. That isn't the order of the names' bytes, where
// there's an empty folder or a name that isn't UTF-8.
fn listing_order(names: [[u8]]) -> List<Size> {
  paths = names.map(name => system.decode_file_name(path_of(name)))
  List.filled_by(names.size, index => Size(index)).sorted_by(index => paths[index][..])
}
