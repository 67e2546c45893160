// What a name in an archive means. It's a file's path below the folder that was packed, with a
// slash between its steps. An empty folder is kept as an empty file whose name ends with a slash.
import file_trees
import system { FileName }

pub fn is_folder(name: [u8]) -> Bool { name.ends_with("/") }

// Only a forged archive has contents under a folder's name, and those aren't unpacked as a folder.
pub fn is_empty_folder(name: [u8], contents: [u8]) -> Bool {
  is_folder(name) and contents.is_empty()
}

// Returns the name for the empty folder at this path.
pub fn of_folder(path: [u8]) -> List<u8> { concat([path, "/"]) }

// Returns the name without the slash that marks a folder.
pub fn path_of(name: [u8]) -> [u8] { name.strip_suffix("/") else name }

// Returns what comes before the last slash. For an empty folder's name, that's its own path.
pub fn parent_of(name: [u8]) -> [u8]? { name[..try name.find_last('/')] }

// Returns what comes after the last slash, which is nothing for an empty folder's name.
fn last_step(name: [u8]) -> [u8] { name[(name.find_last('/') else -1) + 1..] }

// How many folders two names are both in.
pub fn shared_depth(name: [u8], other: [u8]) -> Int {
  name.common_prefix(other).count(byte => byte == '/')
}

// The paths of the empty folders, and of all the folders that something is in.
pub fn folders_of(names: [[u8]]) -> Set<[u8]> {
  var folders = Set<[u8]>()
  for name in names {
    var rest = name
    while parent_of(rest) is some(parent) and not folders.has(parent) {
      folders.add(parent)
      rest = parent
    }
  }

  folders
}

// Whether its last step is like those that an interrupted save leaves, which can't be unpacked.
pub fn is_unfinished(name: [u8]) -> Bool { file_trees.is_unfinished(last_step(name)) }

fn is_plain(step: [u8]) -> Bool {
  FileName.of(step) is not none and not file_trees.is_unfinished(step)
}

// Whether these could be the names in a folder. Only a forged archive has others.
pub fn can_be_unpacked(names: [[u8]]) -> Bool {
  folders = folders_of(names)
  Set.of(names).size == names.size
    and names.all(name => not folders.has(name) and path_of(name).split('/').all(is_plain))
}

// Whether one name could be unpacked once its parent is there. This is for a caller that has the
// library make the parents, which checks their steps.
pub fn can_go_in_parent(name: [u8]) -> Bool {
  parent_of(name) != "".bytes and (is_folder(name) or is_plain(last_step(name)))
}

// These are the most that unpacking can create on Linux, as test/versions.sh shows. One name past
// them would stop the whole archive from being unpacked.
const longest_step = 255
const longest_path = 4093

pub fn fits_a_disk(name: [u8]) -> Bool {
  last_step(name).size <= longest_step and name.size <= longest_path
}
