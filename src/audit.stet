// Checks that an archive has all the files of the one that it's to replace. It's given just the two
// archives, so that it can't share a mistake with the code that made one from the other.
import crc
import ./archive { Archive }
import ./damage { Damage }

pub fn keeps_files(bytes: [u8], before: Archive) -> Bool {
  {
    after = archive.open(bytes)
    (old_parts, new_parts) = (parts_of(before), parts_of(after))
    found = Set.of(files_outside(after, new_parts, Set.of(old_parts)))
    files_outside(before, old_parts, Set.of(new_parts)).all(file => found.has(file))
  } catch _ {
    false
  }
}

// A block and the names of its files. If both archives have it, it needn't be decoded.
type NamedBlock = ([u8], List<[u8]>)

fn parts_of(opened: Archive) -> List<NamedBlock> {
  opened.stored_parts().map(part => (part.block, part.members.map(index => opened.name_of(index))))
}

// Returns the name, the size and the checksum of each file that isn't in one of the `skipped`
// parts.
fn files_outside(
  opened: Archive,
  parts: [NamedBlock],
  skipped: Set<NamedBlock>,
) -> List<(List<u8>, Size, u32)> fails Damage {
  opened
    .map_parts((part, room) => {
      var files = List<(List<u8>, Size, u32)>()
      if parts.get(part) is some(stored) and skipped.has(stored) { return files }

      opened.each_file(part, room, (index, contents) => {
        name = opened.name_of(index)

        // The add asks stored_name, so a slip there can't also hide a file from this.
        is_folder = name.ends_with("/") and contents.is_empty()
        if not is_folder {
          files.push((copy name, contents.size, crc.crc32(0, contents)))
        }
      })

      files
    })
    .flatten()
}
