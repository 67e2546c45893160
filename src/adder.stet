// Adds a folder's files to an archive, and gives the bytes of the new one.
import cores
import ./archive { Archive }
import ./budget { Budget }
import ./damage { Damage }
import ./merger { Merged, is_folder }
import ./packer { Sizes }

// The archive has this name with other bytes, or as a folder's where the new one is a file's, or
// the other way around.
pub data Clash { name: List<u8> }

// There are no `bytes` if nothing is new. Folders aren't counted.
pub data Added { bytes: List<u8>? = none, file_count: Size = 0, repeated_count: Size = 0 }

// `read` returns the contents of one of the `given` names.
pub inline fn add<E: Copy>(
  opened: Archive,
  given: [List<u8>],
  sizes: Sizes = Sizes {},
  read: concurrent fn([u8]) -> List<u8> fails E,
) -> Added {
  had = opened.names()
  if not merger.can_be_unpacked(had) { fail Damage.bad_name }

  merged = merger.merge(had, given.map(name => name[..]))
  surveys = map_within(opened, opened.part_count(), (part, room) => {
    survey(opened, part, room, merged, read)
  })

  clashes = merged.clashes + surveys.flat_map(one => copy one.clashes)
  if clashes.min() is some(name) { fail Clash { name } }

  Added {
    bytes: if merged.fresh.is_empty() { none } else { repack(opened, merged, sizes, read) },
    file_count: merged.fresh.count(place => not is_folder(merged.names[place])),
    repeated_count: merged.is_repeated.count(is_repeated => is_repeated),
  }
}

// Calls `work` with each number and its room, on all cores. As in `Archive.map_parts`, what outgrows
// its share is done again alone. But this work may read files.
inline fn map_within<R: Copy + Owned, E: Copy>(
  opened: Archive,
  count: Size,
  work: concurrent fn(Size, Budget) -> R fails E | Damage,
) -> List<R> {
  found = cores.map(List.filled_by(count, number => Size(number)), number => {
    some(work(number, opened.share)) catch Damage(:too_large) { none }
  })

  var all = List<R>()
  for number, one in take found { all.push(one else work(number, opened.room)) }
  all
}

// What reading a part has shown.
data Survey { clashes: List<List<u8>> = [] }

// Every part is read to its end, so no damage goes unnoticed.
inline fn survey<E>(
  opened: Archive,
  part: Size,
  room: Budget,
  merged: Merged,
  read: fn([u8]) -> List<u8> fails E,
) -> Survey {
  var found = Survey {}
  opened.each_file(part, room, (index, contents) => {
    name = opened.name_of(index)
    if is_folder(name) and not contents.is_empty() { fail Damage.bad_name }
    if merged.is_repeated[index] and read(name) != contents { found.clashes.push(copy name) }
  })

  found
}

inline fn repack<E: Copy>(
  opened: Archive,
  merged: Merged,
  sizes: Sizes,
  read: concurrent fn([u8]) -> List<u8> fails E,
) -> List<u8> {
  var held = Map<Size, List<u8>>()
  for part in 0..opened.part_count() {
    opened.each_file(part, opened.room, (index, contents) => {
      if merged.places[index] is some(place) { held[place] = copy contents }
    })
  }

  packer.pack(merged.names, sizes, place => copy held.get(place) else read(merged.names[place])).bytes
}
