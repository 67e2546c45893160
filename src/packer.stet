// Packs files on all cores, with only a few blocks' worth of them in memory at a time.
//
// The files are read in batches, in order. A batch that's a set of answers to the same exercises is
// packed on the spot. The others are only sketched, and are read again once the sketches have shown
// which files belong together. So is a batch that turns out to have a twin in another.
import cores
import ./archive { Part }
import ./block
import ./kinship { Group, Sketch }
import ./phrases { Effort }

pub data Sizes {
  fewest_files: Size = 256,  // in a batch, unless it's the last
  most_files: Size = 2048,
  batch_bytes: Size = 8 << 20,  // the most that's packed on the spot
  block_bytes: Size = 3 << 20,  // for the files that are read again
}

// Twins this small aren't worth bringing together, as naming a copy's source would save nothing.
const smallest_twin = 128

pub data Packed { bytes: List<u8>, source_size: Int }

// `read` returns the contents of the file at a position in `names`.
pub inline fn pack<E: Copy>(
  names: [List<u8>],
  sizes: Sizes = Sizes {},
  read: concurrent fn(Size) -> List<u8> fails E,
) -> Packed {
  var surveys = cores.map(batches_of(names, sizes), batch => survey(batch, sizes, read))
  groups = regroup(edit surveys, sizes)
  is_large = surveys.any(survey => survey.packed is not none) or groups.any(group => group.is_alike)

  var packed = List<PackedPart>()
  for survey in take surveys {
    if take survey.packed is some(part) { packed.push(part) }
  }

  packed.append(cores.map(groups, group => pack_group(group, group.members.map(read))))
  source_size = packed.sum(part => part.source_size)
  var parts = List<Part>()
  for one in take packed { parts.push(take one.part) }
  Packed { bytes: archive.assemble(names, parts, effort_for(is_large)), source_size }
}

// Nearly all of a set of answers is copies. Anything else gains from a harder search, and its size
// depends much more on its lists of words.
fn effort_for(is_alike: Bool) -> Effort {
  if is_alike { :quick } else { :thorough }
}

// A batch is `is_whole` if both its ends are where one folder gives way to another.
data Batch { start: Size, end: Size, is_whole: Bool }

// A batch ends where its next name shares fewer folders with the last than the names in it do.
fn batches_of(names: [List<u8>], sizes: Sizes) -> List<Batch> {
  var batches = List<Batch>(), start: Size = 0, deepest = 0, has_whole_start = true
  for end in 1..=names.size {
    depth = if end < names.size { shared_depth(names[end - 1], names[end]) } else { -1 }
    is_whole = depth < 0 or (depth < deepest and end - start >= sizes.fewest_files)
    deepest = max(deepest, depth)
    if is_whole or end - start >= sizes.most_files {
      batches.push(Batch { start, end, is_whole: is_whole and has_whole_start })
      (start, deepest, has_whole_start) = (end, 0, is_whole)
    }
  }

  batches
}

fn shared_depth(name: [u8], next: [u8]) -> Int { name.common_prefix(next).count(c => c == '/') }

data PackedPart { part: Part, source_size: Int }

// `sources` has the contents of the group's members, in order.
fn pack_group(group: Group, sources: [List<u8>]) -> PackedPart {
  PackedPart {
    part: Part { members: group.members, block: block.pack(sources, effort_for(group.is_alike)) },
    source_size: sources.sum(source => source.size),
  }
}

data Survey { start: Size, sketches: List<Sketch>, packed: PackedPart? = none }

inline fn survey<E>(batch: Batch, sizes: Sizes, read: fn(Size) -> List<u8> fails E) -> Survey {
  var sketches = List<Sketch>(), sources = List<List<u8>>(), size = 0
  sketches.reserve_exact(batch.end - batch.start)
  for index in batch.start..batch.end {
    source = read(index)
    sketches.push(Sketch.of(source))
    size += source.size
    if batch.is_whole and size <= sizes.batch_bytes { sources.push(source) }
  }

  packed = if sources.size == sketches.size {
    pack_if_alike(batch.start, sketches, sources)
  } else {
    none
  }

  Survey { start: batch.start, sketches, packed }
}

fn pack_if_alike(start: Size, sketches: [Sketch], take sources: List<List<u8>>) -> PackedPart? {
  [group] = kinship.groups_of(sketches, Size.largest()) else panic("they all fit in one")
  if not group.is_alike { return none }

  ordered = group.members.map(member => sources[member].take())
  pack_group(Group { ..group, members: group.members.map(member => start + member) }, ordered)
}

// Drops the block of each batch that has a twin in another, and groups the files that have none.
fn regroup(edit surveys: [Survey], sizes: Sizes) -> List<Group> {
  var homes = Map<u64, Size>(), has_twin_elsewhere = List.filled(surveys.size, false)
  for number, survey in surveys {
    for sketch in survey.sketches {
      if sketch.size < smallest_twin { continue }
      home = homes.get_or_insert(sketch.print, number)
      if home != number {
        (has_twin_elsewhere[home], has_twin_elsewhere[number]) = (true, true)
      }
    }
  }

  var indexes = List<Size>(), sketches = List<Sketch>()
  for number, edit survey in surveys {
    if has_twin_elsewhere[number] { survey.packed = none }
    if survey.packed is not none { continue }
    indexes.append(List.filled_by(survey.sketches.size, offset => survey.start + offset))
    sketches.append(survey.sketches.take())
  }

  kinship.groups_of(sketches, sizes.block_bytes).map(group => {
    Group { ..group, members: group.members.map(member => indexes[member]) }
  })
}
