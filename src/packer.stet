// Packs files on all cores, with only a few blocks' worth of them in memory at a time.
//
// The files are read in batches, in order. A batch that's a set of answers to the same exercises is
// packed on the spot. The others are only sketched, and are read again once the sketches have shown
// which files belong together. So is a batch that turns out to have a twin in another.
//
// A block's quick coding relies on its files being alike, so any others get the first format's.
import cores
import ./archive { Part }
import ./block
import ./kinship { Group, Sketch }
import ./unpacked { File }
import ./v1/archive as v1

pub data Sizes {
  fewest_files: Size = 256,  // in a batch, unless it's the last
  most_files: Size = 2048,
  batch_bytes: Size = 8 << 20,  // the most that's packed on the spot

  // These are for the files that are read again.
  block_bytes: Size = 3 << 20,
  unlike_bytes: Size = 16 << 20,

  // Files count as alike if there are enough to judge by, and no more than this share is novel.
  fewest_alike: Size = 64,
  novel_eighths: Size = 2,
}

fn Sizes.is_alike(self, group: Group) -> Bool {
  group.members.size >= @fewest_alike and 8 * group.novel <= @novel_eighths * group.size
}

// Twins this small aren't worth bringing together, as naming a copy's source would save nothing.
const smallest_twin = 128

pub data Packed { bytes: List<u8>, source_size: Int }

// `read` returns the contents of the file at a position in `names`.
pub inline fn pack<E: Copy>(
  names: [List<u8>],
  sizes: Sizes = Sizes {},
  read: concurrent fn(Size) -> List<u8> fails E,
) -> Packed {
  var surveys = cores.map(batches_of(names, sizes), batch => survey(batch, sizes, read))
  groups = regroup(edit surveys, sizes)

  var packed = List<PackedPart>()
  for survey in take surveys {
    if take survey.packed is some(part) { packed.push(part) }
  }

  if packed.is_empty() and groups.size <= 1 and not groups.any(group => sizes.is_alike(group)) {
    files = List.filled_by(names.size, index => File { name: names[index], contents: read(index) })
    return Packed { bytes: v1.pack(files), source_size: files.sum(file => file.contents.size) }
  }

  packed.append(cores.map(groups, group => pack_group(group, group.members.map(read), sizes)))
  source_size = packed.sum(part => part.source_size)
  var parts = List<Part>()
  for one in take packed { parts.push(take one.part) }
  Packed { bytes: archive.assemble(names, parts), source_size }
}

// A batch is `is_whole` if both its ends are where one folder gives way to another.
data Batch { start: Size, end: Size, is_whole: Bool }

// A batch ends where its next name shares fewer folders with the last than the names in it do.
fn batches_of(names: [List<u8>], sizes: Sizes) -> List<Batch> {
  var batches = List<Batch>(), start: Size = 0, deepest = 0, has_whole_start = true
  for end in 1..=names.size {
    depth = if end < names.size { shared_depth(names[end - 1], names[end]) } else { -1 }
    is_whole = depth < 0 or (depth < deepest and end - start >= sizes.fewest_files)
    deepest = max(deepest, depth)
    if is_whole or end - start >= sizes.most_files {
      batches.push(Batch { start, end, is_whole: is_whole and has_whole_start })
      (start, deepest, has_whole_start) = (end, 0, is_whole)
    }
  }

  batches
}

fn shared_depth(name: [u8], next: [u8]) -> Int { name.common_prefix(next).count(c => c == '/') }

data PackedPart { part: Part, source_size: Int }

// `sources` has the contents of the group's members, in order.
fn pack_group(group: Group, take sources: List<List<u8>>, sizes: Sizes) -> PackedPart {
  source_size = sources.sum(source => source.size)
  bytes = if sizes.is_alike(group) {
    block.pack(sources, group.is_twin)
  } else {
    v1.pack(List.filled_by(sources.size, i => File { name: [], contents: sources[i].take() }))
  }

  PackedPart { part: Part { members: group.members, block: bytes }, source_size }
}

data Survey { start: Size, sketches: List<Sketch>, packed: PackedPart? = none }

inline fn survey<E>(batch: Batch, sizes: Sizes, read: fn(Size) -> List<u8> fails E) -> Survey {
  var sketches = List<Sketch>(), sources = List<List<u8>>(), size = 0
  sketches.reserve_exact(batch.end - batch.start)
  for index in batch.start..batch.end {
    // The system's calls slow down whatever runs between them, so files are sketched in bulk.
    if size > sizes.batch_bytes {
      for source in sources.take() { sketches.push(Sketch.of(source)) }
      size = 0
    }

    source = read(index)
    size += source.size
    sources.push(source)
  }

  is_held = sketches.is_empty() and size <= sizes.batch_bytes
  for source in sources { sketches.push(Sketch.of(source)) }
  packed = if batch.is_whole and is_held {
    pack_if_alike(batch.start, sketches, sources, sizes)
  } else {
    none
  }

  Survey { start: batch.start, sketches, packed }
}

fn pack_if_alike(
  start: Size,
  sketches: [Sketch],
  take sources: List<List<u8>>,
  sizes: Sizes,
) -> PackedPart? {
  [group] = kinship.groups_of(sketches, Size.largest()) else panic("they all fit in one")

  // What's novel here may have relatives in other batches, so there mustn't be much of it.
  if not sizes.is_alike(group) or 8 * group.novel > group.size { return none }

  ordered = group.members.map(member => sources[member].take())
  pack_group(
    Group { ..group, members: group.members.map(member => start + member) },
    ordered,
    sizes,
  )
}

// Drops the block of each batch that has a twin in another, and groups the files that have none.
fn regroup(edit surveys: [Survey], sizes: Sizes) -> List<Group> {
  var homes = Map<u64, Size>(), has_twin_elsewhere = List.filled(surveys.size, false)
  for number, survey in surveys {
    for sketch in survey.sketches {
      if sketch.size < smallest_twin { continue }
      home = homes.get_or_insert(sketch.print, number)
      if home != number {
        (has_twin_elsewhere[home], has_twin_elsewhere[number]) = (true, true)
      }
    }
  }

  var indexes = List<Size>(), sketches = List<Sketch>()
  for number, edit survey in surveys {
    if has_twin_elsewhere[number] { survey.packed = none }
    if survey.packed is not none { continue }
    indexes.append(List.filled_by(survey.sketches.size, offset => survey.start + offset))
    sketches.append(survey.sketches.take())
  }

  var groups = List<Group>(), unlike = Group {}
  for group in kinship.groups_of(sketches, sizes.block_bytes) {
    members = group.members.map(member => indexes[member])
    if sizes.is_alike(group) {
      groups.push(Group { ..group, members })
      continue
    }

    // The first format finds short matches too, which are all the more for a larger part.
    unlike.members.extend(members)
    unlike.size += group.size
    if unlike.size >= sizes.unlike_bytes { groups.push(take_all(edit unlike)) }
  }

  if not unlike.members.is_empty() { groups.push(take_all(edit unlike)) }
  groups
}

fn take_all(edit unlike: Group) -> Group {
  size = replace(edit unlike.size, 0)
  Group { members: unlike.members.take().sorted(), size, novel: size }
}
