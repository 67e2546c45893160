// Packs files on all cores, with only a few blocks' worth of them in memory at a time.
//
// The files are read in batches, in order (batches). A batch that's a set of answers to the same
// exercises is packed on the spot. The others are only sketched, and are read again once the
// sketches have shown which files belong together (grouping). So is a batch that turns out to have
// a twin or an attempt in another.
//
// A block's quick coding relies on its files being alike, so any others get the first format's.
import cores
import ./archive { Part }
import ./batches { Batch, batches_of }
import ./block
import ./grouping { Pending, regroup }
import ./kinship { Group, Sketch }
import ./sizing { Sizes }
import ./source { Source, contents_of }
import ./unpacked { File }
import ./v1/archive as v1

// `origin` is what the archive was made from.
pub data Packed { bytes: List<u8>, source_size: Int, origin: ProofOnly<Origin> }

type Origin = whole(List<Source>, List<File>) | parts(List<PackedPart>, List<Part>)

// Whether the archive has each name, with the contents that were fetched for that name's position.
spec fn Packed.has_its_files(self, names: [List<u8>]) -> Bool {
  match @origin {
    :whole(sources, files) => v1.gives_back(@bytes, files)
      and files.size == names.size
      and sources.size == names.size
      and every index, file in files {
        sources[index].index == index
          and file.name == names[index]
          and file.contents == sources[index].contents
      }
    :parts(packed, parts) => archive.holds(@bytes, names, parts)
      and parts == packed.map(one => one.part)
      and (every one in packed { one.has_its_files() })
      and every index in 0..names.size {
        any part in parts { part.members.has(index) }
      }
  }
}

// `read` returns the contents of the file at a position in `names`.
pub inline fn pack<E: Copy>(
  names: [List<u8>],
  sizes: Sizes = Sizes {},
  read: concurrent fn(Size) -> List<u8> fails E,
) -> Packed {
  // Every file comes back exactly, under its own name.
  claim if succeeds { result.has_its_files(names) }

  var surveys = cores.map(batches_of(names, sizes), batch => survey(batch, sizes, read))
  drop_blocks_with_kin(edit surveys)
  groups = regroup(take_pending(edit surveys), sizes.capacity(), sizes, read)

  var packed = List<PackedPart>()
  for survey in take surveys {
    if take survey.packed is some(part) { packed.push(part) }
  }

  if packed.is_empty() and groups.size <= 1 and not groups.any(group => group.is_alike(sizes)) {
    return pack_whole(names, List.filled_by(names.size, index => Source.fetch(index, read)))
  }

  packed.append(pack_groups(groups, sizes, read))
  pack_parts(names, packed)
}

// Packs just the files at these positions, for a part that's being added to.
pub inline fn pack_some<E: Copy>(
  indexes: [Size],
  sizes: Sizes,
  read: concurrent fn(Size) -> List<u8> fails E,
) -> List<PackedPart> {
  sketches = cores.map(indexes, index => Sketch.of(read(index)))
  (size, weight) = (sketches.sum(sketch => sketch.size), sketches.sum(sketch => sketch.weight()))
  capacity = sizes.capacity_after_add(size, weight)
  pack_groups(regroup(Pending { indexes, sketches }, capacity, sizes, read), sizes, read)
}

inline fn pack_groups<E: Copy>(
  groups: [Group],
  sizes: Sizes,
  read: concurrent fn(Size) -> List<u8> fails E,
) -> List<PackedPart> {
  cores.map(groups, group => {
    pack_group(group, group.members.map(index => Source.fetch(index, read)), sizes)
  })
}

// Makes an archive that's all in the first format.
fn pack_whole(names: [List<u8>], take sources: List<Source>) -> Packed {
  proved require sources.size == names.size and every index, one in sources { one.index == index }
  claim result.has_its_files(names)

  spec fetched = sources
  files = with_names(contents_of(sources), index => copy names[index])
  Packed {
    bytes: v1.pack(files),
    source_size: files.sum(file => file.contents.size),
    origin: proof_only(:whole(fetched, files)),
  }
}

inline fn with_names(take contents: List<List<u8>>, name_of: fn(Size) -> List<u8>) -> List<File> {
  var files = List<File>()
  for index, bytes in take contents { files.push(File { name: name_of(index), contents: bytes }) }
  files
}

// Makes an archive of these parts.
fn pack_parts(names: [List<u8>], take packed: List<PackedPart>) -> Packed {
  claim result.has_its_files(names)

  spec made = packed
  source_size = packed.sum(part => part.source_size)
  var parts = List<Part>()
  for one in take packed { parts.push(take one.part) }
  Packed {
    bytes: archive.assemble(names, parts),
    source_size,
    origin: proof_only(:parts(made, parts)),
  }
}

pub type PackedPart { pub readonly part: Part, source_size: Int, sources: ProofOnly<List<Source>> }
  claim @has_its_files()

// Whether the part's members are the positions of its sources, and it gives back their contents.
spec fn PackedPart.has_its_files(self) -> Bool {
  @part.members == @sources.map(one => one.index)
    and gives_back(@part.block, @sources.map(one => one.contents))
}

spec fn gives_back(bytes: [u8], contents: [[u8]]) -> Bool {
  (any given: List<List<u8>> { given == contents and block.gives_back(bytes, given) })
    or any files: List<File> {
      files.map(file => file.contents) == contents and v1.gives_back(bytes, files)
    }
}

// `sources` are the group's members, in order.
fn pack_group(group: Group, take sources: List<Source>, sizes: Sizes) -> PackedPart {
  spec fetched = sources
  members = sources.map(one => one.index)
  contents = contents_of(sources)
  source_size = contents.sum(one => one.size)
  bytes = if group.is_alike(sizes) {
    block.pack(contents, group.kin)
  } else {
    v1.pack(with_names(contents, _ => []))
  }

  PackedPart { part: Part { members, block: bytes }, source_size, sources: proof_only(fetched) }
}

// What reading a batch has given: its files' sketches, and its block if it was packed on the spot.
data Survey { start: Size, sketches: List<Sketch>, packed: PackedPart? = none }

inline fn survey<E>(batch: Batch, sizes: Sizes, read: fn(Size) -> List<u8> fails E) -> Survey {
  var sketches = List<Sketch>(), sources = List<Source>(), size = 0
  sketches.reserve_exact(batch.end - batch.start)
  for index in batch.start..batch.end {
    // The system's calls slow down whatever runs between them, so files are sketched in bulk.
    if size > sizes.batch_bytes {
      for one in sources.take() { sketches.push(Sketch.of(one.contents)) }
      size = 0
    }

    fetched = Source.fetch(index, read)
    size += fetched.contents.size
    sources.push(fetched)
  }

  is_held = sketches.is_empty() and size <= sizes.batch_bytes
  for one in sources { sketches.push(Sketch.of(one.contents)) }
  packed = if batch.is_whole and is_held { pack_if_alike(sketches, sources, sizes) } else { none }

  Survey { start: batch.start, sketches, packed }
}

fn pack_if_alike(sketches: [Sketch], take sources: List<Source>, sizes: Sizes) -> PackedPart? {
  [group] = kinship.groups_of(sketches, sizing.unlimited) else panic("they all fit in one")

  // What's novel here may have relatives in other batches, so there mustn't be much of it.
  if not group.is_alike(sizes) or 8 * group.novel > group.size { return none }
  if sizes.is_too_heavy(group.weight) { return none }

  var left = List<Source?>()
  for one in take sources { left.push(one) }
  ordered = group.members.map(member => left[member].take() else panic("each is in the group once"))
  pack_group(group, ordered, sizes)
}

// Drops the block of each batch that has a twin or an attempt in another, so that they can meet.
fn drop_blocks_with_kin(edit surveys: [Survey]) {
  for number, has_kin in batches.kin_elsewhere(surveys.map(survey => survey.sketches[..])) {
    if has_kin { surveys[number].packed = none }
  }
}

// Returns the files of the batches that have no block, and takes their sketches.
fn take_pending(edit surveys: [Survey]) -> Pending {
  var pending = Pending {}
  for edit survey in surveys {
    if survey.packed is not none { continue }
    pending.indexes.append(List.filled_by(survey.sketches.size, offset => survey.start + offset))
    pending.sketches.append(survey.sketches.take())
  }

  pending
}
