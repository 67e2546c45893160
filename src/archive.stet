// Lays out an archive, and opens one of either format. An archive is:
//
//   4 bytes    "NSK" and the format's version, 2
//   a list     the files' names, in order (name_list)
//   parts      each is the files that it has (see `put_members`), and then their block
//   4 bytes    the CRC-32 of all the archive's bytes before these, lowest byte first
//
// The list and each block have their length before them, as a varint. Files that aren't much alike
// pack better in the first format, so in place of a block a part may have an archive in that, whose
// files have empty names. If they're all in one such part, the whole archive is in the first
// format.
import cores
import crc
import cursor { Cursor }
import leb128
import parallel
import ./block { BlockReader }
import ./budget { Budget }
import ./counter
import ./damage { Damage }
import ./dictionary { Words }
import ./grammar { nearness, offset_of }
import ./name_list
import ./prefix_code
import ./unpacked { File, Unpacked, is_sealed }
import ./v1/archive as v1

const magic = "NSK\u{2}"

// A block, and the position among the names of each of its files.
pub data Part { members: List<Size>, block: List<u8> }

pub fn assemble(names: [List<u8>], parts: [Part]) -> List<u8> {
  // As with each block, nothing is returned until it has been read back.
  claim holds(result, names, parts)

  // No file is left out.
  claim every index in 0..names.size {
    any part in parts { part.members.has(index) }
  }

  bytes = laid_out(names, parts)
  if not holds(bytes, names, parts) { panic("the archive doesn't give back its parts") }
  bytes
}

fn laid_out(names: [List<u8>], parts: [Part]) -> List<u8> {
  var output = copy magic.bytes
  cursor.put_length_prefixed(edit output, name_list.encode(names.map(name => name[..])))
  output.reserve_exact(4 + parts.sum(part => 20 + part.block.size + 6 * part.members.size))
  for part in parts {
    put_members(edit output, part.members)
    cursor.put_length_prefixed(edit output, part.block)
  }

  output.put_le32(crc.crc32(0, output))
  output
}

pub fn holds(bytes: [u8], names: [List<u8>], parts: [Part]) -> Bool {
  claim if result {
    every index in 0..names.size {
      any part in parts { part.members.has(index) }
    }
  }

  opened = open(bytes) catch _ { return false }
  :blocks(found) = opened.body else return false
  if opened.file_count() != names.size or found.size != parts.size { return false }

  for index, name in names {
    if opened.name_of(index) != name { return false }
  }

  for index, part in parts {
    if found[index].members != part.members or found[index].block != part.block { return false }
  }

  true
}

// Members are runs of positions. There's a varint for how many runs, and then two for each: where
// it starts from the end of the last, and its length less one.
fn put_members(edit output: List<u8>, members: [Size]) {
  var runs = List<(Int, Int)>(), end = 0
  for member in members {
    if member == end and edit runs.last() is some(run) {
      run.1 += 1
    } else {
      runs.push((nearness(member - end), 0))
    }

    end = member + 1
  }

  leb128.put(edit output, u64(runs.size))
  for (start, more) in runs {
    leb128.put(edit output, u64(start))
    leb128.put(edit output, u64(more))
  }
}

// `is_placed` says which files are in some part already.
fn read_members(edit fields: Cursor, edit is_placed: [Bool]) -> List<Size> {
  claim if succeeds { are_placed(is_placed, old is_placed, result) }

  var members = List<Size>(), end = 0
  for _ in 0..fields.varint_size() {
    invariant are_placed(is_placed, old is_placed, members) and 0 <= end <= is_placed.size

    start = end + offset_of(fields.varint_size())
    end = start + 1 + fields.varint_size()
    for member in start..end {
      invariant member == start or 0 < member <= is_placed.size

      if is_placed.get(member) != false { fail Damage.wrong_files }
      is_placed[member] = true
      members.push(member)
    }
  }

  members
}

spec fn are_placed(now: [Bool], before: [Bool], members: [Size]) -> Bool {
  now.size == before.size
    and (every member in members { member < now.size })
    and every index in 0..now.size { now[index] == (before[index] or members.has(index)) }
}

pub data StoredPart { members: List<Size>, block: [u8] }

// An archive of the first format has just one part, which is unpacked as it's opened.
type Body = blocks(List<StoredPart>) | whole(Unpacked)

pub type Archive {
  names: Words,
  pub readonly names_size: Size,  // their bytes in the archive, unless they're in its one part
  body: Body,
  pub readonly room: Budget,   // for a part that's read alone
  pub readonly share: Budget,  // for each of the parts that are read at once
}
  // Each file is in a part.
  claim if @body is :blocks(parts) {
    every index in 0..@names.count() - 1 {
      any part in parts { part.members.has(index) }
    }
  }

// `room` is shared among the parts that `core_count` cores may be decoding at once. A part that
// outgrows its share has to be read again alone, so that the cores never decide what's refused.
pub fn open(input: [u8], room: Budget = budget.unlimited, core_count: Size = 1) -> Archive
    fails Damage {
  // Nothing is unpacked from an archive whose checksum is wrong.
  claim if succeeds { is_sealed(input) }

  left = room.after(input.size)
  if input.starts_with(v1.magic) {
    whole = v1.unpack(input, left)
    var names = Words.new()
    for file in whole.files { _ = names.push(file.name) }
    return Archive { names, names_size: 0, body: :whole(whole), room: left, share: left }
  }

  if not input.starts_with(magic) { fail Damage.not_archive }
  if not is_sealed(input) { fail Damage.bad_checksum }

  body = input.slice(magic.size, input.size - 4) else fail Damage.cut_short
  read_body(body, left, core_count) catch cursor.Error(_) { fail Damage.cut_short }
}

fn read_body(body: [u8], room: Budget, core_count: Size) -> Archive {
  claim never panics except [counter.add, dictionary.run_out_of_ids, prefix_code.miss_a_rebuild]

  var fields = cursor.new(body), parts = List<StoredPart>()
  list = fields.length_prefixed()
  var left = room
  names = name_list.decode_within(list, edit left)
  left = left.after(names.count() - 1, budget.per_file)
  var is_placed = List.filled(names.count() - 1, false)
  while not fields.is_at_end() {
    invariant is_placed.size == names.count() - 1 and every index, is_in in is_placed {
      not is_in or any part in parts { part.members.has(index) }
    }

    members = read_members(edit fields, edit is_placed)
    parts.push(StoredPart { members, block: fields.length_prefixed() })
  }

  if is_placed.has(false) { fail Damage.wrong_files }
  share = left.share(min(core_count, parts.size))
  Archive { names, names_size: list.size, body: :blocks(parts), room: left, share }
}

pub fn Archive.file_count(self) -> Size { @names.count() - 1 }

pub fn Archive.name_of(self, index: Size) -> [u8] { @names.text_of(u32(index + 1)) }

pub fn Archive.names(self) -> List<[u8]> { List.filled_by(@file_count(), index => @name_of(index)) }

pub fn Archive.part_count(self) -> Size {
  match @body {
    :blocks(parts) => parts.size
    :whole(_) => 1
  }
}

// There are none if the whole archive is in the first format.
pub fn Archive.stored_parts(self) -> [StoredPart] {
  match @body {
    :blocks(parts) => parts
    :whole(_) => []
  }
}

// Returns the part that has the first file of this name, and which of that part's files it is.
pub fn Archive.find(self, name: [u8]) -> (Size, Size)? {
  index = try @names.texts()[1..].find(name)
  :blocks(parts) = @body else return (0, index)
  for number, part in parts {
    if part.members.find(index) is some(place) { return (number, place) }
  }

  panic("each file is in a part")
}

// Returns what `read` makes of each part, given its number and its room. It uses all cores.
pub inline fn Archive.map_parts<R: Owned>(
  self,
  read: pure fn(Size, Budget) -> R fails Damage,
) -> List<R> fails Damage {
  found = parallel.filled_by(@part_count(), part => {
    some(read(part, @share)) catch :too_large { none }
  })

  var all = List<R>()
  for part, one in take found { all.push(one else read(part, @room)) }
  all
}

// Calls `work` with each item and its room, on all cores. As in `map_parts`, what outgrows its
// share is done again alone. But this work may read files.
pub inline fn Archive.map_within<T, R: Copy + Owned, E: Copy>(
  self,
  items: [T],
  work: concurrent fn(T, Budget) -> R fails E | Damage,
) -> List<R> {
  found = cores.map(items, item => some(work(item, @share)) catch Damage(:too_large) { none })

  var all = List<R>()
  for number, one in take found { all.push(one else work(items[number], @room)) }
  all
}

// Calls `visit` with the position and the contents of each of a part's files. Those are only known
// to be right once this has succeeded.
pub fn Archive.each_file<E>(self, part: Size, room: Budget, visit: fn(Size, [u8]) fails E)
    fails E | Damage {
  match @body {
    :whole(whole) => {
      _ = room.after(whole.room_taken)
      for index, file in whole.files { visit(index, file.contents) }
    }
    :blocks(parts) if parts[part].is_first_format() => {
      for index, file in @unpack(part, room).files {
        visit(parts[part].members[index], file.contents)
      }
    }
    :blocks(parts) => {
      var reader = BlockReader.new(parts[part].block, room)
      for index in parts[part].members {
        reader.read_file()
        visit(index, reader.file())
      }

      reader.finish()
    }
  }
}

fn StoredPart.is_first_format(self) -> Bool { @block.starts_with(v1.magic) }

pub fn Archive.unpack(self, part: Size, room: Budget) -> Unpacked fails Damage {
  match @body {
    :whole(whole) => whole
    :blocks(parts) if parts[part].is_first_format() => {
      var unpacked = v1.unpack(parts[part].block, room)
      if unpacked.files.size != parts[part].members.size { fail Damage.wrong_files }
      for index, edit file in unpacked.files { file.name = @name_of(parts[part].members[index]) }
      unpacked
    }
    :blocks(parts) =>
      block.unpack(parts[part].block, parts[part].members.map(i => @name_of(i)), room)
  }
}
