// A prefix code that learns from the symbols that it's used for. Each symbol takes a whole number
// of bits, so the price of anything that's written in it is known exactly beforehand.
//
// Only the symbols that have been seen get patterns, which makes the code quick to rebuild. Any
// other is written as the pattern of `escape`, and then its plain bits.

pub type Symbol = u8

pub const escape = 256
pub const max_bits = 10

// A pattern of n bits takes up `all_room >> n` of the room that there is.
const all_room = 1 << max_bits

// The code is rebuilt each time that its uses have doubled, and at least this often.
const max_interval = 4096

// Beyond this many uses the counts are halved, so that the code follows a change of habits.
const max_total = 1 << 16

// A pattern or a symbol, above four bits that give the pattern's length.
pub type Entry = u16

pub inline fn length_of(entry: Entry) -> Int { Int(entry & 15) }
pub inline fn value_of(entry: Entry) -> Int { Int(entry >> 4) }

pub type Code {
  uses_left: Int = 4,  // until it's due to be rebuilt
  table_bits: Int = 1,
  seen_count: Int = 0,
  seen: [Symbol; 256] = [0; 256],
  counts: [u32; 256] = [0; 256],

  // For each symbol and for `escape`. It's 0 for a symbol that has no pattern.
  pub readonly patterns: [Entry; 257] = [0; 257],

  // The symbol that each run of `table_bits` bits begins with.
  table: [Entry; all_room] = [escape << 4; all_room],
} where 1 <= table_bits <= max_bits, 0 <= seen_count <= 256

pub fn Code.new() -> Code { Code {} }

// Returns the symbol, or `escape`, whose pattern is at the top of `bits`.
pub inline fn Code.entry_at(self, bits: u64) -> Entry { @table[Int(bits >> (64 - @table_bits))] }

// Returns true if this use makes the code due to be rebuilt.
pub inline fn Code.count(edit self, symbol: Symbol, was_escaped: Bool) -> Bool {
  if was_escaped {
    if @counts[symbol] == 0 {
      @seen[@seen_count] = symbol
      @seen_count += 1
    }

    // A run of escapes shows that habits have changed, and brings the rebuild forward.
    @uses_left -= @uses_left / 16
  }

  @counts[symbol] += 1
  @uses_left -= 1
  @uses_left == 0
}

pub fn Code.rebuild(edit self) {
  var symbols = [u16(escape); 257], weights = [u32(0); 257], uses = 0
  for symbol in @seen[..@seen_count] { uses += @counts[symbol] }
  @uses_left = min(uses, max_interval)

  // An escape is taken to be as likely as the symbols that have been seen just once.
  var size = 1
  weights[0] = 1
  for symbol in @seen[..@seen_count] {
    count = Int(@counts[symbol])
    if uses > max_total { @counts[symbol] = u32((count + 1) / 2) }

    // A symbol that hasn't earned the least room is left to the escape. The weights come to less
    // than this many, as the escape adds at most 257.
    if count * all_room < uses + 258 {
      @patterns[symbol] = 0
      weights[0] += u32(count)
    } else {
      (symbols[size], weights[size]) = (symbol, u32(count))
      weights[0] += u32(Int(count == 1))
      size += 1
    }
  }

  var rooms = [u16(0); 257]
  share_room(weights[..size], edit rooms[..size])
  @assign(symbols[..size], rooms[..size])
}

// Gives each weight a power of two, about in proportion, so that they add up to `all_room`. That's
// within a few percent of a Huffman code, and needs no sort.
fn share_room(weights: [u32], edit rooms: [u16]) {
  require weights.size == rooms.size, weights.size >= 2

  // Each share is rounded down, and then those that lost the most are doubled while there's room.
  scale = (all_room << 32) / (weights.sum(weight => Int(weight)) + 1)
  var spare = all_room
  for index, weight in weights {
    rooms[index] = u16(1 << max(u64((weight * scale) >> 32).bit_width() - 1, 0))
    spare -= rooms[index]
  }

  var eighths = 14
  while spare > 0 {
    for index, weight in weights {
      room = Int(rooms[index])
      is_doubled = (room <= spare) & ((weight * scale) >> 29 >= eighths * room)
      added = room * Int(is_doubled)
      rooms[index] = u16(room + added)
      spare -= added
    }

    eighths -= 2
  }
}

// Hands out the patterns, the shortest first.
fn Code.assign(edit self, symbols: [u16], rooms: [u16]) {
  var room_by_length = [0; max_bits + 1], longest = 1
  for room in rooms {
    length = max_bits - u64(room).trailing_zeros()
    room_by_length[length] += room
    longest = max(longest, length)
  }

  var starts = [0; max_bits + 1]
  for length in 1..=max_bits {
    starts[length] = starts[length - 1] + room_by_length[length - 1]
  }

  @table_bits = longest
  for index, room in rooms {
    length = max_bits - u64(room).trailing_zeros()
    pattern = starts[length] >> (max_bits - length)
    starts[length] += room
    @patterns[symbols[index]] = u16((pattern << 4) + length)
    entry = u16((Int(symbols[index]) << 4) + length)
    for edit place in @table.chunk(pattern, 1 << (longest - length)) { place = entry }
  }
}
