// A prefix code that learns from the symbols that it's used for. Each symbol takes a whole number
// of bits, so the price of anything that's written in it is known exactly beforehand.
//
// Only the symbols that have been seen get patterns, which makes the code quick to rebuild. Any
// other is written as the pattern of `escape`, and then its plain bits.

pub type Symbol = u8

pub const escape = 256
pub const max_bits = 10

// A pattern of n bits takes up `all_room >> n` of the room that there is.
const all_room = 1 << max_bits

// The code is rebuilt each time that its uses have doubled, and at least this often.
const max_interval = 4096

// Beyond this many uses the counts are halved, so that the code follows a change of habits.
const max_total = 1 << 16

// A code is rebuilt at the end of the step in which it falls due, and a step uses it some 2^17
// times at most. So no count gets near this.
const max_count = 1 << 22

pub fn miss_a_rebuild() -> never { panic("a code is long overdue to be rebuilt") }

// A pattern or a symbol, above four bits that give the pattern's length.
pub type Entry = u16

pub inline fn length_of(entry: Entry) -> Int { Int(entry & 15) }
pub inline fn value_of(entry: Entry) -> Int { Int(entry >> 4) }

pub type Code {
  uses_left: Int = 4,  // until it's due to be rebuilt
  table_bits: Int = 1,
  seen_count: Int = 0,
  seen: [Symbol; 256] = [0; 256],
  counts: [u32; 256] = [0; 256],

  // For each symbol and for `escape`. It's 0 for a symbol that has no pattern.
  pub readonly patterns: [Entry; 257] = [0; 257],

  // The symbol that each run of `table_bits` bits begins with.
  table: [Entry; all_room] = [escape << 4; all_room],
} where 1 <= table_bits <= max_bits, 0 <= seen_count <= 256
  claim every count in @counts { count <= max_count }
  claim -@counts.sum() <= @uses_left <= max_interval
  claim @seen_count <= @counts.count(count => count > 0)
  claim every index in 0..@seen_count {
    @counts[@seen[index]] > 0 and every earlier in 0..index { @seen[earlier] != @seen[index] }
  }
  claim @has_been_used() or every count in @counts { count == 0 }
  claim @has_been_used() or every pattern in @patterns { pattern == 0 }
  claim @has_been_used() or every entry in @table { entry == escape << 4 }

pub spec fn Code.has_been_used(self) -> Bool { @seen_count > 0 }

pub fn Code.new() -> Code { Code {} }

// Returns the symbol, or `escape`, whose pattern is at the top of `bits`.
pub inline fn Code.entry_at(self, bits: u64) -> Entry {
  claim value_of(result) == escape or @has_been_used()

  @table[Int(bits >> (64 - @table_bits))]
}

// Returns true if this use makes the code due to be rebuilt.
pub inline fn Code.count(edit self, symbol: Symbol, was_escaped: Bool) -> Bool {
  proved require was_escaped or @has_been_used()
  claim @has_been_used() and @patterns == old @patterns
  claim never panics except [miss_a_rebuild]

  if was_escaped {
    if @counts[symbol] == 0 {
      @seen[@seen_count] = symbol
      @seen_count += 1
    }

    // A run of escapes shows that habits have changed, and brings the rebuild forward.
    @uses_left -= @uses_left / 16
  }

  if @counts[symbol] >= max_count { miss_a_rebuild() }
  @counts[symbol] += 1
  @uses_left -= 1
  @uses_left == 0
}

pub fn Code.rebuild(edit self) {
  proved require @has_been_used()
  claim @has_been_used()
  claim never panics

  var symbols = [u16(escape); 257], weights = [u32(0); 257], uses = 0
  spec seen_counts = @seen[..@seen_count].map(symbol => Int(@counts[symbol]))
  for index, symbol in @seen[..@seen_count] {
    invariant uses == seen_counts[..index].sum() and index <= uses <= index * max_count

    uses += @counts[symbol]
  }

  @uses_left = min(uses, max_interval)

  // An escape is taken to be as likely as the symbols that have been seen just once.
  var size = 1
  weights[0] = 1
  for index, symbol in @seen[..@seen_count] {
    invariant 1 <= size <= index + 1 and every one in symbols { one <= escape }
    invariant every later in index..@seen_count { @counts[@seen[later]] == seen_counts[later] }
    invariant seen_counts[..index].sum() <= uses
    invariant weights[..size].sum() <= 1 + index + seen_counts[..index].sum()
    invariant every place in 1..size { weights[place] * all_room >= uses + 258 }

    // Some symbol has to earn its room, as they can't all be that far below the average.
    invariant size > 1 or seen_counts[..index].sum() * all_room <= index * (uses + 257)

    count = Int(@counts[symbol])
    if uses > max_total { @counts[symbol] = u32((count + 1) / 2) }

    // A symbol that hasn't earned the least room is left to the escape. The weights come to less
    // than this many, as the escape adds at most 257.
    if count * all_room < uses + 258 {
      @patterns[symbol] = 0
      weights[0] += u32(count)
    } else {
      (symbols[size], weights[size]) = (symbol, u32(count))
      weights[0] += u32(Int(count == 1))
      size += 1
    }
  }

  var rooms = [u16(0); 257]
  share_room(weights[..size], edit rooms[..size])
  @assign(symbols[..size], rooms[..size])
}

spec fn is_room(room: u16) -> Bool {
  room is 1 | 2 | 4 | 8 | 16 | 32 | 64 | 128 | 256 | 512 | 1024
}

spec fn are_rooms(rooms: [u16]) -> Bool {
  rooms.sum() <= all_room and every room in rooms { is_room(room) }
}

// Gives each weight a power of two, about in proportion, so that they add up to `all_room`. That's
// within a few percent of a Huffman code, and needs no sort.
fn share_room(weights: [u32], edit rooms: [u16]) {
  require weights.size == rooms.size, weights.size >= 2
  proved require weights.sum() < 1 << 31
  proved require every index in 1..weights.size { weights[index] * all_room > weights.sum() }

  claim are_rooms(rooms)
  claim never panics

  // Each share is rounded down, and then those that lost the most are doubled while there's room.
  scale = (all_room << 32) / (weights.sum(weight => Int(weight)) + 1)
  var spare = all_room
  spec whole = weights.sum() + 1
  for index, weight in weights {
    invariant spare == all_room - rooms[..index].sum()
      and every room in rooms[..index] { is_room(room) }
    invariant (all_room - spare) * whole
      <= all_room * weights[..index].sum() + if index > 0 { whole } else { 0 }

    prove weight < whole and scale * whole <= all_room << 32
    prove ((weight * scale) >> 32) * whole <= all_room * weight
    prove (weight * scale) >> 32 < all_room
    rooms[index] = u16(1 << max(u64((weight * scale) >> 32).bit_width() - 1, 0))
    spare -= rooms[index]
  }

  var eighths = 14
  while spare > 0 {
    invariant 0 <= eighths <= 14 and spare == all_room - rooms.sum() and are_rooms(rooms)

    for index, weight in weights {
      invariant spare == all_room - rooms.sum() and are_rooms(rooms)

      room = Int(rooms[index])
      is_doubled = (room <= spare) & ((weight * scale) >> 29 >= eighths * room)
      added = room * Int(is_doubled)
      rooms[index] = u16(room + added)
      spare -= added
    }

    eighths = max(eighths - 2, 0)
  }
}

inline fn length_for(room: u16) -> Int {
  proved require is_room(room)
  claim 0 <= result <= max_bits and room == all_room >> result

  max_bits - u64(room).trailing_zeros()
}

// The room that the patterns of this length take together.
spec fn room_of_length(rooms: [u16], length: Int) -> Int {
  require 0 <= length <= max_bits

  rooms.sum(room => if room == all_room >> length { Int(room) } else { 0 })
}

// Hands out the patterns, the shortest first.
fn Code.assign(edit self, symbols: [u16], rooms: [u16]) {
  proved require are_rooms(rooms) and symbols.size == rooms.size
  proved require @has_been_used() and every symbol in symbols { symbol <= escape }

  claim @has_been_used()
  claim never panics

  var room_by_length = [0; max_bits + 1], longest = 1
  for index, room in rooms {
    invariant room_by_length.sum() == rooms[..index].sum() and 1 <= longest <= max_bits
    invariant every each in 0..=max_bits {
      0 <= room_by_length[each] and room_by_length[each] == room_of_length(rooms[..index], each)
    }

    invariant every earlier in rooms[..index] { earlier >= all_room >> longest }

    length = length_for(room)
    room_by_length[length] += room
    longest = max(longest, length)
  }

  var starts = [0; max_bits + 1]
  for length in 1..max_bits + 1 {
    invariant every each in 0..length { starts[each] == room_by_length[..each].sum() }

    starts[length] = starts[length - 1] + room_by_length[length - 1]
  }

  @table_bits = longest
  for index, room in rooms {
    invariant every each in 0..=max_bits {
      0 <= starts[each] and starts[each] + room_of_length(rooms[index..], each) <= all_room
    }

    length = length_for(room)
    prove starts[length] + room <= all_room and length <= longest
    pattern = starts[length] >> (max_bits - length)
    prove pattern < 1 << length by { cases length }
    prove (pattern + 1) * (1 << (longest - length)) <= all_room by { cases length }
    starts[length] += room
    @patterns[symbols[index]] = u16((pattern << 4) + length)
    entry = u16((Int(symbols[index]) << 4) + length)
    for edit place in @table.chunk(pattern, 1 << (longest - length)) { place = entry }
  }
}
