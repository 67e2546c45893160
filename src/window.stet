// The tokens that copies may come from, with their shapes. It does the work of `shapes.History`
// many tokens at a time, and can forget its latest file.
//
// A distance that reaches before the start of its file may count forgotten tokens. That does no
// harm, as no match goes on past the end of a file.
import masks
import ./dictionary { flag }
import ./shapes { Shape, first_fixed, is_renaming, max_length, within }
import ./tokens { Token, end_of_file, is_name }

pub type Window {
  pub readonly tokens: List<Token> = [],
  pub readonly shapes: List<Shape> = [],
  added: Size = 0,            // how many tokens there have ever been
  last_uses: List<Int> = [],  // for each token's slot, how many there had been

  // A run is a stretch of tokens in which nothing has been forgotten. These say where the latest
  // began, and where each token's did.
  run: ProofOnly<Size> = proof_only(0),
  runs: ProofOnly<List<Size>> = proof_only([]),
}
  claim @shapes.size == @tokens.size and @runs.size == @tokens.size
  claim begins_file(@tokens, @run) and @tokens.size <= @added
  claim every at in 0..@tokens.size {
    @runs[at] <= at
      and begins_file(@tokens, @runs[at])
      and is_shape_in_run(@tokens, @runs[at], at, @shapes[at])
  }
  claim are_last_uses(@last_uses, @tokens, @run, @tokens.size, @added - @tokens.size)

spec fn begins_file(all: [Token], at: Int) -> Bool {
  at == 0 or (0 < at <= all.size and all[at - 1] == end_of_file)
}

// Whether this is the distance to the token's previous use, if that's in the run and in reach.
spec fn is_distance(all: [Token], run: Int, at: Int, distance: Int) -> Bool {
  require 0 <= run, 0 <= at < all.size

  0 < distance <= first_fixed and every earlier in run..at {
    if at - earlier < distance {
      all[earlier] != all[at]
    } else {
      at - earlier > distance or distance == first_fixed or all[earlier] == all[at]
    }
  }
}

spec fn is_shape_in_run(all: [Token], run: Int, at: Int, shape: Int) -> Bool {
  require 0 <= run, 0 <= at < all.size

  if not is_name(all[at]) { return shape == first_fixed + all[at] }
  shape < first_fixed and is_distance(all, run, at, if shape == 0 { first_fixed } else { shape })
}

// Whether `last_uses` is right about the tokens from `run` to `end`.
spec fn are_last_uses(last_uses: [Int], all: [Token], run: Int, end: Int, forgotten: Int) -> Bool {
  0 <= run <= end <= all.size
    and (every slot, time in last_uses {
      at = time - forgotten
      at < end and (at < run or slot_of(all[at]) == slot)
    })
    and every at in run..end {
      slot_of(all[at]) < last_uses.size and at + forgotten <= last_uses[slot_of(all[at])]
    }
}

// No two tokens share a slot, even if one is a name and the other has the same index.
inline fn slot_of(token: Token) -> Size {
  claim result == if is_name(token) { 2 * (token - flag) + 1 } else { 2 * token }

  token.rotate_left(1)
}

pub fn Window.new() -> Window { Window {} }

// The tokens' indexes are all below `word_count`.
pub simd fn Window.extend(edit self, more: [Token], word_count: Size) {
  claim @tokens == old @tokens + more

  start = @tokens.size
  @last_uses.grow_to(2 * word_count, -first_fixed)
  @tokens.extend(more)
  @shapes.extend(more)
  note_uses(@tokens, start, @added - start, @run, edit @last_uses, edit @shapes[start..])
  keep_for_names(more, edit @shapes[start..])
  @added += more.size
  @runs = proof_only(@runs + range_list(0, more.size).map(_ => @run))
}

// Finds the distance for each of the tokens from `start` on. Every word's use is noted, since a
// branch on whether it's a name would be hard to predict.
inline fn note_uses(
  all: [Token],
  start: Size,
  forgotten: Size,
  run: ProofOnly<Size>,
  edit last_uses: [Int],
  edit distances: [u32],
) {
  require start + distances.size == all.size
  proved require are_last_uses(last_uses, all, run, start, forgotten)

  claim are_last_uses(last_uses, all, run, all.size, forgotten)
  claim every at in start..all.size { is_distance(all, run, at, distances[at - start]) }

  for offset, token in all[start..] {
    // A token's slot has its previous use, unless that was before the run.
    invariant are_last_uses(last_uses, all, run, start + offset, forgotten)

    now = forgotten + start + offset
    distances[offset] = u32(min(now - replace(edit last_uses[slot_of(token)], now), first_fixed))
  }
}

spec fn shape_for(token: Token, distance: u32) -> Int {
  if not is_name(token) {
    first_fixed + token
  } else if distance < first_fixed {
    distance
  } else {
    0
  }
}

// Turns each token's distance into its shape.
inline fn keep_for_names(more: [Token], edit added: [u32]) {
  require more.size == added.size
  claim every offset, token in more { added[offset] == shape_for(token, (old added)[offset]) }

  for offset, token in more {
    name_shape = if added[offset] < first_fixed { added[offset] } else { 0 }
    added[offset] = if is_name(token) { name_shape } else { first_fixed + (token & (flag - 1)) }
  }
}

// Forgets the files from `start` on.
pub fn Window.truncate(edit self, start: Size) {
  require start == 0 or @tokens.get(start - 1) == end_of_file
  claim @tokens == (old @tokens)[..start]

  @tokens.truncate(start)
  @shapes.truncate(start)
  (@run, @runs) = (proof_only(start), proof_only(@runs[..start]))
}

// This is `shapes.within`, for vector code.
pub inline fn lane_within(shape: Shape, offset: u32) -> Shape {
  if (offset < shape) & (shape < first_fixed) { 0 } else { shape }
}

pub const lane_count = 16
const lanes: [u32; lane_count] = [0, 1, 2, 3, 4, 5, 6, 7, 8, 9, 10, 11, 12, 13, 14, 15]

// Whether the tokens from `start` to `end` are all in one file.
pub spec fn is_in_one_file(all: [Token], start: Int, end: Int) -> Bool {
  0 <= start and end <= all.size and every at in start..end - 1 { all[at] != end_of_file }
}

// Returns how many tokens at `to`, up to `limit`, are a renamed copy of those at `from`.
pub inline fn Window.match_length(self, from: Size, to: Size, limit: Size) -> Size {
  require from <= to, limit <= max_length, to + limit <= @shapes.size
  proved require is_in_one_file(@tokens, to, to + limit)

  claim result <= limit and is_renaming(@tokens, from, to, result)

  // No match is cut short.
  claim result == limit or not is_renaming(@tokens, from, to, result + 1)

  length = agreeing_length(@shapes, from, to, limit)
  proof agreeing_shapes_are_a_renaming(self, from, to, length)

  // Where the shapes first differ, so does the renaming.
  prove length == limit or not is_renaming(@tokens, from, to, length + 1) by {
    if length < limit { shapes_decide(self, from, to, length) }
  }

  length
}

spec fn agree_at(all: [Shape], from: Int, to: Int, offset: Size) -> Bool {
  require 0 <= from <= to, to + offset < all.size

  within(all[from + offset], offset) == within(all[to + offset], offset)
}

simd fn agreeing_length(all: [Shape], from: Size, to: Size, limit: Size) -> Size {
  require from <= to, limit <= max_length, to + limit <= all.size

  claim result <= limit and every offset in 0..result { agree_at(all, from, to, offset) }
  claim result == limit or not agree_at(all, from, to, result)

  old_shapes = all[from..from + limit]
  new_shapes = all[to..to + limit]
  var done: Size = 0, offsets = lanes
  while done + lane_count <= limit {
    invariant done <= limit and every offset in 0..done { agree_at(all, from, to, offset) }
    invariant every k in 0..lane_count { offsets[k] == done + k }

    (before, after) = (old_shapes[done..done + lane_count], new_shapes[done..done + lane_count])
    differing = masks.bitmask_x16(k => {
      lane_within(before[k], offsets[k]) != lane_within(after[k], offsets[k])
    })

    if differing != 0 { return done + masks.first_set_bit(differing) }
    done += lane_count
    for k in 0..lane_count { offsets[k] = offsets[k] +% lane_count }
  }

  for offset in done..limit {
    if within(old_shapes[offset], offset) != within(new_shapes[offset], offset) { return offset }
  }

  limit
}

// A renamed copy extends by one token exactly when that token's shapes agree.
proof fn shapes_decide(window: Window, from: Size, to: Size, offset: Size) {
  require offset < max_length, is_in_one_file(window.tokens, to, to + offset + 1)
  require is_renaming(window.tokens, from, to, offset)

  claim is_renaming(window.tokens, from, to, offset + 1)
    == agree_at(window.shapes, from, to, offset)

  // The source has no end of a file either, so nothing in it has been forgotten.
  prove window.runs[to + offset] <= to and window.runs[from + offset] <= from

  all = window.tokens
  (old_shape, new_shape) = (window.shapes[from + offset], window.shapes[to + offset])
  if is_name(all[from + offset]) and 0 < old_shape <= offset {
    prove all[from + offset - old_shape] == all[from + offset]
  }

  if is_name(all[to + offset]) and 0 < new_shape <= offset {
    prove all[to + offset - new_shape] == all[to + offset]
  }
}

proof fn agreeing_shapes_are_a_renaming(window: Window, from: Size, to: Size, length: Size) {
  require from <= to, length <= max_length, is_in_one_file(window.tokens, to, to + length)
  require every offset in 0..length { agree_at(window.shapes, from, to, offset) }

  claim is_renaming(window.tokens, from, to, length)

  if length > 0 {
    agreeing_shapes_are_a_renaming(window, from, to, length - 1)
    shapes_decide(window, from, to, length - 1)
  }
}

// Returns a bit for each of the first 64 places in `area` where a renamed copy of `wanted` begins.
pub simd fn likely_starts(area: [Shape], wanted: [Shape]) -> u64 {
  require wanted.size == 4, area.size == 64 + 4

  var found = u64.max_value()
  for offset in 0..4 {
    shape = lane_within(wanted[offset], u32(offset))
    row = area[offset..offset + 64]
    found &= masks.bitmask_x64(k => lane_within(row[k], u32(offset)) == shape)
  }

  found
}
