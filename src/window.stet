// The tokens that copies may come from, with their shapes. It does the work of `shapes.History`
// many tokens at a time, and can forget its latest file.
//
// A distance that reaches before the start of its file may count forgotten tokens. That does no
// harm, as no match goes on past the end of a file.
import masks
import ./dictionary { flag, index_of }
import ./shapes { Shape, first_fixed, max_length, within }
import ./tokens { Token, is_name }

pub type Window {
  pub readonly tokens: List<Token> = [],
  pub readonly shapes: List<Shape> = [],
  added: Size = 0,            // how many tokens there have ever been
  last_uses: List<Int> = [],  // for each word, how many there had been
}

pub fn Window.new() -> Window { Window {} }

// The tokens' indexes are all below `word_count`.
pub simd fn Window.extend(edit self, more: [Token], word_count: Size) {
  start = @tokens.size
  @last_uses.grow_to(word_count, -first_fixed)
  @tokens.extend(more)
  @shapes.extend(more)

  // Every word's use is noted, since a branch on whether it's a name would be hard to predict.
  edit last_uses = @last_uses[..]
  var now = Int(@added)
  for edit shape in @shapes[start..] {
    token = shape
    shape = u32(min(now - replace(edit last_uses[index_of(token)], now), first_fixed))
    now += 1
  }

  edit added = @shapes[start..]
  for offset, token in more {
    name_shape = if added[offset] < first_fixed { added[offset] } else { 0 }
    added[offset] = if is_name(token) { name_shape } else { first_fixed + (token & (flag - 1)) }
  }

  @added += more.size
}

// `size` has to be where a file begins.
pub fn Window.truncate(edit self, size: Size) {
  @tokens.truncate(size)
  @shapes.truncate(size)
}

// This is `shapes.within`, for vector code.
pub inline fn lane_within(shape: Shape, offset: u32) -> Shape {
  if (offset < shape) & (shape < first_fixed) { 0 } else { shape }
}

pub const lane_count = 16
const lanes: [u32; lane_count] = [0, 1, 2, 3, 4, 5, 6, 7, 8, 9, 10, 11, 12, 13, 14, 15]

// Returns how many tokens at `to`, up to `limit`, are a renamed copy of those at `from`. Only the
// last of those at `to` may be the end of a file.
pub simd fn Window.match_length(self, from: Size, to: Size, limit: Size) -> Size {
  require from <= to, limit <= max_length, to + limit <= @shapes.size

  old_shapes = @shapes[from..from + limit]
  new_shapes = @shapes[to..to + limit]
  var done: Size = 0, offsets = lanes
  while done + lane_count <= limit {
    (before, after) = (old_shapes[done..done + lane_count], new_shapes[done..done + lane_count])
    differing = masks.bitmask_x16(k => {
      lane_within(before[k], offsets[k]) != lane_within(after[k], offsets[k])
    })

    if differing != 0 { return done + differing.trailing_zeros() }
    done += lane_count
    for k in 0..lane_count { offsets[k] = offsets[k] +% lane_count }
  }

  for offset in done..limit {
    if within(old_shapes[offset], offset) != within(new_shapes[offset], offset) { return offset }
  }

  limit
}

// Returns a bit for each of the first 64 places in `area` where a renamed copy of `wanted` begins.
pub simd fn likely_starts(area: [Shape], wanted: [Shape]) -> u64 {
  require wanted.size == 4, area.size == 64 + 4

  var found = u64.max_value()
  for offset in 0..4 {
    shape = lane_within(wanted[offset], u32(offset))
    row = area[offset..offset + 64]
    found &= masks.bitmask_x64(k => lane_within(row[k], u32(offset)) == shape)
  }

  found
}
