// The tokens that copies may come from, with their shapes. It does the work of `shapes.History`
// many tokens at a time, and can forget its latest file.
//
// A distance that reaches before the start of its file may count forgotten tokens. That does no
// harm, as no match goes on past the end of a file.
import arrays
import masks
import ./dictionary { index_of }
import ./shapes { Shape, first_fixed, max_length, within }
import ./tokens { Token, is_name }

pub type Window {
  pub readonly tokens: List<Token> = [],
  pub readonly shapes: List<Shape> = [],
  added: Size = 0,            // how many tokens there have ever been
  last_uses: List<Int> = [],  // for each word, how many there had been
}

pub fn Window.new() -> Window { Window {} }

// The tokens' indexes are all below `word_count`.
pub fn Window.extend(edit self, more: [Token], word_count: Size) {
  start = @tokens.size
  @last_uses.grow_to(word_count, -first_fixed)
  @tokens.extend(more)
  @shapes.extend(more)

  // Every word's use is noted, since a branch on whether it's a name would be hard to predict.
  edit last_uses = @last_uses[..]
  var now = Int(@added)
  for edit shape in @shapes[start..] {
    token = shape
    distance = now - replace(edit last_uses[index_of(token)], now)
    name_shape = if distance < first_fixed { u32(distance) } else { 0 }
    shape = if is_name(token) { name_shape } else { u32(first_fixed + index_of(token)) }
    now += 1
  }

  @added += more.size
}

// `size` has to be where a file begins.
pub fn Window.truncate(edit self, size: Size) {
  @tokens.truncate(size)
  @shapes.truncate(size)
}

// This is `shapes.within`, for vector code.
pub inline fn lane_within(shape: Shape, offset: u32) -> Shape {
  if (offset < shape) & (shape < first_fixed) { 0 } else { shape }
}

const lane_count = 16

// Returns how many tokens at `to`, up to `limit`, are a renamed copy of those at `from`. Only the
// last of those at `to` may be the end of a file.
pub simd fn Window.match_length(self, from: Size, to: Size, limit: Size) -> Size {
  require from <= to, limit <= max_length, to + limit <= @shapes.size

  old_shapes = @shapes[from..from + limit]
  new_shapes = @shapes[to..to + limit]
  var done: Size = 0
  while done + lane_count <= limit {
    (before, after) = (old_shapes[done..done + lane_count], new_shapes[done..done + lane_count])
    differing = masks.bitmask_x16(k => {
      offset = u32(done) + u32(k)
      lane_within(before[k], offset) != lane_within(after[k], offset)
    })

    if differing != 0 { return done + differing.trailing_zeros() }
    done += lane_count
  }

  for offset in done..limit {
    if within(old_shapes[offset], offset) != within(new_shapes[offset], offset) { return offset }
  }

  limit
}

// Returns a bit for each of the first 64 places in `area` where a renamed copy of `wanted` begins.
pub inline fn likely_starts(area: [Shape], wanted: [Shape]) -> u64 {
  require wanted.size == 4, area.size == 64 + 4

  row = arrays.map([0, 1, 2, 3], k => lane_within(wanted[k], u32(k)))
  var found = u64(0)
  for part in 0..4 {
    found |= u64(masks.bitmask_x16(lane => {
      k = 16 * part + lane
      (lane_within(area[k], 0) == row[0])
        & (lane_within(area[k + 1], 1) == row[1])
        & (lane_within(area[k + 2], 2) == row[2])
        & (lane_within(area[k + 3], 3) == row[3])
    })) << (16 * part)
  }

  found
}
