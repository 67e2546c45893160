// Replaces each name with the distance to its previous use, which renaming doesn't change. Two
// passages are then the same up to renaming exactly when their shapes agree, once a distance that
// reaches back beyond the start of its passage is read as "first use". (Brenda Baker, 1993.)
import ./tokens { Token, first_name, is_name }

// The most tokens in one copy. A use that's further back than this can't be in the same copy.
pub const max_length = 65_535

// For a name, the distance to its previous use, or 0 if there's none within `max_length`. For any
// other token, `first_fixed` plus the token.
pub type Shape = u32

pub const first_fixed = max_length + 1

// The tokens so far, with their shapes.
pub type History {
  pub readonly tokens: List<Token> = [],
  pub readonly shapes: List<Shape> = [],
  last_uses: List<Int> = [],  // for each name, or -1 if it hasn't been used
}
  claim @shapes.size == @tokens.size
  claim every at in 0..@tokens.size { is_shape_at(@tokens, at, @shapes[at]) }
  claim every name, at in @last_uses {
    at == -1 or (0 <= at < @tokens.size and @tokens[at] == first_name + name)
  }
  claim every at, token in @tokens {
    if is_name(token) {
      token - first_name < @last_uses.size and at <= @last_uses[token - first_name]
    }
  }

spec fn is_shape_at(all: [Token], at: Int, shape: Int) -> Bool {
  require 0 <= at < all.size

  if not is_name(all[at]) { return shape == first_fixed + all[at] }
  reach = if shape == 0 { first_fixed } else { shape }
  0 <= shape <= min(at, max_length) and all[at - shape] == all[at] and every earlier in 0..at {
    if at - earlier < reach { all[earlier] != all[at] }
  }
}

pub fn History.new() -> History { History {} }

pub fn History.push(edit self, token: Token) {
  claim @tokens == old @tokens + [token]

  if is_name(token) {
    name = Int(token) - first_name
    if name >= @last_uses.size { @last_uses.grow_to(name + 1, -1) }
    last_use = replace(edit @last_uses[name], @tokens.size)
    distance = @tokens.size - last_use
    @shapes.push(if last_use >= 0 and distance <= max_length { u32(distance) } else { 0 })
  } else {
    @shapes.push(first_fixed + token)
  }

  @tokens.push(token)
}

// Returns a shape as it looks from inside a passage that began `offset` tokens earlier.
pub fn within(shape: Shape, offset: Int) -> Shape {
  if (offset < shape) & (shape < first_fixed) { 0 } else { shape }
}

// Whether the `length` tokens at `to` are those at `from`, with each old name mapped to one new
// name, no two mapped to the same one, and nothing else changed.
pub spec fn is_renaming(all: [Token], from: Int, to: Int, length: Int) -> Bool {
  0 <= from <= to and to + length <= all.size and every before in from..from + length {
    after = before + to - from
    (if is_name(all[before]) { is_name(all[after]) } else { all[after] == all[before] })
      and every other in from..before {
        (all[other] == all[before]) == (all[other + to - from] == all[after])
      }
  }
}

// Returns how many tokens at `to`, up to `limit`, are a renamed copy of those at `from`.
pub fn History.match_length(self, from: Size, to: Size, limit: Size) -> Size {
  require from <= to, limit <= max_length, to + limit <= @shapes.size

  claim result <= limit and is_renaming(@tokens, from, to, result)

  // No match is cut short.
  claim result == limit or not is_renaming(@tokens, from, to, result + 1)

  old_shapes = @shapes[from..from + limit]
  new_shapes = @shapes[to..to + limit]
  for offset in 0..limit {
    // What has matched so far is a renamed copy.
    invariant is_renaming(@tokens, from, to, offset)

    // So only this one token has to be compared, and no table of names is needed.
    proof shapes_decide(@tokens, from, to, offset, old_shapes[offset], new_shapes[offset])
    if within(old_shapes[offset], offset) != within(new_shapes[offset], offset) { return offset }
  }

  limit
}

// A renamed copy extends by one token exactly when that token's shapes agree.
proof fn shapes_decide(
  all: [Token],
  from: Int,
  to: Int,
  offset: Size,
  old_shape: Shape,
  new_shape: Shape,
) {
  require offset < max_length, to + offset < all.size, is_renaming(all, from, to, offset)
  require is_shape_at(all, from + offset, old_shape), is_shape_at(all, to + offset, new_shape)

  claim is_renaming(all, from, to, offset + 1)
    == (within(old_shape, offset) == within(new_shape, offset))
}
