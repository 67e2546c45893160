import ./samples { Fragment, history_of, source_of, split, split_texts }

// Returns how many tokens at the start of `second` are a renamed copy of `first`.
fn shared_length(first: Str, second: Str) -> Size {
  all = split_texts([first, second]).tokens
  to = split_texts([first]).tokens.size
  history_of(all).match_length(0, to, all.size - to)
}

test "a name's shape is the distance to its previous use" {
  history = history_of(split_texts(["x y x x y"]).tokens)
  expect history.shapes == [0, 0, 2, 1, 3, first_fixed]
}

test "a match survives renaming, even when names trade places" {
  expect shared_length("a = b + a", "x = y + x") == 6
  expect shared_length("a = b + a", "b = a + b") == 6
}

test "a match ends where names would merge or divide, or anything else differs" {
  expect shared_length("a = b + c", "x = y + x") == 4
  expect shared_length("a = b + a", "x = y + z") == 4
  expect shared_length("a = 37", "x = 38") == 2
  expect shared_length("a = b", "x = true") == 2
}

test "names are told apart across the longest copy" (is_same_name: Bool) {
  filler = List.filled(max_length - 2, tokens.end_of_file)
  (a, b) = (u32(first_name), u32(first_name + 1))
  history = history_of([a].list() + filler + [a, b] + filler + [if is_same_name { b } else { a }])
  expect history.match_length(0, max_length, max_length) == max_length - Int(not is_same_name)
}

test "many tokens at a time give what one at a time does" (files: List<List<Fragment>>, to: u16) {
  parts = split(files.map(file => source_of(file)))
  all = parts.tokens
  plain = history_of(all)

  var history = History.new()
  for some_tokens in all.chunks(100) { history.extend(some_tokens, 1000 + all.size) }
  expect history.tokens == all and history.shapes == plain.shapes

  start = Int(to) % (all.size + 1)
  limit = min(all.size - start, max_length)
  for from in 0..=start {
    expect history.quick_match_length(from, start, limit) == plain.match_length(from, start, limit)
  }
}

test "a name is remembered for just as long when many tokens are added at a time" {
  name = u32(first_name)
  all = [name].list() + List.filled(max_length - each(0, 1), tokens.end_of_file) + [name]
  var history = History.new()
  history.extend(all, 1)
  expect history.shapes.last() == history_of(all).shapes.last()
}

test "the likely starts are those where the first tokens match" (fragments: List<Fragment>) {
  history = history_of(split([source_of([Fragment.program, :renamed].list() + fragments)]).tokens)
  all = history.shapes
  for to in 64..all.size - 3 {
    found = likely_starts(all[..68], all[to..to + 4])
    for from in 0..64 {
      expect ((found >> from) & 1 == 1) == (history.match_length(from, to, 4) == 4)
    }
  }
}
