import ./samples { history_of, split_texts }

// Returns how many tokens at the start of `second` are a renamed copy of `first`.
fn shared_length(first: Str, second: Str) -> Size {
  all = split_texts([first, second]).tokens
  to = split_texts([first]).tokens.size
  history_of(all).match_length(0, to, all.size - to)
}

test "a name's shape is the distance to its previous use" {
  history = history_of(split_texts(["x y x x y"]).tokens)
  expect history.shapes == [0, 0, 2, 1, 3, first_fixed]
}

test "a match survives renaming, even when names trade places" {
  expect shared_length("a = b + a", "x = y + x") == 6
  expect shared_length("a = b + a", "b = a + b") == 6
}

test "a match ends where names would merge or divide, or anything else differs" {
  expect shared_length("a = b + c", "x = y + x") == 4
  expect shared_length("a = b + a", "x = y + z") == 4
  expect shared_length("a = 37", "x = 38") == 2
  expect shared_length("a = b", "x = true") == 2
}

test "names are told apart across the longest copy" (is_same_name: Bool) {
  filler = List.filled(max_length - 2, tokens.end_of_file)
  (a, b) = (u32(first_name), u32(first_name + 1))
  history = history_of([a].list() + filler + [a, b] + filler + [if is_same_name { b } else { a }])
  expect history.match_length(0, max_length, max_length) == max_length - Int(not is_same_name)
}
