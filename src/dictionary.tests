// Compares a dictionary with a plain list.
fn expect_like_list(words: [List<u8>]) -> Dictionary {
  var dictionary = Dictionary.new(), model: List<List<u8>> = [[]]
  for word in words + words {
    model.push_unique(word)
    is_flagged = word.size % 2 == 1
    id = dictionary.intern(word, is_flagged)
    expect model.find(word) == index_of(id) and (id >= flag) == is_flagged
    expect dictionary.words.text_of(id) == word and dictionary.words.count() == model.size
  }

  dictionary
}

test "any words are numbered in order of first use" (words: List<List<u8>>) {
  _ = expect_like_list(words)
}

test "words that differ only in trailing zeros, or beyond their heads, are told apart" {
  filler = each(u8(0), 'a')
  _ = expect_like_list(List.filled_by(200, i => List.filled(i / 2, filler) + [u8(i % 2)]))
}

test "words that all have one hash are still found" {
  words = List.filled_by(100, i => {
    concat([(0 -% u64(i).rotate_left(29)).le_bytes(), u64(i).le_bytes()])
  })

  expect expect_like_list(words).crowded_out.size == 100 - max_probes
}

test "the quick search finds the right word or none, whatever follows it" {
  text = "abcdefghijklmnopqrstuvwxyz".bytes
  dictionary = expect_like_list(List.filled_by(20, size => copy text[..size]))
  found = List.filled_by(26, size => dictionary.find_quickly(text, 0, size))
  for size, id in found {
    expect id is none or id.map(known => index_of(known)) == size
  }

  expect found.count(id => id is not none) > 12 and found[short_size + 1..].all(id => id is none)
}
