import ../samples { Fragment, history_of, source_of, split, split_texts }

fn plain_hash(passage: [Shape]) -> u64 {
  var hash = u64(0)
  for offset, shape in passage {
    hash = (hash +% u64(shapes.within(shape, offset))) *% multiplier
  }

  hash
}

test "the rolling hash is that of each passage by itself" (
  fragments: List<Fragment>,
  width: Width,
) {
  all = history_of(split([source_of(fragments)]).tokens).shapes
  var hashes = List<u64>()
  each_hash(all, width, (_, hash) => hashes.push(hash))
  expect hashes
    == List.filled_by(max(all.size + 1 - width, 0), at => plain_hash(all[at..at + width]))
}

test "a renamed program is found behind many that only begin like it" {
  var files: List<Text> = [samples.total]
  files.grow_by(2 * search_depth, "fn f(xs) \{ let t = 0; return t; }")
  files.push(samples.renamed_total)
  history = history_of(split_texts(files).tokens)
  length = split_texts([samples.total]).tokens.size
  at = history.tokens.size - length

  var found = List<Int>()
  _ = Chains.of(history.shapes).search(at, from => {
    found.push(from)
    history.match_length(from, at, length)
  })

  expect found.has(0) and found.all(from => from < at)
}
