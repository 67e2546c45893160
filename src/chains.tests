import ./samples { history_of, split_texts }

test "a search finds the positions that were added with its hash, the latest first" (
  hashes: List<u8>,
) {
  var chains = Chains.new()
  all = hashes.repeat(4)
  for position, hash in all { chains.add(hash, position) }
  for position, hash in all { chains.add(hash, all.size + position) }
  chains.truncate(all.size)

  for hash in hashes {
    var found = List<Size>()
    chains.search(hash, all.size, position => found.push(position))
    expect found == List.filled_by(all.size, i => all.size - 1 - i).filter(i => all[i] == hash)
  }
}

test "renaming leaves a passage's hashes alone, and merging names doesn't" {
  all = history_of(split_texts(["a = b + a;", "b = a + b;", "a = a + a;"]).tokens).shapes
  expect hash_of<6>(all) == hash_of<6>(all[7..]) and hash_of<6>(all) != hash_of<6>(all[14..])
  expect hash_of_whole(all[..7]) == hash_of_whole(all[7..14])
  expect hash_of_whole(all[..7]) != hash_of_whole(all[14..])
}
