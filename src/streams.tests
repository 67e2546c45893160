import ./samples { Fragment, source_of, split_texts }

fn texts(words: [List<u8>]) -> List<Text> { words.map(word => word.utf8_lossy()) }

test "tokens, spacing and comments go to separate streams" {
  parts = split_texts(["let x = 37 # why\n/**/x"])
  expect parts.tokens.map(token => parts.words.text_of(token).utf8_lossy())
    == ["let", "x", "=", "37", "x", ""]
  expect texts(parts.words.names) == ["x"] and texts(parts.words.literals) == ["37"]
  expect texts(parts.words.gaps) == ["", " ", " #\n#"] and parts.gaps == [0, 1, 1, 1, 2, 0]
  expect texts(parts.words.comments) == ["# why", "/**/"] and parts.comments == [0, 1]
}

test "a file with a zero byte is one literal" {
  parts = samples.split([['a', ' ', 0, 'b']])
  expect parts.words.literals == [['a', ' ', 0, 'b']] and parts.tokens.size == 2
}

test "joining undoes splitting, for any bytes" (files: List<List<u8>>) {
  expect samples.split(files).join() == files
}

test "joining undoes splitting, for broken programs" (files: List<List<Fragment>>) {
  sources = files.map(file => source_of(file))
  expect samples.split(sources).join() == sources
}
