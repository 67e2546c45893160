import ../samples { Fragment, copies_in, source_of, split, split_texts }
import ../streams { Streams }

// Checks the round trip, and returns the stream's size.
fn coded_size(parts: Streams) -> Size {
  copies = copies_in(parts)
  bytes = encode(parts.gaps, parts.tokens, copies, parts.words.gaps)
  expect decode(bytes, parts.tokens, copies, parts.words.gaps) == parts.gaps
  bytes.size
}

test "gaps read back" (files: List<List<Fragment>>) {
  _ = coded_size(split(files.map(file => source_of(file))))
}

test "a copy that's laid out like its source adds next to nothing" {
  alone = coded_size(split_texts([samples.total]))
  expect coded_size(split_texts([samples.total, samples.renamed_total])) <= alone + 2
}

test "a copy may have spacing of its own" {
  _ = coded_size(split_texts([samples.total, samples.renamed_total.replace("  ", "\t")]))
}

test "any bytes are refused, or give gaps whose words exist" (input: List<u8>) {
  parts = split_texts(["a b  c\na b  c"])
  gaps = decode(input, parts.tokens, copies_in(parts), parts.words.gaps) catch _ { return }
  expect gaps.all(gap => gap < parts.words.gaps.size)
}
