import ../samples { Fragment, copies_in, source_of, split, split_texts }
import ../streams { Streams }

// Checks the round trip, and returns the stream's size.
fn coded_size(parts: Streams) -> Size {
  copies = copies_in(parts)
  bytes = encode(parts.comments, parts.gaps, copies, parts.words)
  expect decode(bytes, parts.gaps, copies, parts.words) == parts.comments
  bytes.size
}

test "comments read back" (files: List<List<Fragment>>) {
  _ = coded_size(split(files.map(file => source_of(file))))
}

test "a copy may have more comments than its source, or fewer, or others" {
  comments = each("", "/* a */", "/* b */ /* skip the odd ones */ /* a */")
  edited = samples.renamed_total.replace("/* skip the odd ones */", comments)
  _ = coded_size(split_texts([samples.total, edited, samples.total]))
}

test "comments that come along with a copy add next to nothing" {
  program = List.filled_by(100, i => "f({i}) # step {i}").join("\n")
  alone = coded_size(split_texts([program]))
  expect coded_size(split_texts([program, program.replace("f(", "g(")])) <= alone + 3
}

test "any bytes are refused, or give comments whose words exist" (input: List<u8>) {
  parts = split_texts(["#a\nx #b\ny #a\n"])
  comments = decode(input, parts.gaps, copies_in(parts), parts.words) catch _ { return }
  expect comments.size == 3 and comments.all(comment => comment < 2)
}
