import ../samples { Fragment, source_of, split, split_texts }
import ../streams { Streams }

fn encoded(parts: Streams) -> Encoded { encode(parts.tokens, Totals.of(parts)) }

fn expect_round_trip(parts: Streams) {
  Encoded { bytes, copies } = encoded(parts)
  expect decode(bytes, Totals.of(parts)) == Decoded { tokens: parts.tokens, copies }
}

test "tokens read back" (files: List<List<Fragment>>) {
  expect_round_trip(split(files.map(file => source_of(file))))
}

test "a file of several passages reads back, with more names than count as recent" {
  words = List.filled_by(3000, i => "v{i * i % 101} {i % 70}")
  expect_round_trip(split_texts([words.join(" + "), samples.total]))
}

test "a renamed program is one copy" {
  length = split_texts([samples.total]).tokens.size
  expect encoded(split_texts([samples.total, samples.renamed_total])).copies.last()
    == RenamedCopy { from: 0, to: length, length }
}

test "a stream that's too short or too long is refused" {
  parts = split_texts([samples.total, samples.renamed_total])
  bytes = encoded(parts).bytes
  for size in 0..bytes.size {
    expect decode(bytes[..size], Totals.of(parts)) fails :cut_short
  }

  expect decode(bytes + [0], Totals.of(parts)) fails :extra_bytes
}

test "any bytes are refused, or give tokens whose words exist" (input: List<u8>, count: u8) {
  Decoded { tokens: all, .. } = decode(input, Totals {
    tokens: count,
    names: 2,
    literals: 1,
  }) catch _ {
    return
  }

  expect all.size == count
  expect all.all(token => token <= tokens.first_literal or 0 <= Int(token) - tokens.first_name < 2)
}
