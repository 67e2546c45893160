import ./samples { Fragment, source_of, split }

// Expects the same tokens, kinds, gaps and comments as the plain splitter finds.
fn expect_like_splitter(sources: [List<u8>]) {
  var scanner = Scanner.new()
  for source in sources {
    scanner.scan(source)
    plain = split([source])
    expect scanner.file_tokens().map(token => {
      (tokens.class_of(token), copy scanner.words.words.text_of(token))
    }) == plain.tokens.map(token => (tokens.class_of(token), copy plain.words.text_of(token)))

    expect scanner.file_gaps().map(gap => copy scanner.gap_words.words.text_of(gap))
      == plain.gaps.map(gap => plain.words.gaps[gap])
    expect scanner.comments.map(comment => copy scanner.comment_words.words.text_of(comment))
      == plain.comments.map(comment => plain.words.comments[comment])
  }
}

test "any bytes are split as the plain splitter would" (sources: List<List<u8>>) {
  expect_like_splitter(sources)
}

test "so are programs, valid or not" (sources: List<List<Fragment>>) {
  expect_like_splitter(sources.map(source => source_of(source)))
}

test "so are runs of the bytes that matter, at any place in a window" (
  picks: List<u8>,
  lead: u8,
  is_lead_a_word: Bool,
) {
  alphabet = "==!<>+-*/..&|19ax_é \t\r\n\"'\\#(".bytes
  filler = List.filled(lead % 70, if is_lead_a_word { u8('w') } else { ' ' })
  expect_like_splitter([filler + picks.map(pick => alphabet[Int(pick) % alphabet.size])])
}

test "so is each tricky piece, across the edge of a window" {
  for piece in ["1.5", "a.5", "1..5", "1.5.5", "===", "->=", "...", "/*/", "/=/", "a<=b", "'a'b"] {
    for lead in 56..68 {
      expect_like_splitter([concat([";".repeat(lead), piece, " x"])])
    }
  }
}

test "each pair of bytes is judged as the lexer would" {
  for first in 1..256 {
    byte = u8(first)
    for second in 1..256 {
      piece = lexer.piece_at([byte, u8(second)], 0)
      expect is_two_byte_mark(byte, u8(second)) == (piece.kind == :mark and piece.end == 2)
      expect is_opening(byte, u8(second))
        == (piece.kind == :comment or (piece.kind == :literal and not byte.is_digit()))
      expect is_letter(byte) == (piece.kind == :word) and is_space(byte) == (piece.kind == :spacing)
    }
  }
}
