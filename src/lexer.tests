// Shows each piece other than spacing as kind:text.
fn pieces(source: Str) -> Text {
  var shown = List<Text>(), at: Size = 0
  while at < source.size {
    piece = piece_at(source.bytes, at)
    if piece.kind != :spacing {
      shown.push("{piece.kind.name}:{source.bytes[at..piece.end].utf8_lossy()}")
    }

    at = piece.end
  }

  shown.join(" ")
}

test "words, numbers and marks" {
  expect pieces("let größe_2=x<=1.5") == "word:let word:größe_2 mark:= word:x mark:<= literal:1.5"
  expect pieces("0..9 0xff 1.") == "literal:0 mark:.. literal:9 literal:0xff literal:1 mark:."
  expect pieces("a/b/") == "word:a mark:/ word:b mark:/"
}

test "strings hide comment marks and escaped quotes" {
  expect pieces(`"a\"#" b '\\' c`) == `literal:"a\"#" word:b literal:'\\' word:c`
}

test "a comment stops before its line's end, or at its closing mark" {
  expect pieces("a # b\r\nc // d\n/* e\n*/f")
    == "word:a comment:# b word:c comment:// d comment:/* e\n*/ word:f"
}

test "what's never closed is still a piece" {
  expect pieces("\"a b\nc") == "literal:\"a b word:c"
  expect pieces("\"a\\") == "literal:\"a\\"
  expect pieces("/*/ a") == "comment:/*/ a"
}
