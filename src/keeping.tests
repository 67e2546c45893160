// An answer that's mostly copied.
const usual = Written { token_count: 300, spelled_count: 100 }

// The share of the usual answers has been used up.
const full = Tally { token_count: 16_000, wanted_count: 1000 + head_start / 16 }

test "a file that has much that's new, or may have a twin, is wanted unless it's a repeat" {
  file = each(Written { ..usual, spelled_count: 101 }, Written { ..usual, is_twin: true })
  expect full.wants(file)
  expect not Tally.new().wants(Written { ..file, is_repeat: true })
}

test "a share of the others is wanted, if they have something new and aren't close attempts" {
  expect not full.wants(usual)

  roomy = Tally { ..full, wanted_count: full.wanted_count - 1 }
  expect roomy.wants(usual)
  expect not roomy.wants(Written { ..usual, spelled_count: 0 })
  expect not roomy.wants(Written { ..usual, is_close: true })
}

test "a file is counted unless it's a close attempt" {
  var tally = Tally.new()
  tally.count(usual)
  tally.count(Written { ..usual, is_repeat: true })
  tally.count(Written { ..usual, is_twin: true, is_close: true })
  expect tally == Tally { token_count: 600, spelled_count: 200, wanted_count: 300 }
}
