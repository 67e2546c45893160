import ./tokens { first_name }

fn run(first: Int, count: Size) -> List<Token> { List.filled_by(count, i => u32(first + i)) }

fn stretch(from: Size, to: Size, length: Size) -> RenamedCopy { RenamedCopy { from, to, length } }

// This is for files that have the same gap before every token.
fn stretches_of(before: [Token], from: Size, after: [Token], to: Size) -> List<RenamedCopy> {
  stretches(
    Attempt { start: from, tokens: before, layout: List.filled(before.size, u32(0)) },
    Attempt { start: to, tokens: after, layout: List.filled(after.size, u32(0)) },
  )
}

test "what's before, between and after the changes is found" {
  before = run(100, 100)
  after = run(100, 20) + [7] + run(125, 40) + [7, 8] + run(165, 35)
  expect stretches_of(before, 1000, after, 2000)
    == [stretch(1000, 2000, 20), stretch(1025, 2021, 40), stretch(1065, 2063, 35)]
}

test "a few new names leave one stretch, but a list that has moved along doesn't" {
  before = run(first_name, 100)
  renamed = run(first_name, 50) + run(first_name + 500, 2) + run(first_name + 52, 48)
  expect stretches_of(before, 0, renamed, 100) == [stretch(0, 100, 100)]
  expect stretches_of(before, 0, run(first_name + 1, 100), 100) == [stretch(1, 100, 99)]
}

test "stretches are in order, and are the same in both files" (one: List<u8>, other: List<u8>) {
  before = one.flat_map(pick => run(pick % 4, pick % 13))
  after = other.flat_map(pick => run(pick % 4, pick % 13))
  var done = 0
  for RenamedCopy { from, to, length } in stretches_of(before, 0, after, 0) {
    expect done <= to and before[from..from + length] == after[to..to + length]
    done = to + length
  }
}

test "a copy stops where a stretch begins or ends" {
  all = [stretch(0, 100, 20), stretch(30, 125, 20)]
  expect lead_at(all, 90, 140) == Lead { end: 100 }
  expect lead_at(all, 105, 140) == Lead { from: 5, end: 120 }
  expect lead_at(all, 120, 140) == Lead { end: 125 }
  expect lead_at(all, 125, 140) == Lead { from: 30, end: 140 }
  expect lead_at(all, 145, 150) == Lead { end: 150 }
}
