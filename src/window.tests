import ./samples { Fragment, history_of, source_of }
import ./scanner { Scanner }

// Returns a window with the files that are to be kept, and the last, and where that one begins.
fn window_of(files: [(List<Fragment>, Bool)]) -> (Window, Size) {
  var scanner = Scanner.new(), window = Window.new(), start: Size = 0, was_kept = true
  for (fragments, is_kept) in files {
    if not was_kept { window.truncate(start) }
    (start, was_kept) = (window.tokens.size, is_kept)
    scanner.scan(source_of(fragments))
    window.extend(scanner.file_tokens(), scanner.words.words.count())
  }

  (window, start)
}

test "matches are those of a plain history, whatever has been forgotten" (
  files: List<(List<Fragment>, Bool)>,
  offset: u8,
) {
  (window, start) = window_of(files)
  plain = history_of(window.tokens)
  to = min(start + offset, window.tokens.size)
  limit = min(window.tokens.size - to, max_length)
  for from in 0..to {
    expect window.match_length(from, to, limit) == plain.match_length(from, to, limit)
  }
}

test "a name is remembered for just as long as in a plain history" {
  name = u32(tokens.first_name + 2)
  all = [name].list() + List.filled(max_length - each(0, 1), u32(1)) + [name]
  var window = Window.new()
  window.extend(all, 3)
  expect window.shapes.last() == history_of(all).shapes.last()
}

test "the likely starts are those where the first tokens match" (fragments: List<Fragment>) {
  (window, _) = window_of([([Fragment.program, :renamed].list() + fragments, true)])
  plain = history_of(window.tokens)
  for to in 64..plain.shapes.size - 3 {
    found = likely_starts(window.shapes[..68], window.shapes[to..to + 4])
    for from in 0..64 {
      expect ((found >> from) & 1 == 1) == (plain.match_length(from, to, 4) == 4)
    }
  }
}
