// What streams stand for, in terms of their texts and not their ids.
part of streams

// A token, with the gap before it.
spec data Step { gap: List<u8>, text: List<u8>, ends_file: Bool }

// The files that have ended, and what there is of the next.
spec data Joined { files: List<List<u8>>, file: List<u8> }

// Joins some steps and then part of a gap. It's none unless that uses up just these comments.
spec fn joined(steps: [Step], gap: [u8], comments: [[u8]]) -> Joined? {
  decreases (steps.size, gap.size)

  if gap.last() is some(byte) {
    is_mark = byte == comment_mark
    if is_mark and comments.is_empty() { return none }
    before = try joined(steps, gap[..gap.size - 1], comments[..comments.size - Int(is_mark)])
    added = if is_mark { comments[comments.size - 1] } else { [byte] }
    return Joined { files: before.files, file: before.file + added }
  }

  step = steps.last() else {
    return if comments.is_empty() { Joined { files: [], file: [] } } else { none }
  }

  before = try joined(steps[..steps.size - 1], step.gap, comments)
  file = before.file + step.text
  if step.ends_file {
    Joined { files: before.files + [file], file: [] }
  } else {
    Joined { files: before.files, file }
  }
}

spec fn Vocabulary.spelling(self, token: Token) -> [u8]? {
  if tokens.is_name(token) { return @names.get(token - tokens.first_name) }
  if token >= tokens.first_literal { return @literals.get(token - tokens.first_literal) }
  tokens.built_in[token].bytes
}

spec fn Vocabulary.step(self, gap: [u8], token: Token) -> Step {
  Step { gap, text: @spelling(token) else [], ends_file: token == tokens.end_of_file }
}

spec fn Streams.steps(self) -> [Step] {
  range_list(0, @tokens.size).map(at => {
    @words.step(@words.gaps.get(@gaps.get(at) else 0) else [], @tokens.get(at) else 0)
  })
}

spec fn Streams.comment_texts(self) -> [[u8]] {
  @comments.map(id => @words.comments.get(id) else [])
}

spec fn Streams.has_its_words(self) -> Bool {
  @gaps.size == @tokens.size
    and (every token in @tokens { @words.spelling(token) is not none })
    and (every id in @gaps { id < @words.gaps.size })
    and every id in @comments { id < @words.comments.size }
}

// Whether the streams, and then `gap`, stand for these files and the start of another.
spec fn Streams.has_reached(self, gap: [u8], files: [[u8]], file: [u8]) -> Bool {
  joined(@steps(), gap, @comment_texts()) == Joined { files, file }
}

spec fn Streams.is_joined_as(self, files: [[u8]]) -> Bool { @has_reached([], files, []) }

spec fn are_ids(ids: Map<List<u8>, u32>, words: [[u8]]) -> Bool {
  every text, id in ids { words.get(id) == text }
}

proof fn spacing_is_kept(steps: [Step], gap: [u8], comments: [[u8]], spacing: [u8]) {
  require every byte in spacing { byte != comment_mark }

  claim if joined(steps, gap, comments) is some(before) {
    joined(steps, gap + spacing, comments)
      == Joined { files: before.files, file: before.file + spacing }
  }

  if not spacing.is_empty() {
    spacing_is_kept(steps, gap, comments, spacing[..spacing.size - 1])
  }
}

proof fn comments_are_counted(steps: [Step], gap: [u8], comments: [[u8]]) {
  decreases (steps.size, gap.size)

  claim if joined(steps, gap, comments) is not none {
    comments.size == steps.sum(step => step.gap.count_of(comment_mark)) + gap.count_of(comment_mark)
  }

  if gap.last() is some(byte) {
    used = min(Int(byte == comment_mark), comments.size)
    comments_are_counted(steps, gap[..gap.size - 1], comments[..comments.size - used])
  } else if steps.last() is some(step) {
    comments_are_counted(steps[..steps.size - 1], step.gap, comments)
  }
}

proof fn marks_are_counted(parts: Streams, end: Int) {
  require parts.has_its_words(), 0 <= end <= parts.gaps.size

  claim parts.words.mark_count(parts.gaps[..end])
    == parts.steps()[..end].sum(step => step.gap.count_of(comment_mark))

  if end > 0 { marks_are_counted(parts, end - 1) }
}
