// Splits files into separate streams of tokens, spacing and comments, and joins those again.
part proofs/streams

import ./budget { Budget }
import ./lexer
import ./tokens { Token }

// Stands for a comment in the text of a gap, which is otherwise all spacing.
pub const comment_mark: u8 = '#'

// The distinct texts of each kind, in order of first use. The streams refer to them by position.
pub data Vocabulary {
  names: List<List<u8>> = [],
  literals: List<List<u8>> = [],
  gaps: List<List<u8>> = [],
  comments: List<List<u8>> = [],
}

pub data Streams {
  words: Vocabulary = Vocabulary {},
  tokens: List<Token> = [],  // of all the files, each with `end_of_file` after it
  gaps: List<u32> = [],      // what comes before each token
  comments: List<u32> = [],  // one for each comment mark in those gaps
}

pub inline fn Vocabulary.text_of(self, token: Token) -> [u8] {
  claim @spelling(token) == result

  if tokens.is_name(token) {
    @names[token - tokens.first_name]
  } else if token >= tokens.first_literal {
    @literals[token - tokens.first_literal]
  } else {
    tokens.built_in[token].bytes
  }
}

pub spec fn Vocabulary.marks_in(self, gap: Int) -> Int {
  (@gaps.get(gap) else []).count(byte => byte == comment_mark)
}

pub spec fn Vocabulary.mark_count(self, gaps: [u32]) -> Int { gaps.sum(gap => @marks_in(gap)) }

pub fn split(sources: [[u8]]) -> Streams {
  claim result.is_joined_as(sources)
  claim result.has_its_words() and result.comments.size == result.words.mark_count(result.gaps)

  var splitter = Splitter.new()
  for index, source in sources { splitter.add_file(source, proof_only(sources[..index])) }

  proof comments_are_counted(splitter.streams.steps(), [], splitter.streams.comment_texts())
  proof marks_are_counted(splitter.streams, splitter.streams.gaps.size)
  take splitter.streams
}

pub proof fn joining_undoes_splitting(sources: [[u8]]) {
  claim if split(sources) returns parts { parts.join() == sources }
}

type Splitter {
  streams: Streams = Streams {},
  token_ids: Map<List<u8>, Token>,
  gap_ids: Map<List<u8>, u32> = Map(),
  comment_ids: Map<List<u8>, u32> = Map(),
}
  claim @streams.has_its_words()
  claim every text, token in @token_ids { @streams.words.spelling(token) == text }
  claim are_ids(@gap_ids, @streams.words.gaps) and are_ids(@comment_ids, @streams.words.comments)

fn Splitter.new() -> Splitter {
  claim result.streams.is_joined_as([])

  var token_ids = Map<List<u8>, Token>()
  for id, text in tokens.built_in { token_ids[copy text.bytes] = u32(id) }
  Splitter { token_ids }
}

fn Splitter.add_file(edit self, source: [u8], earlier: ProofOnly<List<List<u8>>>) {
  proved require @streams.is_joined_as(earlier)
  claim @streams.is_joined_as(earlier + [source])

  var gap = List<u8>(), at: Size = 0

  if not lexer.is_text(source) {
    @add_token(gap, @token_for(source, :literal))
    at = source.size
  }

  while at < source.size {
    invariant at <= source.size and @streams.has_reached(gap, earlier, source[..at])

    piece = lexer.piece_at(source, at)
    text = source[at..piece.end]
    at = piece.end
    match piece.kind {
      :spacing => {
        proof spacing_is_kept(@streams.steps(), gap, @streams.comment_texts(), text)
        gap.extend(text)
      }
      :comment => {
        @add_comment(text)
        gap.push(comment_mark)
      }
      :word | :literal | :mark => {
        @add_token(gap, @token_for(text, piece.kind))
        gap.clear()
      }
    }
  }

  @add_token(gap, tokens.end_of_file)
}

fn Splitter.add_comment(edit self, text: [u8]) {
  claim @streams.steps() == (old @streams).steps()
  claim @streams.comment_texts() == (old @streams).comment_texts() + [text]

  @streams.comments.push(id_of(text, edit @comment_ids, edit @streams.words.comments))
}

fn Splitter.add_token(edit self, gap: [u8], token: Token) {
  proved require @streams.words.spelling(token) is not none

  claim @streams.steps() == (old @streams).steps() + [(old @streams).words.step(gap, token)]
  claim @streams.comment_texts() == (old @streams).comment_texts()

  @streams.gaps.push(id_of(gap, edit @gap_ids, edit @streams.words.gaps))
  @streams.tokens.push(token)
}

fn Splitter.token_for(edit self, text: [u8], kind: lexer.Kind) -> Token {
  claim @streams.words.spelling(result) == text
  claim @streams.steps() == (old @streams).steps()
  claim @streams.comment_texts() == (old @streams).comment_texts()

  if @token_ids.get(text) is some(known) { return known }

  edit words = if kind == :word { @streams.words.names } else { @streams.words.literals }
  token = u32(words.size + if kind == :word { tokens.first_name } else { tokens.first_literal })
  if tokens.is_name(token) != (kind == :word) { panic("there are more literals than tokens") }
  words.push(text)
  @token_ids[text] = token
  token
}

// Adds the text to `words` if it's new.
fn id_of(text: [u8], edit ids: Map<List<u8>, u32>, edit words: List<List<u8>>) -> u32 {
  proved require are_ids(ids, words)
  claim are_ids(ids, words) and (old words).is_prefix_of(words) and words.get(result) == text

  if ids.get(text) is some(known) { return known }

  id = u32(words.size)
  words.push(text)
  ids[text] = id
  id
}

// Returns what's left of `room` after the files that `join` would make.
pub fn Streams.after_joining(self, room: Budget) -> Budget {
  proved require @has_its_words()
  claim never panics

  var left = room
  for token in @tokens {
    left = left.after(
      if token == tokens.end_of_file { budget.per_word } else { @words.text_of(token).size }
    )
  }

  for gap in @gaps { left = left.after(@words.gaps[gap].size) }
  for comment in @comments { left = left.after(@words.comments[comment].size) }
  left
}

// Returns the contents of each file.
pub fn Streams.join(self) -> List<List<u8>> {
  proved require @has_its_words() and @comments.size == @words.mark_count(@gaps)

  claim never panics
  claim if joined(@steps(), [], @comment_texts()) is some(whole) { result == whole.files }

  var files = List<List<u8>>(), file = List<u8>(), next_comment = 0
  for at, token in @tokens {
    invariant next_comment == @words.mark_count(@gaps[..at]) and next_comment <= @comments.size
    invariant joined(@steps()[..at], [], @comment_texts()[..next_comment]) == Joined { files, file }

    gap = @words.gaps[@gaps[at]]
    prove @words.mark_count(@gaps[..at + 1]) <= @comments.size
    for offset, byte in gap {
      invariant 0 <= next_comment
        and next_comment + gap[offset..].count(each => each == comment_mark)
          == @words.mark_count(@gaps[..at + 1])
      invariant next_comment <= @comments.size
      invariant joined(@steps()[..at], gap[..offset], @comment_texts()[..next_comment])
        == Joined { files, file }

      if byte == comment_mark {
        file.extend(@words.comments[@comments[next_comment]])
        next_comment += 1
      } else {
        file.push(byte)
      }
    }

    prove @words.spelling(token) is not none
    file.extend(@words.text_of(token))
    if token == tokens.end_of_file { files.push(replace(edit file, [])) }
  }

  proof comments_are_counted(@steps(), [], @comment_texts())
  proof comments_are_counted(@steps(), [], @comment_texts()[..next_comment])
  files
}
