// The spacing stream, which says what gap comes before each token. It's coded after the tokens, so
// a gap can be predicted from the tokens on both sides, from the habits of the file's author, and
// from the gap at the same place in a copy's source.
import ../damage { Damage }
import ../mixer { hash }
import ../range_coder { Coder, Reader, Writer }
import ../tokens { Class, Token, class_count, class_of }
import ../grammar { RenamedCopy }
import ./transcript

// Once this many gaps in a row have been their source's, one quick bit says whether the next is.
const trusted_streak = 24

const open_brace = tokens.built_in_class("\{")
const close_brace = tokens.built_in_class("}")

pub fn encode(gaps: [u32], all: [Token], copies: [RenamedCopy], words: [List<u8>]) -> List<u8> {
  var writer = Writer.new(), coded = copy gaps
  code_gaps(edit writer, edit coded, all, copies, words) catch _ { panic("each gap has a word") }
  writer.finish()
}

pub fn decode(input: [u8], all: [Token], copies: [RenamedCopy], words: [List<u8>]) -> List<u32> {
  proved require grammar.are_in_order(copies, 0, all.size) and words.size < 1 << 32

  claim never panics
  claim if succeeds {
    result.size == all.size and every gap in result { gap < words.size }
  }

  if words.is_empty() and not all.is_empty() { fail Damage.bad_number }

  var reader = Reader.new(input), gaps = List.filled(all.size, u32(0))
  code_gaps(edit reader, edit gaps, all, copies, words)
  reader.finish()
  gaps
}

// What has been seen of one file's layout.
type Habits {
  file: u64,                     // a hash that no other file has
  streak: Int = trusted_streak,  // so that a file that's laid out like its source costs nothing
  depth: Int = 0,
  previous: Class = 0,
  last_gap: u32 = 0,
  last_break: u32 = 0,
  first_indent: u32 = 0,  // the first line break inside braces, which shows the style of the rest
  gap_before: List<u32> = List.filled(class_count, u32(0)),
}

fn Habits.contexts(self, next: Class, source_gap: u32?) -> [u64; 6] {
  source = if source_gap is some(gap) { Int(gap) } else { -1 }
  between = hash(u64(@previous) << 8, next)
  [
    hash(@file, source),
    @file ^ between,
    hash(hash(between, source), min(@streak, 2)),
    hash(hash(between, @last_break), @first_indent),
    hash(hash(between, @depth), @first_indent),
    hash(hash(between, @last_gap), @gap_before[next]),
  ]
}

fn Habits.learn(edit self, gap: u32, is_break: Bool, next: Class, source_gap: u32?) {
  if source_gap is some(source) {
    @streak = if gap == source { @streak + 1 } else { 0 }
  }

  if is_break {
    @last_break = gap
    if @depth > 0 and @first_indent == 0 { @first_indent = gap }
  }

  @depth += Int(next == open_brace) - Int(next == close_brace)
  @gap_before[next] = gap
  (@previous, @last_gap) = (next, gap)
}

// A writer codes what's in `gaps`, and a reader fills it.
fn code_gaps<C: Coder>(
  edit coder: C,
  edit gaps: [u32],
  all: [Token],
  copies: [RenamedCopy],
  words: [List<u8>],
) fails Damage {
  claim if every gap in old gaps { gap < words.size } {
    every gap in gaps { gap < words.size }
  }

  // A carriage return isn't a break here, and archives rely on that.
  is_break = words.map(word => word.has('\n'))
  var quick = mixer.new<2>(all.size / 64, 1), full = mixer.new<6>(all.size, 4)
  var habits = Habits { file: 0 }
  spec var done = 0
  transcript.each_source(copies, all.size, (at, source) => {
    invariant quick.situation_count() == 1 and full.situation_count() == 4
    invariant if every gap in old gaps { gap < words.size } {
      every gap in gaps { gap < words.size }
    }

    invariant 0 <= habits.streak <= trusted_streak + done and -done <= habits.depth <= done
    invariant habits.gap_before.size == class_count

    spec done += 1
    next = class_of(all[at])
    source_gap = source.map(from => gaps[from])

    var known: u32? = none
    if source_gap is some(gap) and habits.streak >= trusted_streak {
      streak_size = u64(habits.streak).bit_width()
      quick.begin([hash(0, streak_size), hash(hash(u64(habits.previous) << 8, next), gap)], 0)
      if quick.code_bit(edit coder, gaps[at] == gap) { known = gap }
    }

    gaps[at] = known else {
      situation = if source is none { 3 } else { min(habits.streak / 4, 2) }
      full.begin(habits.contexts(next, source_gap), situation)
      u32(full.code_number(edit coder, gaps[at], words.size))
    }

    habits.learn(gaps[at], is_break[gaps[at]], next, source_gap)
    if all[at] == tokens.end_of_file { habits = Habits { file: hash(0, at) } }
  })
}
