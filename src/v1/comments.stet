// The comment stream, which says what comment each mark in a gap stands for: the one at the same
// place in a copy's source, the next new one, or an earlier one by its number.
import ../budget { Budget }
import ../damage { Damage }
import ../mixer { hash }
import ../range_coder { Coder, Reader, Writer }
import ../streams { Vocabulary, comment_mark }
import ../grammar { RenamedCopy }
import ./transcript

pub fn encode(comments: [u32], gaps: [u32], copies: [RenamedCopy], words: Vocabulary) -> List<u8> {
  var writer = Writer.new()
  _ = code_comments(edit writer, comments, gaps, copies, words) catch _ {
    panic("each comment has a word")
  }

  writer.finish()
}

pub fn decode(input: [u8], gaps: [u32], copies: [RenamedCopy], words: Vocabulary) -> List<u32> {
  proved require grammar.are_in_order(copies, 0, gaps.size) and words.comments.size < 1 << 32
  proved require every gap in gaps { gap < words.gaps.size }

  claim never panics
  claim if succeeds {
    result.size == words.mark_count(gaps) and every id in result { id < words.comments.size }
  }

  var reader = Reader.new(input)
  comments = code_comments(edit reader, [], gaps, copies, words)
  reader.finish()
  comments
}

// Returns what's left of `room` after a comment, and its place, for each mark in these gaps.
pub fn after_marks(gaps: [u32], words: Vocabulary, room: Budget) -> Budget {
  proved require every gap in gaps { gap < words.gaps.size }
  claim never panics

  mark_counts = mark_counts_of(words)
  var left = room
  for gap in gaps { left = left.after(mark_counts[gap], 12) }
  left
}

pub fn mark_counts_of(words: Vocabulary) -> List<Size> {
  claim result.size == words.gaps.size and every id, count in result { count == words.marks_in(id) }

  words.gaps.map(gap => gap.count(byte => byte == comment_mark))
}

// Returns the comments that were coded. A reader has none that are `wanted`.
fn code_comments<C: Coder>(
  edit coder: C,
  wanted: [u32],
  gaps: [u32],
  copies: [RenamedCopy],
  words: Vocabulary,
) -> List<u32> fails Damage {
  claim if succeeds {
    result.size == words.mark_count(gaps) and every id in result { id < words.comments.size }
  }

  mark_counts = mark_counts_of(words)
  var model = Model { mixer: mixer.new<3>(gaps.size / 8, 2), word_count: words.comments.size }
  var comments = List<u32>(), places = List<Size>()
  spec var done = 0
  transcript.each_source(copies, gaps.size, (at, source) => {
    invariant 0 <= done <= gaps.size and comments.size == words.mark_count(gaps[..done])
    invariant model.word_count == words.comments.size
      and every id in comments { id < words.comments.size }
    invariant places.size == comments.size and every place in places { place < done }
    invariant are_places(places, gaps, words)

    spec done += 1
    for ordinal in 0..mark_counts[gaps[at]] {
      invariant comments.size == words.mark_count(gaps[..at]) + ordinal
      invariant model.word_count == words.comments.size
        and every id in comments { id < words.comments.size }
      invariant places.size == comments.size and every place in places { place <= at }
      invariant are_places(places, gaps, words)

      if coder.is_overrun() { fail Damage.cut_short }

      var copied: u32? = none
      if source is some(from) and ordinal < mark_counts[gaps[from]] {
        copied = comments[places.partition_point(place => place < from) + ordinal]
      }

      comments.push(model.code(edit coder, wanted.get(comments.size) else 0, copied))
      places.push(at)
    }
  })

  comments
}

// Whether each comment's place is far enough on to have had that many marks by its end.
spec fn are_places(places: [Size], gaps: [u32], words: Vocabulary) -> Bool {
  every index, place in places {
    place < gaps.size and index < words.mark_count(gaps[..place + 1])
  }
}

type Way = copied | new | known

type Model {
  mixer: mixer.Mixer<3>,
  word_count: Size,
  words_used: Size = 0,
  last_comment: u32 = 0,
  last_way: Way = :copied,
}
  claim @words_used <= @word_count and @mixer.situation_count() == 2

fn Model.code<C: Coder>(edit self, edit coder: C, wanted: u32, copied: u32?) -> u32 {
  claim @word_count == old @word_count and (fails or result == copied or result < @word_count)

  has_source = Int(copied is not none)
  @mixer.begin(
    [
      hash(u64(has_source) << 8, Int(@last_way)),
      hash(u64(has_source) << 32, @last_comment),
      hash(u64(has_source) << 32, copied else 0),
    ],
    has_source,
  )

  if copied is some(comment) and @mixer.code_bit(edit coder, wanted == comment) {
    (@last_way, @last_comment) = (:copied, comment)
  } else if @words_used < @word_count and @mixer.code_bit(edit coder, wanted == @words_used) {
    (@last_way, @last_comment) = (:new, u32(@words_used))
    @words_used += 1
  } else {
    (@last_way, @last_comment) = (:known, u32(@mixer.code_number(edit coder, wanted, @words_used)))
  }

  @last_comment
}
