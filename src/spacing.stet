// The spacing stream, which says what gap comes before each token. Each gap is in some situation,
// such as beside a comparison, or before a statement that's two braces deep. The first gap in each
// situation of a file is written, and the rest are expected to be the same. A file that "follows"
// its sources expects their gaps instead, inside its copies.
//
// A file's fields are whether it follows, how many gaps are surprises, where those are, and then
// the gaps that have to be written, in order.
import ./damage { Damage }
import ./dictionary { Words }
import ./fields { Field, Reader, Width, Writer, number_field }
import ./grammar { RenamedCopy }
import ./situations { Situation, Tracker, situation_count }
import ./streams { comment_mark }
import ./tokens { Token }

// The contexts. A gap has that of its situation, or if it's a surprise, of what was expected.
const follows_context = 0
const count_context = 1
const place_context = 2
const first_situation_context = 3
const first_surprise_context = first_situation_context + situation_count
const surprise_context_count = 32

const widths: List<Width> = List.filled_by(
  first_surprise_context + surprise_context_count,
  context => {
    if context == follows_context { 1 } else { 8 }
  },
)

// What's expected in a situation that hasn't come up yet.
const unknown = u32.max_value()

inline fn gap_context(situation: Situation, expected: u32) -> Size {
  if expected == unknown { return first_situation_context + situation }
  first_surprise_context + min(Int(expected), surprise_context_count - 1)
}

// What has been seen of one file's layout.
type Habits { expected: [u32; situation_count] = [unknown; situation_count], tracker: Tracker }

fn Habits.new() -> Habits { Habits { tracker: Tracker.new() } }

// Moves past tokens for as long as `accept` returns true for each one's offset and the gap that's
// expected before it. Returns how many that was.
inline fn Habits.pass_while(edit self, file: [Token], accept: fn(Size, u32) -> Bool) -> Size {
  var tracker = @tracker, count = file.size
  for offset, token in file {
    var after = tracker
    if not accept(offset, @expected[after.pass(token)]) {
      count = offset
      break
    }

    tracker = after
  }

  @tracker = tracker
  count
}

// A gap becomes the habit unless it has a comment, or is a blank line where there's usually none.
inline fn Habits.learn(edit self, situation: Situation, gap: u32, words: Words) {
  var line_count = 0
  for byte in words.text_of(gap) {
    if byte == comment_mark { return }
    line_count += Int(byte == '\n')
  }

  if line_count <= 1 or @expected[situation] == unknown { @expected[situation] = gap }
}

// One way to write a file's gaps.
type Draft { surprises: List<Size> = [], fields: List<Field> = [] }

pub type SpacingWriter {
  writer: Writer,
  gaps: List<u32> = [],  // of the files so far
  draft: Draft = Draft {},
  other_draft: Draft = Draft {},
}

pub fn SpacingWriter.new() -> SpacingWriter { SpacingWriter { writer: Writer.new(widths) } }

// `all` has the tokens so far. Those of this file come after `gaps`, and include `copies`.
pub fn SpacingWriter.add_file(
  edit self,
  gaps: [u32],
  all: [Token],
  copies: [RenamedCopy],
  words: Words,
) {
  start = @gaps.size
  @gaps.extend(gaps)
  @draft.fill(@gaps, all, start, [], words)

  var follows = false
  if is_worth_following(@gaps, copies, @draft.surprises.size, gaps.size) {
    @other_draft.fill(@gaps, all, start, copies, words)
    follows = @other_draft.rough_price() < @draft.rough_price()
    if follows { swap(edit @draft, edit @other_draft) }
  }

  @writer.write(Field { context: follows_context, symbol: u8(Int(follows)) })
  @writer.write(number_field(count_context, @draft.surprises.size))
  var next = start
  for at in @draft.surprises {
    @writer.write(number_field(place_context, at - next))
    @writer.adapt()
    next = at + 1
  }

  for field in @draft.fields {
    @writer.write(field)
    @writer.adapt()
  }

  @writer.adapt()
}

pub fn SpacingWriter.finish(take self) -> List<u8> { (take @writer).finish() }

// It is if that makes fewer surprises, or leaves nothing at all to write.
simd fn is_worth_following(
  gaps: [u32],
  copies: [RenamedCopy],
  surprise_count: Size,
  file_size: Size,
) -> Bool {
  var differing = 0, copied = 0
  for repeat in copies {
    before = gaps[repeat.from..repeat.from + repeat.length]
    after = gaps[repeat.to..repeat.to + repeat.length]
    for offset in 0..repeat.length { differing += Int(before[offset] != after[offset]) }
    if differing > surprise_count { return false }
    copied += repeat.length
  }

  differing < surprise_count or (differing == 0 and copied == file_size)
}

fn Draft.rough_price(self) -> Int { 5 * @surprises.size + @fields.size }

fn Draft.fill(
  edit self,
  gaps: [u32],
  all: [Token],
  start: Size,
  followed: [RenamedCopy],
  words: Words,
) {
  @surprises.clear()
  @fields.clear()
  var habits = Habits.new(), done = start
  for repeat in followed {
    @add_by_habit(gaps[..repeat.to], all, done, edit habits, words)
    done = repeat.to + repeat.length
    _ = habits.pass_while(all[repeat.to..done], (_, _) => true)
    for at in repeat.to..done {
      expected = gaps[at - (repeat.to - repeat.from)]
      if gaps[at] != expected { @add(at, 0, expected, gaps[at]) }
    }
  }

  @add_by_habit(gaps, all, done, edit habits, words)
}

// Adds the gaps from `start` on.
fn Draft.add_by_habit(
  edit self,
  gaps: [u32],
  all: [Token],
  start: Size,
  edit habits: Habits,
  words: Words,
) {
  var at = start
  loop {
    rest = gaps[at..]
    at += habits.pass_while(all[at..at + rest.size], (offset, expected) => rest[offset] == expected)
    if at == gaps.size { return }

    situation = habits.tracker.pass(all[at])
    @add(at, situation, habits.expected[situation], gaps[at])
    habits.learn(situation, gaps[at], words)
    at += 1
  }
}

inline fn Draft.add(edit self, at: Size, situation: Situation, expected: u32, gap: u32) {
  if expected != unknown { @surprises.push(at) }
  @fields.push(number_field(gap_context(situation, expected), gap, :word))
}

pub type SpacingReader {
  reader: Reader,
  pub readonly gaps: List<u32> = [],  // of the files so far
  surprises: List<Size> = [],         // those that are still to come in the file, the last first
}

pub fn SpacingReader.new(input: [u8]) -> SpacingReader {
  SpacingReader { reader: Reader.new(widths, input) }
}

// Reads the gaps of the file that's the end of `all`, and includes `copies`.
pub fn SpacingReader.read_file(edit self, all: [Token], copies: [RenamedCopy], words: Words) {
  start = @gaps.size
  follows = @reader.number(follows_context, 2) == 1
  @read_surprises(start, all.size)
  @gaps.grow_to(all.size, 0)

  var habits = Habits.new(), done = start
  for repeat in if follows { copies } else { [] } {
    @read_by_habit(all[..repeat.to], done, edit habits, words)
    done = repeat.to + repeat.length
    _ = habits.pass_while(all[repeat.to..done], (_, _) => true)
    for at in repeat.to..done {
      @gaps[at] = @gaps[at - (repeat.to - repeat.from)]
      if @surprises.last() == at { @read_gap(at, gap_context(0, @gaps[at]), words) }
    }
  }

  @read_by_habit(all, done, edit habits, words)
  @reader.adapt()
}

fn SpacingReader.read_surprises(edit self, start: Size, end: Size) {
  var next = start
  for _ in 0..@reader.number(count_context, end - start + 1) {
    at = next + @reader.number(place_context, end - next)
    @reader.adapt()
    @surprises.push(at)
    next = at + 1
  }

  @surprises.reverse()
}

// Reads the gaps from `start` to the end of `all`.
fn SpacingReader.read_by_habit(
  edit self,
  all: [Token],
  start: Size,
  edit habits: Habits,
  words: Words,
) {
  var at = start
  loop {
    end = min(@surprises.last() else all.size, all.size)
    edit rest = @gaps[at..end]
    at += habits.pass_while(all[at..end], (offset, expected) => {
      rest[offset] = expected
      expected != unknown
    })

    if at == all.size { return }

    situation = habits.tracker.pass(all[at])
    @read_gap(at, gap_context(situation, habits.expected[situation]), words)
    habits.learn(situation, @gaps[at], words)
    at += 1
  }
}

inline fn SpacingReader.read_gap(edit self, at: Size, context: Size, words: Words) {
  @gaps[at] = u32(@reader.number(context, words.count(), :word))
  @reader.adapt()
  if @surprises.last() == at { @surprises.pop() }
}

pub fn SpacingReader.finish(self) fails Damage { @reader.finish() }
