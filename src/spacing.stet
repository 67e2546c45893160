// The spacing stream, which says what gap comes before each token. Each gap is in some situation,
// such as beside a comparison, or before a statement that's two braces deep, and is expected to be
// like the last one there. A *style* has the first gap of each situation. A file takes the style of
// an earlier one or starts its own, and writes out the gaps that the style lacks. Or it *follows*
// its sources, and then inside its copies it expects their gaps instead.
//
// A file's fields are its way, how many gaps are surprises, where those are, and then the gaps that
// have to be written, in order.
import masks
import ./budget { Budget }
import ./counter
import ./damage { Damage }
import ./dictionary { Words }
import ./fields { Field, Reader, Width, Writer, number_field }
import ./grammar { RenamedCopy }
import ./situations { Situation, Tracker, situation_count }
import ./streams { comment_mark }
import ./tokens { Token }

// The contexts. A gap has that of its situation, or if it's a surprise, of what was expected.
const way_context = 0
const count_context = 1
const place_context = 2
const first_situation_context = 3
const first_surprise_context = first_situation_context + situation_count
const surprise_context_count = 32

const widths: List<Width> = List.filled_by(
  first_surprise_context + surprise_context_count,
  context => {
    if context == way_context { 6 } else { 8 }
  },
)

// What's expected in a situation that hasn't come up yet.
const unknown = u32.max_value()

inline fn gap_context(situation: Situation, expected: u32) -> Size {
  if expected == unknown { return first_situation_context + situation }
  first_surprise_context + min(Int(expected), surprise_context_count - 1)
}

type Style = [u32; situation_count]

const blank: Style = [unknown; situation_count]

// The ways. Any other is the style in that slot. The slots are filled in turn.
const style_count = 62
const own_style = style_count
const following = own_style + 1

spec fn has_words(style: Style, word_count: Int) -> Bool {
  every gap in style { gap == unknown or gap < word_count }
}

type Styles { slots: List<Style> = [], started: Size = 0 }

spec fn Styles.have_words(self, word_count: Int) -> Bool {
  every style in @slots { has_words(style, word_count) }
}

// Keeps what a file has shown of its style.
fn Styles.learn(edit self, way: Size, style: Style) {
  claim every count: Size {
    if has_words(style, count) and (old self).have_words(count) { @have_words(count) }
  }

  if way == following { return }

  slot = if way == own_style { @started % style_count } else { way }
  counter.add(edit @started, Int(way == own_style))
  @slots.grow_to(slot + 1, blank)
  for situation, gap in style {
    edit known = @slots[slot][situation]
    known = if gap != unknown or way == own_style { gap } else { known }
  }
}

// Returns the slot of a style that this one doesn't contradict, or else `own_style`.
simd fn Styles.way_for(self, style: Style) -> Size {
  @slots.find_where(slot => {
    masks.bitmask_x64(k => (slot[k] != style[k]) & (slot[k] != unknown) & (style[k] != unknown))
      == 0
  }) else own_style
}

// What has been seen of one file's layout.
type Habits { style: Style, expected: Style, tracker: Tracker }

fn Habits.new(style: Style) -> Habits { Habits { style, expected: style, tracker: Tracker.new() } }

spec fn Habits.have_words(self, word_count: Int) -> Bool {
  has_words(@style, word_count) and has_words(@expected, word_count)
}

// Moves past tokens for as long as `accept` returns true for each one's offset and the gap that's
// expected before it. Returns how many that was.
inline fn Habits.pass_while(edit self, file: [Token], accept: fn(Size, u32) -> Bool) -> Size {
  var tracker = @tracker, count = file.size
  for offset, token in file {
    var after = tracker
    if not accept(offset, @expected[after.pass(token)]) {
      count = offset
      break
    }

    tracker = after
  }

  @tracker = tracker
  count
}

// A gap becomes the habit unless it has a comment, or is a blank line where there's usually none.
// Only newlines count here, and archives rely on that.
inline fn Habits.learn(edit self, situation: Situation, gap: u32, words: Words) {
  var line_count = 0
  for byte in words.text_of(gap) {
    if byte == comment_mark { return }
    line_count += Int(byte == '\n')
  }

  if @expected[situation] == unknown { @style[situation] = gap } else if line_count > 1 { return }
  @expected[situation] = gap
}

// A gap that has to be written.
data Event { at: Size, situation: Situation, expected: u32 }

// One way to write a file's gaps.
type Draft { events: List<Event> = [], style: Style = blank }

pub type SpacingWriter {
  writer: Writer,
  pub readonly gaps: List<u32> = [],  // one for each of the tokens
  styles: Styles = Styles {},
  draft: Draft = Draft {},
  other_draft: Draft = Draft {},
}

pub fn SpacingWriter.new() -> SpacingWriter { SpacingWriter { writer: Writer.new(widths) } }

// `all` has the kept tokens, and then this file's, which come after `gaps` and include `copies`.
pub fn SpacingWriter.add_file(
  edit self,
  gaps: [u32],
  all: [Token],
  copies: [RenamedCopy],
  words: Words,
) {
  start = all.size - gaps.size
  @gaps.truncate(start)
  @gaps.extend(gaps)
  @draft.fill(@gaps, all, start, [], words)

  var way = @styles.way_for(@draft.style)
  if way != own_style { @draft.assume(@styles.slots[way], @gaps) }

  if is_worth_following(@gaps, copies, @draft.events.size) {
    @other_draft.fill(@gaps, all, start, copies, words)
    if @other_draft.rough_price() < @draft.rough_price() {
      swap(edit @draft, edit @other_draft)
      way = following
    }
  }

  @styles.learn(way, @draft.style)
  @writer.write(Field { context: way_context, symbol: u8(way) })
  @writer.write(number_field(count_context, @draft.surprise_count()))
  var next = start
  for event in @draft.events {
    if event.expected == unknown { continue }
    @writer.write(number_field(place_context, event.at - next))
    @writer.adapt()
    next = event.at + 1
  }

  for event in @draft.events {
    @writer.write(
      number_field(gap_context(event.situation, event.expected), @gaps[event.at], :word)
    )
    @writer.adapt()
  }

  @writer.adapt()
}

pub fn SpacingWriter.finish(take self) -> List<u8> { (take @writer).finish() }

// It may be, if that makes fewer surprises than there are gaps to write now.
simd fn is_worth_following(gaps: [u32], copies: [RenamedCopy], event_count: Size) -> Bool {
  var differing = 0
  for repeat in copies {
    if differing >= event_count { break }
    before = gaps[repeat.from..repeat.from + repeat.length]
    after = gaps[repeat.to..repeat.to + repeat.length]
    for offset in 0..repeat.length { differing += Int(before[offset] != after[offset]) }
  }

  differing < event_count
}

fn Draft.surprise_count(self) -> Size { @events.count(event => event.expected != unknown) }

fn Draft.rough_price(self) -> Int { 5 * @surprise_count() + @events.size }

// Makes this the draft that starts from `style`, which its own doesn't contradict.
fn Draft.assume(edit self, style: Style, gaps: [u32]) {
  for edit event in @events {
    if event.expected == unknown { event.expected = style[event.situation] }
  }

  @events.retain(event => gaps[event.at] != event.expected)
}

fn Draft.fill(
  edit self,
  gaps: [u32],
  all: [Token],
  start: Size,
  followed: [RenamedCopy],
  words: Words,
) {
  @events.clear()
  var habits = Habits.new(blank), done = start
  for repeat in followed {
    @add_by_habit(gaps[..repeat.to], all, done, edit habits, words)
    done = repeat.to + repeat.length
    _ = habits.pass_while(all[repeat.to..done], (_, _) => true)
    for at in repeat.to..done {
      expected = gaps[at - (repeat.to - repeat.from)]
      if gaps[at] != expected { @events.push(Event { at, situation: 0, expected }) }
    }
  }

  @add_by_habit(gaps, all, done, edit habits, words)
  @style = habits.style
}

// Adds the gaps from `start` on.
fn Draft.add_by_habit(
  edit self,
  gaps: [u32],
  all: [Token],
  start: Size,
  edit habits: Habits,
  words: Words,
) {
  var at = start
  loop {
    rest = gaps[at..]
    at += habits.pass_while(all[at..at + rest.size], (offset, expected) => rest[offset] == expected)
    if at == gaps.size { return }

    situation = habits.tracker.pass(all[at])
    @events.push(Event { at, situation, expected: habits.expected[situation] })
    habits.learn(situation, gaps[at], words)
    at += 1
  }
}

pub type SpacingReader {
  reader: Reader,
  pub readonly gaps: List<u32> = [],  // one for each of the tokens, and maybe more
  styles: Styles = Styles {},
  surprises: List<Size> = [],  // those that are still to come in the file, the last first
  pub readonly word_count: Size,
}
  claim @reader.context_count() == widths.size and 0 < @word_count <= dictionary.flag
  claim @styles.have_words(@word_count) and every gap in @gaps { gap < @word_count }

// Whether the surprises, the last first, are all from `start` on.
spec fn are_ahead(surprises: [Size], start: Int) -> Bool {
  every index, at in surprises {
    start <= at and every later in surprises[..index] { at < later }
  }
}

pub fn SpacingReader.new(input: [u8], words: Words) -> SpacingReader {
  from input

  SpacingReader { reader: Reader.new(widths, input), word_count: words.count() }
}

// Reads the gaps of the file that's in `all` from `start` on, and includes `copies`.
pub fn SpacingReader.read_file(
  edit self,
  all: [Token],
  start: Size,
  copies: [RenamedCopy],
  words: Words,
  room: Budget,
) {
  proved require words.count() == @word_count
  proved require start <= all.size and grammar.are_in_order(copies, start, all.size)
  claim @word_count == old @word_count and (fails or all.size <= @gaps.size)

  way = Int(@reader.symbol(way_context))
  style = if way >= own_style { blank } else { @styles.slots.get(way) else fail Damage.bad_number }
  @read_surprises(start, all.size, room)
  @gaps.grow_to(all.size, 0)

  var habits = Habits.new(style), done = start
  followed = if way == following { copies } else { [] }
  for index, repeat in followed {
    invariant done
      == if index == 0 { start } else { followed[index - 1].to + followed[index - 1].length }
    invariant @is_ready(words, all.size, done) and habits.have_words(@word_count)

    @read_by_habit(all[..repeat.to], done, edit habits, words)
    done = repeat.to + repeat.length
    _ = habits.pass_while(all[repeat.to..done], (_, _) => true)
    for at in repeat.to..done {
      invariant @is_ready(words, all.size, at)

      @gaps[at] = @gaps[at - (repeat.to - repeat.from)]
      if @surprises.last() == at { @read_gap(at, gap_context(0, @gaps[at]), words) }
    }
  }

  @read_by_habit(all, done, edit habits, words)
  @styles.learn(way, habits.style)
  @reader.adapt()
}

// Whether it can read the gaps from `at` to `end`.
spec fn SpacingReader.is_ready(self, words: Words, end: Int, at: Int) -> Bool {
  words.count() == @word_count and at <= end <= @gaps.size and are_ahead(@surprises, at)
}

fn SpacingReader.read_surprises(edit self, start: Size, end: Size, room: Budget) {
  proved require start <= end
  claim if succeeds { are_ahead(@surprises, start) }

  @surprises.clear()
  var next = start
  count = @reader.number(count_context, end - start + 1)
  _ = room.after(count, 8)
  for _ in 0..count {
    invariant start <= next <= end
    invariant every index, place in @surprises {
      start <= place < next and every earlier in @surprises[..index] { earlier < place }
    }

    at = next + @reader.number(place_context, end - next)
    @reader.adapt()
    @surprises.push(at)
    next = at + 1
  }

  @surprises.reverse()
}

// Reads the gaps from `start` to the end of `all`.
fn SpacingReader.read_by_habit(
  edit self,
  all: [Token],
  start: Size,
  edit habits: Habits,
  words: Words,
) {
  proved require @is_ready(words, all.size, start) and habits.have_words(@word_count)
  claim @gaps.size == old @gaps.size
  claim if succeeds {
    are_ahead(@surprises, all.size) and habits.have_words(@word_count)
  }

  var at = start
  loop {
    invariant @is_ready(words, all.size, at) and habits.have_words(@word_count)

    end = min(@surprises.last() else all.size, all.size)
    edit rest = @gaps[at..end]
    at += habits.pass_while(all[at..end], (offset, expected) => {
      if expected == unknown { return false }
      rest[offset] = expected
      true
    })

    if at == all.size { return }

    situation = habits.tracker.pass(all[at])
    @read_gap(at, gap_context(situation, habits.expected[situation]), words)
    habits.learn(situation, @gaps[at], words)
    at += 1
  }
}

inline fn SpacingReader.read_gap(edit self, at: Size, context: Size, words: Words) {
  proved require @is_ready(words, at + 1, at) and context < widths.size
  claim @gaps.size == old @gaps.size and (fails or are_ahead(@surprises, at + 1))

  @gaps[at] = u32(@reader.number(context, words.count(), :word))
  @reader.adapt()
  if @surprises.last() == at { @surprises.pop() }
}

pub fn SpacingReader.finish(self) fails Damage { @reader.finish() }
