// Finds which files are alike, so that they can go in the same block. It looks at their
// punctuation, which is far quicker than splitting them, and which renaming doesn't change. Their
// lines show which are attempts at one piece of work.
import masks
import ./attempts { Lines }
import ./block { Kin }
import ./hashing { multiplier }
import ./lexer
import ./mixer
import ./scanner { Scanner }
import ./sizing { Capacity, Load, Sizes, Tie, bytes_per_token }
import ./tokens { first_literal, is_name }

const feature_count = 16
pub const no_feature = u32.max_value()

// Files with the same `print` and `shape` are "twins". Each feature is the least hash, among a
// sixteenth of all hashes, of a run of 16 marks. So the more alike two files are, the more features
// they share.
pub data Sketch {
  size: Size,
  token_count: Size,  // roughly, as the words of strings and comments count too
  print: u64,
  shape: u64 = 0,  // from `shape_of`, if the print leaves too many twins
  space_count: Size,
  features: [u32; feature_count],
  lines: Lines,
}

pub fn Sketch.weight(self) -> Size { sizing.weight_of(@size, @token_count) }

// Marks that are common in comments are left out.
inline fn is_mark(byte: u8) -> Bool {
  (byte -% '(' < 4)
    | (byte -% ';' < 4)
    | (byte == '-')
    | (byte == '%')
    | (((byte | 0x20) -% '{') & 0xfd == 0)
}

inline fn is_in_word(byte: u8) -> Bool {
  ((byte | 0x20) -% 'a' < 26) | (byte -% '0' < 10) | (byte == '_') | (byte >= 0x80)
}

pub simd fn Sketch.of(source: [u8]) -> Sketch {
  var features = [no_feature; feature_count], print = u64(0), run = u64(0), mark_count = 0
  var space_count = 0, inner_count = 0
  var window = [u8(0); 64]
  for start in 0..source.size by 64 {
    if start + 64 <= source.size {
      window.copy_from(source[start..start + 64])
    } else {
      window.fill(0)
      window[..source.size - start].copy_from(source[start..])
    }

    var marks = masks.bitmask_x64(k => is_mark(window[k]))
    mark_count += marks.count_ones()
    space_count += masks.bitmask_x64(k => window[k] -% 1 < ' ').count_ones()
    words = masks.bitmask_x64(k => is_in_word(window[k]))
    inner_count += (words & (words >> 1)).count_ones()
    while marks != 0 {
      run = (run <<% 4) +% u64(window[masks.first_set_bit(marks)])
      hash = run *% multiplier
      print = print +% (hash ^ (hash >> 32))
      edit feature = features[Int(hash >> 60)]
      feature = min(feature, u32(hash >> 32))
      marks = masks.clear_first_set_bit(marks)
    }
  }

  // A few marks don't tell files apart.
  if mark_count < 2 * feature_count { print = print +% u64(source.words().count()) *% multiplier }
  token_count = 1 + if lexer.is_text(source) { source.size - space_count - inner_count } else { 1 }
  Sketch { size: source.size, token_count, print, space_count, features, lines: Lines.of(source) }
}

// A hash of a file's tokens that only renaming leaves the same. It's slower than a print, but tells
// apart files with the same punctuation, such as tables of numbers.
pub fn shape_of(source: [u8]) -> u64 {
  var scanner = Scanner.new(), hash = u64(0)
  scanner.scan(source)

  // A new scanner numbers the words in order of their first use.
  for token in scanner.file_tokens() { hash = mixer.hash(hash, token) }
  words = scanner.words.words
  for head in words.heads[first_literal..] {
    if not is_name(head.id) { hash = with_text(hash, words.text_of(head.id)) }
  }

  // The tokens say little about a file that's nearly all comments or spacing.
  layout = scanner.comment_words.words.texts() + scanner.gap_words.words.texts()
  if layout.sum(text => text.size) > 4 * bytes_per_token * scanner.file_tokens().size {
    for text in layout { hash = with_text(hash, text) }
  }

  hash
}

fn with_text(earlier: u64, text: [u8]) -> u64 {
  var hash = earlier
  for byte in text { hash = mixer.hash(hash, byte) }
  mixer.hash(hash, -1)
}

// A file is like the earlier ones if they have this many of its features.
pub const features_to_share = 3

// Smaller twins aren't worth bringing together, as naming a copy's source would save nothing. This
// needn't agree with `attempts.smallest_attempt`.
pub const smallest_twin = 128

// A set of twins, by their positions in order, and the earlier set that it's most like. A novel
// set may have a relative too, as even a faint likeness is the best guess at where it belongs.
pub data Twins { members: List<Size>, relative: Size?, is_novel: Bool }

// The first set of twins to have a feature.
data Owner { feature: u32 = no_feature, twins: u32 = 0 }

// Returns the sets in order of their first members.
pub fn twins_among(sketches: [Sketch]) -> List<Twins> {
  var all = List<Twins>(), by_shape = Map<(u64, u64), Size>(), by_print = Map<u64, Size>()

  // A feature whose slot is taken is forgotten.
  var owners = List.filled(feature_count << u64(sketches.size).bit_width(), Owner {})
  for position, sketch in sketches {
    number = by_shape.get_or_insert((sketch.print, sketch.shape), all.size)
    if number < all.size {
      all[number].members.push(position)
      continue
    }

    // Files that only look like twins are relatives, even if they have no features.
    lookalike = by_print.get_or_insert(sketch.print, number)
    if lookalike < number {
      all.push(Twins { members: [position], relative: lookalike, is_novel: false })
      continue
    }

    var known = [u32(0); feature_count], count = 0
    for feature in sketch.features {
      if feature == no_feature { continue }
      edit owner = owners[Int((u64(feature) *% multiplier).mul_high(u64(owners.size)))]
      known[count] = owner.twins
      count += Int(owner.feature == feature)
      if owner.feature == no_feature { owner = Owner { feature, twins: u32(number) } }
    }

    relative: Size? = if count > 0 { commonest(known[..count]) } else { none }
    all.push(Twins { members: [position], relative, is_novel: count < features_to_share })
  }

  all
}

fn commonest(numbers: [u32]) -> u32 {
  numbers.max_by(number => numbers.count(other => other == number)) else panic("there are some")
}

// The files for one block, in the order to code them in, and their bytes. Those are `novel` in a
// file that isn't much like an earlier one.
pub data Group {
  members: List<Size> = [],
  kin: List<Kin> = [],
  size: Int = 0,
  novel: Int = 0,
  weight: Int = 0,
  // the most files, in this group or any, that have the print of a member
  lookalike_count: Int = 0,
}

// Whether its files are alike enough for a block's quick coding.
pub fn Group.is_alike(self, sizes: Sizes) -> Bool {
  max(@members.size, @lookalike_count) >= sizes.fewest_alike
    and 8 * @novel <= sizes.novel_eighths * @size
}

// Twins this many are probably the approach that their relatives depart from.
const popular = 4

// Makes one group of the sets with these numbers.
fn group_of(numbers: [Size], all: [Twins], sketches: [Sketch], prints: Map<u64, Int>) -> Group {
  var first = List<(Int, Size)>(), rest = List<Size>(), total = 0, novel = 0
  var twinned = Set<Size>()
  for number in numbers {
    members = all[number].members
    is_popular = members.size >= popular
    if is_popular { first.push((-members.size, members[0])) }
    rest.extend(members[Int(is_popular)..])
    twinned.extend(likely_renamings(members, sketches))
    total += members.sum(member => sketches[member].size)
    if all[number].is_novel { novel += sketches[members[0]].size }
  }

  first.sort()
  rest.sort()
  members = first.map(((_, member)) => member) + rest
  order = attempts.arranged(members.map(member => sketches[member].lines))
  Group {
    members: order.map(placed => members[placed.file]),
    kin: order.map(placed => Kin { is_twin: twinned.has(members[placed.file]), base: placed.base }),
    size: total,
    novel,
    weight: members.sum(member => sketches[member].weight()),
    lookalike_count: members.filter_map(member => prints.get(sketches[member].print)).max() else 0,
  }
}

// Returns those of a set of twins that may differ from another only in their names. In a popular
// set, most are just the same approach by other students, which shows in their spacing.
fn likely_renamings(twins: [Size], sketches: [Sketch]) -> List<Size> {
  if twins.size < popular {
    return if twins.size > 1 { copy twins } else { [] }
  }

  var counts = Map<Size, Int>()
  for twin in twins { counts.increment(sketches[twin].space_count) }
  twins.filter(twin => counts.get(sketches[twin].space_count) != 1)
}

// How many files have each print.
pub fn print_counts(sketches: [Sketch]) -> Map<u64, Int> {
  var counts = Map<u64, Int>()
  for sketch in sketches { counts.increment(sketch.print) }
  counts
}

// Divides files into groups that each fill about that capacity. Twins are never parted, and
// attempts and relatives seldom are.
pub fn groups_of(sketches: [Sketch], capacity: Capacity) -> List<Group> {
  (all, prints) = (twins_among(sketches), print_counts(sketches))
  var groups = List<Group>(), numbers = List<Size>(), load = Load {}
  for (number, is_attempt) in with_attempts(family_order(all), all, sketches) {
    Twins { members, is_novel, .. } = all[number]
    tie: Tie = if is_attempt { :attempt } else if is_novel { :novel } else { :relative }
    if not numbers.is_empty() and capacity.is_full(load, tie, sketches[members[0]].size) {
      groups.push(group_of(numbers.take(), all, sketches, prints))
      load = Load {}
    }

    numbers.push(number)
    load.file_count += members.size
    load.size += members.sum(member => sketches[member].size)
    load.weight += members.sum(member => sketches[member].weight())
  }

  if not numbers.is_empty() { groups.push(group_of(numbers, all, sketches, prints)) }
  groups
}

// Brings forward the sets that have an attempt at the same thing as an earlier one, to follow it.
// Returns each set's number, and whether it's one of those.
fn with_attempts(order: [Size], all: [Twins], sketches: [Sketch]) -> List<(Size, Bool)> {
  links = attempts.links_among(sketches.map(sketch => sketch.lines))
  var numbers = List.filled(sketches.size, Size(0))
  for number, twins in all {
    for member in twins.members { numbers[member] = number }
  }

  var found = List<(Size, Bool)>(), is_found = List.filled(all.size, false), waiting = List<Size>()
  for first in order {
    waiting.push(first)
    while waiting.pop() is some(number) {
      if replace(edit is_found[number], true) { continue }
      found.push((number, number != first))
      for member in all[number].members {
        for link in links[member] { waiting.push(numbers[link.file]) }
      }
    }
  }

  found
}

// Orders the sets so that each is followed by those that are like it, and those like them.
fn family_order(all: [Twins]) -> List<Size> {
  var family_sizes = List.filled(all.size, 1)
  for number, twins in reverse all {
    if twins.relative is some(relative) { family_sizes[relative] += family_sizes[number] }
  }

  // `next_places` has where each set's next follower goes.
  var order = List.filled(all.size, Size(0)), next_places = List<Int>(), next_top = 0
  for number, twins in all {
    edit next = if twins.relative is some(relative) { next_places[relative] } else { next_top }
    place = next
    next += family_sizes[number]
    order[place] = number
    next_places.push(place + 1)
  }

  order
}
