// The stretches of an attempt that are as they were in its base. A planner copies these and nothing
// else there, since a search goes by shapes, and a longer match may have all the wrong names.
import ./grammar { RenamedCopy }
import ./tokens { Token, is_name }

// A search does as well with less than this.
const shortest = 16

// Any more, and a list's names have probably moved along by a line.
const most_renamed = 8

// A stretch costs about as much as this many tokens that are left out, or are laid out otherwise.
const stretch_price = 8

// A file whose tokens are at `start`. For each, `layout` has a number that stands for whatever is
// predicted from a copy's source: its gap, and in the first format the comments there.
pub data Attempt { start: Size, tokens: [Token], layout: [u32] }

// Returns the stretches, in order, of `after` that are in `before`. If only a few names have
// changed, that's one, as a copy may rename them.
pub fn stretches(before: Attempt, after: Attempt) -> List<RenamedCopy> {
  (from, to) = (before.start, after.start)
  by_tokens = if differ_in_few_names(before.tokens, after.tokens) {
    [RenamedCopy { from, to, length: after.tokens.size }].list()
  } else {
    common_stretches(before.tokens, from, after.tokens, to)
  }

  if misfit_count(by_tokens, before, after) <= stretch_price { return by_tokens }

  // Where lines have the same tokens, only their layout shows which is which.
  by_layout = common_stretches(before.laid_out(), from, after.laid_out(), to)
  is_better = rough_price(by_layout, before, after) < rough_price(by_tokens, before, after)
  if is_better { by_layout } else { by_tokens }
}

fn Attempt.laid_out(self) -> List<(Token, u32)> {
  List.filled_by(@tokens.size, at => (@tokens[at], @layout[at]))
}

// How many tokens of these stretches aren't laid out as their sources are.
fn misfit_count(found: [RenamedCopy], before: Attempt, after: Attempt) -> Int {
  var count = 0
  for RenamedCopy { from, to, length } in found {
    source = before.layout[from - before.start..][..length]
    for at, gap in after.layout[to - after.start..][..length] { count += Int(gap != source[at]) }
  }

  count
}

fn rough_price(found: [RenamedCopy], before: Attempt, after: Attempt) -> Int {
  left_out = after.tokens.size - found.sum(stretch => stretch.length)
  stretch_price * found.size + left_out + misfit_count(found, before, after)
}

fn common_stretches<T: Key + Plain>(
  before: [T],
  from: Size,
  after: [T],
  to: Size,
) -> List<RenamedCopy> {
  head = after.common_prefix(before).size
  tail = after[head..].common_suffix(before[head..]).size
  (old_end, new_end) = (before.size - tail, after.size - tail)

  var found = [RenamedCopy { from, to, length: head }].list()
  found.append(
    stretches_between(before[head..old_end], from + head, after[head..new_end], to + head)
  )
  found.push(RenamedCopy { from: from + old_end, to: to + new_end, length: tail })
  found.filter(stretch => stretch.length >= shortest)
}

fn differ_in_few_names(before: [Token], after: [Token]) -> Bool {
  if before.size != after.size { return false }

  var renamed = List<Token>()
  for at, token in after {
    if token == before[at] { continue }
    renamed.push_unique(token)
    if not (is_name(token) and is_name(before[at])) or renamed.size > most_renamed { return false }
  }

  true
}

// This is for what's between the first change and the last. It may miss a short stretch.
fn stretches_between<T: Key + Plain>(
  before: [T],
  from: Size,
  after: [T],
  to: Size,
) -> List<RenamedCopy> {
  var places = Map<[T], Size>()
  for at in 0..=before.size - shortest by shortest / 2 {
    _ = places.get_or_insert(before[at..at + shortest], at)
  }

  var found = List<RenamedCopy>(), done: Size = 0, at: Size = 0
  while at + shortest <= after.size {
    place = places.get(after[at..at + shortest]) else {
      at += 1
      continue
    }

    back = after[done..at].common_suffix(before[..place]).size
    length = back + after[at..].common_prefix(before[place..]).size
    found.push(RenamedCopy { from: from + place - back, to: to + at - back, length })
    done = at - back + length
    at = done
  }

  found
}

// A copy can't go on past `end`, and has to come `from` there if that's given.
pub data Lead { from: Size? = none, end: Size }

// Returns what the stretches, which are in order, say of a copy to `at` in a passage up to `end`.
pub inline fn lead_at(all: [RenamedCopy], at: Size, end: Size) -> Lead {
  claim result.end <= end

  later = all.partition_point(stretch => stretch.to <= at)
  if all.get(later - 1) is some(last) and at < last.to + last.length {
    return Lead { from: last.from + (at - last.to), end: min(last.to + last.length, end) }
  }

  Lead { end: min(all.get(later)?.to else end, end) }
}
