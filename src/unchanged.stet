// The stretches of an attempt that are as they were in its base. A planner copies these and nothing
// else there, since a search goes by shapes, and a longer match may have all the wrong names.
import ./grammar { RenamedCopy }
import ./tokens { Token, is_name }

// A search does as well with less than this.
const shortest = 16

// Any more, and a list's names have probably moved along by a line.
const most_renamed = 8

// Returns the stretches, in order, of the file `after`, which is at `to`, that are in `before`,
// which is at `from`. If only a few names have changed, that's one, as a copy may rename them.
pub fn stretches(before: [Token], from: Size, after: [Token], to: Size) -> List<RenamedCopy> {
  head = after.common_prefix(before).size
  tail = after[head..].common_suffix(before[head..]).size
  (old_end, new_end) = (before.size - tail, after.size - tail)
  (old_middle, new_middle) = (before[head..old_end], after[head..new_end])
  if differ_in_few_names(old_middle, new_middle) {
    return [RenamedCopy { from, to, length: after.size }]
  }

  var found = [RenamedCopy { from, to, length: head }].list()
  found.append(stretches_between(old_middle, from + head, new_middle, to + head))
  found.push(RenamedCopy { from: from + old_end, to: to + new_end, length: tail })
  found.filter(stretch => stretch.length >= shortest)
}

fn differ_in_few_names(before: [Token], after: [Token]) -> Bool {
  if before.size != after.size { return false }

  var renamed = List<Token>()
  for at, token in after {
    if token == before[at] { continue }
    renamed.push_unique(token)
    if not (is_name(token) and is_name(before[at])) or renamed.size > most_renamed { return false }
  }

  true
}

// This is for what's between the first change and the last. It may miss a short stretch.
fn stretches_between(before: [Token], from: Size, after: [Token], to: Size) -> List<RenamedCopy> {
  var places = Map<[Token], Size>()
  for at in 0..=before.size - shortest by shortest / 2 {
    _ = places.get_or_insert(before[at..at + shortest], at)
  }

  var found = List<RenamedCopy>(), done: Size = 0, at: Size = 0
  while at + shortest <= after.size {
    place = places.get(after[at..at + shortest]) else {
      at += 1
      continue
    }

    back = after[done..at].common_suffix(before[..place]).size
    length = back + after[at..].common_prefix(before[place..]).size
    found.push(RenamedCopy { from: from + place - back, to: to + at - back, length })
    done = at - back + length
    at = done
  }

  found
}

// A copy can't go on past `end`, and has to come `from` there if that's given.
pub data Lead { from: Size? = none, end: Size }

// Returns what the stretches, which are in order, say of a copy to `at` in a passage up to `end`.
pub inline fn lead_at(all: [RenamedCopy], at: Size, end: Size) -> Lead {
  claim result.end <= end

  later = all.partition_point(stretch => stretch.to <= at)
  if all.get(later - 1) is some(last) and at < last.to + last.length {
    return Lead { from: last.from + (at - last.to), end: min(last.to + last.length, end) }
  }

  Lead { end: min(all.get(later)?.to else end, end) }
}
