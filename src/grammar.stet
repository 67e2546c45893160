// The grammar of the token stream. A file is one passage, or several if it's longer than a copy can
// be, and a passage is a series of steps. A step is a token that's spelled out, or a copy.
//
// After each file there's a field for whether it's kept. If it isn't, nothing later is copied from
// it, and the next file takes over its positions.
//
// A copy is where its source is, its length and a renaming table. The table has an entry for each
// distinct name in the source, in order of first use, which says what that name becomes.
import ./fields { Width }
import ./tokens { Token, class_count, class_of, is_name }

// The `length` tokens at `to` are those at `from`, renamed. The two may overlap.
pub data RenamedCopy { from: Size, to: Size, length: Size }

// Whether these copies fill parts of the stretch from `start` to `end`, one after another.
pub spec fn are_in_order(copies: [RenamedCopy], start: Int, end: Int) -> Bool {
  every index, repeat in copies {
    repeat.from < repeat.to
      and start <= repeat.to
      and repeat.to + repeat.length <= end
      and (index == 0 or copies[index - 1].to + copies[index - 1].length <= repeat.to)
  }
}

// A symbol below `local_limit` is one of the passage's names, by how many others it has brought in
// since. A "far" name has the distance to its previous use after it, and a "known" word its number.
// A "new" word is the next in its list.
pub const local_limit = 32
pub const far_name = local_limit
pub const new_name = far_name + 1
pub const known_name = new_name + 1

// A table entry is one of those, or one of these: the name stays, or it becomes what it did in the
// passage's last copy that had it.
pub const kept_name = known_name + 1
pub const as_before = kept_name + 1

// A step is a name, or one of these. A "near" copy's source is given from the end of the last
// copy's, as `nearness` does, a "far" copy's by its distance, and an "early" copy's by its
// position.
pub const new_literal = known_name + 1
pub const known_literal = new_literal + 1
pub const near_copy = known_literal + 1
pub const far_copy = near_copy + 1
pub const early_copy = far_copy + 1
pub const first_built_in = early_copy + 1

pub const near_limit = 512

// Numbers the offsets 0, -1, 1, -2 and so on.
pub inline fn nearness(offset: Int) -> Size {
  if offset < 0 { -2 * offset - 1 } else { 2 * offset }
}

pub inline fn offset_of(nearness: Size) -> Int {
  if nearness % 2 == 1 { -(nearness + 1) / 2 } else { nearness / 2 }
}

// A file begins as if just after a copy of nothing, so its first copy can be near the last file's.
pub inline fn carried_over(last: RenamedCopy, start: Size) -> RenamedCopy {
  RenamedCopy { from: last.from + last.length, to: start, length: 0 }
}

// The contexts.
pub const name_context = 0
pub const literal_context = 1
pub const far_name_context = 2
pub const near_context = 3
pub const distance_context = 4
pub const position_context = 5
pub const length_context = 6
pub const keep_context = 7
const first_entry_context = 8
const first_step_context = first_entry_context + 2 * entry_kind_count

pub const widths: List<Width> = List.filled(first_entry_context, Width(8))
  + List.filled(2 * entry_kind_count, Width(6))
  + List.filled(3 * class_count, Width(7))

// What an entry says about the next one in its table.
pub type EntryKind = Int where 0 <= it < entry_kind_count

const entry_kind_count = 5
pub const no_entry: EntryKind = 0

pub inline fn entry_kind(symbol: Int) -> EntryKind {
  1 + Int(symbol >= new_name) + Int(symbol >= kept_name) + Int(symbol >= as_before)
}

// `was_renamed` is whether an earlier copy in the passage had the entry's old name.
pub inline fn entry_context(last: EntryKind, was_renamed: Bool) -> Size {
  first_entry_context + 2 * last + Int(was_renamed)
}

// The context of the step at `at`. A name says little about what comes next, so after one, the
// token before it is the context. A copy is often followed at once by another.
pub inline fn step_context(all: [Token], at: Size, is_after_copy: Bool) -> Size {
  last = if at >= 1 { all[at - 1] } else { tokens.end_of_file }
  before_last = if at >= 2 { all[at - 2] } else { tokens.end_of_file }
  first_step_context
    + if is_after_copy {
      2 * class_count + class_of(last)
    } else if is_name(last) {
      class_count + class_of(before_last)
    } else {
      class_of(last)
    }
}
