// Codes a series of word numbers, where the words are numbered in order of their first use. Each is
// one field: the next new word, the one that followed the last word before, the one numbered after
// that (as in a list of students that comes around again), or any other by its number.
import ./damage { Damage }
import ./dictionary { Id }
import ./fields { Field, Reader, Writer, number_field }

const new_word = 0
const as_before = 1
const after_that = 2
const first_known = 3

// Word 0 counts as used already.
pub type Sequence { successors: List<Id> = [0], last: Id = 0 }
  claim @last < @successors.size and every id in @successors { id < @successors.size }

pub fn Sequence.new() -> Sequence { Sequence {} }

pub fn Sequence.used_count(self) -> Size { @successors.size }

pub inline fn Sequence.write(edit self, id: Id, context: Size, edit writer: Writer) {
  require id <= @used_count()

  expected = @successors[@last]
  number = if id == @used_count() {
    new_word
  } else if id != 0 and id == expected {
    as_before
  } else if Int(id) == Int(expected) + 1 {
    after_that
  } else {
    first_known + Int(id)
  }

  writer.write(number_field(context, number, :word))
  writer.adapt()
  @learn(id)
}

// For a new word, the result is what `used_count` was.
pub inline fn Sequence.read(edit self, context: Size, edit reader: Reader) -> Id {
  proved require context < reader.context_count()
  claim reader.context_count() == (old reader).context_count()
  claim if succeeds {
    result < dictionary.flag and @used_count() == max((old self).used_count(), result + 1)
  }

  claim if succeeds { result <= (old self).used_count() }

  number = reader.number(context, first_known + @used_count(), :word)
  reader.adapt()
  id = if number >= first_known {
    number - first_known
  } else if number == new_word {
    @used_count()
  } else {
    Int(@successors[@last]) + number - as_before
  }

  if id >= dictionary.flag { fail Damage.bad_number }
  @learn(u32(id))
  u32(id)
}

inline fn Sequence.learn(edit self, id: Id) {
  proved require id <= @used_count()

  if id == @used_count() { @successors.push(0) }
  @successors[@last] = id
  @last = id
}
