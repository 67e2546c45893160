// Codes an archive's names. That's usually just a list of phrases. But among regular names, one
// version's can shift when the codes are rebuilt, and so cost hundreds of bytes. Then versions are
// set apart, and the list is:
//
//   1 byte     2, which no list of phrases begins with
//   a list     the other names (phrases)
//   versions   each is a varint for how many of those have come since the last version, another for
//              how many bytes it shares with the name before, and the rest of its bytes
//
// The list and each rest have their length before them, as a varint.
import cursor
import leb128
import ./budget { Budget }
import ./damage { Damage }
import ./dictionary { Words }
import ./phrases

const versions_apart: u8 = 2

// Earlier releases can only read a list of phrases, so that's used unless it's this much larger.
const least_saving = 16

pub fn encode(names: [[u8]]) -> List<u8> {
  together = phrases.encode(names)
  if not names.any(may_be_version) { return together }

  apart = encode_apart(names)
  if apart.size + least_saving <= together.size { apart } else { together }
}

fn may_be_version(name: [u8]) -> Bool { name.has('~') }

fn encode_apart(names: [[u8]]) -> List<u8> {
  var output: List<u8> = [versions_apart], done = 0
  others = names.filter(name => not may_be_version(name))
  cursor.put_length_prefixed(edit output, phrases.encode(others))
  for index, name in names {
    if not may_be_version(name) { continue }
    shared_size = if index == 0 { 0 } else { name.common_prefix(names[index - 1]).size }
    leb128.put(edit output, u64(index - done))
    leb128.put(edit output, u64(shared_size))
    cursor.put_length_prefixed(edit output, name[shared_size..])
    done = index + 1
  }

  output
}

// The names are numbered from 1, and what they need is taken out of `room`.
pub fn decode_within(input: [u8], edit room: Budget) -> Words {
  body = input.strip_prefix([versions_apart]) else return phrases.decode_within(input, edit room)
  var fields = cursor.new(body), names = Words.new()
  others = phrases.decode_within(fields.length_prefixed(), edit room)

  var next: Size = 1
  while not fields.is_at_end() {
    end = next + fields.varint_size()
    if end > others.count() { fail Damage.bad_number }
    for id in next..end { _ = names.push(others.text_of(u32(id))) }
    next = end

    last = names.text_of(u32(names.count() - 1))
    start = last.slice(0, fields.varint_size()) else fail Damage.bad_number
    name = concat([start, fields.length_prefixed()])
    room = room.after(1, budget.per_word).after(name.size, budget.per_word_byte)
    _ = names.push(name)
  }

  for id in next..others.count() { _ = names.push(others.text_of(u32(id))) }
  names
}
