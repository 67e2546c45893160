// The codes of the token stream, which adapt to what has been written. The writer and the reader
// both count symbols and rebuild the codes at the same points, so no code is ever stored. Between
// those points the codes stand still, and each field has a fixed price.
import cursor/bits
import ../bit_output { Output }
import ../counter
import ../damage { Damage }
import ./huffman { Code }

// A symbol in the code of a context, followed by `extra_bits` plain bits.
pub data Field { context: Size, symbol: Size, extra: Size = 0, extra_bits: Size = 0 }

// A run of contexts whose symbols mean the same. Each of them borrows from the others' counts.
pub data Family { context_count: Size, symbol_count: Size }

// For each context, in the order of the families.
pub type Codebook {
  families: List<Family>,
  counts: List<List<Size>>,
  pub readonly codes: List<Code>,
}
  claim @codes.size == @counts.size
    and every context, code in @codes { code.lengths.size == @counts[context].size }

// How many symbols each context has.
pub spec fn Codebook.sizes(self) -> [Int] { @counts.map(counts => counts.size) }

// A number's symbol gives its size and this many bits below its highest, and the rest are plain.
const symbol_bits = 3

pub const most_number_symbols = 56 << symbol_bits

// How many uses of its own a context needs to outweigh the habits of its family.
const family_weight = 8

pub fn Codebook.new(families: [Family]) -> Codebook {
  claim result.sizes() == sizes_of(families)

  var counts = List<List<Size>>(), codes = List<Code>()
  for family in families {
    invariant codes.size == counts.size
      and every context, code in codes { code.lengths.size == counts[context].size }

    counts.grow_by(family.context_count, List.filled(family.symbol_count, Size(0)))
    codes.grow_by(family.context_count, Code.new(List.filled(family.symbol_count, 0)))
  }

  Codebook { families, counts, codes }
}

pub spec fn sizes_of(families: [Family]) -> [Int] {
  last = families.last() else return []
  sizes_of(families[..families.size - 1])
    + range_list(0, last.context_count).map(_ => last.symbol_count)
}

pub fn Codebook.rebuild(edit self) {
  claim @sizes() == (old self).sizes()

  var first = 0
  for family in @families {
    end = first + family.context_count
    shared = List.filled_by(family.symbol_count, symbol => {
      1 + 4 * @counts[first..end].sum(counts => counts[symbol])
    })

    total = shared.sum()
    for context in first..end {
      @codes[context] = Code.new(List.filled_by(@counts[context].size, symbol => {
        1024 * @counts[context][symbol] + 1024 * family_weight * shared[symbol] / total
      }))
    }

    first = end
  }
}

// Returns the number of bits that `write` would add.
pub fn Codebook.price(self, field: Field) -> Int {
  @codes[field.context].lengths[field.symbol] + field.extra_bits
}

pub fn Codebook.write(edit self, field: Field, edit writer: Output) {
  // Writing changes no price, so a plan that was made earlier in the round still holds.
  claim @codes == old @codes
  claim writer.bit_count() == (old writer).bit_count() + (old self).price(field)

  @counts[field.context][field.symbol] += 1
  @codes[field.context].write(field.symbol, edit writer)
  if field.extra_bits > 32 { writer.put(field.extra >> 32, field.extra_bits - 32) }
  writer.put(field.extra, min(field.extra_bits, 32))
}

pub fn Codebook.read_symbol(edit self, context: Size, edit reader: bits.Reader) -> Size {
  proved require context < @sizes().size
  claim @sizes() == (old self).sizes() and (fails or result < @sizes()[context])

  symbol = @codes[context].read(edit reader)
  counter.add(edit @counts[context][symbol], 1)
  symbol
}

// Returns a family of one context, for numbers up to `largest`.
pub fn number_family(largest: Size) -> Family {
  claim result.context_count == 1 and 2 <= result.symbol_count <= most_number_symbols

  Family { context_count: 1, symbol_count: max(number_field(0, largest).symbol + 1, 2) }
}

pub fn number_field(context: Size, number: Size) -> Field {
  extra_bits = max(u64(number).bit_width() - 1 - symbol_bits, 0)
  top = number >> extra_bits
  Field {
    context,
    symbol: (extra_bits << symbol_bits) + top,
    extra: number - (top << extra_bits),
    extra_bits,
  }
}

// Reads what `number_field` made, and fails unless it's less than `end`.
pub fn Codebook.read_number(edit self, context: Size, end: Int, edit reader: bits.Reader) -> Size {
  proved require @sizes().get(context) is some(size)
    and size <= most_number_symbols
    and end <= Size.largest()
  claim @sizes() == (old self).sizes()
  claim if succeeds { result < end }

  symbol = @read_symbol(context, edit reader)
  extra_bits = max((symbol >> symbol_bits) - 1, 0)
  extra = reader.unsigned(extra_bits) catch _ { fail Damage.cut_short }
  number = ((symbol - (extra_bits << symbol_bits)) << extra_bits) + extra
  if number >= end { fail Damage.bad_number }
  number
}
