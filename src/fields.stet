// Writes and reads a stream of fields, each in the prefix code of its context. The writer and the
// reader both count symbols and rebuild the codes at the same points, so no code is ever stored.
// Those points are the calls of `adapt`. Between them, each field has a fixed price.
import cursor/bits
import ./bit_output { Output }
import ./counter
import ./damage { Damage }
import ./prefix_code { Code, Symbol, escape, length_of, value_of }

// A symbol in the code of a context, followed by `extra_bits` plain bits.
pub data Field { context: Size, symbol: Symbol, extra: Size = 0, extra_bits: Size = 0 }

// Numbers below `1 << direct_bits` are their own symbols. A larger number's symbol gives its size
// and the two bits below its highest, and the rest are plain.
pub table Scale | direct_bits: Int {
  amount        | 3
  word          | 7  // Words are numbered as they're met, so common and rare ones are neighbors.
}

pub inline fn number_field(context: Size, number: Size, scale: Scale = :amount) -> Field {
  is_direct = number < 1 << scale.direct_bits
  extra_bits = if is_direct { 0 } else { u64(number).bit_width() - 3 }
  top = number >> extra_bits
  symbol = if is_direct { number } else { first_symbol(scale) + 4 * extra_bits + top }
  Field { context, symbol: u8(symbol), extra: number - (top << extra_bits), extra_bits }
}

// This puts the symbols of the larger numbers just after the direct ones.
inline fn first_symbol(scale: Scale) -> Int {
  (1 << scale.direct_bits) - 4 * (scale.direct_bits - 1)
}

// For each context, the bits that its symbols take before its code has learned them.
pub type Width = Int where 1 <= it <= 8

const max_contexts = 65_535

// Most contexts are never used, so they share the first code, which stays blank, until they are.
type Codebook { widths: List<Width>, slots: List<u16>, codes: List<Code>, due: List<u16> = [] }
  claim @slots.size == @widths.size and every slot in @slots { slot < @codes.size }
  claim @codes.size > 0 and is_blank(@codes[0])
  claim @codes.size <= 1 + @slots.count(slot => slot != 0) and @slots.size <= max_contexts
  claim every slot in @due { 0 < slot < @codes.size and @codes[slot].has_been_used() }

spec fn is_blank(code: Code) -> Bool {
  every pattern in code.patterns { pattern == 0 }
}

// Whether the two have the same patterns in every context, and so the same prices.
spec fn Codebook.is_like(self, other: Codebook) -> Bool {
  @widths == other.widths and every context, slot in @slots {
    @codes[slot].patterns == other.codes[other.slots[context]].patterns
  }
}

fn Codebook.new(widths: [Width]) -> Codebook {
  require widths.size <= max_contexts

  Codebook { widths, slots: List.filled(widths.size, u16(0)), codes: [Code.new()] }
}

inline fn Codebook.slot_to_use(edit self, context: Size) -> u16 {
  claim 0 < result and @slots[context] == result and @is_like(old self)

  slot = @slots[context]
  if slot == 0 { @add_code(context) } else { slot }
}

fn Codebook.add_code(edit self, context: Size) -> u16 {
  proved require @slots.get(context) == 0

  @slots[context] = u16(@codes.size)
  @codes.push(Code.new())
  @slots[context]
}

inline fn Codebook.adapt(edit self) {
  while @due.pop() is some(slot) { @codes[slot].rebuild() }
}

pub type Writer { book: Codebook, output: Output }

pub fn Writer.new(widths: [Width]) -> Writer {
  Writer { book: Codebook.new(widths), output: Output.new() }
}

pub spec fn Writer.bit_count(self) -> Int { @output.bit_count() }

pub spec fn Writer.has_prices_of(self, other: Writer) -> Bool { @book.is_like(other.book) }

// This is `price`, for any field at all.
pub spec fn Writer.exact_price(self, field: Field) -> Int {
  slot = @book.slots.get(field.context) else return 0
  patterns = @book.codes[slot].patterns
  own = length_of(patterns[field.symbol])
  field.extra_bits
    + if own > 0 { own } else { length_of(patterns[escape]) + @book.widths[field.context] }
}

// Returns the number of bits that `write` would add.
pub inline fn Writer.price(self, field: Field) -> Int {
  claim result >= 1 and result == @exact_price(field)

  code = @book.codes[@book.slots[field.context]]
  pattern = code.patterns[field.symbol]
  if length_of(pattern) == 0 {
    length_of(code.patterns[escape]) + @book.widths[field.context] + field.extra_bits
  } else {
    length_of(pattern) + field.extra_bits
  }
}

pub inline fn Writer.write(edit self, field: Field) {
  // A field takes just its price, and changes no price.
  claim @bit_count() == (old self).bit_count() + (old self).exact_price(field)
  claim @has_prices_of(old self)

  slot = @book.slot_to_use(field.context)
  edit code = @book.codes[slot]
  pattern = code.patterns[field.symbol]
  var value = value_of(pattern), length = length_of(pattern)
  if length == 0 {
    width = @book.widths[field.context]
    if field.symbol >> (width - 1) > 1 { panic("a symbol is too wide for its context") }
    value = (value_of(code.patterns[escape]) << width) + Int(field.symbol)
    length = length_of(code.patterns[escape]) + width
  }

  if code.count(field.symbol, length_of(pattern) == 0) { @book.due.push(slot) }
  if length + field.extra_bits <= 32 {
    @output.put((value << field.extra_bits) + field.extra, length + field.extra_bits)
  } else {
    @put_long(value, length, field)
  }
}

fn Writer.put_long(edit self, value: Int, length: Int, field: Field) {
  @output.put(value, length)
  if field.extra_bits > 32 { @output.put(field.extra >> 32, field.extra_bits - 32) }
  @output.put(field.extra, min(field.extra_bits, 32))
}

pub inline fn Writer.adapt(edit self) {
  claim @bit_count() == (old self).bit_count()

  @book.adapt()
}

pub fn Writer.finish(take self) -> List<u8> { (take @output).finish() }

// Past the end of its input it reads zeros, until `adapt` or `finish` reports that.
pub type Reader { book: Codebook, input: [u8], position: Size = 0 }

pub fn Reader.new(widths: [Width], input: [u8]) -> Reader {
  require widths.size <= max_contexts
  claim result.context_count() == widths.size

  Reader { book: Codebook.new(widths), input }
}

pub spec fn Reader.context_count(self) -> Int { @book.widths.size }

pub inline fn Reader.symbol(edit self, context: Size) -> Symbol {
  proved require context < @context_count()
  claim @context_count() == (old self).context_count()

  slot = @book.slot_to_use(context)
  edit code = @book.codes[slot]
  ahead = bits.peek_at(@input, @position)
  entry = code.entry_at(ahead)
  var symbol = value_of(entry), length = length_of(entry)
  if symbol >= escape {
    width = @book.widths[context]
    symbol = Int((ahead <<% length) >> (64 - width))
    length += width
  }

  counter.add(edit @position, length)
  if code.count(u8(symbol), value_of(entry) >= escape) { @book.due.push(slot) }
  u8(symbol)
}

// Reads what `number_field` made, and fails unless it's less than `end`.
pub inline fn Reader.number(edit self, context: Size, end: Int, scale: Scale = :amount) -> Size {
  proved require context < @context_count()
  claim @context_count() == (old self).context_count()
  claim if succeeds { result < end }

  symbol = Int(@symbol(context))
  is_direct = symbol < 1 << scale.direct_bits
  extra_bits = if is_direct { 0 } else { ((symbol - first_symbol(scale)) >> 2) - 1 }
  top = if is_direct { symbol } else { 4 + (symbol & 3) }
  if extra_bits > 54 { fail Damage.bad_number }

  number = (top << extra_bits) + Int((bits.peek_at(@input, @position) >> 1) >> (63 - extra_bits))
  counter.add(edit @position, extra_bits)
  if number >= min(end, Size.largest() + 1) { fail Damage.bad_number }
  number
}

pub inline fn Reader.adapt(edit self) {
  claim @context_count() == (old self).context_count()

  if @position > 8 * @input.size { fail Damage.cut_short }
  @book.adapt()
}

// Fails unless just the whole input has been read.
pub fn Reader.finish(self) {
  if @position > 8 * @input.size { fail Damage.cut_short }
  if @position <= 8 * @input.size - 8 { fail Damage.extra_bytes }
}
