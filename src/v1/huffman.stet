// Canonical Huffman codes. Each symbol takes a whole number of bits, so the price of anything
// that's written in them is known exactly beforehand.
import cursor/bits
import ../bit_output { Output }
import ../damage { Damage }

const max_bits = 32

pub type Code {
  pub readonly lengths: List<u8>,
  patterns: List<u32>,
  by_length: List<u32>,  // the symbols, in the order of their patterns
  length_counts: [u32; max_bits + 1],
}
  claim every symbol in @by_length { symbol < @lengths.size }

// Builds a code in which every symbol has a pattern, even one whose weight is zero.
pub fn Code.new(weights: [Int]) -> Code {
  require weights.size >= 2
  claim result.lengths.size == weights.size

  // A leaf at depth d needs a total of Fibonacci(d) times the least weight, so this floor keeps
  // every pattern well within max_bits.
  floor = 1 + (weights.sum() >> 16)
  lengths = depths(weights.map(weight => weight + floor))

  var by_length = List.filled_by(weights.size, symbol => u32(symbol))
  by_length.sort_by(symbol => lengths[symbol])

  var patterns = List.filled(weights.size, u32(0)), length_counts = [u32(0); max_bits + 1]
  var pattern = 0, length = 0
  for symbol in by_length {
    pattern <<= lengths[symbol] - length
    length = lengths[symbol]
    patterns[symbol] = u32(pattern)
    pattern += 1
    length_counts[length] += 1
  }

  Code { lengths, patterns, by_length, length_counts }
}

// Returns the depth of each leaf in a Huffman tree. The leaves are sorted, and the joined nodes are
// made in order of weight, so the lightest node is always at the front of one of those two queues.
fn depths(weights: [Int]) -> List<u8> {
  claim result.size == weights.size

  leaf_count = weights.size
  var symbols = List.filled_by(leaf_count, symbol => symbol)
  symbols.sort_by(symbol => weights[symbol])

  var nodes = symbols.map(symbol => weights[symbol])
  var parents = List.filled(2 * leaf_count - 1, 0)
  var next_leaf = 0, next_joined = leaf_count
  while nodes.size < parents.size {
    var weight = 0
    for _ in 0..2 {
      is_leaf = next_leaf < leaf_count
        and (next_joined == nodes.size or nodes[next_leaf] <= nodes[next_joined])
      edit lightest = if is_leaf { next_leaf } else { next_joined }
      weight += nodes[lightest]
      parents[lightest] = nodes.size
      lightest += 1
    }

    nodes.push(weight)
  }

  var node_depths = List.filled(nodes.size, u8(0))
  for node in reverse 0..nodes.size - 1 { node_depths[node] = node_depths[parents[node]] + 1 }

  var lengths = List.filled(leaf_count, u8(0))
  for leaf, symbol in symbols { lengths[symbol] = node_depths[leaf] }
  lengths
}

pub fn Code.write(self, symbol: Size, edit writer: Output) {
  writer.put(@patterns[symbol], @lengths[symbol])
}

pub fn Code.read(self, edit reader: bits.Reader) -> Size {
  claim if succeeds { result < @lengths.size }

  ahead = Int(reader.peek() >> (64 - max_bits))
  var first_pattern = 0, shorter = 0
  for length in 1..=max_bits {
    count = Int(@length_counts[length])
    index = (ahead >> (max_bits - length)) - first_pattern
    if index < count {
      reader.skip(length) catch _ { fail Damage.cut_short }
      return @by_length[shorter + index]
    }

    shorter += count
    first_pattern = (first_pattern + count) << 1
  }

  panic("a Huffman code has no unused patterns")
}
