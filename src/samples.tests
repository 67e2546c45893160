// Inputs that the tests of several modules share.
import random
import ./shapes { History }
import ./streams { Streams }
import ./v1/token_stream
import ./tokens { Token, is_name }
import ./grammar { RenamedCopy }
import ./v1/transcript { Totals }

pub const total = """
  # Adds up the even numbers.
  fn sum_even(numbers) \{
    let total = 0;
    for n in numbers \{
      if n % 2 == 0 \{ total += n; }  /* skip the odd ones */
    }
    print("total:", total, 100);
    return total;
  }
  """

// The same program as `total`, with other names.
pub const renamed_total = """
  # Adds up the even numbers.
  fn evens(xs) \{
    let acc = 0;
    for x in xs \{
      if x % 2 == 0 \{ acc += x; }  /* skip the odd ones */
    }
    print("total:", acc, 100);
    return acc;
  }
  """

// This is example/ann.toy.
pub const sum_even = """
  # Adds up the even numbers.
  fn sum_even(numbers) \{
    let total = 0;
    for n in numbers \{
      if n % 2 == 0 \{ total += n; }
    }
    return total;
  }

  """

// The same program, with these names for its function, its list, its total and each item.
pub fn sum_with(function: Str, list: Str, sum: Str, item: Str) -> Text {
  sum_even
    .replace("sum_even(numbers)", "{function}({list})")
    .replace("n in numbers", "{item} in {list}")
    .replace("if n ", "if {item} ")
    .replace("+= n", "+= {item}")
    .replace("total", sum)
}

// Generated files are made of these, since random bytes seldom repeat or look like a program.
pub table Fragment | text: Str {
  a                | "a "
  b                | "b "
  c                | "c"
  assignment       | "let a = b + c * a;\n"
  swapped          | "let b = a + c * b;\n"
  merged           | "let a = a + c * a;\n"
  call             | "  f(x, y[x], 37)\r\n"
  other_call       | "\tg(a, b[a], 37)\n"
  line_comment     | "# note\n"
  comment_start    | "/*"
  comment_end      | "*/"
  quote            | "\""
  stray            | "@"
  program          | total
  renamed          | renamed_total
}

pub fn source_of(fragments: [Fragment]) -> List<u8> {
  fragments.flat_map(fragment => copy fragment.text.bytes)
}

pub fn split(sources: [List<u8>]) -> Streams { streams.split(sources.map(source => source[..])) }

pub fn split_texts(sources: [Text]) -> Streams { split(sources.map(text => copy text.bytes)) }

pub fn history_of(all: [Token]) -> History {
  var history = History.new()
  for token in all { history.push(token) }
  history
}

pub fn copies_in(parts: Streams) -> List<RenamedCopy> {
  token_stream.encode(parts.tokens, Totals.of(parts)).copies
}

// The spec's rule, with a pair of tables and no shapes.
pub fn is_one_to_one(before: [Token], after: [Token]) -> Bool {
  var forward = Map<Token, Token>(), backward = Map<Token, Token>()
  for at, token in before {
    other = after[at]
    if token != other and not (is_name(token) and is_name(other)) { return false }
    if forward.get_or_insert(token, other) != other { return false }
    if backward.get_or_insert(other, token) != token { return false }
  }

  true
}

const statements: List<Text> = [
  "A = B + C;",
  "let A = B[C] * 2;",
  "print(\"sum:\", A);",
  "if A < B \{ C += 1; }",
  "while A != len(B) \{ A = A % C; }",
  "A = (B - C) * A[B[C]];",
]

const operands: List<Text> = ["C", "C - A", "f(C)", "C[B]", "-C", "C % 2", "(A + C)", "B * C"]

// A made-up answer. The students of an exercise have their own names and layout, and every other
// one changes a statement.
pub fn answer(exercise: Int, student: Int, statement_count: Int = 30) -> List<u8> {
  var rng = random.new(exercise), lines = List<Text>()
  for line in 0..statement_count {
    changed = Int(student % 2 == 1 and line == student % statement_count)
    var text = copy statements[(rng.below(statements.size) + changed) % statements.size]
    text = text.replace("C", operands[rng.below(operands.size)])
    for hole in ["A", "B", "C"] { text = text.replace(hole, "v{rng.below(5)}_{student % 7}") }
    lines.push(text)
  }

  copy lines.join(if student % 3 == 0 { "\n\t" } else { "  # done\n  " }).bytes
}

// A listing has one entry over and over, so each of its passages has the shape of many others.
pub table Entry | text: Str {
  word          | "A\n"
  row           | "A,B\n"
  declaration   | "let A = 0;\n"
}

// Where the names in a listing's entries come from.
pub type Naming = all_new | reused | few

pub fn listing(entry: Entry, naming: Naming, count: Size, seed: Int) -> List<u8> {
  var rng = random.new(seed), text = ""
  for line in 0..count {
    name = match naming {
      :all_new => "n{seed}_{line}"
      :reused => "n{rng.below(count)}"
      :few => "n{rng.below(40)}"
    }

    text.add(entry.text.replace("A", name).replace("B", "{name}_b"))
  }

  text.into_bytes()
}

// A table of results, which has two random numbers on each line.
pub fn results(count: Size, seed: Int) -> List<u8> {
  var rng = random.new(seed), text = ""
  for _ in 0..count { text.add("{rng.below(1000)},{rng.below(1000)}\n") }
  text.into_bytes()
}

// Rows of 80 characters, of which a third are stars and the rest are spaces.
pub fn board(row_count: Size, seed: Int) -> List<u8> {
  var rng = random.new(seed)
  List.filled_by(81 * row_count, at => {
    u8(if at % 81 == 80 { '\n' } else if rng.below(3) == 0 { '*' } else { ' ' })
  })
}

// Changes the first space of a row to a star.
pub fn with_star(take rows: List<u8>, row: Size) -> List<u8> {
  rows[81 * row + rows[81 * row..].find_or_end(' ')] = '*'
  rows
}

// A program whose lines differ only in their comments.
pub fn steps(count: Size) -> List<u8> {
  List.filled_by(count, i => "step();  # move {i}\n").join("").into_bytes()
}

pub table Ending  | text: Str {
  newline         | "\n"
  carriage_return | "\r"
  both            | "\r\n"
}

// Replaces each newline by the ending that its line's size picks.
pub fn with_endings(source: [u8], endings: [Ending]) -> List<u8> {
  lines = source.split('\n').list()
  lines[..lines.size - 1].flat_map(line => concat([line, endings[line.size % endings.size].text]))
    + lines[lines.size - 1]
}

pub type Change = replace | insert | remove

// Changes one line, whose number wraps around.
pub fn changed(source: [u8], change: Change, number: Size, line: Str) -> List<u8> {
  var lines = source.split('\n').list()
  at = number % lines.size
  if change != :insert { _ = lines.remove(at) }
  if change != :remove { lines.insert(at, line.bytes) }
  lines.join("\n")
}
