// Sorts the places between tokens into situations, in each of which an author tends to leave the
// same gap. This is part of the archive's format.
import ./tokens { Class, Token, built_in_class, class_of }

pub const situation_count = 64

pub type Situation = Int where 0 <= it < situation_count

// The last three kinds are a situation for each of this many depths of braces.
const depth_count = 16

table Kind          | first: Situation {
  other             | 0
  file_start        | 1
  file_end          | 2
  before_else       | 3
  before_separator  | 4
  after_comma       | 5
  after_colon       | 6
  beside_assignment | 7
  beside_comparison | 8
  beside_arithmetic | 9
  beside_keyword    | 10
  inside_brackets   | 11
  keyword_bracket   | 12
  before_statement  | 16
  before_open_brace | 32
  before_end_brace  | 48
}

type Role =
  | edge
  | name
  | value
  | statement_word
  | joining_word
  | else_word
  | open_bracket
  | end_bracket
  | open_brace
  | end_brace
  | comma
  | semicolon
  | colon
  | assignment
  | comparison
  | arithmetic
  | tight

fn role_of(class: Int) -> Role {
  if class == tokens.name_class { return :name }
  match tokens.built_in.get(class) else return :value {
    "" => :edge
    "true" | "false" | "nil" | "0" | "1" | "2" | "break" | "continue" => :name
    "fn" | "let" | "var" | "const" | "if" | "while" | "for" | "return" => :statement_word
    "in" | "and" | "or" | "not" => :joining_word
    "else" => :else_word
    "(" | "[" => :open_bracket
    ")" | "]" => :end_bracket
    "\{" => :open_brace
    "}" => :end_brace
    "," => :comma
    ";" => :semicolon
    ":" => :colon
    "=" | "+=" | "-=" | "*=" | "/=" | "->" => :assignment
    "==" | "!=" | "<" | "<=" | ">" | ">=" | "&&" | "||" => :comparison
    "+" | "-" | "*" | "/" | "%" | "&" | "|" => :arithmetic
    else => :tight
  }
}

table kind_between(last: Role, next: Role) -> Kind {
  _                                       | :edge                                  => :file_end
  :edge                                   | _                                      => :file_start
  _                                       | :comma or :semicolon or :colon         => :before_separator
  _                                       | :end_brace                             => :before_end_brace
  :end_brace                              | :else_word                             => :before_else
  :semicolon or :open_brace or :end_brace | _                                      => :before_statement
  :comma                                  | _                                      => :after_comma
  :open_bracket                           | _                                      => :inside_brackets
  _                                       | :end_bracket                           => :inside_brackets
  :assignment                             | _                                      => :beside_assignment
  :comparison                             | _                                      => :beside_comparison
  :arithmetic                             | _                                      => :beside_arithmetic
  _                                       | :open_brace                            => :before_open_brace
  :colon                                  | _                                      => :after_colon
  :statement_word                         | :open_bracket                          => :keyword_bracket
  :statement_word or :joining_word or :else_word | _                               => :beside_keyword
  _                                       | :joining_word                          => :beside_keyword
  _                                       | :assignment                            => :beside_assignment
  _                                       | :comparison                            => :beside_comparison
  _                                       | :arithmetic                            => :beside_arithmetic
  :name or :value or :end_bracket         | :name or :statement_word or :else_word => :before_statement
  _                                       | _                                      => :other
}

// What a pair of classes means. The depth is masked with `depth_mask`, and added to `first`.
data Rule { first: u8, depth_mask: u8, depth_change: u8, begins_statement: Bool }

const row_size = 64

const rules: List<Rule> = List.filled_by(row_size * row_size, pair => {
  next = role_of(pair % row_size)
  kind = kind_between(role_of(pair / row_size), next)
  first = kind.first
  Rule {
    first: u8(first),
    depth_mask: if first >= depth_count { depth_count - 1 } else { 0 },
    depth_change: u8.wrap(Int(next == :open_brace) - Int(next == :end_brace)),
    begins_statement: kind is :file_start | :before_statement | :before_end_brace,
  }
})

pub inline fn begins_statement(last: Token, next: Token) -> Bool {
  rules[class_of(last) * row_size + class_of(next)].begins_statement
}

// Follows one file. The depth wraps, since a broken program's braces needn't match.
pub type Tracker { last: Class = 0, depth: u8 = 0 }

pub fn Tracker.new() -> Tracker { Tracker {} }

// Returns the situation before the next token, and moves past that token.
pub inline fn Tracker.pass(edit self, token: Token) -> Situation {
  next = class_of(token)
  rule = rules[@last * row_size + next]
  situation = (rule.first | (@depth & rule.depth_mask)) & (situation_count - 1)
  (@last, @depth) = (next, @depth +% rule.depth_change)
  situation
}
