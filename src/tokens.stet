// A token is a number that stands for its text. The built-in tokens come first, then the literals
// of an archive, and from `first_name` on its names. Only names can be renamed by a copy.

pub type Token = u32

// The order is part of the archive's format. The first has no text, and ends each file.
pub const built_in: List<Text> = [""]
  + spelled_out("fn let var const if else while for in return break continue")
  + spelled_out("and or not true false nil 0 1 2")
  + spelled_out(`( ) [ ] { } , ; : . .. -> = += -= *= /= == != < <= > >= + - * / % ! & | && ||`)

pub const end_of_file: Token = 0
pub const first_literal = built_in.size
pub const first_name = 1 << 31

fn spelled_out(line: Str) -> List<Text> { line.words().map(word => copy word) }

pub fn is_name(token: Token) -> Bool { token >= first_name }

// Groups the tokens for use as a context. Each built-in token has a class of its own.
pub type Class = Int where 0 <= it < class_count

pub const literal_class = first_literal
pub const name_class = first_literal + 1
pub const class_count = first_literal + 2

pub fn built_in_class(text: Str) -> Class {
  built_in.find_where(word => word == text) else panic("{text} isn't built in")
}

pub fn class_of(token: Token) -> Class {
  if is_name(token) { name_class } else { min(Int(token), literal_class) }
}
