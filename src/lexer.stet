// Splits a file into tokens.
import ./problems { Span }

// A kind with no spelling stands for many texts, or for none.
pub table Kind | spelling: Str {
  identifier   | ""
  integer      | ""
  decimal      | ""
  stray        | ""
  end_of_file  | ""
  always_word  | "always"
  and_word     | "and"
  block_word   | "block"
  const_word   | "const"
  else_word    | "else"
  if_word      | "if"
  int_word     | "int"
  is_word      | "is"
  merge_word   | "merge"
  mod_word     | "mod"
  not_word     | "not"
  or_word      | "or"
  pre_word     | "pre"
  real_word    | "real"
  returns_word | "returns"
  then_word    | "then"
  type_word    | "type"
  when_word    | "when"
  arrow        | "->"
  fat_arrow    | "=>"
  equal        | "=="
  unequal      | "!="
  at_most      | "<="
  at_least     | ">="
  less         | "<"
  greater      | ">"
  define       | "="
  plus         | "+"
  minus        | "-"
  star         | "*"
  slash        | "/"
  bar          | "|"
  comma        | ","
  colon        | ":"
  semicolon    | ";"
  open_paren   | "("
  close_paren  | ")"
  open_brace   | "\{"
  close_brace  | "}"
}

pub data Token { kind: Kind, span: Span }

const digits = ascii_set("0123456789")
const name_bytes = ascii_set_where(c => c is 'a'..='z' | 'A'..='Z' | '0'..='9' | '_')
const blanks = ascii_set(" \t\n")

const by_spelling: Map<List<u8>, Kind> = Map.of(
  Kind.all.filter(kind => not kind.spelling.is_empty()),
  kind => (copy kind.spelling.bytes, kind),
)

fn has_digit_at(text: [u8], at: Int) -> Bool { text.get(at) is some(byte) and byte.is_digit() }

fn number_at_start(text: [u8]) -> (Kind, Size) {
  whole_end = text.skip(0, digits)
  var end = whole_end
  if text.get(end) == '.' and has_digit_at(text, end + 1) { end = text.skip(end + 1, digits) }
  if text.get(end) is some('e' | 'E') {
    exponent = if text.get(end + 1) is some('+' | '-') { end + 2 } else { end + 1 }
    if has_digit_at(text, exponent) { end = text.skip(exponent, digits) }
  }

  (if end == whole_end { :integer } else { :decimal }, end)
}

// Returns the kind and the size of the token that `text` begins with.
fn token_at_start(text: [u8]) -> (Kind, Size) {
  if has_digit_at(text, 0) { return number_at_start(text) }

  word_size = text.skip(0, name_bytes)
  if word_size > 0 {
    return (by_spelling.get(text[..word_size]) else :identifier, word_size)
  }

  for size in reverse 1..=min(2, text.size) {
    if by_spelling.get(text[..size]) is some(kind) { return (kind, size) }
  }

  (_, size) = text.decode_char(0) else panic("a token begins at a character")
  (:stray, size)
}

// The last token is always `end_of_file`, which stands right after the one before it. A character
// that isn't part of the language becomes a `stray`, which the parser refuses.
pub fn tokenize(file: Size, text: Str) -> List<Token> {
  var tokens = List<Token>(), at = text.bytes.skip(0, blanks)
  while at < text.size {
    rest = text.bytes[at..]
    if rest.starts_with("//") {
      at += rest.find_or_end('\n')
    } else {
      (kind, size) = token_at_start(rest)
      tokens.push(Token { kind, span: Span { file, start: at, end: at + size } })
      at += size
    }

    at = text.bytes.skip(at, blanks)
  }

  end = tokens.last()?.span.end else 0
  tokens.push(Token { kind: :end_of_file, span: Span { file, start: end, end } })
  tokens
}
