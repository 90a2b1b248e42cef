// Splits a program into words and symbols.
import scan
import unicode
import ./source { Mistake, Span }

// `fixed` is a keyword or a symbol.
pub type TokenKind = number | text | name | fixed | end
pub data Token { kind: TokenKind, text: Text, span: Span }

const keywords = ["let", "rec", "in", "fun", "if", "then", "else", "true", "false"]

// A symbol comes before any shorter one that it starts with.
const symbols = [
  "->", "==", "::", "++", "&&", "||", "+", "-", "*", "<", ">", "=", "(", ")", "[", "]", ",",
]

pub const digits = ascii_set("0123456789")
const name_bytes = ascii_set_where(c => c is 'a'..='z' | 'A'..='Z' | '0'..='9' | '_' | '\'')
const text_ends = ascii_set("\"\n")

// The last token is always an `end`, which is placed just after the token before it.
pub fn split(program: Str) -> List<Token> {
  var input = scan.new(program, scan.Comments { line: "#" }), tokens = List<Token>(), end = 0
  while input.skip_to_token() is some(first) {
    start = input.offset()
    kind = read_token(edit input, first)
    end = input.offset()
    tokens.push(Token { kind, text: input.text_since(start), span: Span { start, end } })
  }

  tokens.push(Token { kind: :end, text: "", span: Span { start: end, end } })
  tokens
}

fn read_token(edit input: scan.Scanner, first: u8) -> TokenKind {
  start = input.offset()
  if first.is_digit() {
    input.skip_while(digits)
    if input.eat_while(name_bytes).is_empty() { return :number }
    fail mistake_since(input, start, "A name can't start with a digit.")
  }

  if first.is_letter() or first == '_' {
    return if keywords.has(input.eat_while(name_bytes)) { :fixed } else { :name }
  }

  if input.eat("\"") {
    _ = input.eat_until_one_of(text_ends)
    if input.eat("\"") { return :text }
    fail mistake_since(input, start, "This text needs a closing quote on the same line.")
  }

  for symbol in symbols {
    if input.eat(symbol) { return :fixed }
  }

  refused = input.next() else panic("a token has a first character")
  name = if is_visible(refused) { "`{refused}`" } else { "U+{Int(refused).hex(4).upper_ascii()}" }
  fail mistake_since(input, start, "{name} isn't part of the language.")
}

fn is_visible(c: Char) -> Bool {
  // Unicode counts these as symbols: a braille blank, a lost picture's place and a null notehead.
  if c is '\u{2800}' | '\u{fffc}' | '\u{1d159}' { return false }
  unicode.is_printable(c) and not unicode.is_default_ignorable(c)
}

fn mistake_since(input: scan.Scanner, start: Size, message: Str) -> Mistake {
  Mistake { span: Span { start, end: input.offset() }, message }
}
