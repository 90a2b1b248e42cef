import unicode

fn words(program: Str) -> Text { split(program).map(token => token.text).join("|") }

fn culprit(program: Str) -> Text {
  _ = split(program) catch mistake { return mistake.span.text_in(program) }
  panic("it has no mistake")
}

test words {
  ""                      => ""
  "fun x'->x'++\"a # é\"" => "fun|x'|->|x'|++|\"a # é\"|"
  "1::[] # a list\n== xs" => "1|::|[|]|==|xs|"
}

test culprit {
  "1 + 2x"     => "2x"
  "\"open\n\"" => "\"open"
  "fun x → x"  => "→"
}

test "a name may start with a keyword" {
  expect split("let letter").map(token => token.kind) == [:fixed, :name, :end]
}

test "each token's span holds its text" (program: Text) {
  tokens = split(program) catch _ { return }
  expect tokens.all(token => token.span.text_in(program) == token.text)
}

fn complaint(code: Int) -> Text? {
  c = try Char.of(u32(code))
  _ = split("1 {c}") catch mistake { return mistake.message }
  none
}

// The code points that have a property, such as White_Space.
fn codes_with(property: Str) -> List<Int> {
  ranges = unicode.property_ranges(property) else panic("there's no such property")
  ranges.chunks(2)
    .list()
    .flat_map(range => List.filled_by(range[1] - range[0] + 1, n => range[0] + n))
}

// These are symbols, but they're drawn as nothing.
const empty_symbols: List<Int> = [0x2800, 0xfffc, 0x1d159]

test "every refused character that's blank or invisible is named by its code" {
  properties = ["White_Space", "Default_Ignorable_Code_Point", "Cc", "Cf"]
  for code in properties.flat_map(property => codes_with(property)) + empty_symbols {
    if Char.of(u32(code)) is some(' ' | '\t' | '\n' | '\x0c' | '\r') { continue }
    expect complaint(code) == "U+{code.hex(4).upper_ascii()} isn't part of the language."
  }
}

test "every refused character that can be seen is quoted" {
  for code in codes_with(each("Lu", "Ll", "N", "P", "S")) {
    c = Char.of(u32(code)) else panic("it's a character")
    if code < 0x80 and c is not '$' | '?' or empty_symbols.has(code) { continue }
    expect complaint(code) == "`{c}` isn't part of the language."
  }
}
