fn words(program: Str) -> Text { split(program).map(token => token.text).join("|") }

fn culprit(program: Str) -> Text {
  _ = split(program) catch mistake { return mistake.span.text_in(program) }
  panic("it has no mistake")
}

test words {
  ""                      => ""
  "fun x'->x'++\"a # é\"" => "fun|x'|->|x'|++|\"a # é\"|"
  "1::[] # a list\n== xs" => "1|::|[|]|==|xs|"
}

test culprit {
  "1 + 2x"     => "2x"
  "\"open\n\"" => "\"open"
  "fun x → x"  => "→"
}

test "a name may start with a keyword" {
  expect split("let letter").map(token => token.kind) == [:fixed, :name, :end]
}

test "each token's span holds its text" (program: Text) {
  tokens = split(program) catch _ { return }
  expect tokens.all(token => token.span.text_in(program) == token.text)
}
