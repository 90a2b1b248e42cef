// Each definition's name, after a dot for each one around it.
fn nesting(source: Str) -> Text {
  program = syntax.parse(source)
  entries(program).map(entry => ".".repeat(entry.depth) + program.text_of(entry.name)).join(" ")
}

test nesting {
  "fun x -> x"                                  => ""
  "let a = 1 in let b = 2 in b"                 => "a b"
  "let a = (let b = let c = 1 in c in let d = 2 in d) in let e = 3 in e" => "a .b ..c .d e"
  "((let a = 1 in a), fun x -> let b = x in b)" => "a b"
}
