// Each definition's name, after a dot for each one around it.
fn nesting(source: Str) -> Text {
  program = syntax.parse(source)
  entries(program).map(entry => ".".repeat(entry.depth) + program.text_of(entry.name)).join(" ")
}

test nesting {
  "fun x -> x"                                  => ""
  "let a = 1 in let b = 2 in b"                 => "a b"
  "let a = (let b = let c = 1 in c in let d = 2 in d) in let e = 3 in e" => "a .b ..c .d e"
  "((let a = 1 in a), fun x -> let b = x in b)" => "a b"
}

fn folded_names(source: Str) -> Text {
  program = syntax.parse(source)
  entries(program)
    .filter(entry => entry.is_folded)
    .map(entry => program.text_of(entry.name))
    .join(" ")
}

test folded_names {
  "# given\nlet a = 1 in let b = 2 in\nlet c = 3 in c" => "a"
  "let a =\r\n  # given \r\n\tlet rec b = 1 in b in a" => "b"
  "# given\nlet\na = 1 in a"                           => "a"
  "(\n# given\nlet a = 1 in a)"                        => "a"
  "# given\n\nlet a = 1 in a"                          => ""
  "# given\n# why\nlet a = 1 in a"                     => ""
  "# given twice\nlet a = 1 in a"                      => ""
  "## given\nlet a = 1 in a"                           => ""
  "let a = 1 in # given\nlet b = 2 in b"               => ""
  "# given\nfun x -> let a = 1 in a"                   => ""
  "let\n# given\na = 1 in a"                           => ""
}
