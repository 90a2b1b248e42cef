fn written(program: Program, pattern: Pattern) -> Text {
  match pattern {
    :part(part) => "<{program.text_of(part)}>"
    :blank(letter) => "{letter}"
    :shape(kind, []) => kind.name
    :shape(kind, children) =>
      "{kind.name}({children.map(child => written(program, child)).join(", ")})"
  }
}

// A line for each demand, with the source that makes it.
fn gathered(source: Str) -> List<Text> {
  program = syntax.parse(source)
  gather(program).map(demand => {
    need = match demand.need {
      :equal(pattern) => "= {written(program, pattern)}"
      :copy_of(name) => "copies part {name}"
      :general_except(names) => "is general except {names}"
    }

    "{demand.source.text_in(source)}: <{program.text_of(demand.subject)}> {need}"
  })
}

test "a call, an operator and a condition make demands of the parts inside them" {
  expect gathered("if not true then [] else 1 :: []") == [
    "not: <not> = function(bool, bool)",
    "true: <true> = bool",
    "not true: <not> = function(<true>, <not true>)",
    "if not true: <not true> = bool",
    "[]: <[]> = list(a)",
    "then []: <[]> = <if not true then [] else 1 :: []>",
    "1: <1> = int",
    "[]: <[]> = list(a)",
    "::: <[]> = list(<1>)",
    "::: <1 :: []> = list(<1>)",
    "else 1 :: []: <1 :: []> = <if not true then [] else 1 :: []>",
  ]
}

test "a definition is made general after its own equations, and before its uses" {
  expect gathered("fun y -> let rec f x = f in f")[..4] == [
    "f: <f> = <f>",
    "f x = f: <f> = function(<x>, <f>)",
    "f x = f: <f> is general except [0]",
    "f: <f> copies part 1",
  ]
}

test "the nearest name wins, even over a built-in function" {
  expect gathered("let fst = 1 in let fst = fst in fst").filter(line => line.contains("copies"))
    == ["fst: <fst> copies part 0", "fst: <fst> copies part 2"]
}

test "a name can't be used outside its scope" {
  source = each("y", "let y = y in 1", "(fun y -> 1, y)", "let f y = 1 in y", "(let y = 1 in 2, y)")
  expect gathered(source) fails Mistake { message: "`y` isn't defined here.", .. }
}
