import random
import ./exercises
import ./notation
import ./samples { Sample }
import ./solving { solve_all }
import ./textbook
import ./tokens

// The program's type with its unknowns lettered in order, or the kind of clash.
fn verdict(source: Str) -> Text {
  program = syntax.parse(source)
  solver = solve_all(program)
  if solver.clash() is some(clash) {
    return if clash.outcome is :different_shapes { "clash" } else { "contains itself" }
  }

  var text = "", letters = Map<Text, Char>()
  whole = notation.solved(solver.graph, program.whole(), cut_at: Size.largest())
  for index, chunk in whole.split('?').list() {
    number = chunk[..chunk.skip(0, tokens.digits)]
    if index > 0 {
      text.push_char(letters.get_or_insert(number, Char(u8('a' + letters.size))))
    }

    text.add(chunk[number.size..])
  }

  text
}

test verdict {
  "(1 < 2, \"a\" ++ \"b\")"       => "(Bool, Text)"
  "fun f g x -> f (g x)"          => "(a -> b) -> (c -> a) -> c -> b"
  "fun p -> (snd p, fst p)"       => "(a, b) -> (b, a)"
  "fun x y -> x == y || not true" => "a -> a -> Bool"
  "let rec map f xs = if empty xs then [] else f (head xs) :: map f (tail xs) in map" => "(a -> b) -> [a] -> [b]"
  "[1, true]"                     => "clash"
  "if 1 then 2 else 3"            => "clash"
  "1 2"                           => "clash"
}

test "a type never contains itself" {
  expect verdict(
    each(
      "fun x -> x x",
      "fun x -> x :: x",
      "fun x y -> (x == [y], y == (1, x))",
      "let rec f x = f in f",
    )
  ) == "contains itself"
}

test "separate uses of a general definition don't interfere" {
  expect verdict("let id x = x in (id 1, id true)") == "(Int, Bool)"
  expect verdict("let id x = x in id id") == "a -> a"
  expect verdict("let none = [] in (1 :: none, true :: none)") == "([Int], [Bool])"
  expect verdict("let any = head [] in (any + 1, not any)") == "(Int, Bool)"
  expect verdict("(head [1], head [true])") == "(Int, Bool)"
}

test "a type that's still being worked out isn't general" {
  expect verdict(
    each(
      "fun id -> (id 1, id true)",
      "fun f -> let g = f in (g 1, g true)",
      "fun f -> let g x = f x in (g 1, g true)",
      "let rec f x = (fst (f 1), fst (f true)) in f",
      "let rec f x = let g = f in (fst (g 1), fst (g true)) in f",
      "fun x -> let y = x in fun x -> let z = y in (z + 1, not z)",
    )
  ) == "clash"
  expect verdict("fun y -> let f x = (x, y) in (f 1, f true)") == "a -> ((Int, a), (Bool, a))"
}

test "two types with 2^64 leaves are compared in a few hundred steps" {
  source = "let f x = (x, x) in " + "let f x = f (f x) in ".repeat(6) + "f 1 == f 2"
  solver = solve_all(syntax.parse(source))
  expect solver.clash() is none and solver.worked.size < 300
}

// `source` is one way to write the sample.
fn check_answer(sample: Sample, source: Text) {
  answer = verdict(source)
  match textbook.principal_type(sample) {
    some(expected) => expect (source, answer) == (source, expected)
    none => expect answer is "clash" | "contains itself"
  }
}

test "made-up programs get the textbook's answer" (seed: u64) {
  var rng = random.new(seed)
  for _ in 0..50 {
    sample = samples.sample(edit rng)
    check_answer(sample, sample.source())
  }
}

test "list recursions get their usual types" {
  for (source, expected) in exercises.solutions { expect verdict(source) == expected }
}

test "every slip in a list recursion gets the textbook's answer" {
  for sample in exercises.with_one_slip() { check_answer(sample, sample.natural_source()) }
}

test "several slips at once get the textbook's answer" (seed: u64) {
  var rng = random.new(seed)
  sample = exercises.with_slips(edit rng)
  check_answer(sample, sample.natural_source())
}

// If a general unknown turned up in a later equation, one use could change the type of another.
fn check_general_unknowns(source: Str) {
  program = syntax.parse(source)
  var run = Solver.new(program.parts.size, demands.gather(program)), general = Set<TypeId>()
  while not run.is_finished() {
    match run.step() {
      :generalized(id) => general.add_all(run.general[run.demands[id].subject])
      :worked(id) => for side in Side.all {
        expect not run.graph.nodes_in(run.worked[id].equation.side(side)).has_any(general)
      }
      :copied(..) => {}
    }
  }
}

test "no equation mentions an unknown once it's general" (seed: u64) {
  var rng = random.new(seed)
  for _ in 0..20 { check_general_unknowns(samples.sample(edit rng).source()) }
  check_general_unknowns(exercises.with_slips(edit rng).natural_source())
}

test "slips often leave a type, and often fail in each way" {
  answers = exercises.with_one_slip().map(sample => verdict(sample.natural_source()))
  expect answers.count(answer => answer == "clash") > 200
  expect answers.count(answer => answer == "contains itself") > 200
  expect answers.count(answer => answer.contains("->")) > 100
}

test "made-up programs often have a type, and often fail in each way" {
  var rng = random.new(1)
  answers = List.filled_by(1000, _ => verdict(samples.sample(edit rng).source()))
  expect answers.count(answer => answer == "clash") > 100
  expect answers.count(answer => answer == "contains itself") > 100
  expect answers.count(answer => answer.contains("->")) > 200
}
