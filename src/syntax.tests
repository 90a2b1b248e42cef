import random
import ./reading { read_sample }
import ./samples
import ./screens { Screen, end, run }

// The text of each part that's made of other parts, in order.
fn groups(source: Str) -> Text {
  parse(source).parts
    .filter(part => part.form is not :number | :truth | :text | :new_name | :use(_))
    .map(part => part.span.text_in(source))
    .join(" | ")
}

fn complaint(source: Str) -> Text {
  _ = parse(source) catch mistake { return "{mistake.span.start}: {mistake.message}" }
  panic("it has no mistake")
}

test groups {
  "f x y"                      => "f x | f x y"
  "f (g x)"                    => "(g x) | f (g x)"
  "1 - 2 - 3 * f 4"            => "1 - 2 | f 4 | 3 * f 4 | 1 - 2 - 3 * f 4"
  "1 :: 2 :: []"               => "[] | 2 :: [] | 1 :: 2 :: []"
  "a || b && 1 < 2"            => "1 < 2 | b && 1 < 2 | a || b && 1 < 2"
  "((1), [true, \"\"])"        => "[true, \"\"] | ((1), [true, \"\"])"
  "fun x y -> x + y"           => "x + y | fun x y -> x + y"
  "1 + if a then b else c + 2" => "c + 2 | if a then b else c + 2 | 1 + if a then b else c + 2"
  "let rec f x = f x in f"     => "f x | let rec f x = f x in f"
}

test complaint {
  " # nothing"  => "0: Expected a value, but the program ends."
  "let x = 1\n" => "9: Expected `in`, but the program ends."
  "let in"      => "4: Expected a name to define, but found `in`."
  "fun -> 1"    => "4: Expected a parameter's name, but found `->`."
  "if a else b" => "5: Expected `then`, but found `else`."
  "(1, 2, 3)"   => "5: Expected `)`, but found `,`."
  "[1, 2"       => "5: Expected `,` or `]`, but the program ends."
  "[1,]"        => "3: Expected a value, but found `]`."
  "1)"          => "1: Expected the end of the program, but found `)`."
}

const vocabulary = ["x", "1", "(", ")", "[", "]", ",", "+", "fun", "->", "let", "=", "in", "if"]

test "any words are either read whole, or refused at one of them" (choices: List<u8>) {
  source = choices.map(choice => vocabulary[choice % vocabulary.size]).join(" ")
  program = parse(source) catch mistake {
    expect mistake.span.end <= source.size
    return
  }

  expect program.text_of(program.whole()) == source
}

test "a made-up program is read the same with all its parentheses as with the fewest" (seed: u64) {
  var rng = random.new(seed)
  for _ in 0..10 {
    sample = samples.deep_sample(edit rng)
    expect read_sample(sample.source()) == sample
    expect read_sample(sample.natural_source()) == sample
  }
}

test "a program that has only the parentheses that it needs is written back as it was" {
  source = each(
    "a - b - (c - d) * e :: f g (h i) :: []",
    "(a :: b) :: c ++ d == e || f && (g || h)",
    "(if a then b else c) + (fun x -> x) 1 * if d then e else f + 1",
    "let rec f x = let y = x in\ny in\nf (fun z -> z, [1, 2])",
  )
  expect read_sample(source).natural_source() == source
}

test "`::` and `++` group to the right together, and `==` groups to the left" {
  (program, said) = each(
    ("\"a\" ++ \"b\" :: []", "Step 21: a clash"),
    ("\"a\" ++ \"b\" :: []", "[_] is demanded by `::` on line 1."),
    ("\"a\" ++ \"b\" :: []", "Text is demanded by `++` on line 1."),
    ("(\"a\" ++ \"b\") :: []", "The program's type is [Text] "),
    ("1 == 2 == true", "The program's type is Bool "),
    ("true == 1 == 2", "Step 15: a clash"),
  )
  var screen = Screen.new(program)
  expect screen.press("{run}{end}").text().contains(said)
}
