import random
import extra/tui
import ./examples { Example }
import ./samples
import ./screens {
  Screen, caption_text, down, end, enter, frames_after, home, left, listed_rows, lit_source,
  numbers, right, run, step_after, stops, tab, up,
}

fn with_short_steps(program: Str) -> Screen {
  var screen = Screen.new(program)
  expect says_short_steps(screen.press("{run}s"))
  screen
}

fn says_short_steps(frame: tui.Frame) -> Bool { frame.text().lines()[0].contains("short steps") }

// Key 3 has to go to the first of these.
fn solving_stops(program: Str) -> List<Size> {
  var screen = with_short_steps(program)
  before_solving = screen.lesson().program.parts.size + screen.lesson().solver.demands.size
  steps = stops(edit screen).filter(step => step > before_solving)
  expect step_after(edit screen, "3") == steps[0]
  steps
}

const limit = "let limit = 10 in fun n -> n < limit"
const clashing = "let inc x = x + 1 in inc true"

test solving_stops {
  limit                        => [20, 23, 24, 26, 27, 29]
  "let none = [] in 1 :: none" => [15, 16, 17, 19, 20, 22, 23, 25]
  clashing                     => [23, 25, 26, 27, 28, 31]
  "fun xs -> head xs + 1"      => [19, 20, 22, 24, 25, 26]
  "1"                          => [4]
  "\"text\""                   => [4]
}

test "short steps pass over routine equations, which are still listed, until the next lesson" {
  var screen = with_short_steps("let id x = x in (id 1, id true)")
  expect stops(edit screen) == numbers([(0, 22), (24, 27), (30, 33), (36, 38), (40, 40)])
  expect listed_rows(screen.press("3"))[0].starts_with("✓ 1 ?3 = ?2") and screen.step() == 24
  expect not says_short_steps(screen.press("e{run}")) and step_after(edit screen, "3") == 23
}

test "a folded definition with no parameters and no unknowns has no stop in solving" {
  var screen = with_short_steps(limit)
  expect ["dfd3", left].map(keys => step_after(edit screen, keys)) == [23, 18]
}

test "a routine step is still a stop if it says what a folded definition settled outside itself" {
  var screen = with_short_steps("fun n -> let m = n + 1 in let k = n + 2 in k")
  expect caption_text(screen.press("df{down}fd3")).ends_with("Working it out also made `n` : Int.")
  announced = screen.step()

  // By then `n` is Int already, so `k` has nothing to announce.
  expect caption_text(screen.press(right)).contains("This use of `k`")
  expect step_after(edit screen, left) == announced
  _ = screen.press("dfd")
  expect not stops(edit screen).has(announced)
}

// Whether the step that says how general `it` is remains a stop.
fn stops_to_generalize(program: Str) -> Bool {
  var screen = with_short_steps(program)
  while not screen.lesson().is_over() {
    if caption_text(screen.press(right)).starts_with("`it` : ") { return true }
  }

  false
}

test stops_to_generalize {
  "let it = 10 in 1"             => false
  "let it = fun x -> x + 1 in 1" => false
  "fun n -> let it = n + 1 in 1" => false
  "let it x = x + 1 in 1"        => true
  "let it = [] in 1"             => true
  "fun n -> let it = n in n + 1" => true
}

test "a definition with no parameters still shows its general unknowns" {
  var screen = with_short_steps("let none = [] in 1 :: none")
  expect caption_text(screen.press("3{right}{right}")).starts_with("`none` : [?7], for any ?7")
  expect screen.step() == 17
}

test "a clash has the same chains, and Enter goes to a link's step even if that's routine" {
  var screen = Screen.at_step(clashing, 31)
  clash = screen.press("")
  expect screen.press("s3{right.repeat(5)}").runs()[1..] == clash.runs()[1..]
  expect lit_source(screen.press("{tab}{tab}{down}")) == "true"
  expect says_short_steps(screen.press(enter)) and screen.step() == 29
  expect step_after(edit screen, left) == 28
}

test "s doesn't move the lesson, even on a routine step" {
  var screen = Screen.at_step(clashing, 21)
  before = screen.press("")
  expect screen.press("s").runs()[1..] == before.runs()[1..]
  expect [right, left, "s{right}"].map(keys => step_after(edit screen, keys)) == [23, 20, 21]
}

test "s changes only the top line, with a part, a link or a definition picked" {
  var screen = Screen.at_step(clashing, 21)
  before = screen.press(each(up, "{end}{down}", "d{down}"))
  short = screen.press("s")
  expect says_short_steps(short) and short.runs()[1..] == before.runs()[1..]
  expect screen.press("s").runs() == before.runs()
}

test "Enter in the outline goes to the first stop that's left" {
  var screen = with_short_steps(Example.given.program)
  expect step_after(edit screen, "d{down}{enter}") == 231
  for step in numbers([
    (232, 232),
    (235, 236),
    (242, 246),
    (252, 253),
    (258, 260),
    (262, 262),
    (267, 271),
    (283, 283),
  ]) {
    expect step_after(edit screen, right) == step
  }

  expect caption_text(screen.press("")).starts_with("`insert` : Int -> [Int] -> [Int] ")
}

test "short steps change nothing below the top line at any stop, with or without folds" (
  seed: u64,
) {
  var rng = random.new(seed)
  var screen = Screen.new(samples.sample(edit rng).natural_source())
  folding = samples.pick(edit rng, ["", "dfd", "d{down}fd", "d{down}od"])
  frames = frames_after(edit screen, "{run}{folding}")

  _ = screen.press("{home}s")
  while not screen.lesson().is_over() {
    expect screen.press(right).runs()[1..] == frames[screen.step()].runs()[1..]
  }
}
