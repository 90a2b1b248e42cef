// The outline, and what folding does on the screen. folds.tests checks folding against a model.
import random
import ./examples { Example }
import ./pace { Pace }
import ./samples
import ./screens {
  Extent, Screen, caption_text, down, end, enter, escape, frames_after, home, left, listed_rows,
  lit_source, marks, numbers, right, run, step_after, stops, tab, up, wander,
}
import ./viewer { Focus, Pick }

const nested = """
  let f x =
    let g y = (x, y) in
    g 1 in
  let f = f true in
  f
  """

test "the outline has a row for each let, with its type once that's worked out" {
  var screen = Screen.at_step(nested, 42)
  expect listed_rows(screen.press("d")) == [
    "f line 1 open not worked out yet",
    "g line 2 open ?4 -> (?2, ?4), for any ?4",
    "f line 4 open not worked out yet",
  ]
  expect screen.press("").text().contains("│ f    line 1")
  expect screen.press("").text().contains("│   g  line 2")
  expect listed_rows(screen.press(left))[1] == "g line 2 open not worked out yet"
  expect listed_rows(screen.press(end)) == [
    "f line 1 open ?2 -> (?2, Int), for any ?2",
    "g line 2 open ?4 -> (?2, ?4), for any ?4",
    "f line 4 open (Bool, Int)",
  ]
}

test "picking a row lights its definition until the next move" {
  var screen = Screen.at_step(nested, 1)
  expect lit_source(screen.press("d")) == "f"
  expect lit_source(screen.press(down)) == "g y = (x, y)"
  expect lit_source(screen.press(down.repeat(5))) == "f = f true"
  expect lit_source(screen.press(right)) == "x"
  expect lit_source(screen.press(up)) == "g y = (x, y)"
}

test "d or Esc puts the outline away, and the picked part or link is as it was" {
  var screen = Screen.at_step(each(nested, "let inc x = x + 1 in inc true"), 0)
  before = screen.press("{end}{up}{down}")
  outlined = screen.press("d{down}{tab}")
  expect listed_rows(outlined)[0].contains("line 1")
  expect caption_text(outlined) == caption_text(before)
  expect screen.press(each("d", escape)).runs() == before.runs()
  _ = screen.press(escape)
  expect screen.app.viewer is none
}

test "an outline with no definitions says so, and its keys do nothing" {
  var screen = Screen.at_step("fun x -> x", 2)
  frame = screen.press("d")
  expect listed_rows(frame) == ["There are no definitions."]
  expect screen.press(each(up, down, "f", "o", "a", enter)).runs() == frame.runs()
}

fn folded_rows(frame: tui.Frame) -> List<Bool> {
  listed_rows(frame).map(row => row.contains("folded"))
}

const identity = "let id x = x in (id 1, id true)"

test "stepping passes over a folded definition, but for its name and how general it is" {
  var screen = Screen.at_step(identity, 0)
  _ = screen.press(each("dfd", "df"))
  expect stops(edit screen) == numbers([(0, 1), (4, 11), (15, 22), (25, 40)])
  expect ["2", "3", "1"].map(key => step_after(edit screen, key)) == [15, 25, 1]
}

test "o folds the unrelated definitions, and one inside a fold is wholly hidden" {
  var screen = Screen.at_step(nested, 0)
  expect folded_rows(screen.press("d{down}o")) == [false, false, true]
  expect stops(edit screen) == numbers([(0, 12), (16, 29), (35, 51), (59, 63)])
  expect folded_rows(screen.press("{up}f")) == [true, false, true]
  expect stops(edit screen) == numbers([(0, 1), (12, 12), (16, 18), (35, 37), (51, 51), (59, 63)])
}

test "an inner definition keeps its own fold, until o or a opens it" {
  var screen = Screen.at_step(nested, 0)
  expect folded_rows(screen.press("d{down}f{up}ff")) == [false, true, false]
  (key, folded) = each(("o", [false, false, true]), ("a", [false, false, false]))
  expect folded_rows(screen.press(key)) == folded
}

test "folding the step that's shown leaves it as it was, until the next move" {
  var screen = Screen.at_step(identity, 23)
  before = screen.press("")
  expect screen.press("dfd").runs() == before.runs()
  expect [right, left].map(key => step_after(edit screen, key)) == [25, 22]
}

test "a folded definition has one row of equations, and only its name among the parts" {
  var screen = Screen.at_step(identity, 0)
  expect listed_rows(screen.press("dfd3"))[..2]
    == ["▶1-3 id | ?1 id : ?2 -> ?2, for any ?2", "4 ?4 = a copy of ?1 | ?4 id : ?4"]
  expect caption_text(screen.press(down)).contains("what's known of ?4 ")
  expect caption_text(screen.press(up)).contains("what's known of ?1 ")
  expect listed_rows(screen.press(right))[0].starts_with("✓1-3 id |")
  expect listed_rows(screen.press("2"))[0].starts_with("1-3 id |")
}

test "only what hides the current step is shown open" {
  var screen = Screen.at_step(nested, 42)
  inner_folded = screen.press("d{down}fd")
  expect listed_rows(inner_folded)[0].starts_with("▶1-5 g |")
  expect screen.press("dfd").runs() == inner_folded.runs()
}

test "a picked part is let go when it's folded away" {
  var screen = Screen.at_step(identity, 25)
  expect caption_text(screen.press(down)).starts_with("`x` : ?2")
  frame = screen.press("dfd")
  expect screen.press("3").runs() == frame.runs()
}

test "Enter puts the outline away, and goes to where a definition begins to be solved" {
  var screen = Screen.at_step(nested, each(0, 63))
  frame = screen.press("d{down}{down}{enter}")
  expect screen.step() == 52 and frame.text().contains("Equations")
}

test "Enter opens the definitions around the picked one, but none inside it" {
  var screen = Screen.at_step(nested, 0)
  expect step_after(edit screen, "d{down}o{up}f{down}{enter}") == 38
  expect folded_rows(screen.press("d")) == [false, false, true]
  expect step_after(edit screen, "f{down}f{up}{enter}") == 42
  expect folded_rows(screen.press("d")) == [false, true, true]
}

test "a chain leads into a folded definition, which Enter on its link opens" {
  var screen = Screen.at_step("let inc x = x + 1 in inc true", 31)
  clash = screen.press("")
  expect screen.press("{home}dfd{end}").runs() == clash.runs()
  expect folded_rows(screen.press("{down}{enter}d")) == [true]
  expect lit_source(screen.press("d{end}{down.repeat(4)}")) == "+"
  expect [enter, right].map(key => step_after(edit screen, key)) == [23, 24]
  expect folded_rows(screen.press("d")) == [false]
}

test "one definition of a sort is taught, with the others taken as given" {
  var screen = Screen.at_step(Example.given.program, 0)
  expect step_after(edit screen, "da{down}o{enter}") == 228
  for step in 229..=283 { expect step_after(edit screen, right) == step }
  expect caption_text(screen.press("")).starts_with("`insert` : Int -> [Int] -> [Int] ")
  for step in [320, 327, 328] { expect step_after(edit screen, right) == step }
  expect step_after(edit screen, end) == 355
  expect listed_rows(screen.press("d")) == [
    "map line 2 folded (?11 -> ?12) -> [?11] -> [?12], for any ?11 and ?12",
    "insert line 4 open Int -> [Int] -> [Int]",
    "sort line 8 folded [Int] -> [Int]",
    "double line 11 folded Int -> Int",
  ]
}

test "a folded definition's last stop says what it settled outside itself" {
  var screen = Screen.at_step("fun n -> let add x = n + x in add 1", 23)
  usual = "`add` : Int -> Int No unknown is left, so every use has just this type."
  expect caption_text(screen.press("dfd{right}")) == "{usual} Working it out also made `n` : Int."
  expect screen.step() == 30 and caption_text(screen.press("dfd")) == usual
}

test "it adds nothing if it settled nothing" {
  var screen = Screen.at_step("fun label -> let tag x = (label, x) in (tag 1, label + 1)", 36)
  before = caption_text(screen.press(""))
  expect before.starts_with("`tag` :") and caption_text(screen.press("dfd")) == before
}

// What's said to have been made by a folded definition that has the program's first equation.
fn also_made(program: Str) -> Text {
  var screen = Screen.at_step(program, 0)
  caption_text(screen.press("dfd3")).cut_text("Working it out also made ").1 else ""
}

test also_made {
  "fun a b c -> let same = a == c in 1"                   => "`c` : ?1."
  "fun x -> let rec f y = f x in 1"                       => ""
  "fun x -> let f y = (let z = not x in y + 1) in 1"      => "`x` : Bool."
  "fun a b c d e f -> let n = a + b + c + d + e + f in 1" => "`a` : Int, `b` : Int, `c` : Int, `d` : Int, `e` : Int and `f` : Int."
}

test "an unfinished let rec is announced, and so is a name that a later one hides" {
  var screen = Screen.at_step("let rec f x = (f == x, fun f -> let y = x 1 in y) in f", 0)
  var frame = screen.press("d{down}fd")
  while not caption_text(frame).starts_with("`y` :") { frame = screen.press(right) }
  expect caption_text(frame).ends_with("also made `f` : Int -> ?7 and `x` : Int -> ?7.")
}

test "long types don't push a settled name out of the caption" {
  long = "(1, ".repeat(50) + "1" + ")".repeat(50)
  said = also_made("fun a b c z -> let all = (z + 1, [{long}, a, b, c]) in 1")
  expect said.ends_with(" and `z` : Int.")
}

const given = "# given\nlet bad x = x + true in\nlet one = 1 in\nbad one"

test "a given definition starts folded, and its clash is still a stop" {
  var screen = Screen.at_step(given, 0)
  expect stops(edit screen) == numbers([(0, 1), (6, 12), (20, 27), (31, 31)])
  expect step_after(edit screen, each("3", "d{down}{enter}")) == 31
  expect screen.press("").text().contains("Why Bool?")
}

test "each new lesson starts with just the given definitions folded" {
  var screen = Screen.at_step(given, 0)
  expect folded_rows(screen.press("d")) == [true, false]
  expect folded_rows(screen.press("{down}o")) == [true, false]
  expect folded_rows(screen.press("{up}o")) == [false, true]
  expect folded_rows(screen.press("e{run}d")) == [true, false]
}

test "End may pause inside a folded definition, which is then shown open" {
  doubling = "let a x = x in " + "let a = (a, a) in ".repeat(60)
  var screen = Screen.at_step("# given\nlet huge = {doubling} 1 in huge", 0)
  paused = screen.press(end)
  expect paused.text().contains("paused") and folded_rows(screen.press("d"))[0]
  expect screen.press("fd").runs() == paused.runs()
}

test "with the same folds a step looks the same however it's reached, on a screen of any size" (
  seed: u64,
  columns: Extent,
  rows: Extent,
) {
  var rng = random.new(seed)
  program = samples.sample(edit rng).natural_source()
  var screen = Screen.new(program, if rng.chance(0.5) { (80, 24) } else { (columns, rows / 2) })
  var first_seen = Map<(Size, List<Bool>, Pace, Focus, Pick?), tui.Frame>()
  _ = screen.press(run)
  for typed in wander(edit rng, 65) {
    frame = screen.press(typed)
    viewer = screen.viewer()
    folded = viewer.folds.entries.map(entry => entry.is_folded)
    state = (screen.step(), folded, viewer.pace, viewer.focus, viewer.pick)
    expect first_seen.get_or_insert(state, frame).runs() == frame.runs()
  }

  _ = screen.press("e")
  expect screen.app.viewer is none and screen.app.editor.text() == program
}

test "folding changes no stop's lights, and only adds to its caption" (seed: u64) {
  var rng = random.new(seed)
  var screen = Screen.new(samples.sample(edit rng).natural_source(), (100, 60))
  frames = frames_after(edit screen, run)

  _ = screen.press(
    "{home}d{down.repeat(rng.below(3))}f{down.repeat(rng.between(1, 3))}{samples.pick(edit rng, ["", "f"])}d"
  )
  while not screen.lesson().is_over() {
    frame = screen.press(right)
    unfolded = frames[screen.step()]
    expect marks(frame) == marks(unfolded)
    expect caption_text(frame).starts_with(caption_text(unfolded))
    if screen.lesson().chains is not none { expect frame.runs() == unfolded.runs() }
  }
}
