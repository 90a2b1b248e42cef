import random
import ./examples { Example }
import ./exercises
import ./samples
import ./screens {
  Screen, backspace, caption_rows, down, end, equations_in, lines_in_view, marked_rows, page_down,
  page_up, right, run, step_after, wander,
}

test "the program's box shows all of a definition that fits" {
  var screen = Screen.new(Example.given.program)
  expect lines_in_view(screen.press("{run}d{down}")) == [2, 3, 4, 5, 6, 7]
}

test "the program's box shows what a step lights, or as much as fits from its start" {
  (step, lines) =
    each((283, [2, 3, 4, 5, 6, 7]), (85, [7, 8, 9, 10, 11, 12]), (86, [4, 5, 6, 7, 8, 9]))
  var screen = Screen.new(Example.given.program)
  _ = screen.press(run)
  while screen.step() < step { _ = screen.press(right) }
  expect screen.step() == step and lines_in_view(screen.press("")) == lines
}

test "the program's box shows both sides of a clash" {
  var screen = Screen.new("let inc x = x + 1 in\n" + "let b = 1 in\n".repeat(10) + "inc true")
  expect lines_in_view(screen.press("{run}{end}")) == [1, 2, 3, 10, 11, 12]
}

// A random program with `gaps` between its words, so that its pieces take many rows.
fn spread_out(edit rng: random.Rng, gaps: [Text]) -> Text {
  sample = if rng.chance(0.5) { samples.sample(edit rng) } else { exercises.with_slips(edit rng) }
  sample.natural_source().words().map(word => "{word}{samples.pick(edit rng, gaps)}").join("")
}

test "the box shows as much of the lit source as it has rows for, even if lines wrap" (seed: u64) {
  var rng = random.new(seed)
  program = spread_out(edit rng, [" ", " ", "       ", "       ", "\n"])
  (columns, rows) = (rng.between(24, 80), rng.between(24, 36))
  var screen = Screen.new(program, (columns, rows))
  var tall = Screen.new(program, (columns, 24 + 4 * program.words().count()))
  for typed in [Text(run)] + wander(edit rng, 56) {
    (shown, all) = (marked_rows(screen.press(typed)), marked_rows(tall.press(typed)))
    expect shown.size == min(all.size, rows / 4)
    expect shown.count(is_marked => is_marked) == min(all.count(is_marked => is_marked), shown.size)
  }
}

test "of the lit lines, those nearest to where a piece starts are shown first" (seed: u64) {
  var rng = random.new(seed)
  program = spread_out(edit rng, [" ", "\n", "\n", "\n\n"])
  var screen = Screen.new(program, (200, 24))
  for typed in [Text(run)] + wander(edit rng, 56) {
    shown = lines_in_view(screen.press(typed))
    viewer = screen.viewer()
    lights = lights_of(viewer, caption_of(viewer))
    pieces = lights.map(light => light.span) + lights.filter_map(light => light.subject)
    starts = pieces.map(piece => piece.line_in(program))
    lit = pieces.flat_map(piece => {
      List.filled_by(piece.text_in(program).count("\n") + 1, n => piece.line_in(program) + n)
    })

    for left_out in lit.filter(line => not shown.has(line)) {
      expect shown.all(line => lit.has(line) and gap(line, starts) <= gap(left_out, starts))
    }
  }
}

fn gap(line: Int, starts: [Int]) -> Int {
  starts.map(start => (line - start).abs()).min() else panic("a lit line is in a piece")
}

test "a clicker's keys, Space and Backspace step too" {
  var screen = Screen.at_step("not true", 0)
  pressed = [page_down, page_down, " ", page_up, backspace, backspace, backspace]
  expect pressed.map(key => step_after(edit screen, key)) == [1, 2, 3, 2, 1, 0, 0]
}

test "`::` and `++` group to the right together, and `==` groups to the left" {
  (program, said) = each(
    ("\"a\" ++ \"b\" :: []", "Step 21: a clash"),
    ("\"a\" ++ \"b\" :: []", "[_] is demanded by `::` on line 1."),
    ("\"a\" ++ \"b\" :: []", "Text is demanded by `++` on line 1."),
    ("(\"a\" ++ \"b\") :: []", "The program's type is [Text] "),
    ("1 == 2 == true", "The program's type is Bool "),
    ("true == 1 == 2", "Step 15: a clash"),
  )
  var screen = Screen.new(program)
  expect screen.press("{run}{end}").text().contains(said)
}

test "a caption is cut short at a third of the window" {
  (rows, height, ending) = each((24, 8, "…"), (27, 9, "everywhere."))
  var screen = Screen.new("let dup x = (x, x) in dup (dup (dup (dup (dup true))))", (80, rows))
  shown = caption_rows(screen.press("{run}{right.repeat(65)}"))
  expect screen.step() == 65 and shown.size == height and shown[height - 1].ends_with(ending)
}

test "an equation's smaller ones are listed below it, and take its mark in turn" {
  var screen = Screen.at_step("not true", 9)
  expect equations_in(screen.press("")) == [
    "✓  1  ?1 = Bool -> Bool",
    "✓  2  ?2 = Bool",
    "▶  3  ?1 = ?2 -> ?3",
    "      └ Bool = ?2",
    "      └ Bool = ?3",
  ]
  expect equations_in(screen.press(right))[2..]
    == ["   3  ?1 = ?2 -> ?3", "▶     └ Bool = ?2", "      └ Bool = ?3"]
  expect equations_in(screen.press(right))[2..]
    == ["   3  ?1 = ?2 -> ?3", "✓     └ Bool = ?2", "▶     └ Bool = ?3"]
}
