import ./screens { Screen, caption_rows, down, end, enter, lit_source, run, tab, up }

const clashing = "let inc x = x + 1 in\ninc true"

test "a clash lights both culprits, and each chain can be followed back to its own" {
  var screen = Screen.new(clashing)
  frame = screen.press("{run}{end}")
  expect lit_source(frame) == "+|true"
  expect frame.text().contains("a clash in equation 10")
  expect frame.text().contains("Why Int -> _?") and frame.text().contains("Why Bool -> _?")
  expect List.filled_by(5, _ => lit_source(screen.press(down)))
    == ["inc", "inc| x = x + 1", "x", "+", "+"]
  expect lit_source(screen.press(tab)) == "inc| true"
  expect lit_source(screen.press(down)) == "true"
  expect screen.press("{up}{up}").runs() == frame.runs()
}

test "a type that would contain itself lights where it comes from, and what makes it deeper" {
  (program, lit) = each(
    (
      "let rec rev xs = if empty xs then [] else rev (tail xs) :: head xs in rev",
      "rev (tail xs)|::",
    ),
    ("let rec len xs = if empty xs then 0 else 1 + len (head xs) in len", "(|head| xs)"),
    ("fun xs -> if empty xs then xs else [xs]", "empty|[xs]"),
  )
  var screen = Screen.new(program, (100, 24))
  expect lit_source(screen.press("{run}{end}")) == lit
}

test "Enter goes back to when a link's equation was solved" {
  var screen = Screen.new(clashing)
  frame = screen.press("{run}{end}{down.repeat(4)}{enter}")
  expect lit_source(frame) == "+" and frame.text().contains("So ?2 becomes Int everywhere.")
  expect lit_source(screen.press(end)) == "+|true"
}

// No move is refused in a test, so test/run.stet checks the limit that this clash is just under.
test "a clash behind 17 uses of `id` names both culprits" {
  set_time_limit(120s)
  var screen = Screen.new("let id x = x in not ({"id ".repeat(17)}1)")
  frame = screen.press("{run}{end}")
  expect frame.text().contains("Step 174: a clash in equation 40")
  expect caption_rows(frame)[1..]
    == ["Bool is demanded by `not` on line 1.", "Int is demanded by `1` on line 1."]
}
