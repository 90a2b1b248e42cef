import ./screens { Screen, end, equations_in, left, lit_source, numbers, right, run, up }

test "a step lights its source, marks its equation and shows which types it changed" {
  var screen = Screen.new("let id x = x in\n(id 1, id true)")
  frame = screen.press("{run}3{right.repeat(8)}")
  expect lit_source(frame) == "id| 1"
  expect frame.text().contains("▶     └ ?12 = ?6") and frame.text().contains("So ?6 becomes Int")
  expect frame.text().lines().filter(line => line.contains("»")).map(line => line.contains("id 1"))
    == [true]
  expect screen.press("{right}{left}").runs() == frame.runs()
  expect screen.press(end).text().contains("The program's type is (Int, Bool)")
}

test "the parts can be browsed at any step" {
  var screen = Screen.new("(1, [true])")
  frame = screen.press("{run}{end}{up}")
  expect lit_source(frame) == "[true]" and frame.text().contains("`[true]` : [Bool]")
  expect lit_source(screen.press(up.repeat(9))) == "1"
}

test "an equation's smaller ones are listed below it, and take its mark in turn" {
  var screen = Screen.at_step("not true", 9)
  expect equations_in(screen.press("")) == [
    "✓  1  ?1 = Bool -> Bool",
    "✓  2  ?2 = Bool",
    "▶  3  ?1 = ?2 -> ?3",
    "      └ Bool = ?2",
    "      └ Bool = ?3",
  ]
  expect equations_in(screen.press(right))[2..]
    == ["   3  ?1 = ?2 -> ?3", "▶     └ Bool = ?2", "      └ Bool = ?3"]
  expect equations_in(screen.press(right))[2..]
    == ["   3  ?1 = ?2 -> ?3", "✓     └ Bool = ?2", "▶     └ Bool = ?3"]
}

test "a long list of equations fills its box around the current one, or else shows its end" {
  var screen = Screen.new("[{"1, ".repeat(49)}1]")
  (pressed, first, last) =
    each(("3", 1, 9), ("3{right.repeat(49)}", 46, 54), ("{end}{left}", 92, 100), (end, 92, 100))
  shown = equations_in(screen.press("{run}{pressed}"))
  expect shown.map(row => row.replace("✓", "").replace("▶", "").trim().cut(' ').0.to_int())
    == numbers([(first, last)]).map(number => some(Int(number)))
}
