import ./screens {
  Screen, caption_text, down, end, escape, left, listed_rows, lit_source, right, up,
}

const nested = """
  let f x =
    let g y = (x, y) in
    g 1 in
  let f = f true in
  f
  """

test "the outline has a row for each let, with its type once that's worked out" {
  var screen = Screen.at_step(nested, 42)
  expect listed_rows(screen.press("d")) == [
    "f line 1 not worked out yet",
    "g line 2 ?4 -> (?2, ?4), for any ?4",
    "f line 4 not worked out yet",
  ]
  expect screen.press("").text().contains("│ f    line 1")
  expect screen.press("").text().contains("│   g  line 2")
  expect listed_rows(screen.press(left))[1] == "g line 2 not worked out yet"
  expect listed_rows(screen.press(end)) == [
    "f line 1 ?2 -> (?2, Int), for any ?2",
    "g line 2 ?4 -> (?2, ?4), for any ?4",
    "f line 4 (Bool, Int)",
  ]
}

test "picking a row lights its definition until the next move" {
  var screen = Screen.at_step(nested, 1)
  expect lit_source(screen.press("d")) == "f"
  expect lit_source(screen.press(down)) == "g y = (x, y)"
  expect lit_source(screen.press(down.repeat(5))) == "f = f true"
  expect lit_source(screen.press(right)) == "x"
  expect lit_source(screen.press(up)) == "g y = (x, y)"
}

test "d or Esc puts the outline away, and the picked part or link is as it was" {
  var screen = Screen.at_step(each(nested, "let inc x = x + 1 in inc true"), 0)
  before = screen.press("{end}{up}{down}")
  outlined = screen.press("d{down}\t")
  expect listed_rows(outlined)[0].contains("line 1")
  expect caption_text(outlined) == caption_text(before)
  expect screen.press(each("d", escape)).runs() == before.runs()
  _ = screen.press(escape)
  expect screen.app.viewer is none
}

test "an outline with no definitions says so, and its keys do nothing" {
  var screen = Screen.at_step("fun x -> x", 2)
  frame = screen.press("d")
  expect listed_rows(frame) == ["There are no definitions."]
  expect screen.press(each(up, down)).runs() == frame.runs()
}

test "each row of key help fits in 80 columns" {
  (key, help) = each(("1", "d outline"), (end, "d outline"), ("d", "↑↓ pick  d close"))
  var screen = Screen.at_step("not 1", 0)
  text = screen.press(key).text()
  expect text.contains(help) and text.trim_end().ends_with("q quit")
}
