import ./screens { Screen, caption_text, end, lines_in_view, listed_rows, pasted, run, soft_breaks }

// Pastes a program in which each ⏎ is one of the soft line breaks, and tries each of those in turn.
fn with_soft_breaks(program: Str) -> Screen {
  var screen = Screen.new("")
  _ = screen.press(pasted(program.replace("⏎", soft_breaks[each(0..5)])))
  screen
}

test "a soft line break ends a comment" {
  var screen = with_soft_breaks("let inc x = x + 1 in\ninc # the wrong argument⏎  true")
  frame = screen.press("{run}{end}")
  expect lines_in_view(frame) == [1, 2, 3] and frame.text().contains("Step 31: a clash")
  expect caption_text(frame)
    .ends_with("Int is demanded by `+` on line 1. Bool is demanded by `true` on line 3.")
}

test "soft line breaks count as lines" {
  var screen = with_soft_breaks("let x = 1 in⏎# now hide it⏎let x = true in⏎x + 1")
  frame = screen.press("{run}{end}")
  expect frame.text().contains("Step 31: a clash")
  expect caption_text(frame).contains("`true` on line 3")
  expect caption_text(frame).contains("`+` on line 4")
}

test "`# given` works above a soft line break" {
  var screen = with_soft_breaks("# given⏎let one = 1 in⏎one")
  expect listed_rows(screen.press("{run}d")) == ["one line 2 folded not worked out yet"]
}

test "a text can't hold a soft line break" {
  var screen = with_soft_breaks("\"a⏎b\"")
  expect screen.press("")
    .text()
    .contains("Line 1: This text needs a closing quote on the same line.")
}
