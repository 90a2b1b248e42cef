import ./screens { Screen, backspace, end, page_down, page_up, run, step_after }

test "a clicker's keys, Space and Backspace step too" {
  var screen = Screen.at_step("not true", 0)
  pressed = [page_down, page_down, " ", page_up, backspace, backspace, backspace]
  expect pressed.map(key => step_after(edit screen, key)) == [1, 2, 3, 2, 1, 0, 0]
}

test "`::` and `++` group to the right together, and `==` groups to the left" {
  (program, said) = each(
    ("\"a\" ++ \"b\" :: []", "Step 21: a clash"),
    ("\"a\" ++ \"b\" :: []", "[_] is demanded by `::` on line 1."),
    ("\"a\" ++ \"b\" :: []", "Text is demanded by `++` on line 1."),
    ("(\"a\" ++ \"b\") :: []", "The program's type is [Text] "),
    ("1 == 2 == true", "The program's type is Bool "),
    ("true == 1 == 2", "Step 15: a clash"),
  )
  var screen = Screen.new(program)
  expect screen.press("{run}{end}").text().contains(said)
}
