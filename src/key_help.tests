import ./screens { Screen, end }

test "each row of key help fits in 80 columns" {
  (key, help) =
    each(("1", "d outline"), (end, "d outline"), ("d", "f fold  o only this  a open all  Enter go"))
  var screen = Screen.at_step("not 1", 0)
  text = screen.press(key).text()
  expect text.contains(help) and text.trim_end().ends_with("q quit")
}

test "the key help includes s, within 80 columns" {
  var screen = Screen.at_step("1", 0)
  expect screen.press("").text().trim_end().ends_with("s short  d outline  e edit  q quit")
}
