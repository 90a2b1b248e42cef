import ./screens { Screen, caption_rows, right, run }

test wrap_at_spaces {
  "so ?12 -> ?13", 5 => "so\n?12\n->\n?13"
  "a   b\nc d", 5    => "a   b\nc d"
}

test "a caption is cut short at a third of the window" {
  (rows, height, ending) = each((24, 8, "…"), (27, 9, "everywhere."))
  var screen = Screen.new("let dup x = (x, x) in dup (dup (dup (dup (dup true))))", (80, rows))
  shown = caption_rows(screen.press("{run}{right.repeat(65)}"))
  expect screen.step() == 65 and shown.size == height and shown[height - 1].ends_with(ending)
}

test "a caption that's too tall for the window leaves the key help in view" {
  names = List.filled_by(150, n => "a{n}")
  var screen = Screen.at_step("fun {names.join(" ")} -> let s = {names.join(" + ")} in s", 0)
  expect screen.press(each("dfd3", "df3")).text().trim_end().ends_with("q quit")
}
