fn at_clash(source: Str) -> (Lesson, [Chain; 2]) {
  var lesson = Lesson.new(source)
  lesson.skip_to_end()
  both = lesson.chains else panic("there's no clash")
  (lesson, both)
}

// The caption, and then each light as its offset and its text.
fn said(source: Str, caption: Caption) -> List<Text> {
  "{caption.headline}\n{caption.detail}".lines().map(line => Text(line))
    + caption.lights.map(light => "{light.span.start}: {light.span.text_in(source)}")
}

fn summary(source: Str) -> List<Text> {
  (lesson, both) = at_clash(source)
  said(source, of_clash(lesson, both))
}

test "a clash names the source that demanded each type, and not where they met" {
  expect summary("let inc x = x + 1 in\nlet flag = true in\ninc flag") == [
    "`inc` can't be both Int -> _ and Bool -> _",
    "Int is demanded by `+` on line 1.",
    "Bool is demanded by `true` on line 2.",
    "14: +",
    "32: true",
  ]
}

test "a type that would contain itself names everything that wraps it" {
  expect summary("fun x y ->\n(x == [y],\ny == (1, x))") == [
    "`(1, x)` can't be both (_, [?2]) and ?2",
    "?2 would have to contain itself, and no type can.",
    "It comes from `y` on line 1, and is put inside a larger type by `(1, x)` on line 3 and `[y]` on line 2.",
    "27: (1, x)",
    "17: [y]",
    "6: y",
  ]
}

test "a link gives its reason, and then the link that it rests on" {
  source = "not 1"
  (lesson, [_, right]) = at_clash(source)
  expect said(source, of_link(lesson, :right, right, 0)) == [
    "Why is `not` : Int -> _?",
    "`not` is called, so it has to take the argument and give the result. (Equation 3: ?1 = ?2 -> ?3)",
    "And `1` on line 1 is Int.",
    "0: not 1",
  ]
  expect of_link(lesson, :right, right, 1).detail.ends_with("This is where Int comes from.")
}
