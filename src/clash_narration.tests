fn at_clash(source: Str) -> (Lesson, [Chain; 2]) {
  var lesson = Lesson.new(source)
  lesson.skip_to_end()
  both = lesson.chains else panic("there's no clash")
  (lesson, both)
}

// The caption, and then each light as its offset and its text.
fn said(source: Str, caption: Caption) -> List<Text> {
  "{caption.headline}\n{caption.detail}".lines().map(line => Text(line))
    + caption.lights.map(light => "{light.span.start}: {light.span.text_in(source)}")
}

fn summary(source: Str) -> List<Text> {
  (lesson, both) = at_clash(source)
  said(source, of_clash(lesson, both))
}

test "a clash names the source that demanded each type, and not where they met" {
  expect summary("let inc x = x + 1 in\nlet flag = true in\ninc flag") == [
    "`inc` can't be both Int -> _ and Bool -> _",
    "Int is demanded by `+` on line 1.",
    "Bool is demanded by `true` on line 2.",
    "14: +",
    "32: true",
  ]
}

test "a type that would contain itself names everything that wraps it" {
  expect summary("fun x y ->\n(x == [y],\ny == (1, x))") == [
    "`(1, x)` can't be both (_, [?2]) and ?2",
    "?2 would have to contain itself, and no type can.",
    "It comes from `y` on line 1, and is put inside a larger type by `(1, x)` on line 3 and `[y]` on line 2.",
    "27: (1, x)",
    "17: [y]",
    "6: y",
  ]
}

test "a link gives its reason, and then the link that it rests on" {
  source = "not 1"
  (lesson, [_, right]) = at_clash(source)
  expect said(source, of_link(lesson, :right, right, 0)) == [
    "Why is `not` : Int -> _?",
    "`not` is called, so it has to take the argument and give the result. (Equation 3: ?1 = ?2 -> ?3)",
    "And `1` on line 1 is Int.",
    "0: not 1",
  ]
  expect of_link(lesson, :right, right, 1).detail.ends_with("This is where Int comes from.")
}

// The pieces that a clash names, and lights, as putting an unknown inside a larger type.
fn blamed(lesson: Lesson, both: [Chain; 2]) -> List<Span> {
  caption = of_clash(lesson, both)

  // The last light is where the unknown comes from.
  spans = caption.lights[..caption.lights.size - 1].map(light => light.span)
  named = listed(spans.map(span => cite(lesson, span)))
  expect caption.detail.ends_with("is put inside a larger type by {named}.")
  spans
}

// Expects the blame to fall on just the pieces that the program has between « and ».
fn check_blame(marked: Str) {
  source = marked.replace("«", "").replace("»", "")
  (lesson, both) = at_clash(source)
  spans = blamed(lesson, both)
  var found = ""
  for at in 0..=source.size {
    found.add("»".repeat(spans.count(span => span.end == at)))
    found.add("«".repeat(spans.count(span => span.start == at)))
    if at < source.size { found.add(source[at..=at]) }
  }

  expect found == marked
}

test "a type that would contain itself is blamed on what makes it deeper" {
  marked = each(
    "let rec rev xs = if empty xs then [] else rev (tail xs) «::» head xs in rev",
    "fun xs -> if empty xs then xs else «[xs]»",
    "fun xs -> if empty xs then xs else xs «::» xs",
    "let rec len xs = if empty xs then 0 else 1 + len («head» xs) in len",
    "fun p -> (snd p, p == «(p, 1)»)",
    "fun x -> x == (if true then [] else «[x]»)",
    "fun x -> x == (if true then «[x]» else [])",
    "fun x -> «x x»",
    "fun x y -> (x == «[y]», y == «(1, x)»)",
    "fun x -> let wrap y = [y] in x == «wrap» x",
  )
  check_blame(marked)
}
