// Each step's caption, with the source that it lights.
fn transcript(source: Str) -> List<Text> {
  var lesson = Lesson.new(source), lines = List<Text>()
  while not lesson.is_over() {
    lesson.forward()
    caption = of_step(lesson)
    lit = caption.lights.map(each => each.span.text_in(source))
    lines.push("<{lit.join("")}> {caption.headline} | {caption.detail.replace("\n", " | ")}")
  }

  lines
}

test "each step lights its source, and says what follows from it" {
  expect transcript("not true")[2..] == [
    "<not true> `not true` has some type. Call it ?3. | Each part gets an unknown of its own, even if its type looks obvious.",
    "<not> ?1 = Bool -> Bool | `not` is built in, and each use gets its own copy of its type.",
    "<true> ?2 = Bool | `true` is a truth value.",
    "<not true> ?1 = ?2 -> ?3 | `not` is called, so it has to take the argument and give the result.",
    "<not> ?1 = Bool -> Bool | `not` is built in, and each use gets its own copy of its type. | So ?1 becomes Bool -> Bool everywhere.",
    "<true> ?2 = Bool | `true` is a truth value. | So ?2 becomes Bool everywhere.",
    "<not true> ?1 = ?2 -> ?3   is by now   Bool -> Bool = Bool -> ?3 | `not` is called, so it has to take the argument and give the result. | The shapes match, so what's inside them has to match too.",
    "<not true> Bool = ?2   is by now   Bool = Bool | `not` is called, so it has to take the argument and give the result. | That's already true.",
    "<not true> Bool = ?3 | `not` is called, so it has to take the argument and give the result. | So ?3 becomes Bool everywhere.",
    "<> The program's type is Bool | Every equation holds.",
  ]
}

test "a definition says which unknowns are general, and each use which are fresh" {
  said = transcript("fun y -> let f x = (x, y) in (f, f)").join("\n")
  expect said.contains(
    "<f x = (x, y)> `f` : ?3 -> (?3, ?1), for any ?3 | Nothing else has a say in ?3"
  )
  expect said.contains("A name from around it has ?1 in its type too")
  expect said.contains(
    "<f> This use of `f` gets a fresh copy: ?12 -> (?12, ?1) | It has ?12 in place of ?3"
  )
  expect said.contains(
    "<f> This use of `f` gets a fresh copy: ?13 -> (?13, ?1) | It has ?13 in place of ?3"
  )
}

test listed {
  ["a"]                          => "a"
  ["a", "b", "c"]                => "a, b and c"
  ["a", "b", "c", "d", "e", "f"] => "a, b, c and 3 more"
}
