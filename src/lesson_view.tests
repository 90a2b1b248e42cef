import ./examples { Example }
import ./screens { Screen, down, end, lines_in_view, right, run }

test "the program's box shows all of a definition that fits" {
  var screen = Screen.new(Example.given.program)
  expect lines_in_view(screen.press("{run}d{down}")) == [2, 3, 4, 5, 6, 7]
}

test "the program's box shows what a step lights, or as much as fits from its start" {
  (step, lines) =
    each((283, [2, 3, 4, 5, 6, 7]), (85, [7, 8, 9, 10, 11, 12]), (86, [4, 5, 6, 7, 8, 9]))
  var screen = Screen.new(Example.given.program)
  _ = screen.press(run)
  while screen.step() < step { _ = screen.press(right) }
  expect screen.step() == step and lines_in_view(screen.press("")) == lines
}

test "the program's box shows both sides of a clash" {
  var screen = Screen.new("let inc x = x + 1 in\n" + "let b = 1 in\n".repeat(10) + "inc true")
  expect lines_in_view(screen.press("{run}{end}")) == [1, 2, 3, 10, 11, 12]
}
