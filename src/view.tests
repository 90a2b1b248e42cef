// Going between the editor and a lesson.
import ./screens { Screen, left, right, run }

test "the editor is as it was left, after a lesson" {
  var screen = Screen.new("1")
  _ = screen.press("{left}2{run}{right}e3")
  expect screen.app.editor.text() == "231"
  _ = screen.press("{run}q")
  expect screen.session.has_quit()
}
