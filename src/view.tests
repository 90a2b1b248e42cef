// These tests type into the whole view, with no terminal.
import extra/term_ui as ui
import extra/tui

const up = "\x1b[A"
const undo = "\x1a"

type Screen { app: App, session: ui.Session }

fn Screen.new(program: Str, size: (Int, Int) = (80, 24)) -> Screen {
  Screen { app: App.new(program), session: ui.Session.new(size) }
}

// Types the keys, and returns what's then on the screen.
fn Screen.press(edit self, keys: Str) -> tui.Frame {
  @session.send_keys(keys)
  @session.render((edit provider) => with ui.View = edit provider { show(edit @app) })
}

test "a program of several lines can be typed and changed" {
  var screen = Screen.new("")
  frame = screen.press("let q = 1\rq{up}{up}X")
  expect screen.app.editor.text() == "lXet q = 1\nq"
  expect frame.text().contains("lXet q = 1") and frame.cursor is not none
  expect not screen.session.has_quit()
}

test "a paste keeps its lines, and can be undone" {
  var screen = Screen.new("1")
  _ = screen.press("\x1b[200~ +\r2\x1b[201~")
  expect screen.app.editor.text() == "1 +\n2"
  _ = screen.press(undo)
  expect screen.app.editor.text() == "1"
}
