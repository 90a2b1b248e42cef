// A helper for the tests of several modules, which types into the whole view with no terminal.
import extra/term_ui as ui
import extra/tui
import ./app { App }
import ./lesson { Lesson }
import ./view

pub const up = "\x1b[A"
pub const down = "\x1b[B"
pub const right = "\x1b[C"
pub const left = "\x1b[D"
pub const end = "\x1b[F"
pub const home = "\x1b[H"
pub const page_up = "\x1b[5~"
pub const page_down = "\x1b[6~"
pub const enter = "\r"
pub const tab = "\t"
pub const backspace = "\x7f"
pub const delete = "\x1b[3~"
pub const escape = "\x1b"

// The control keys, by what they do here.
pub const run = "\x12"
pub const open = "\x0f"
pub const clear = "\x0e"
pub const undo = "\x1a"
pub const redo = "\x1b\x1f"
pub const quit = "\x11"
pub const interrupt = "\x03"
pub const delete_word = "\x17"
pub const delete_to_end = "\x0b"
pub const delete_to_start = "\x15"

// The line breaks that word processors write.
pub const soft_breaks = ["\x0b", "\x0c", "\u{85}", "\u{2028}", "\u{2029}"]

pub fn pasted(text: Str) -> Text { "\x1b[200~{text}\x1b[201~" }

pub data Screen { app: App, session: ui.Session }

pub fn Screen.new(program: Str, size: (Int, Int) = (80, 24)) -> Screen {
  Screen { app: App.new(program), session: ui.Session.new(size) }
}

pub fn Screen.at_step(program: Str, step: Size) -> Screen {
  var screen = Screen.new(program)
  _ = screen.press("{run}{right.repeat(step)}")
  expect screen.step() == step
  screen
}

// Types the keys, and returns what's then on the screen.
pub fn Screen.press(edit self, keys: Str) -> tui.Frame {
  @session.send_keys(keys)
  @session.render((edit provider) => with ui.View = edit provider { view.show(edit @app) })
}

pub fn Screen.lesson(self) -> Lesson {
  viewer = @app.viewer else panic("there's no lesson")
  viewer.lesson
}

pub fn Screen.step(self) -> Size { @lesson().steps_taken }

// The steps that → stops at from the start. ← has to stop at the same ones on the way back.
pub fn stops(edit screen: Screen) -> List<Size> {
  _ = screen.press(home)
  var steps: List<Size> = [0]
  while not screen.lesson().is_over() {
    _ = screen.press(right)
    steps.push(screen.step())
  }

  for step in reverse steps[..steps.size - 1] { expect step_after(edit screen, left) == step }
  steps
}

pub fn step_after(edit screen: Screen, pressed: Str) -> Size {
  _ = screen.press(pressed)
  screen.step()
}

pub fn numbers(ranges: [(Int, Int)]) -> List<Size> {
  ranges.flat_map(((first, last)) => List.filled_by(last - first + 1, n => Size(first + n)))
}

// The line numbers in the program's box, in a lesson.
pub fn lines_in_view(frame: tui.Frame) -> List<Int> {
  box_rows(frame, 0).filter_map(row => row.replace("⋮", "").cut(' ').0.to_int())
}

// The rows of the boxes below the program, with single spaces, and a bar between two boxes.
pub fn listed_rows(frame: tui.Frame) -> List<Text> { box_rows(frame, 1) }

pub fn caption_rows(frame: tui.Frame) -> List<Text> { box_rows(frame, 2) }

pub fn caption_text(frame: tui.Frame) -> Text { caption_rows(frame).join(" ") }

fn box_rows(frame: tui.Frame, index: Size) -> List<Text> {
  var rows = List<Text>(), boxes_above = 0
  for line in frame.text().lines() {
    if line.starts_with("╰") { boxes_above += 1 }
    if boxes_above == index and line.starts_with("│") {
      rows.push(line.replace("││", "|").replace("│", "").words().list().join(" "))
    }
  }

  rows.filter(row => row is not "" | "|")
}

// The text in reverse video inside the program's panel, with a bar between pieces.
pub fn lit_source(frame: tui.Frame) -> Text {
  var pieces = List<Text>()
  for row in frame.runs()[2..] {
    if row.any(each => each.text.contains("╰")) { break }
    lit = row.filter(each => each.style.reverse).map(each => each.text)
    pieces.append(lit)
  }

  pieces.join("|")
}
