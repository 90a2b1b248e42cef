// A helper for the tests of several modules, which types into the whole view with no terminal.
import random
import extra/term_ui as ui
import extra/tui
import ./app { App }
import ./lesson { Lesson }
import ./samples
import ./view
import ./viewer { Viewer }

pub const up = "\x1b[A"
pub const down = "\x1b[B"
pub const right = "\x1b[C"
pub const left = "\x1b[D"
pub const end = "\x1b[F"
pub const home = "\x1b[H"
pub const page_up = "\x1b[5~"
pub const page_down = "\x1b[6~"
pub const enter = "\r"
pub const tab = "\t"
pub const backspace = "\x7f"
pub const delete = "\x1b[3~"
pub const escape = "\x1b"

// The control keys, by what they do here.
pub const run = "\x12"
pub const open = "\x0f"
pub const clear = "\x0e"
pub const undo = "\x1a"
pub const redo = "\x1b\x1f"
pub const quit = "\x11"
pub const interrupt = "\x03"
pub const delete_word = "\x17"
pub const delete_to_end = "\x0b"
pub const delete_to_start = "\x15"

// The line breaks that word processors write.
pub const soft_breaks = ["\x0b", "\x0c", "\u{85}", "\u{2028}", "\u{2029}"]

pub fn pasted(text: Str) -> Text { "\x1b[200~{text}\x1b[201~" }

// Between them, these reach any step, and the parts and links that can be picked in it.
const moving_keys: List<Text> = [
  right,
  right,
  right.repeat(3),
  left,
  up,
  down,
  down,
  end,
  home,
  "1",
  "2",
  "3",
  tab,
  enter,
]

// These show the outline, change the folds, and turn short steps on or off.
const folding_keys: List<Text> = ["d", "d", "f", "f", "o", "a", "dfd", "dod", "s"]

// Random keys to press in a lesson, none of which leaves it.
pub fn wander(edit rng: random.Rng, count: Size, may_fold: Bool = true) -> List<Text> {
  List.filled_by(count, _ => {
    samples.pick(edit rng, if may_fold and rng.chance(0.3) { folding_keys } else { moving_keys })
  })
}

// A window's width, or twice its height.
pub type Extent = Int where 0 <= it <= 100

pub data Screen { app: App, session: ui.Session }

pub fn Screen.new(program: Str, size: (Int, Int) = (80, 24)) -> Screen {
  Screen { app: App.new(program), session: ui.Session.new(size) }
}

pub fn Screen.at_step(program: Str, step: Size) -> Screen {
  var screen = Screen.new(program)
  _ = screen.press("{run}{right.repeat(step)}")
  expect screen.step() == step
  screen
}

// Types the keys, and returns what's then on the screen.
pub fn Screen.press(edit self, keys: Str) -> tui.Frame {
  @session.send_keys(keys)
  @session.render((edit provider) => with ui.View = edit provider { view.show(edit @app) })
}

pub fn Screen.viewer(self) -> read Viewer { @app.viewer else panic("there's no lesson") }

pub fn Screen.lesson(self) -> Lesson { @viewer().lesson }

pub fn Screen.step(self) -> Size { @lesson().steps_taken }

// The steps that → stops at from the start. ← has to stop at the same ones on the way back.
pub fn stops(edit screen: Screen) -> List<Size> {
  _ = screen.press(home)
  var steps: List<Size> = [0]
  while not screen.lesson().is_over() {
    _ = screen.press(right)
    steps.push(screen.step())
  }

  for step in reverse steps[..steps.size - 1] { expect step_after(edit screen, left) == step }
  steps
}

// Presses the keys, and then → until the lesson is over. Returns how each stop was drawn.
pub fn frames_after(edit screen: Screen, pressed: Str) -> Map<Size, tui.Frame> {
  var frames = Map<Size, tui.Frame>(), frame = screen.press(pressed)
  loop {
    frames[screen.step()] = frame
    if screen.lesson().is_over() { return frames }
    frame = screen.press(right)
  }
}

pub fn step_after(edit screen: Screen, pressed: Str) -> Size {
  _ = screen.press(pressed)
  screen.step()
}

pub fn numbers(ranges: [(Int, Int)]) -> List<Size> {
  ranges.flat_map(((first, last)) => List.filled_by(last - first + 1, n => Size(first + n)))
}

// A lesson's boxes, from the top down. The middle may have two, side by side.
type Band = program | middle | caption

// The rows between a band's top and bottom borders.
fn rows_in(frame: tui.Frame, band: Band) -> List<List<tui.Run>> {
  var rows = List<List<tui.Run>>(), bands_above = 0
  for row in frame.runs() {
    line = text_of(row)
    if line.starts_with("╰") { bands_above += 1 }
    if bands_above == Int(band) and line.starts_with("│") { rows.push(row) }
  }

  rows
}

fn text_of(row: [tui.Run]) -> Text { row.map(each => each.text).join("") }

// A band's rows that aren't blank, with single spaces, and a bar between two boxes.
fn words_in(frame: tui.Frame, band: Band) -> List<Text> {
  rows_in(frame, band)
    .map(row => text_of(row).replace("││", "|").replace("│", "").words().list().join(" "))
    .filter(row => row is not "" | "|")
}

// The line numbers in the program's box.
pub fn lines_in_view(frame: tui.Frame) -> List<Int> {
  words_in(frame, :program).filter_map(row => row.replace("⋮", "").cut(' ').0.to_int())
}

// The text in reverse video in the program's box, with a bar between runs.
pub fn lit_source(frame: tui.Frame) -> Text {
  rows_in(frame, :program)
    .flat_map(row => row.filter(each => each.style.reverse).map(each => each.text))
    .join("|")
}

// For each row of the program's box, whether any of it is lit or underlined.
pub fn marked_rows(frame: tui.Frame) -> List<Bool> {
  rows_in(frame, :program).map(row => row.any(each => each.style.reverse or each.style.underline))
}

// The program's characters without its spaces, as ^ if lit, as _ if just underlined, or else as a
// dot.
pub fn marks(frame: tui.Frame) -> Text {
  var found = ""
  for row in rows_in(frame, :program) {
    for each in row.filter(each => not each.style.dim) {
      mark = if each.style.reverse { "^" } else if each.style.underline { "_" } else { "." }
      found.add(mark.repeat(each.text.replace("│", "").replace(" ", "").size))
    }
  }

  found
}

// The rows of the lists, the chains or the outline.
pub fn listed_rows(frame: tui.Frame) -> List<Text> { words_in(frame, :middle) }

// The rows of the list of equations, with their spacing.
pub fn equations_in(frame: tui.Frame) -> List<Text> {
  rows_in(frame, :middle)
    .map(row => Text(text_of(row).cut_text("││").0.trim_prefix("│ ").trim_end()))
    .filter(row => row != "")
}

pub fn caption_rows(frame: tui.Frame) -> List<Text> { words_in(frame, :caption) }

pub fn caption_text(frame: tui.Frame) -> Text { caption_rows(frame).join(" ") }
