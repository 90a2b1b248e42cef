// These tests type into the whole view, with no terminal.
import random
import extra/tui
import ./app { Focus, Pick }
import ./exercises
import ./pace { Pace }
import ./samples
import ./screens {
  Extent, Screen, backspace, caption_text, clear, delete, delete_to_end, delete_to_start,
  delete_word, down, end, enter, escape, frames_after, home, left, marks, open, pasted, right, run,
  tab, undo, up, wander,
}

test "a program of several lines can be typed and changed" {
  var screen = Screen.new("")
  frame = screen.press("let q = 1{enter}q{up}{up}X")
  expect screen.app.editor.text() == "lXet q = 1\nq"
  expect frame.text().contains("lXet q = 1") and frame.cursor is not none
  expect not screen.session.has_quit()
}

test "a paste keeps its lines, and can be undone" {
  var screen = Screen.new("1")
  _ = screen.press(pasted(" +\r2"))
  expect screen.app.editor.text() == "1 +\n2"
  _ = screen.press(undo)
  expect screen.app.editor.text() == "1"
}

test "the editor is as it was left, after a lesson" {
  var screen = Screen.new("1")
  _ = screen.press("{left}2{run}{right}e3")
  expect screen.app.editor.text() == "231"
  _ = screen.press("{run}q")
  expect screen.session.has_quit()
}

test "a mistake is shown as it's typed, and keeps the lesson from starting" {
  var screen = Screen.new("1 +\n")
  frame = screen.press("oops{run}")
  expect frame.text().contains("Line 2: `oops` isn't defined here.") and screen.app.viewer is none
  expect frame.runs()[3].filter(each => each.style.underline).map(each => each.text) == ["oops"]
  expect screen.press("{undo}2").text().contains("Ready.")
}

test "a mistake at the end of the program can be deleted" {
  var screen = Screen.new("1 +")
  expect screen.press(backspace).text().contains("Ready.") and screen.app.editor.text() == "1 "
}

test "an example replaces the program, which undo brings back" {
  var screen = Screen.new("")
  _ = screen.press("mine{open}x{escape}")
  expect screen.app.editor.text() == "mine" and screen.app.chosen_example is none
  _ = screen.press("{open}{down}{enter}")
  expect screen.app.editor.text() == "fun f g x -> f (g x)"
  _ = screen.press(undo)
  expect screen.app.editor.text() == "mine"
}

test "Ctrl-N clears the program, which undo brings back" {
  var screen = Screen.new("1 +\n2")
  expect screen.press(clear).text().contains("Type a program") and screen.app.editor.text() == ""
  _ = screen.press(undo)
  expect screen.app.editor.text() == "1 +\n2"
}

test "End pauses and says so, on a program whose type would fill all memory" {
  var screen = Screen.new("let a x = x in " + "let a = (a, a) in ".repeat(60) + "a")
  expect screen.press("{run}{end}").text().contains("paused, as the types are huge")
}

test "no keys stop a lesson or change its program, on a screen of any size" (
  seed: u64,
  columns: Extent,
  rows: Extent,
) {
  var rng = random.new(seed)
  program = samples.sample(edit rng).source()
  var screen = Screen.new(program, (columns, rows / 2))
  _ = screen.press(run)
  for typed in wander(edit rng, 22, may_fold: false) { _ = screen.press(typed) }
  expect screen.app.viewer is not none
  _ = screen.press("e")
  expect screen.app.viewer is none and screen.app.editor.text() == program
}

// Steps through a lesson and all the way back, and then wanders. A step has to look as it did the
// first time, however it's reached, and so does a part or a link that's picked in it.
fn check_going_back(edit rng: random.Rng, program: Str) {
  var screen = Screen.new(program, (rng.between(40, 100), rng.between(16, 40)))
  frames = frames_after(edit screen, run)
  for step in reverse 0..screen.step() { expect screen.press(left).runs() == frames[step].runs() }

  var first_seen = Map<(Size, Focus), tui.Frame>()
  for step, frame in frames { first_seen[(step, :step)] = frame }
  for typed in wander(edit rng, 44, may_fold: false) {
    frame = screen.press(typed)
    state = (screen.step(), screen.viewer().focus)
    expect first_seen.get_or_insert(state, frame).runs() == frame.runs()
  }

  expect screen.press("e{run}").runs() == frames[0].runs()
}

test "going back shows each step just as it was drawn the first time" (seed: u64) {
  var rng = random.new(seed)
  check_going_back(edit rng, samples.sample(edit rng).natural_source())
}

test "going back draws the same in list recursions that have slips" {
  var rng = random.new(each(0..8))
  check_going_back(edit rng, exercises.with_slips(edit rng).natural_source())
}

test "with the same folds a step looks the same however it's reached, on a screen of any size" (
  seed: u64,
  columns: Extent,
  rows: Extent,
) {
  var rng = random.new(seed)
  program = samples.sample(edit rng).natural_source()
  var screen = Screen.new(program, if rng.chance(0.5) { (80, 24) } else { (columns, rows / 2) })
  var first_seen = Map<(Size, List<Bool>, Pace, Focus, Pick?), tui.Frame>()
  _ = screen.press(run)
  for typed in wander(edit rng, 65) {
    frame = screen.press(typed)
    viewer = screen.viewer()
    folded = viewer.folds.entries.map(entry => entry.is_folded)
    state = (screen.step(), folded, viewer.pace, viewer.focus, viewer.pick)
    expect first_seen.get_or_insert(state, frame).runs() == frame.runs()
  }

  _ = screen.press("e")
  expect screen.app.viewer is none and screen.app.editor.text() == program
}

test "folding changes no stop's lights, and only adds to its caption" (seed: u64) {
  var rng = random.new(seed)
  var screen = Screen.new(samples.sample(edit rng).natural_source(), (100, 60))
  frames = frames_after(edit screen, run)

  _ = screen.press(
    "{home}d{down.repeat(rng.below(3))}f{down.repeat(rng.between(1, 3))}{samples.pick(edit rng, ["", "f"])}d"
  )
  while not screen.lesson().is_over() {
    frame = screen.press(right)
    unfolded = frames[screen.step()]
    expect marks(frame) == marks(unfolded)
    expect caption_text(frame).starts_with(caption_text(unfolded))
    if screen.lesson().chains is not none { expect frame.runs() == unfolded.runs() }
  }
}

test "short steps change nothing below the top line at any stop, with or without folds" (
  seed: u64,
) {
  var rng = random.new(seed)
  var screen = Screen.new(samples.sample(edit rng).natural_source())
  folding = samples.pick(edit rng, ["", "dfd", "d{down}fd", "d{down}od"])
  frames = frames_after(edit screen, "{run}{folding}")

  _ = screen.press("{home}s")
  while not screen.lesson().is_over() {
    expect screen.press(right).runs()[1..] == frames[screen.step()].runs()[1..]
  }
}

const editor_keys = [
  "x",
  " ",
  "(",
  "é",
  "1 +",
  enter,
  tab,
  backspace,
  delete,
  delete_word,
  delete_to_end,
  delete_to_start,
  clear,
  up,
  down,
  left,
  right,
  end,
  undo,
  "{open}{down}{enter}",
  pasted("[1,\r2]"),
  "{run}{end}e",
]

test "whatever is typed in the editor, undo brings the program back" (
  seed: u64,
  columns: Extent,
  rows: Extent,
) {
  var rng = random.new(seed)
  program = samples.sample(edit rng).natural_source()
  var screen = Screen.new(program, (columns, rows / 2))
  for _ in 0..15 { _ = screen.press(editor_keys[rng.below(editor_keys.size)]) }
  _ = screen.press(undo.repeat(60))
  expect screen.app.editor.text() == program and not screen.session.has_quit()
}

test "any characters can be in a program's texts and comments" (text: Text) {
  inside = text.replace("\"", "").replace("\n", "")
  var screen = Screen.new("# {inside}\r\n\"{inside}\" + 1 # {inside}", (30, 24))
  expect screen.press("{run}{right}{end}{down}").text().contains("a clash")
}

test "any text can be typed into the editor" (text: Text) {
  var screen = Screen.new(text)
  expect screen.press("").text().contains("Ctrl-R run")
}

test "a lesson goes on in a very narrow window" {
  var screen = Screen.new("1", (each(0..12), 24))
  _ = screen.press("{run}{end}")
  expect screen.app.viewer is some(viewer) and viewer.lesson.is_over()
}
