// The keys that move through a lesson, and how a step looks when it's reached again.
import random
import ./exercises
import ./samples
import ./screens {
  Extent, Screen, backspace, down, end, frames_after, left, page_down, page_up, right, run,
  step_after, wander,
}
import ./viewer { Focus }

test "a clicker's keys, Space and Backspace step too" {
  var screen = Screen.at_step("not true", 0)
  pressed = [page_down, page_down, " ", page_up, backspace, backspace, backspace]
  expect pressed.map(key => step_after(edit screen, key)) == [1, 2, 3, 2, 1, 0, 0]
}

test "End pauses and says so, on a program whose type would fill all memory" {
  var screen = Screen.new("let a x = x in " + "let a = (a, a) in ".repeat(60) + "a")
  expect screen.press("{run}{end}").text().contains("paused, as the types are huge")
}

test "a lesson goes on in a very narrow window" {
  var screen = Screen.new("1", (each(0..12), 24))
  _ = screen.press("{run}{end}")
  expect screen.app.viewer is some(viewer) and viewer.lesson.is_over()
}

test "any characters can be in a program's texts and comments" (text: Text) {
  inside = text.replace("\"", "").replace("\n", "")
  var screen = Screen.new("# {inside}\r\n\"{inside}\" + 1 # {inside}", (30, 24))
  expect screen.press("{run}{right}{end}{down}").text().contains("a clash")
}

test "no keys stop a lesson or change its program, on a screen of any size" (
  seed: u64,
  columns: Extent,
  rows: Extent,
) {
  var rng = random.new(seed)
  program = samples.sample(edit rng).source()
  var screen = Screen.new(program, (columns, rows / 2))
  _ = screen.press(run)
  for typed in wander(edit rng, 22, may_fold: false) { _ = screen.press(typed) }
  expect screen.app.viewer is not none
  _ = screen.press("e")
  expect screen.app.viewer is none and screen.app.editor.text() == program
}

// Steps through a lesson and all the way back, and then wanders. A step has to look as it did the
// first time, however it's reached, and so does a part or a link that's picked in it.
fn check_going_back(edit rng: random.Rng, program: Str) {
  var screen = Screen.new(program, (rng.between(40, 100), rng.between(16, 40)))
  frames = frames_after(edit screen, run)
  for step in reverse 0..screen.step() { expect screen.press(left).runs() == frames[step].runs() }

  var first_seen = Map<(Size, Focus), tui.Frame>()
  for step, frame in frames { first_seen[(step, :step)] = frame }
  for typed in wander(edit rng, 44, may_fold: false) {
    frame = screen.press(typed)
    state = (screen.step(), screen.viewer().focus)
    expect first_seen.get_or_insert(state, frame).runs() == frame.runs()
  }

  expect screen.press("e{run}").runs() == frames[0].runs()
}

test "going back shows each step just as it was drawn the first time" (seed: u64) {
  var rng = random.new(seed)
  check_going_back(edit rng, samples.sample(edit rng).natural_source())
}

test "going back draws the same in list recursions that have slips" {
  var rng = random.new(each(0..8))
  check_going_back(edit rng, exercises.with_slips(edit rng).natural_source())
}
