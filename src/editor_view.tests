// Typing and undoing, then line breaks, and then mistakes.
import random
import ./samples
import ./screens {
  Extent, Screen, backspace, caption_text, clear, delete, delete_to_end, delete_to_start,
  delete_word, down, end, enter, escape, left, lines_in_view, listed_rows, open, pasted, redo,
  right, run, soft_breaks, tab, undo, up,
}

test "a program of several lines can be typed and changed" {
  var screen = Screen.new("")
  frame = screen.press("let q = 1{enter}q{up}{up}X")
  expect screen.app.editor.text() == "lXet q = 1\nq"
  expect frame.text().contains("lXet q = 1") and frame.cursor is not none
  expect not screen.session.has_quit()
}

test "a paste keeps its lines, and can be undone" {
  var screen = Screen.new("1")
  _ = screen.press(pasted(" +\r2"))
  expect screen.app.editor.text() == "1 +\n2"
  _ = screen.press(undo)
  expect screen.app.editor.text() == "1"
}

test "Ctrl-Alt-_ redoes what was undone" {
  var screen = Screen.new("")
  _ = screen.press("{pasted("1 + 2")}{undo}")
  expect screen.app.editor.text() == ""
  _ = screen.press(redo)
  expect screen.app.editor.text() == "1 + 2"
}

test "an example replaces the program, which undo brings back" {
  var screen = Screen.new("")
  _ = screen.press("mine{open}x{escape}")
  expect screen.app.editor.text() == "mine" and screen.app.chosen_example is none
  _ = screen.press("{open}{down}{enter}")
  expect screen.app.editor.text() == "fun f g x -> f (g x)"
  _ = screen.press(undo)
  expect screen.app.editor.text() == "mine"
}

test "Ctrl-N clears the program, which undo brings back" {
  var screen = Screen.new("1 +\n2")
  expect screen.press(clear).text().contains("Type a program") and screen.app.editor.text() == ""
  _ = screen.press(undo)
  expect screen.app.editor.text() == "1 +\n2"
}

const editor_keys = [
  "x",
  " ",
  "(",
  "é",
  "1 +",
  enter,
  tab,
  backspace,
  delete,
  delete_word,
  delete_to_end,
  delete_to_start,
  clear,
  up,
  down,
  left,
  right,
  end,
  undo,
  "{open}{down}{enter}",
  pasted("[1,\r2]"),
  "{run}{end}e",
]

test "whatever is typed in the editor, undo brings the program back" (
  seed: u64,
  columns: Extent,
  rows: Extent,
) {
  var rng = random.new(seed)
  program = samples.sample(edit rng).natural_source()
  var screen = Screen.new(program, (columns, rows / 2))
  for _ in 0..15 { _ = screen.press(editor_keys[rng.below(editor_keys.size)]) }
  _ = screen.press(undo.repeat(60))
  expect screen.app.editor.text() == program and not screen.session.has_quit()
}

test "any text can be typed into the editor" (text: Text) {
  var screen = Screen.new(text)
  expect screen.press("").text().contains("Ctrl-R run")
}

test "the summary of the language needs a window of 18 rows" {
  (rows, is_shown) = each((18, true), (17, false))
  var screen = Screen.new("", (80, rows))
  expect screen.press("").text().contains("The language") == is_shown
}

// Pastes a program in which each ⏎ is one of the soft line breaks, and tries each of those in turn.
fn with_soft_breaks(program: Str) -> Screen {
  var screen = Screen.new("")
  _ = screen.press(pasted(program.replace("⏎", soft_breaks[each(0..5)])))
  screen
}

test "a soft line break ends a comment" {
  var screen = with_soft_breaks("let inc x = x + 1 in\ninc # the wrong argument⏎  true")
  frame = screen.press("{run}{end}")
  expect lines_in_view(frame) == [1, 2, 3] and frame.text().contains("Step 31: a clash")
  expect caption_text(frame)
    .ends_with("Int is demanded by `+` on line 1. Bool is demanded by `true` on line 3.")
}

test "soft line breaks count as lines" {
  var screen = with_soft_breaks("let x = 1 in⏎# now hide it⏎let x = true in⏎x + 1")
  frame = screen.press("{run}{end}")
  expect frame.text().contains("Step 31: a clash")
  expect caption_text(frame).contains("`true` on line 3")
  expect caption_text(frame).contains("`+` on line 4")
}

test "`# given` works above a soft line break" {
  var screen = with_soft_breaks("# given⏎let one = 1 in⏎one")
  expect listed_rows(screen.press("{run}d")) == ["one line 2 folded not worked out yet"]
}

test "a text can't hold a soft line break" {
  var screen = with_soft_breaks("\"a⏎b\"")
  expect screen.press("")
    .text()
    .contains("Line 1: This text needs a closing quote on the same line.")
}

// The rows that the editor draws, in a window that's too wide for any line to wrap.
fn row_count(screen: Screen) -> Size { screen.app.editor.rows(1 << 20).0.size }

test "no pasted character starts a row without starting a line" {
  block = each(0..16)
  characters = List.filled_by(4096, n => u32(block * 4096 + n)).filter_map(code => Char.of(code))
  var screen = Screen.new("")
  _ = screen.press(pasted("#{characters.map(c => "{c}x").join("")}"))
  expect row_count(screen) == screen.app.editor.text().count("\n") + 1
}

// A line break, as it arrives in a paste and as it arrives as a key. Vertical tab and form feed
// can't be typed, since they're Ctrl-K and Ctrl-L.
const pasted_breaks = soft_breaks[..] + ["\r\n"]
const typed_breaks = soft_breaks[2..] + [enter]

test "a program is the same however its line breaks arrive" (seed: u64) {
  var rng = random.new(seed)
  is_pasted = rng.chance(0.5)
  breaks = if is_pasted { pasted_breaks[..] } else { typed_breaks[..] }
  var plain = "", sent = ""
  for word in samples.sample(edit rng).natural_source().words() {
    spaced = "{word} {samples.pick(edit rng, ["", "", "", "# note\n", "\n\n", "\n# given\n"])}"
    plain.add(spaced)
    for c in spaced.chars {
      sent.add(if c == '\n' { breaks[rng.below(breaks.size)] } else { "{c}" })
    }
  }

  var screen = Screen.new(""), wanted = Screen.new(plain)
  _ = screen.press(if is_pasted { pasted(sent) } else { sent })
  expect screen.app.editor.text() == plain
  for typed in ["", "{run}d", end] {
    expect screen.press(typed).runs() == wanted.press(typed).runs()
  }
}

test "two line breaks of any kinds stay two" {
  all = soft_breaks[..] + ["\r", "\n", "\r\n"]
  (first, second) = (all[each(0..8)], all[each(0..8)])
  if first == "\r" and second == "\n" { return }  // Together they're one.
  var screen = Screen.new("")
  _ = screen.press(each(pasted("1{first}{second}2"), pasted("1{first}") + pasted("{second}2")))
  expect screen.app.editor.text() == "1\n\n2"
}

test "Enter adds a line after a paste, however that ended" {
  var screen = Screen.new("")
  _ = screen.press("{pasted("# note{each("\r", "\n", "\r\n", "\x0b")}")}{enter}1")
  expect screen.app.editor.text() == "# note\n\n1"
}

test "a mistake is shown as it's typed, and keeps the lesson from starting" {
  var screen = Screen.new("1 +\n")
  frame = screen.press("oops{run}")
  expect frame.text().contains("Line 2: `oops` isn't defined here.") and screen.app.viewer is none
  expect frame.runs()[3].filter(each => each.style.underline).map(each => each.text) == ["oops"]
  expect screen.press("{undo}2").text().contains("Ready.")
}

test "a mistake at the end of the program can be deleted" {
  var screen = Screen.new("1 +")
  expect screen.press(backspace).text().contains("Ready.") and screen.app.editor.text() == "1 "
}

test "Ctrl-R goes to a mistake that's out of view" {
  program = "let a = oops in\n" + "let b = 1 in\n".repeat(30) + "a"
  var screen = Screen.new("")
  expect not screen.press(pasted(program)).text().contains("let a = oops in")
  expect screen.app.editor.before_cursor == program

  frame = screen.press(run)
  expect frame.text().lines()[2].starts_with("│ let a = oops in") and frame.cursor == (10, 2)
  expect frame.text().contains("Line 1: `oops` isn't defined here.")
  expect screen.press("1 + ").text().contains("let a = 1 + oops in")
}

test "a refused character that can't be seen is named by its code" {
  (program, message) = each(
    ("1\u{a0}+ 2", "Line 1: U+00A0 isn't part of the language."),
    ("\u{feff}1 + 2", "Line 1: U+FEFF isn't part of the language."),
    ("“hi”", "Line 1: `“` isn't part of the language."),
  )
  var screen = Screen.new("")
  expect screen.press(pasted(program)).text().contains(message)
}

const slips: List<Text> = ["oops", "$", "2x", "\"open", "\u{a0}", "“", ")", "in"]

test "Ctrl-R, and nothing else, shows where any mistake starts" (seed: u64) {
  var rng = random.new(seed)
  filler = "let b = (\"é\", [1, 2, 3]) in\n".repeat(rng.below(30))
  before = "{filler}let a ={" 1 +".repeat(rng.below(30))} "
  program = "{before}{samples.pick(edit rng, slips)} in\n{filler}a"
  var screen = Screen.new("", (rng.between(20, 100), rng.between(12, 40)))
  _ = screen.press(pasted(program))
  expect screen.app.editor.before_cursor == program

  frame = screen.press("{up.repeat(rng.below(60))}{run}")
  expect screen.app.editor.before_cursor == before and screen.app.editor.text() == program
  (column, row) = frame.cursor else panic("there's no cursor")
  runs = frame.runs()[row]
  underlined = runs.find_where(each => each.style.underline) else panic("it's out of view")
  expect tui.row_width(runs[..underlined]) == column

  // It isn't a change, so the paste is still the one to undo.
  _ = screen.press(undo)
  expect screen.app.editor.text() == ""
}

test "Ctrl-R leaves the cursor in a blank program, where no mistake is shown" {
  var screen = Screen.new("\n\n ")
  _ = screen.press(run)
  expect screen.app.editor.after_cursor == "" and screen.app.viewer is none
}
