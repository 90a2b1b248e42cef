// Runs the built program, PROGRAM, on a terminal of its own, for the checks in run.stet.
import exec
import net
import settings
import tasks
import extra/tui

pub const run = "\x12"
pub const clear = "\x0e"
pub const enter = "\r"
pub const backspace = "\x7f"
pub const down = "\x1b[B"
pub const left = "\x1b[D"
pub const home = "\x1b[H"
pub const end = "\x1b[F"

const usual_patience = 10s

pub fn pasted(text: Str) -> Text { "\x1b[200~{text}\x1b[201~" }

// `screen` is a terminal emulator, on which the program's output is played.
pub type Session { terminal: net.ConnId, screen: tui.Pane }

pub fn Session.press(self, keys: Str) { @terminal.add(keys.bytes) }

// Pastes a program into an empty editor, and starts its lesson.
pub fn Session.teach(edit self, program: Str) {
  @press("{pasted(program)}{run}")
  @wait_for("Nobody wrote any types")
}

pub fn Session.shown(self) -> Text { @screen.frame(0).text() }

pub fn Session.wait_for(edit self, text: Str, patience: Duration = usual_patience) {
  @wait_until(text, patience, shown => shown.contains(text))
}

// Panics, naming what was `wanted`, if the program is silent for longer than `patience`.
pub fn Session.wait_until(edit self, wanted: Str, patience: Duration, is_wanted: fn(Str) -> Bool) {
  while not is_wanted(@shown()) {
    output = tasks.limit_waits(patience, () => @terminal.next()) catch _ { none }
    _ = @screen.push(output else panic("it didn't show {wanted}, but {@shown()}"))
  }
}

// Starts a lesson for `use` to go through. Only its program may be left on the terminal afterward.
pub fn in_lesson<E>(program: Str, use: fn(edit Session) fails E) {
  printed = printed_after((edit session) => {
    session.teach(program)
    use(edit session)
  })

  expect_programs(printed, [program])
}

pub fn expect_programs(printed: Str, programs: [Str]) {
  if printed != "{programs.join("\n# ----\n")}\n" {
    panic("it printed more or less than the programs: {printed}")
  }
}

// Starts the program, has `use` type into it, and presses `q`. Returns what's left on the terminal.
pub fn printed_after<E>(use: fn(edit Session) fails E) -> Text {
  program = settings.program("PROGRAM") else panic("PROGRAM isn't set")
  options = exec.Start {
    input: :terminal,
    output: :terminal,
    error: :terminal,
    rows: 24,
    columns: 80,
    input_permit: exec.any_input(),
    // If a key did use up memory, this keeps it from taking all of the machine's.
    settings: [exec.EnvVar { name: "STET_MEMORY", value: "3G" }],
  }

  :started(child) = exec.start(program, options) else panic("it didn't start")
  terminal = Exec.stream(child, :input) else panic("it has no terminal")
  var session = Session { terminal, screen: tui.Pane.new(80, 24, 0) }
  session.wait_for("Program")
  use(edit session)
  session.press("q")

  // Read to the end, since it can't end while the terminal's buffer is full.
  var output = List<u8>()
  while tasks.limit_waits(usual_patience, () => terminal.next()) is some(more) {
    output.extend(more)
  }

  if not exec.wait_for_end(child) is :exited(0) { panic("it didn't end cleanly") }
  (_, printed) = output.cut_bytes("\x1b[?1049l")
  without_profiling_note((printed else panic("it didn't leave its screen")).utf8_lossy())
}

// Scripts get a development build, which names its longest pause if that was over 100 ms, as when
// it copies a huge lesson. No other build does.
fn without_profiling_note(printed: Str) -> Text {
  var kept = "", is_in_note = false
  for line in printed.lines() {
    is_trace = line.starts_with("  ") or line == "in a task whose parent is at"
    is_in_note = line.starts_with("A task held its core for ") or is_in_note and is_trace
    if not is_in_note { kept.add("{line}\n") }
  }

  kept
}
