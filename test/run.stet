// Types into the built program, PROGRAM, on a terminal of its own, and checks what it draws.
import exec
import net
import settings
import tasks
import extra/tui

const run = "\x12"
const clear = "\x0e"
const backspace = "\x7f"
const down = "\x1b[B"
const left = "\x1b[D"
const home = "\x1b[H"
const end = "\x1b[F"

// Plays the program's output on `screen`, which is a terminal emulator, until that shows `text`.
fn wait_for(terminal: net.Conn, edit screen: tui.Pane, text: Str, patience: Duration = 10s) {
  while not screen.frame(0).text().contains(text) {
    output = tasks.limit_waits(patience, () => terminal.next()) catch _ { none }
    _ = screen.push(output else panic("it didn't show {text}, but {screen.frame(0).text()}"))
  }
}

fn step_title(screen: tui.Pane) -> Text {
  screen.frame(0).text().lines().first_where(line => line.contains("Step ")) else ""
}

// Presses End until that's refused. Each press has to be answered, the lesson has to go on, and
// only the program may be left on the terminal.
fn check_huge(program: Str) {
  printed = printed_after((terminal, edit screen) => {
    terminal.add("\x1b[200~{program}\x1b[201~{run}".bytes)
    wait_for(terminal, edit screen, "Nobody wrote any types")
    while not step_title(screen).contains("that's too much to work out") {
      earlier = step_title(screen)
      terminal.add(end.bytes)
      while step_title(screen) == earlier or not step_title(screen).ends_with("╮") {
        output = tasks.limit_waits(30s, () => terminal.next()) catch _ { none }
        _ = screen.push(output else panic("End wasn't answered at {earlier}"))
      }
    }

    terminal.add("{home}1".bytes)
    wait_for(terminal, edit screen, "Step 1 ─")
  })

  if printed != "{program}\n" { panic("a refusal left this behind: {printed}") }
}

// Solving the given definition is too much, so a move past it is refused, and opens nothing.
fn check_huge_fold(terminal: net.Conn, edit screen: tui.Pane) {
  doubling = "let f x = [x] in\n" + "let f x = f (f x) in\n".repeat(60)
  program = "# given\nlet huge = {doubling} 1 in\n# given\nlet one = 1 in one"
  terminal.add("e{clear}\x1b[200~{program}\x1b[201~{run}d{down.repeat(62)}".bytes)
  for key in ["3", "\r"] {
    terminal.add("1".bytes)
    wait_for(terminal, edit screen, "Step 1 ─")
    terminal.add(key.bytes)
    wait_for(terminal, edit screen, "Step 1: that's too much to work out", 30s)
    wait_for(terminal, edit screen, "line 65  folded")
  }
}

// A program in which each level of pairs doubles the length of a clash's chain.
fn doubling_chain(levels: Int) -> Text {
  names = List.filled_by(levels + 1, n => "a{n} b{n} c{n}").join(" ")
  pairs = List.filled_by(levels, n => "a{n} == (a{n + 1}, b{n + 1}), c{n} == (b{n + 1}, c{n + 1})")
  "fun {names} -> [(a0, b0) == (b0, c0),\n{pairs.join(",\n")},\na{levels} < 1, not c{levels}]"
}

// Starts the program, has `use` type into it, and presses `q`. Returns what's left on the terminal.
fn printed_after<E>(use: fn(net.Conn, edit tui.Pane) fails E) -> Text {
  program = settings.program("PROGRAM") else panic("PROGRAM isn't set")
  options = exec.Start {
    input: :terminal,
    output: :terminal,
    error: :terminal,
    rows: 24,
    columns: 80,
    input_permit: exec.any_input(),
    // If a key did use up memory, this keeps it from taking all of the machine's.
    settings: [exec.EnvVar { name: "STET_MEMORY", value: "3G" }],
  }

  :started(child) = exec.start(program, options) else panic("it didn't start")
  terminal = Exec.stream(child, :input) else panic("it has no terminal")
  var screen = tui.Pane.new(80, 24, 0)
  wait_for(terminal, edit screen, "Program")
  use(terminal, edit screen)
  terminal.add("q".bytes)

  // Read to the end, since it can't end while the terminal's buffer is full.
  var output = List<u8>()
  while tasks.limit_waits(10s, () => terminal.next()) is some(more) { output.extend(more) }
  if not exec.wait_for_end(child) is :exited(0) { panic("it didn't end cleanly") }
  (_, printed) = output.cut_bytes("\x1b[?1049l")
  without_profiling_note((printed else panic("it didn't leave its screen")).utf8_lossy())
}

// Scripts get a development build, which names its longest pause if that was over 100 ms, as when
// it copies a huge lesson. No other build does.
fn without_profiling_note(printed: Str) -> Text {
  var kept = "", is_in_note = false
  for line in printed.lines() {
    is_trace = line.starts_with("  ") or line == "in a task whose parent is at"
    is_in_note = line.starts_with("A task held its core for ") or is_in_note and is_trace
    if not is_in_note { kept.add("{line}\n") }
  }

  kept
}

fn check_refused_clash() {
  program = "let id x = x in not ({"id ".repeat(18)}1)"
  printed = printed_after((terminal, edit screen) => {
    terminal.add("{program}{run}{end}".bytes)
    wait_for(
      terminal,
      edit screen,
      "Step 0: that's too much to work out, so we've stayed here",
      30s,
    )
  })

  if printed != "{program}\n" { panic("a refusal left this behind: {printed}") }
}

fn check_lessons(terminal: net.Conn, edit screen: tui.Pane) {
  terminal.add("1 +".bytes)
  wait_for(terminal, edit screen, "Expected a value")
  terminal.add(backspace.bytes)
  wait_for(terminal, edit screen, "Ready.")
  terminal.add(clear.bytes)
  terminal.add("let id x = x in\r(id 1, id true){run}{end}".bytes)
  wait_for(terminal, edit screen, "The program's type is (Int, Bool)")

  // This is far longer than a lecture's program, and its chain passes through every line.
  long = "let f x = x + 1 in\n" + "let f x = f x in\n".repeat(2000) + "f true"
  terminal.add("e{clear}\x1b[200~{long}\x1b[201~{run}{end}".bytes)
  wait_for(terminal, edit screen, "Int is demanded by `+` on line 1.")
  wait_for(terminal, edit screen, "Bool is demanded by `true` on line 2002.")
  terminal.add(down.bytes)
  wait_for(terminal, edit screen, "Why is `f` : Int -> _?")

  // Here the unknown passes through every line, and only the last one makes its type deeper.
  looping = "fun x -> let y = tail x in\n" + "let y = tail y in\n".repeat(2000) + "x == [y]"
  terminal.add("e{clear}\x1b[200~{looping}\x1b[201~{run}{end}".bytes)
  wait_for(terminal, edit screen, "is put inside a larger type by `[y]` on")

  // The same length again, with every definition folded.
  given = "fun n ->\n" + "# given\nlet f x = n + x in\n".repeat(2000) + "f 1"
  terminal.add("e{clear}\x1b[200~{given}\x1b[201~{run}3".bytes)
  wait_for(terminal, edit screen, "Working it out also made `n` : Int.")
  terminal.add(" ".bytes)
  wait_for(terminal, edit screen, "▶8-14  f")
  terminal.add(left.bytes)
  wait_for(terminal, edit screen, "▶1-7  f")
  terminal.add("{end}{left}".bytes)
  wait_for(terminal, edit screen, "Step 44015 ─")
  check_huge_fold(terminal, edit screen)

  // With short steps, only the first and the last of these have a stop in solving.
  constants =
    "fun n m ->\n" + "# given\nlet a = n + 1 in\n".repeat(2000) + "# given\nlet a = not m in 1"
  terminal.add("e{clear}\x1b[200~{constants}\x1b[201~{run}s3".bytes)
  wait_for(terminal, edit screen, "Working it out also made `n` : Int.")
  terminal.add(" ".bytes)
  wait_for(terminal, edit screen, "Working it out also made `m` : Bool.")
  terminal.add(left.bytes)
  wait_for(terminal, edit screen, "Working it out also made `n` : Int.")
}

// A paste that overflows the stack is a bug, and not a refusal.
fn check_bug_is_reported() {
  printed = printed_after((terminal, edit screen) => {
    terminal.add("1\x1b[200~+{"(".repeat(400_000)}\x1b[201~{run}".bytes)
    wait_for(terminal, edit screen, "Nobody wrote any types")
  })

  if not printed.contains("src/syntax.stet") or not printed.ends_with("\n1\n") {
    panic("a bug wasn't reported: {printed}")
  }
}

fn main() {
  // The first program that was cleared comes first, with nothing about the refusals above it.
  printed = printed_after((terminal, edit screen) => check_lessons(terminal, edit screen))
  if not printed.starts_with("1 \n# ----\nlet f x = x + 1 in\n")
      or not printed.ends_with(" m in 1\n") {
    panic("it printed more or less than the programs")
  }

  check_bug_is_reported()
  check_refused_clash()

  // With each line of these, what doubles is a chain, a type, or the time to compare two types.
  wide = "let a = head [] in\n" + "let a = (a, a) in\n".repeat(16)
  check_huge(doubling_chain(24))
  check_huge("let f x = [x] in\n" + "let f x = f (f x) in\n".repeat(60) + "f")
  check_huge(
    wide
      + "let f x = (x, x) in\n"
      + "let f x = f (f x) in\n".repeat(4)
      + "let g x = [x] in\n"
      + "let g x = g (g x) in\n".repeat(15)
      + "f (g 1) == a"
  )
}
