// These tests run the real main on a fake terminal. Time is simulated, so waiting takes no time.
import sockets { FakeSignals }
import system { FakeEnv, FakeLog, FakeStdin, FakeStdout }
import unix { FakeTerminal }
import ./examples { Example }
import ./screens {
  Screen, backspace, clear, down, end, enter, interrupt, open, pasted, quit, run, soft_breaks, tab,
  undo,
}

with Env = FakeEnv.new(),
  Log = FakeLog.new(),
  Signals = FakeSignals.new(),
  Stdin = FakeStdin { input: [], stays_open: true },
  Stdout, Console = FakeStdout.new(),
  Terminal = FakeTerminal.new()

test "Ctrl-Q quits, and the terminal is put back" {
  // If the key were lost, the program would rightly keep running.
  run_as_written()
  Stdin.after(1s, "+")
  Stdin.after(2s, quit)
  expect main() == 0 and Terminal.mode is :normal
  expect Stdout.out.contains("Program")
}

test "Ctrl-C isn't a success" {
  run_as_written()
  Stdin.after(1s, interrupt)
  expect main() == 130
}

test "the terminal is put back after SIGTERM" {
  run_as_written()  // If the signal were lost, the program would rightly keep running.
  Signals.after(1s, :term)
  _ = main()
  expect Terminal.mode is :normal and Signals.exit_signal == :term
}

test "it says so if there's no terminal" {
  Terminal.attached = false
  expect main() == 1 and Log.lines.any(line => line.contains("can't use the terminal"))
}

test "the program is printed after either way of quitting" {
  run_as_written()
  Stdin.after(1s, "1 +{enter}2{run}")
  Stdin.after(2s, each("q", interrupt))
  _ = main()
  expect Stdout.out.ends_with("1 +\n2\n")
}

// What's left on the terminal once these keys have ended the program.
fn printed_after(keys: Str) -> Text {
  run_as_written()
  Stdin.after(1s, keys)
  _ = main()
  output = Stdout.out.utf8() else panic("the output isn't text")
  output.split_text("\x1b[?1049l").last() else panic("the screen was never left")
}

test "a soft line break is printed as an ordinary one" {
  program = "let inc x = x + 1 in\ninc # the wrong argument{soft_breaks[each(0..5)]}  true"
  expect printed_after("{pasted(program)}{run}{end}q")
    == "let inc x = x + 1 in\ninc # the wrong argument\n  true\n"
}

test "Ctrl-Q quits from the menu of examples too, and a tab is printed as two spaces" {
  expect printed_after("1{tab}+{pasted("\t2")}{open}{quit}") == "1  +  2\n"
}

const first_example = "{open}{enter}"
const second_example = "{open}{down}{enter}"

test "the programs that were replaced are printed first, oldest first" {
  expect printed_after("1 + 2{clear}not true{first_example}{run}{each("q", interrupt, quit)}")
    == "1 + 2\n# ----\nnot true\n# ----\nlet id x = x in\n(id 1, id true)\n"
}

test "they're printed after a signal too" {
  Signals.after(2s, each(:term, :hup, :int))
  expect printed_after("1 + 2{clear}3") == "1 + 2\n# ----\n3\n"
}

test "only her own programs are kept, and each is printed once" {
  (typed, printed) = each(
    ("1 + 2{first_example}{undo}", "1 + 2\n"),
    ("1 +{clear}", "1 +\n"),
    ("{first_example}{second_example}", "fun f g x -> f (g x)\n"),
    ("{second_example} 1{clear}", "fun f g x -> f (g x) 1\n"),
    ("1{clear}2{clear}1{clear} {enter}{clear} ", "2\n# ----\n1\n"),
    (" {clear}{first_example}{clear}", ""),
  )
  expect printed_after("{typed}{quit}") == printed
}

// With so few things to type, the same program often comes up twice.
type Action = one | space | paste(Example) | erase | take_back | teach | start_anew | load(Example)
type Actions = List<Action> where it.size <= 16

fn keys_for(action: Action) -> Text {
  match action {
    :one => "1"
    :space => " "
    :paste(example) => pasted(example.program)
    :erase => backspace
    :take_back => undo
    :teach => "{run}e"
    :start_anew => clear
    :load(example) => "{open}{down.repeat(Int(example))}{enter}"
  }
}

test "no program of hers is lost, whatever she does before she quits" (actions: Actions) {
  // A second copy of the editor tells what each action replaces.
  var screen = Screen.new(""), wanted = List<Text>()
  for action in actions {
    program = screen.app.editor.text()
    is_example = Example.all.any(example => example.program == program)
    if action is :start_anew | :load(_) and not is_example { wanted.push(program) }
    _ = screen.press(keys_for(action))
  }

  wanted.push(screen.app.editor.text())
  var sections = List<Text>()
  for at, program in wanted {
    if not program.is_blank() and not wanted[at + 1..].has(program) { sections.push("{program}\n") }
  }

  typed = actions.map(action => keys_for(action)).join("")
  expect printed_after("{typed}{quit}") == sections.join("# ----\n")
}
