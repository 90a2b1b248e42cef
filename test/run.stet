// Checks what only the built program shows: real keys, very long programs, refusals, and all that's
// left on the terminal. Each check has a run of its own.
import ./driver {
  Session, backspace, clear, down, end, enter, expect_programs, home, in_lesson, left, pasted,
  printed_after, run,
}

// A move may work for 5 seconds of CPU time before it's refused.
const huge_move_patience = 30s

// Each line doubles the type of `f`.
const doubling_type = "let f x = [x] in\n" + "let f x = f (f x) in\n".repeat(60)

// A program can be typed, mended, cleared and worked out, and the cleared one is printed too.
fn check_typing() {
  printed = printed_after((edit session) => {
    session.press("1 +")
    session.wait_for("Expected a value")
    session.press(backspace)
    session.wait_for("Ready.")
    session.press("{clear}let id x = x in{enter}(id 1, id true){run}{end}")
    session.wait_for("The program's type is (Int, Bool)")
  })

  expect_programs(printed, ["1 ", "let id x = x in\n(id 1, id true)"])
}

// A clash is explained though its chain passes through far more lines than a lecture has.
fn check_long_chain() {
  program = "let f x = x + 1 in\n" + "let f x = f x in\n".repeat(2000) + "f true"
  in_lesson(program, (edit session) => {
    session.press(end)
    session.wait_for("Int is demanded by `+` on line 1.")
    session.wait_for("Bool is demanded by `true` on line 2002.")
    session.press(down)
    session.wait_for("Why is `f` : Int -> _?")
  })
}

// An unknown passes through every line, and only the last one is blamed for making its type deeper.
fn check_long_blame() {
  program = "fun x -> let y = tail x in\n" + "let y = tail y in\n".repeat(2000) + "x == [y]"
  in_lesson(program, (edit session) => {
    session.press(end)
    session.wait_for("is put inside a larger type by `[y]` on")
  })
}

// Stepping works in both directions, at both ends of a long program whose definitions are folded.
fn check_many_folds() {
  program = "fun n ->\n" + "# given\nlet f x = n + x in\n".repeat(2000) + "f 1"
  in_lesson(program, (edit session) => {
    session.press("3")
    session.wait_for("Working it out also made `n` : Int.")
    session.press(" ")
    session.wait_for("▶8-14  f")
    session.press(left)
    session.wait_for("▶1-7  f")
    session.press("{end}{left}")
    session.wait_for("Step 44015 ─")
  })
}

// One short step passes over 2,000 folded definitions, since only the first and the last of them
// settle a name.
fn check_long_short_step() {
  program =
    "fun n m ->\n" + "# given\nlet a = n + 1 in\n".repeat(2000) + "# given\nlet a = not m in 1"
  in_lesson(program, (edit session) => {
    session.press("s3")
    session.wait_for("Working it out also made `n` : Int.")
    session.press(" ")
    session.wait_for("Working it out also made `m` : Bool.")
    session.press(left)
    session.wait_for("Working it out also made `n` : Int.")
  })
}

// Solving the first given definition is too much, so a move past it is refused, and opens nothing.
fn check_refused_fold() {
  program = "# given\nlet huge = {doubling_type} 1 in\n# given\nlet one = 1 in one"
  in_lesson(program, (edit session) => {
    session.press("d{down.repeat(62)}")
    for key in ["3", enter] {
      session.press("1")
      session.wait_for("Step 1 ─")
      session.press(key)
      session.wait_for("Step 1: that's too much to work out", huge_move_patience)
      session.wait_for("line 65  folded")
    }
  })
}

// Work that was given up doesn't count against the next lesson, and leaves nothing to print.
fn check_lesson_after_refusal() {
  huge = "# given\nlet huge = {doubling_type} 1 in huge"
  long = "fun n ->\n" + "let a = n + 1 in\n".repeat(2000) + "a"
  printed = printed_after((edit session) => {
    session.teach(huge)
    session.press("3")
    session.wait_for("that's too much to work out", huge_move_patience)
    session.press("e{clear}")
    session.teach(long)
    session.press(end)
    session.wait_for("The program's type is Int -> Int")
  })

  expect_programs(printed, [huge, long])
}

// Each use of `id` doubles the length of this program's chains.
fn uses_of_id(count: Size) -> Text { "let id x = x in not ({"id ".repeat(count)}1)" }

// A clash that takes most of a move's memory is still shown. `stet build` has room for 17 uses, but
// the development build that scripts get needs half as much memory again, and has room for 16.
fn check_largest_clash() {
  in_lesson(uses_of_id(16), (edit session) => {
    session.press(end)
    session.wait_for("Step 165: a clash in equation 38", huge_move_patience)
    session.wait_for("Bool is demanded by `not` on line 1.")
    session.wait_for("Int is demanded by `1` on line 1.")
  })
}

// No build has room for 18 uses, so End is refused and the lesson stays at its start.
fn check_refused_clash() {
  in_lesson(uses_of_id(18), (edit session) => {
    session.press(end)
    session.wait_for(
      "Step 0: that's too much to work out, so we've stayed here",
      huge_move_patience,
    )
  })
}

// Presses End, through any pauses, until it's refused. Each press has to be answered, and the
// lesson has to go on afterward.
fn check_end_is_refused(program: Str) {
  in_lesson(program, (edit session) => {
    while not step_title(session.shown()).contains("that's too much to work out") {
      press_end(edit session)
    }

    session.press("{home}1")
    session.wait_for("Step 1 ─")
  })
}

// Waits for a new title, which is only whole once its corner has been drawn.
fn press_end(edit session: Session) {
  earlier = step_title(session.shown())
  session.press(end)
  session.wait_until("an answer to End at {earlier}", huge_move_patience, shown => {
    step_title(shown) != earlier and step_title(shown).ends_with("╮")
  })
}

fn step_title(shown: Str) -> Text {
  shown.lines().first_where(line => line.contains("Step ")) else ""
}

// Each level of pairs doubles the length of a clash's chain.
fn doubling_chain(levels: Int) -> Text {
  names = List.filled_by(levels + 1, n => "a{n} b{n} c{n}").join(" ")
  pairs = List.filled_by(levels, n => "a{n} == (a{n + 1}, b{n + 1}), c{n} == (b{n + 1}, c{n + 1})")
  "fun {names} -> [(a0, b0) == (b0, c0),\n{pairs.join(",\n")},\na{levels} < 1, not c{levels}]"
}

// Each repeated line doubles the time that it takes to compare the two types at the end.
const doubling_time = "let a = head [] in\n"
  + "let a = (a, a) in\n".repeat(16)
  + "let f x = (x, x) in\n"
  + "let f x = f (f x) in\n".repeat(4)
  + "let g x = [x] in\n"
  + "let g x = g (g x) in\n".repeat(15)
  + "f (g 1) == a"

// A paste that overflows the stack is a bug, and not a refusal. It's undone, and reported.
fn check_bug_is_reported() {
  printed = printed_after((edit session) => {
    session.press("1{pasted("+" + "(".repeat(400_000))}{run}")
    session.wait_for("Nobody wrote any types")
  })

  if not printed.contains("src/syntax.stet") or not printed.ends_with("\n1\n") {
    panic("a bug wasn't reported: {printed}")
  }
}

fn main() {
  check_typing()
  check_long_chain()
  check_long_blame()
  check_many_folds()
  check_long_short_step()
  check_refused_fold()
  check_lesson_after_refusal()
  check_largest_clash()
  check_refused_clash()
  check_end_is_refused(doubling_chain(24))
  check_end_is_refused("{doubling_type}f")
  check_end_is_refused(doubling_time)
  check_bug_is_reported()
}
