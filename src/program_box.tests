// What the program's box lights, and which of the program's rows it shows.
import random
import ./clash_narration
import ./demands { DemandId }
import ./examples { Example }
import ./exercises
import ./lesson { Lesson }
import ./lesson_view
import ./samples
import ./screens {
  Screen, down, end, left, lines_in_view, lit_source, marked_rows, marks, right, run, tab, wander,
}
import ./source { Span }
import ./syntax { PartId }

test "an operator is lit for its own result, and the rest of its expression is underlined" {
  var screen = Screen.new("1 + 2 + 3"), seen = List<Text>()
  _ = screen.press(run)
  while screen.app.viewer is some(viewer) and not viewer.lesson.is_over() {
    frame = screen.press(right)
    if frame.text().contains("`+` gives Int") { seen.push(marks(frame)) }
  }

  expect seen == ["_^_..", "___^_", "_^_..", "___^_"]
}

test "an operator is lit at the end of a chain" {
  var screen = Screen.new("not (1 + 2)")
  frame = screen.press("{run}{end}{tab}{tab}{down.repeat(9)}")
  expect frame.text().contains("This is where Int comes from.") and marks(frame) == "...__^__"
}

// The `marks` of a demand's source, and of the part that it's shown to be about.
fn marks_for(lesson: Lesson, demand: DemandId, part: PartId) -> Text {
  wanted_marks(lesson, [lesson.solver.demands[demand].source], [lesson.program.parts[part].span])
}

fn wanted_marks(lesson: Lesson, lit: [Span], underlined: [Span]) -> Text {
  var wanted = ""
  for at, byte in lesson.program.source.bytes {
    if byte.is_space() { continue }
    wanted.add(
      if lit.any(span => span.start <= at < span.end) {
        "^"
      } else if underlined.any(span => span.start <= at < span.end) {
        "_"
      } else {
        "."
      }
    )
  }

  wanted
}

fn check_lights(program: Str) {
  // The program gets a quarter of the rows, and all of it has to be in view.
  var screen = Screen.new(program, (80, 24 + 4 * (program.lines().size + program.size / 40)))
  var frame = screen.press("{run}2")
  while not screen.lesson().is_over() {
    lesson = screen.lesson()
    if lesson.current_demand() is some(id) {
      expect marks(frame) == marks_for(lesson, id, lesson.solver.demands[id].subject)
    }

    frame = screen.press(right)
  }

  lesson = screen.lesson()
  both = lesson.chains else return
  culprits = clash_narration.of_clash(lesson, both).lights.map(light => light.span)
  expect marks(frame) == wanted_marks(lesson, culprits, [])
  for chain in both {
    for index, link in chain.links {
      frame = screen.press(if index == 0 { tab } else { down })
      if link.demand is some(id) {
        expect marks(frame) == marks_for(lesson, id, link.place.part)
      }
    }
  }
}

test "every step and link about an equation lights just the source that demands it" (seed: u64) {
  var rng = random.new(seed)
  check_lights(samples.sample(edit rng).source())
}

test "the same is lit in list recursions that have slips" {
  var rng = random.new(each(0..12))
  check_lights(exercises.with_slips(edit rng).natural_source())
}

test "a long program scrolls to the source that's lit" {
  var screen = Screen.new("# é\n".repeat(40) + "[{"1, ".repeat(200)}\t2]")
  expect lit_source(screen.press("{run}2{left}{left}")) == "2"
}

test "both culprits are in view, however far apart they are" {
  var screen = Screen.new("let x = 1 in\n" + "# nothing\n".repeat(50) + "not x")
  frame = screen.press("{run}{end}")
  expect lit_source(frame) == "1|not" and frame.text().contains("52  not x")
}

test "the program's box shows all of a definition that fits" {
  var screen = Screen.new(Example.given.program)
  expect lines_in_view(screen.press("{run}d{down}")) == [2, 3, 4, 5, 6, 7]
}

test "the program's box shows what a step lights, or as much as fits from its start" {
  (step, lines) =
    each((283, [2, 3, 4, 5, 6, 7]), (85, [7, 8, 9, 10, 11, 12]), (86, [4, 5, 6, 7, 8, 9]))
  var screen = Screen.new(Example.given.program)
  _ = screen.press(run)
  while screen.step() < step { _ = screen.press(right) }
  expect screen.step() == step and lines_in_view(screen.press("")) == lines
}

test "the program's box shows both sides of a clash" {
  var screen = Screen.new("let inc x = x + 1 in\n" + "let b = 1 in\n".repeat(10) + "inc true")
  expect lines_in_view(screen.press("{run}{end}")) == [1, 2, 3, 10, 11, 12]
}

// A random program with `gaps` between its words, so that its pieces take many rows.
fn spread_out(edit rng: random.Rng, gaps: [Text]) -> Text {
  sample = if rng.chance(0.5) { samples.sample(edit rng) } else { exercises.with_slips(edit rng) }
  sample.natural_source().words().map(word => "{word}{samples.pick(edit rng, gaps)}").join("")
}

test "the box shows as much of the lit source as it has rows for, even if lines wrap" (seed: u64) {
  set_time_limit(120s)
  var rng = random.new(seed)
  program = spread_out(edit rng, [" ", " ", "       ", "       ", "\n"])
  (columns, rows) = (rng.between(24, 80), rng.between(24, 36))
  var screen = Screen.new(program, (columns, rows))
  var tall = Screen.new(program, (columns, 24 + 4 * program.words().count()))
  for typed in [Text(run)] + wander(edit rng, 56) {
    (shown, all) = (marked_rows(screen.press(typed)), marked_rows(tall.press(typed)))
    expect shown.size == min(all.size, rows / 4)
    expect shown.count(is_marked => is_marked) == min(all.count(is_marked => is_marked), shown.size)
  }
}

test "of the lit lines, those nearest to where a piece starts are shown first" (seed: u64) {
  var rng = random.new(seed)
  program = spread_out(edit rng, [" ", "\n", "\n", "\n\n"])
  var screen = Screen.new(program, (200, 24))
  for typed in [Text(run)] + wander(edit rng, 56) {
    shown = lines_in_view(screen.press(typed))
    viewer = screen.viewer()
    lights = lesson_view.lights_of(viewer, lesson_view.commentary(viewer).caption)
    pieces = lights.map(light => light.span) + lights.filter_map(light => light.subject)
    starts = pieces.map(piece => piece.line_in(program))
    lit = pieces.flat_map(piece => {
      List.filled_by(piece.text_in(program).count("\n") + 1, n => piece.line_in(program) + n)
    })

    for left_out in lit.filter(line => not shown.has(line)) {
      expect shown.all(line => lit.has(line) and gap(line, starts) <= gap(left_out, starts))
    }
  }
}

fn gap(line: Int, starts: [Int]) -> Int {
  starts.map(start => (line - start).abs()).min() else panic("a lit line is in a piece")
}
