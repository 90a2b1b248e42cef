// The screen on which a lesson is stepped through.
import extra/term_ui as ui
import extra/tui { Run, Style }
import ./app { Pick, Viewer }
import ./caption_box
import ./chains { Chain }
import ./clash_narration
import ./folds { DemandRow }
import ./key_help
import ./lesson { Lesson, Stage }
import ./narration { Caption, Light }
import ./notation
import ./outline_view
import ./panes { muted, strong }
import ./program_box
import ./solver { Equation, Side }
import ./syntax { PartId }

const step_keys = [
  ("←→", "step"),
  ("↑↓", "parts"),
  ("1 2 3 Home End", "jump"),
  ("s", "short"),
  ("d", "outline"),
  ("e", "edit"),
  ("q", "quit"),
]

const clash_keys = [
  ("↓↑", "ask why"),
  ("Tab", "switch"),
  ("Enter", "see it solved"),
  ("←", "back"),
  ("d", "outline"),
  ("e", "edit"),
  ("q", "quit"),
]

// The header, the key help, and the borders of the lists and of the caption.
const framing_rows = 6

pub fn show(edit viewer: Viewer) {
  handle_keys(edit viewer)
  ui.with_size((columns, rows) => {
    lesson = viewer.lesson
    caption = caption_of(viewer)
    header(viewer)
    source_rows =
      program_box.show(lesson.program.source, lights_of(viewer, caption), columns, max(1, rows / 4))
    if viewer.pick is not none {
      outline_view.show(viewer, columns)
    } else if lesson.chains is some(both) {
      ui.row(height: :fill, () => for side in Side.all { chain(viewer, side, both[Int(side)]) })
    } else {
      ui.row(height: :fill, () => {
        equations(viewer)
        parts(viewer)
      })
    }

    border_style = if lesson.chains is none { Style {} } else { Style { color: :red } }
    max_rows = if caption.may_grow { max(0, rows - source_rows - framing_rows) } else { rows / 3 }
    caption_box.show(step_title(viewer), caption, columns, max_rows, border_style)
    show_keys(viewer)
  })
}

fn show_keys(viewer: Viewer) {
  if viewer.pick is not none {
    key_help.show(outline_view.keys)
  } else if viewer.lesson.chains is not none {
    key_help.show(clash_keys)
  } else {
    key_help.show(step_keys)
  }
}

fn step_title(viewer: Viewer) -> Text {
  lesson = viewer.lesson
  step = "Step {lesson.steps_taken}"
  match viewer.shortfall {
    some(:paused) => "{step}: paused, as the types are huge. End goes on"
    some(:refused) => "{step}: that's too much to work out, so we've stayed here"
    none if lesson.chains is not none => "{step}: a clash in equation {lesson.solver.demands_begun}"
    none => step
  }
}

pub fn caption_of(viewer: Viewer) -> Caption {
  lesson = viewer.lesson
  if lesson.chains is some(both) {
    :link(side, index) = viewer.focus else return clash_narration.of_clash(lesson, both)
    return clash_narration.of_link(lesson, side, both[Int(side)], index)
  }

  if viewer.focus is :part(part) {
    narration.of_part(lesson, part)
  } else {
    narration.with_changes(lesson, narration.of_step(lesson), viewer.folds.changed_names(lesson))
  }
}

// A definition that was just picked in the outline is lit in place of the caption's own source.
pub fn lights_of(viewer: Viewer, caption: Caption) -> List<Light> {
  some(Pick { row, is_lit: true }) = viewer.pick else return caption.lights
  [Light { span: viewer.folds.entries[row].span_in(viewer.lesson.program) }]
}

fn handle_keys(edit viewer: Viewer) {
  // A presenter's clicker sends Page Down and Page Up.
  for key in [tui.Key.right, :char(' '), :page_down] {
    if ui.is_pressed(key) { viewer.move(:forward) }
  }

  for key in [tui.Key.left, :backspace, :page_up] {
    if ui.is_pressed(key) { viewer.move(:back) }
  }

  for index, key in ['1', '2', '3'] {
    if ui.is_pressed(:char(key)) { viewer.move(:stage(Stage.all[index])) }
  }

  if ui.is_pressed(:home) { viewer.move(:restart) }
  if ui.is_pressed(:end) { viewer.move(:end) }
  if ui.is_pressed(:char('s')) { viewer.toggle_pace() }
  if ui.is_pressed(:char('d')) { viewer.toggle_outline() }
  if viewer.pick is not none { return outline_view.handle_keys(edit viewer) }

  if ui.is_pressed(:up) { viewer.browse(-1) }
  if ui.is_pressed(:down) { viewer.browse(1) }
  if ui.is_pressed(:tab) { viewer.switch_chain() }
  if ui.is_pressed(:enter) { viewer.revisit_link() }
}

fn header(viewer: Viewer) {
  var runs = List<Run>()
  for index, stage in Stage.all {
    if index > 0 { runs.push(Run { text: " › ", style: muted }) }
    style = if viewer.lesson.stage() == stage { Style { bold: true, reverse: true } } else { muted }
    runs.push(Run { text: " {index + 1} {stage.title} ", style })
  }

  if viewer.pace == :short { runs.push(Run { text: "   short steps", style: strong }) }
  ui.styled_text(runs, wraps: false)
}

table Status | mark: Str | color: tui.Color {
  waiting    | " "       | :usual
  current    | "▶"       | :yellow
  done       | "✓"       | :green
}

// Lists the demands, with the smaller equations that the current one has been split into.
fn equations(viewer: Viewer) {
  lesson = viewer.lesson
  listed = viewer.folds.demand_rows(lesson)
  current = lesson.current_demand().map(id => listed.partition_point(row => row.last < id))
  pieces = pieces_of_current(lesson)
  count = listed.size
  last_before_pieces = current else max(0, count - 1)
  current_row = last_before_pieces + pieces.count(((_, status)) => status != :waiting)
  panes.rows("Equations", count + pieces.size, current_row, width: :percent(43), (row, _) => {
    if pieces.get(row - last_before_pieces - 1) is some((equation, status)) {
      return equation_row(
        status,
        "",
        "{"  ".repeat(equation.depth - 1)}└ {narration.equation_text(lesson, equation)}",
      )
    }

    index = if row > last_before_pieces { row - pieces.size } else { row }
    DemandRow { first, last, name } = listed[index]
    status: Status = if index == current and row == current_row {
      :current
    } else if last < lesson.solver.demands_begun and index != current {
      :done
    } else {
      :waiting
    }

    match name {
      some(part) => equation_row(status, "{first + 1}-{last + 1}", lesson.program.text_of(part))
      none => equation_row(status, "{first + 1}", narration.demand_text(lesson, first))
    }
  })
}

fn pieces_of_current(lesson: Lesson) -> List<(Equation, Status)> {
  if lesson.event is not :solver_step(:worked(_)) { return [] }
  var pieces = List<(Equation, Status)>()
  for worked in reverse lesson.solver.worked {
    if worked.equation.parent is none { break }
    pieces.push((worked.equation, if pieces.is_empty() { :current } else { :done }))
  }

  pieces.reverse()
  for equation in reverse lesson.solver.pending { pieces.push((equation, :waiting)) }
  pieces
}

fn equation_row(status: Status, number: Str, text: Str) -> List<Run> {
  mark = Run { text: status.mark, style: Style { color: status.color } }
  style = Style { bold: status == :current, dim: status == :done }
  [mark, Run { text: "{number.pad_start(3)}  ", style: muted }] + panes.with_unknowns(text, style)
}

// Lists each named part that isn't hidden, with what's known of its type.
fn parts(viewer: Viewer) {
  lesson = viewer.lesson
  current = viewer.current_part()
  name_columns = "?{lesson.program.parts.size} ".size
  listed = viewer.folds.part_rows(lesson)
  current_row = listed.partition_point(part => part < (current else 0))
  panes.rows("Parts and their types", listed.size, current_row, (row, columns) => {
    part = listed[row]
    snippet = narration.snippet(lesson.program, lesson.program.parts[part].span)
    is_changed = has_just_changed(lesson, part)
    type_style = if is_changed { Style { color: :green, bold: true } } else { Style {} }
    [
      Run {
        text: notation.as_built(lesson.solver.graph, part).pad_end(name_columns),
        style: muted,
      },
      Run {
        text: panes.cell(snippet, max(1, columns / 3 - 2)),
        style: Style { reverse: part == current },
      },
      Run { text: if is_changed { " » " } else { " : " }, style: type_style },
    ] + panes.with_unknowns(narration.part_type(lesson, part), type_style)
  })
}

fn has_just_changed(lesson: Lesson, part: PartId) -> Bool {
  lesson.event is :solver_step(:worked(id))
    and lesson.solver.worked[id].outcome is :solved(_, unknown)
    and lesson.solver.graph.nodes_in(part).has(unknown)
}

// Lists a chain's links, from the clash back to the source that demanded its type.
fn chain(viewer: Viewer, side: Side, chain: Chain) {
  lesson = viewer.lesson
  picked = if viewer.focus is :link(its_side, index) and its_side == side {
    some(index)
  } else {
    none
  }

  colored = Style { color: panes.color(:side(side)) }
  title = "Why {clash_narration.finding(chain, 0)}?"
  panes.rows(title, chain.links.size, picked else 0, border_style: colored, (index, columns) => {
    link = chain.links[index]
    is_origin = index == chain.links.size - 1
    snippet = narration.snippet(lesson.program, lesson.program.parts[link.place.part].span)
    statement = "{tui.truncate(snippet, columns / 3)} : {clash_narration.finding(chain, index)}"
    label = clash_narration.label(lesson, link)
    [
      Run { text: if is_origin { "● " } else { "↓ " }, style: colored },
      Run {
        text: statement,
        style: if index == picked {
          Style { ..colored, reverse: true }
        } else {
          Style { bold: is_origin }
        },
      },
      Run {
        text: " {label}".pad_start(max(0, columns - 2 - tui.display_width(statement))),
        style: muted,
      },
    ]
  })
}
