// The equations and the parts, side by side, as they're shown at any step but a clash.
import extra/term_ui as ui
import extra/tui { Run, Style }
import ./app { Viewer }
import ./folds { DemandRow }
import ./lesson { Lesson }
import ./narration { Caption }
import ./notation
import ./panes { muted }
import ./solver { Equation }
import ./syntax { PartId }

pub const keys = [
  ("←→", "step"),
  ("↑↓", "parts"),
  ("1 2 3 Home End", "jump"),
  ("s", "short"),
  ("d", "outline"),
  ("e", "edit"),
  ("q", "quit"),
]

pub fn handle_keys(edit viewer: Viewer) {
  if ui.is_pressed(:up) { viewer.browse_parts(-1) }
  if ui.is_pressed(:down) { viewer.browse_parts(1) }
}

// Tells of the picked part, or else of the step.
pub fn caption(viewer: Viewer) -> Caption {
  lesson = viewer.lesson
  if viewer.focus is :part(part) { return narration.of_part(lesson, part) }
  narration.with_changes(lesson, narration.of_step(lesson), viewer.folds.changed_names(lesson))
}

pub fn show(viewer: Viewer) {
  ui.row(height: :fill, () => {
    equations(viewer)
    parts(viewer)
  })
}

table Status | mark: Str | color: tui.Color {
  waiting    | " "       | :usual
  current    | "▶"       | :yellow
  done       | "✓"       | :green
}

// Lists the demands, with the smaller equations that the current one has been split into.
fn equations(viewer: Viewer) {
  lesson = viewer.lesson
  listed = viewer.folds.demand_rows(lesson)
  current = lesson.current_demand().map(id => listed.partition_point(row => row.last < id))
  pieces = pieces_of_current(lesson)
  count = listed.size
  last_before_pieces = current else max(0, count - 1)
  current_row = last_before_pieces + pieces.count(((_, status)) => status != :waiting)
  panes.rows("Equations", count + pieces.size, current_row, width: :percent(43), (row, _) => {
    if pieces.get(row - last_before_pieces - 1) is some((equation, status)) {
      return equation_row(
        status,
        "",
        "{"  ".repeat(equation.depth - 1)}└ {narration.equation_text(lesson, equation)}",
      )
    }

    index = if row > last_before_pieces { row - pieces.size } else { row }
    DemandRow { first, last, name } = listed[index]
    status: Status = if index == current and row == current_row {
      :current
    } else if last < lesson.solver.demands_begun and index != current {
      :done
    } else {
      :waiting
    }

    match name {
      some(part) => equation_row(status, "{first + 1}-{last + 1}", lesson.program.text_of(part))
      none => equation_row(status, "{first + 1}", narration.demand_text(lesson, first))
    }
  })
}

fn pieces_of_current(lesson: Lesson) -> List<(Equation, Status)> {
  if lesson.event is not :solver_step(:worked(_)) { return [] }
  var pieces = List<(Equation, Status)>()
  for worked in reverse lesson.solver.worked {
    if worked.equation.parent is none { break }
    pieces.push((worked.equation, if pieces.is_empty() { :current } else { :done }))
  }

  pieces.reverse()
  for equation in reverse lesson.solver.pending { pieces.push((equation, :waiting)) }
  pieces
}

fn equation_row(status: Status, number: Str, text: Str) -> List<Run> {
  mark = Run { text: status.mark, style: Style { color: status.color } }
  style = Style { bold: status == :current, dim: status == :done }
  [mark, Run { text: "{number.pad_start(3)}  ", style: muted }] + panes.with_unknowns(text, style)
}

// Lists each named part that isn't hidden, with what's known of its type.
fn parts(viewer: Viewer) {
  lesson = viewer.lesson
  current = viewer.current_part()
  name_columns = "?{lesson.program.parts.size} ".size
  listed = viewer.folds.part_rows(lesson)
  current_row = listed.partition_point(part => part < (current else 0))
  panes.rows("Parts and their types", listed.size, current_row, (row, columns) => {
    part = listed[row]
    snippet = narration.snippet(lesson.program, lesson.program.parts[part].span)
    is_changed = has_just_changed(lesson, part)
    type_style = if is_changed { Style { color: :green, bold: true } } else { Style {} }
    [
      Run {
        text: notation.as_built(lesson.solver.graph, part).pad_end(name_columns),
        style: muted,
      },
      Run {
        text: panes.cell(snippet, max(1, columns / 3 - 2)),
        style: Style { reverse: part == current },
      },
      Run { text: if is_changed { " » " } else { " : " }, style: type_style },
    ] + panes.with_unknowns(narration.part_type(lesson, part), type_style)
  })
}

fn has_just_changed(lesson: Lesson, part: PartId) -> Bool {
  lesson.event is :solver_step(:worked(id))
    and lesson.solver.worked[id].outcome is :solved(_, unknown)
    and lesson.solver.graph.nodes_in(part).has(unknown)
}
