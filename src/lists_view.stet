// The equations and the parts, side by side, as they're shown at any step but a clash.
import extra/term_ui as ui
import extra/tui { Run, Style }
import ./folds { DemandRow }
import ./lesson { Lesson }
import ./narration { Caption }
import ./notation
import ./panes { muted }
import ./solver { Equation }
import ./syntax { PartId }
import ./viewer { Viewer }

pub const keys = [
  ("←→", "step"),
  ("↑↓", "parts"),
  ("1 2 3 Home End", "jump"),
  ("s", "short"),
  ("d", "outline"),
  ("e", "edit"),
  ("q", "quit"),
]

pub fn handle_keys(edit viewer: Viewer) {
  if ui.is_pressed(:up) { viewer.browse_parts(-1) }
  if ui.is_pressed(:down) { viewer.browse_parts(1) }
}

// Tells of the picked part, or else of the step.
pub fn caption(viewer: Viewer) -> Caption {
  lesson = viewer.lesson
  if viewer.focus is :part(part) { return narration.of_part(lesson, part) }
  narration.with_settled_names(
    lesson,
    narration.of_step(lesson),
    viewer.folds.settled_names(lesson),
  )
}

pub fn show(viewer: Viewer, window_rows: Size) {
  ui.row(height: :fill, () => {
    equations(viewer, window_rows)
    parts(viewer)
  })
}

table Status | mark: Str | color: tui.Color {
  waiting    | " "       | :usual
  current    | "▶"       | :yellow
  done       | "✓"       | :green
}

// A row in the list of equations. A smaller equation is one that the current demand was split into.
type Row = demands(DemandRow, Status) | smaller(Equation, Status)

fn equations(viewer: Viewer, window_rows: Size) {
  rows = equation_rows(viewer, window_rows)
  current = rows.find_where(row => row is :demands(_, :current) | :smaller(_, :current))
  in_view = current else max(0, rows.size - 1)
  panes.rows("Equations", rows.size, in_view, width: :percent(43), (index, _) => {
    drawn(viewer.lesson, rows[index])
  })
}

// The demands, with the current one's smaller equations just below it. A program can have
// thousands, so this leaves out those that are too far from the current one, or from the end, to be
// in view.
fn equation_rows(viewer: Viewer, window_rows: Size) -> List<Row> {
  lesson = viewer.lesson
  listed = viewer.folds.demand_rows(lesson)
  id = lesson.current_demand() else return rows_for_others(lesson, listed.last_items(window_rows))
  at = listed.partition_point(demands => demands.last < id)
  rows_for_others(lesson, listed[..at].last_items(window_rows))
    + rows_for_current(lesson, listed[at])
    + rows_for_others(lesson, listed[at + 1..].first_items(window_rows))
}

fn rows_for_others(lesson: Lesson, others: [DemandRow]) -> List<Row> {
  others.map(demands => {
    Row.demands(demands, if demands.last < lesson.solver.demands_begun { :done } else { :waiting })
  })
}

// The current demand has the mark until the first of its smaller equations is worked.
fn rows_for_current(lesson: Lesson, demands: DemandRow) -> List<Row> {
  if lesson.event is not :solver_step(:worked(_)) { return [:demands(demands, :current)] }

  // The record is read from the latest equation back to the demand's own.
  var rows = List<Row>()
  for worked in reverse lesson.solver.worked {
    if worked.equation.parent is none { break }
    rows.push(:smaller(worked.equation, if rows.is_empty() { :current } else { :done }))
  }

  rows.push(:demands(demands, if rows.is_empty() { :current } else { :waiting }))
  rows.reverse()
  for equation in reverse lesson.solver.pending { rows.push(:smaller(equation, :waiting)) }
  rows
}

fn drawn(lesson: Lesson, row: Row) -> List<Run> {
  match row {
    :demands(DemandRow { first, last, name: some(name) }, status) =>
      marked(status, "{first + 1}-{last + 1}", lesson.program.text_of(name))
    :demands(DemandRow { first, .. }, status) =>
      marked(status, "{first + 1}", narration.demand_text(lesson, first))
    :smaller(equation, status) => {
      indent = "  ".repeat(equation.depth - 1)
      marked(status, "", "{indent}└ {narration.equation_text(lesson, equation)}")
    }
  }
}

fn marked(status: Status, number: Str, text: Str) -> List<Run> {
  mark = Run { text: status.mark, style: Style { color: status.color } }
  style = Style { bold: status == :current, dim: status == :done }
  [mark, Run { text: "{number.pad_start(3)}  ", style: muted }] + panes.with_unknowns(text, style)
}

// Lists each named part that isn't hidden, with what's known of its type.
fn parts(viewer: Viewer) {
  lesson = viewer.lesson
  current = viewer.current_part()
  name_columns = "?{lesson.program.parts.size} ".size
  listed = viewer.folds.part_rows(lesson)
  current_row = listed.partition_point(part => part < (current else 0))
  panes.rows("Parts and their types", listed.size, current_row, (row, columns) => {
    part = listed[row]
    snippet = narration.snippet(lesson.program, lesson.program.parts[part].span)
    is_changed = has_just_changed(lesson, part)
    type_style = if is_changed { Style { color: :green, bold: true } } else { Style {} }
    [
      Run {
        text: notation.as_built(lesson.solver.graph, part).pad_end(name_columns),
        style: muted,
      },
      Run {
        text: panes.cell(snippet, max(1, columns / 3 - 2)),
        style: Style { reverse: part == current },
      },
      Run { text: if is_changed { " » " } else { " : " }, style: type_style },
    ] + panes.with_unknowns(narration.part_type(lesson, part), type_style)
  })
}

fn has_just_changed(lesson: Lesson, part: PartId) -> Bool {
  lesson.event is :solver_step(:worked(id))
    and lesson.solver.worked[id].outcome is :solved(_, unknown)
    and lesson.solver.graph.nodes_in(part).has(unknown)
}
