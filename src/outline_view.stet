// The list of a program's definitions, which takes the place of a lesson's two lists or chains.
import extra/term_ui as ui
import extra/tui { Run, Style }
import ./lesson { Lesson }
import ./narration
import ./outline { Entry }
import ./panes { muted }
import ./syntax { Program }
import ./viewer { Viewer }

pub const keys = [
  ("←→", "step"),
  ("↑↓", "pick"),
  ("f", "fold"),
  ("o", "only this"),
  ("a", "open all"),
  ("Enter", "go"),
  ("d", "close"),
  ("q", "quit"),
]

const title = "Definitions"

pub fn handle_keys(edit viewer: Viewer) {
  if ui.is_pressed(:up) { viewer.browse_outline(-1) }
  if ui.is_pressed(:down) { viewer.browse_outline(1) }

  // Taking Esc here keeps it from `view.show`, which would leave the lesson.
  if ui.is_pressed(:escape) { viewer.toggle_outline() }

  picked = viewer.picked() else return
  if ui.is_pressed(:char('f')) { viewer.refold(:toggle(picked)) }
  if ui.is_pressed(:char('o')) { viewer.refold(:open_only(picked)) }
  if ui.is_pressed(:char('a')) { viewer.refold(:open_all) }
  if ui.is_pressed(:enter) { viewer.move(:definition(picked)) }
}

pub fn show(viewer: Viewer, columns: Size) {
  picked = viewer.picked()
    else return panes.rows(title, 1, 0, (_, _) => [Run { text: "There are no definitions." }])

  program = viewer.lesson.program
  entries = viewer.folds.entries
  var name_columns = 0
  for entry in entries {
    name_columns = max(name_columns, tui.display_width(indented_name(program, entry, columns)))
  }

  line_columns = "line {line_of(program, entries[entries.size - 1])}".size
  panes.rows(title, entries.size, picked, (row, _) => {
    entry = entries[row]
    line = "line {line_of(program, entry)}"
    [
      Run {
        text: panes.cell(indented_name(program, entry, columns), min(name_columns, columns / 2)),
        style: Style { reverse: row == picked },
      },
      Run { text: "  {line.pad_end(line_columns)}  ", style: muted },
      Run { text: if entry.is_folded { "folded  " } else { "open    " } },
    ] + type_so_far(viewer.lesson, entry)
  })
}

// The indent stops growing before it would push the name out of view.
fn indented_name(program: Program, entry: Entry, columns: Size) -> Text {
  " ".repeat(min(2 * entry.depth, columns / 4)) + program.text_of(entry.name)
}

fn line_of(program: Program, entry: Entry) -> Int {
  program.parts[entry.name].span.line_in(program.source)
}

fn type_so_far(lesson: Lesson, entry: Entry) -> List<Run> {
  if lesson.solver.general.has(entry.name) {
    panes.with_unknowns(narration.part_type(lesson, entry.name), Style {})
  } else {
    [Run { text: "not worked out yet", style: muted }]
  }
}
