// The screen on which the teacher types her program.
import extra/term_ui as ui
import extra/tui
import ./app { App }
import ./panes

pub fn show(edit app: App) {
  ui.panel("Program", height: :fill, padding: (1, 0), () => text_area(edit app.editor))
  if ui.is_pressed(:char('r'), mods: :ctrl) { app.start_lesson() }
  if ui.is_pressed(:char('z'), mods: :ctrl) { _ = app.editor.undo() }
  panes.key_help([("Ctrl-R", "work out the types"), ("Ctrl-Z", "undo"), ("Ctrl-Q", "quit")])
}

// This stands in for `ui.text_input`, which loses its cursor and its undo steps whenever another
// screen is shown.
fn text_area(edit editor: tui.Editor) {
  ui.with_size((columns, rows) => {
    ui.on_event(event => handle_event(edit editor, event, columns))
    ui.canvas((edit frame) => {
      (lines, cursor) = editor.visible_rows(columns, rows)
      for row, line in lines { frame.put_row(0, row, line) }
      frame.cursor = cursor
    })
  })
}

fn handle_event(edit editor: tui.Editor, event: tui.Event, columns: Size) -> Bool {
  match event {
    :key(:enter, :plain) => editor.handle_event(:paste("\n"))
    :key(:up, :plain) => editor.move_by_row(false, columns)
    :key(:down, :plain) => editor.move_by_row(true, columns)
    else => editor.handle_event(event)
  }
}
