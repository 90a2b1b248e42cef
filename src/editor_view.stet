// The screen on which the teacher types her program.
import extra/term_ui as ui
import extra/tui
import ./app { App }
import ./examples { Example }
import ./key_help
import ./panes
import ./source { Mistake }

const keys = [
  ("Ctrl-R", "run"),
  ("Ctrl-O", "examples"),
  ("Ctrl-N", "new"),
  ("Ctrl-Z", "undo"),
  ("Ctrl-Q", "quit"),
]

const language = [
  "Values       1   true   \"text\"   (a, b)   [a, b, c]   fun x y -> x",
  "Definitions  let f x = … in …   let rec f x = … in …",
  "Using them   f a b   if … then … else …   # a comment",
  "Operators    +  -  *  <  >  ==  &&  ||  ++ (texts)  :: (item and list)",
  "Built in     fst  snd  head  tail  empty  not",
]

// On a screen with fewer rows than this, the summary of the language gives way to the program.
const rows_for_language = 18

const error_style = tui.Style { color: :red, bold: true }

pub fn show(edit app: App) {
  // These come first, since the editor has uses of its own for some of them.
  if ui.is_pressed(:char('r'), mods: :ctrl) { app.start_lesson() }
  if ui.is_pressed(:char('o'), mods: :ctrl) { app.chosen_example = 0 }
  if ui.is_pressed(:char('n'), mods: :ctrl) { app.load("") }
  if ui.is_pressed(:char('z'), mods: :ctrl) { _ = app.editor.undo() }

  var mistake: Mistake? = none
  ui.with_size((_, rows) => {
    ui.label(" Types Worked Out Live", style: panes.strong)
    ui.panel("Program", height: :fill, padding: (1, 0), () => ui.with_size((columns, height) => {
      ui.on_event(event => handle_event(edit app.editor, event, columns))

      // This has to come after the key, since a mistake's span only fits the text it was found in.
      mistake = app.mistake()
      text_area(edit app.editor, mistake, columns, height)
    }))

    status_line(app.editor.text(), mistake)
    if rows >= rows_for_language {
      ui.panel(
        "The language",
        padding: (1, 0),
        border_style: panes.muted,
        () => for line in language { ui.label(line) },
      )
    }

    key_help.show(keys)
  })

  if app.chosen_example is some(chosen) { example_menu(edit app, chosen) }
}

fn status_line(program: Str, mistake: Mistake?) {
  match mistake {
    _ if program.is_blank() => ui.label(" Type a program, or press Ctrl-O for an example.")
    some(Mistake { span, message }) =>
      ui.label(" Line {span.line_in(program)}: {message}", style: error_style)
    none =>
      ui.label(" Ready. Press Ctrl-R to work out its types.", style: tui.Style { color: :green })
  }
}

fn example_menu(edit app: App, chosen: Size) {
  ui.dialog("examples", "Examples", () => {
    count = Example.all.size
    selected = ui.list(
      "list",
      count,
      chosen,
      height: :fixed(count),
      index => ui.label(Example.all[index].title),
    )
    app.chosen_example = selected
    if ui.is_pressed(:enter) { app.load(Example.all[selected].program) }
    if ui.is_pressed(:escape) { app.chosen_example = none }

    // A dialog takes every key, so the Ctrl-Q in `view.show` doesn't work here.
    if ui.is_pressed(:char('q'), mods: :ctrl) { ui.quit() }
    key_help.show([("↑↓", "choose"), ("Enter", "load"), ("Esc", "cancel")])
  })
}

// This stands in for `ui.text_input`, which loses its cursor and its undo steps whenever another
// screen is shown.
fn text_area(edit editor: tui.Editor, mistake: Mistake?, columns: Size, rows: Size) {
  var marks = List<tui.StyledRange>()
  if mistake is some(Mistake { span, .. }) {
    marks.push(tui.StyledRange {
      start: span.start,
      end: span.end,
      style: tui.Style { ..error_style, underline: true },
    })
  }

  ui.canvas((edit frame) => {
    (lines, cursor) = editor.visible_rows(columns, rows, marks)
    for row, line in lines { frame.put_row(0, row, line) }
    frame.cursor = cursor
  })
}

// Word processors write these, and the screen starts a new row at each.
const soft_line_breaks = ["\x0b", "\x0c", "\u{85}", "\u{2028}", "\u{2029}"]

// The editor makes this one LF, whatever is beside it. A bare LF would merge with a CR before it.
const line_break = "\r\n"

// All that's typed or pasted comes through here, so the rest of the program only meets LF.
fn handle_event(edit editor: tui.Editor, event: tui.Event, columns: Size) -> Bool {
  match event {
    :key(:enter, :plain) => editor.handle_event(:paste(line_break))
    :paste(text) => editor.handle_event(:paste(without_soft_breaks(text)))
    _ if is_typed_soft_break(event) => editor.handle_event(:paste(line_break))
    :key(:tab, :plain) => editor.handle_event(:paste("  "))
    :key(:up, :plain) => editor.move_by_row(false, columns)
    :key(:down, :plain) => editor.move_by_row(true, columns)
    else => editor.handle_event(event)
  }
}

fn without_soft_breaks(text: Str) -> Text {
  var plain = Text(text)
  for soft_break in soft_line_breaks { plain = plain.replace(soft_break, line_break) }
  plain
}

// Some terminals send a paste as keys. U+0085 is a control character, so it isn't read as one.
fn is_typed_soft_break(event: tui.Event) -> Bool {
  match event {
    :key(:char(c), :plain) => soft_line_breaks.has("{c}")
    :unknown(bytes) => soft_line_breaks.any(soft_break => soft_break.bytes == bytes)
    else => false
  }
}
