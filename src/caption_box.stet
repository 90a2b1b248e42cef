// The box that says in words what's going on in a lesson.
import extra/term_ui as ui
import extra/tui { Style }
import ./narration { Caption }
import ./panes { border, strong, with_unknowns }

// The caption keeps this height when it needs less, so that the screen holds still between steps.
const min_rows = 4

pub fn show(
  title: Str,
  caption: Caption,
  columns: Size,
  max_rows: Size,
  border_style: Style = Style {},
) {
  width = max(1, columns - 2 * border)
  runs = with_unknowns(wrap_at_spaces(caption.headline, width), strong)
    + with_unknowns("\n{wrap_at_spaces(caption.detail, width)}", Style {})
  needed = tui.wrap(runs, width).size
  height = min(max(needed, min_rows), max_rows) + border
  ui.panel(
    title,
    height: :fixed(height),
    padding: (1, 0),
    border_style: border_style,
    () => ui.styled_text(runs),
  )
}

// The usual rules for prose would break a line in the middle of ?12 or ->.
fn wrap_at_spaces(text: Str, columns: Size) -> Text {
  var rows = List<Text>()
  for line in text.lines() {
    var row = ""
    for index, word in line.split(' ').list() {
      if index > 0 and tui.display_width("{row} {word}") > columns {
        rows.push(replace(edit row, ""))
      } else if index > 0 {
        row.add(" ")
      }

      row.add(word)
    }

    rows.push(row)
  }

  rows.join("\n")
}
