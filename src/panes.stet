// What the screen's boxes have in common: their styles, and rows that scroll and are cut to fit.
import extra/term_ui as ui
import extra/tui { Run, Style, StyledRange }
import ./narration { Role }
import ./tokens { digits }

pub const muted = Style { dim: true }
pub const strong = Style { bold: true }

// The cells that a panel's border takes, in either direction.
pub const border = 2

pub table color(role: Role) -> tui.Color {
  :cause        => :yellow
  :side(:left)  => :cyan
  :side(:right) => :magenta
}

// Draws as many of `count` rows as fit, with row `current` near the middle.
pub fn rows(
  title: Str,
  count: Size,
  current: Size,
  width: ui.Length = :fill,
  border_style: Style = Style {},
  row: fn(Size, Size) -> List<Run>,
) {
  ui.panel(title, width: width, height: :fill, padding: (1, 0), border_style: border_style, () => {
    ui.canvas((edit frame) => {
      first = first_visible(count, current, frame.rows)
      for index in first..min(count, first + frame.rows) {
        frame.put_row(0, index - first, clipped(row(index, frame.columns), frame.columns))
      }
    })
  })
}

fn first_visible(count: Size, current: Size, height: Size) -> Size {
  max(0, min(current - height / 2, count - height))
}

// Ends a row that's too long with an ellipsis, so that half a type isn't taken for all of it.
fn clipped(runs: [Run], columns: Size) -> List<Run> {
  if tui.row_width(runs) <= columns { return runs }
  var kept = List<Run>()
  for run in runs {
    room = columns - tui.row_width(kept)
    if tui.display_width(run.text) >= room {
      return kept + [Run { ..run, text: tui.truncate("{run.text}…", room) }]
    }

    kept.push(run)
  }

  kept
}

// Colors each unknown, so that students can watch them disappear.
pub fn with_unknowns(text: Str, style: Style) -> List<Run> {
  var ranges: List<StyledRange> = [StyledRange { start: 0, end: text.size, style }]
  for start, byte in text.bytes {
    if byte != '?' { continue }
    end = text.skip(start + 1, digits)
    if end > start + 1 {
      ranges.push(StyledRange { start, end, style: Style { ..style, color: :yellow } })
    }
  }

  tui.styled_runs(text, ranges)
}

// Pads or cuts a text to exactly this many columns.
pub fn cell(text: Str, columns: Size) -> Text {
  cut = tui.truncate(text, columns)
  cut + " ".repeat(max(0, columns - tui.display_width(cut)))
}
