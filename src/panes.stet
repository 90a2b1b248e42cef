// The boxes that a lesson is drawn in.
import extra/term_ui as ui
import extra/tui { Run, Style, StyledRange }
import ./narration { Caption, Role }

pub const muted = Style { dim: true }
pub const strong = Style { bold: true }

// The cells that a panel's border takes, in either direction.
const border = 2

// The caption keeps this height when it needs less, so that the screen holds still between steps.
const caption_rows = 4

pub table color(role: Role) -> tui.Color {
  :cause        => :yellow
  :side(:left)  => :cyan
  :side(:right) => :magenta
}

// Draws as many of `count` rows as fit, with row `current` near the middle.
pub fn rows(
  title: Str,
  count: Size,
  current: Size,
  width: ui.Length = :fill,
  border_style: Style = Style {},
  row: fn(Size, Size) -> List<Run>,
) {
  ui.panel(title, width: width, height: :fill, padding: (1, 0), border_style: border_style, () => {
    ui.canvas((edit frame) => {
      first = first_visible(count, current, frame.rows)
      for index in first..min(count, first + frame.rows) {
        frame.put_row(0, index - first, clipped(row(index, frame.columns), frame.columns))
      }
    })
  })
}

fn first_visible(count: Size, current: Size, height: Size) -> Size {
  max(0, min(current - height / 2, count - height))
}

// Ends a row that's too long with an ellipsis, so that half a type isn't taken for all of it.
fn clipped(runs: [Run], columns: Size) -> List<Run> {
  if tui.row_width(runs) <= columns { return runs }
  var kept = List<Run>()
  for run in runs {
    room = columns - tui.row_width(kept)
    if tui.display_width(run.text) >= room {
      return kept + [Run { ..run, text: tui.truncate("{run.text}…", room) }]
    }

    kept.push(run)
  }

  kept
}

// The program with its line numbers, scrolled to the first light.
pub fn source(text: Str, caption: Caption, columns: Size, max_rows: Size) {
  lines = text.trim_end().split('\n').list()
  gutter = "{lines.size}".size + 2
  ranges = light_ranges(caption)
  var wrapped = List<List<Run>>(), offset = 0, lit_row = 0
  for index, line in lines {
    var label = "{index + 1}  ", row_start = offset
    pieces = tui.wrap(tui.styled_runs(line, ranges, offset), max(1, columns - 2 * border - gutter))
    for piece in if pieces.is_empty() { [List<Run>()] } else { pieces } {
      if caption.lights is [first, ..] and row_start <= first.span.start { lit_row = wrapped.size }
      wrapped.push([Run { text: label.pad_start(gutter), style: muted }] + piece)
      row_start += piece.sum(run => run.text.size)
      label = ""
    }

    offset += line.size + 1
  }

  for edit row in wrapped { tui.trim_row_end(edit row) }
  ui.column(height: :fixed(min(wrapped.size, max_rows) + border), () => {
    rows("Program", wrapped.size, lit_row, (index, _) => wrapped[index])
  })
}

// A light is drawn over any longer one. Reverse video and underlining still show with no colors.
fn light_ranges(caption: Caption) -> List<StyledRange> {
  var ranges = caption.lights.sorted_by(light => light.span.start - light.span.end).map(light => {
    style = Style { color: color(light.role), reverse: true }
    StyledRange { start: light.span.start, end: light.span.end, style }
  })

  if caption.subject is some(subject) and caption.lights is [first, ..] and subject != first.span {
    is_inside = first.span.start <= subject.start and subject.end <= first.span.end
    style = Style { color: color(first.role), reverse: is_inside, underline: true, bold: true }
    ranges.push(StyledRange { start: subject.start, end: subject.end, style })
  }

  ranges
}

pub fn caption(
  title: Str,
  caption: Caption,
  columns: Size,
  max_rows: Size,
  border_style: Style = Style {},
) {
  runs = with_unknowns(caption.headline, strong) + with_unknowns("\n{caption.detail}", Style {})
  needed = tui.wrap(runs, max(1, columns - 2 * border)).size
  height = min(max(needed, caption_rows), max_rows) + border
  ui.panel(
    title,
    height: :fixed(height),
    padding: (1, 0),
    border_style: border_style,
    () => ui.styled_text(runs),
  )
}

// Colors each unknown, so that students can watch them disappear.
pub fn with_unknowns(text: Str, style: Style) -> List<Run> {
  var ranges: List<StyledRange> = [StyledRange { start: 0, end: text.size, style }]
  for start, byte in text.bytes {
    if byte != '?' { continue }
    end = text.skip(start + 1, digits)
    if end > start + 1 {
      ranges.push(StyledRange { start, end, style: Style { ..style, color: :yellow } })
    }
  }

  tui.styled_runs(text, ranges)
}

const digits = ascii_set("0123456789")

// Pads or cuts a text to exactly this many columns.
pub fn cell(text: Str, columns: Size) -> Text {
  cut = tui.truncate(text, columns)
  cut + " ".repeat(max(0, columns - tui.display_width(cut)))
}

// A row of keys, each with what it does.
pub fn key_help(keys: [(Str, Str)]) {
  runs = keys.flat_map(((key, action)) => [
    Run { text: " {key}", style: strong },
    Run { text: " {action} ", style: muted },
  ])
  ui.styled_text(runs, wraps: false)
}
