// The boxes that a lesson is drawn in.
import extra/term_ui as ui
import extra/tui { Run, Style, StyledRange }
import ./narration { Caption, Light, Role }

pub const muted = Style { dim: true }
pub const strong = Style { bold: true }

// The cells that a panel's border takes, in either direction.
const border = 2

// The caption keeps this height when it needs less, so that the screen holds still between steps.
const caption_rows = 4

pub table color(role: Role) -> tui.Color {
  :cause        => :yellow
  :side(:left)  => :cyan
  :side(:right) => :magenta
}

// Draws as many of `count` rows as fit, with row `current` near the middle.
pub fn rows(
  title: Str,
  count: Size,
  current: Size,
  width: ui.Length = :fill,
  border_style: Style = Style {},
  row: fn(Size, Size) -> List<Run>,
) {
  ui.panel(title, width: width, height: :fill, padding: (1, 0), border_style: border_style, () => {
    ui.canvas((edit frame) => {
      first = first_visible(count, current, frame.rows)
      for index in first..min(count, first + frame.rows) {
        frame.put_row(0, index - first, clipped(row(index, frame.columns), frame.columns))
      }
    })
  })
}

fn first_visible(count: Size, current: Size, height: Size) -> Size {
  max(0, min(current - height / 2, count - height))
}

// Ends a row that's too long with an ellipsis, so that half a type isn't taken for all of it.
fn clipped(runs: [Run], columns: Size) -> List<Run> {
  if tui.row_width(runs) <= columns { return runs }
  var kept = List<Run>()
  for run in runs {
    room = columns - tui.row_width(kept)
    if tui.display_width(run.text) >= room {
      return kept + [Run { ..run, text: tui.truncate("{run.text}…", room) }]
    }

    kept.push(run)
  }

  kept
}

// One row of the program on the screen. `start` is its offset in the source.
type SourceRow { line_number: Int?, start: Size, runs: List<Run> }

// The program with its line numbers. If it doesn't fit, the rows of what's lit or underlined come
// first, so that both sides of a clash are in view however far apart they are. Returns the box's
// height.
pub fn source(text: Str, lights: [Light], columns: Size, max_rows: Size) -> Size {
  digit_count = "{text.count("\n") + 1}".size
  marks = marks_of(lights)
  all = source_rows(text, marks, max(1, columns - 2 * border - digit_count - 2))
  pieces = marks.map(mark => Piece {
    first: all.partition_point(row => row.start <= mark.start) - 1,
    last: all.partition_point(row => row.start < mark.end) - 1,
  })

  shown = rows_to_show(all.size, pieces, max_rows)
  ui.column(height: :fixed(shown.size + border), () => {
    rows("Program", shown.size, 0, (index, _) => {
      row = all[shown[index]]
      number = if row.line_number is some(line) { "{line}" } else { "" }
      is_after_gap = shown[index] > 0 and not shown.has(shown[index] - 1)
      is_before_gap = shown[index] < all.size - 1 and not shown.has(shown[index] + 1)
      mark = if is_after_gap or is_before_gap { "⋮" } else { " " }
      [Run { text: "{number.pad_start(digit_count)}{mark} ", style: muted }] + row.runs
    })
  })

  shown.size + border
}

fn source_rows(text: Str, ranges: [StyledRange], columns: Size) -> List<SourceRow> {
  var all = List<SourceRow>(), start = 0, line_number = 1, starts_line = true
  for runs in tui.wrap(tui.styled_runs(text.trim_end(), ranges), columns) {
    var row = SourceRow { line_number: if starts_line { line_number } else { none }, start, runs }
    tui.trim_row_end(edit row.runs)
    all.push(row)
    start += runs.sum(run => run.text.size)
    starts_line = text[..start].ends_with("\n")
    if starts_line { line_number += 1 }
  }

  all
}

// The rows that a lit or underlined piece of source is on.
type Piece { first: Int, last: Int }

// Picks at most `limit` of `count` rows: the pieces' rows before any other, and of either kind
// those nearest to where a piece starts.
fn rows_to_show(count: Size, pieces: [Piece], limit: Size) -> List<Size> {
  claim result.size == min(count, limit)

  // No row is shown that's outside all the pieces, while a row of one is left out.
  claim every piece in pieces {
    every row in 0..count {
      if piece.first <= row <= piece.last and not result.has(row) {
        every shown in result {
          any other in pieces { other.first <= shown <= other.last }
        }
      }
    }
  }

  ranks = List.filled_by(count, row => {
    is_outside = not pieces.any(piece => piece.first <= row <= piece.last)
    (is_outside, pieces.map(piece => (row - piece.first).abs()).min() else row)
  })

  List.filled_by(count, row => Size(row)).sorted_by(row => ranks[row]).first_items(limit).sorted()
}

// All that's lit or underlined. A mark is drawn over any longer one, so an operator shows inside
// its underlined expression. Reverse video and underlining still show with no colors.
fn marks_of(lights: [Light]) -> List<StyledRange> {
  var marks = List<StyledRange>()
  for light in lights {
    (span, lit) = (light.span, Style { color: color(light.role), reverse: true })
    marks.push(StyledRange { start: span.start, end: span.end, style: lit })
    if light.subject is some(subject) and subject != span {
      is_inside = span.start <= subject.start and subject.end <= span.end
      style = Style { ..lit, reverse: is_inside, underline: true, bold: true }
      marks.push(StyledRange { start: subject.start, end: subject.end, style })
    }
  }

  marks.sort_by(mark => mark.start - mark.end)
  marks
}

pub fn caption(
  title: Str,
  caption: Caption,
  columns: Size,
  max_rows: Size,
  border_style: Style = Style {},
) {
  width = max(1, columns - 2 * border)
  runs = with_unknowns(wrap_at_spaces(caption.headline, width), strong)
    + with_unknowns("\n{wrap_at_spaces(caption.detail, width)}", Style {})
  needed = tui.wrap(runs, width).size
  height = min(max(needed, caption_rows), max_rows) + border
  ui.panel(
    title,
    height: :fixed(height),
    padding: (1, 0),
    border_style: border_style,
    () => ui.styled_text(runs),
  )
}

// The usual rules for prose would break a line in the middle of ?12 or ->.
fn wrap_at_spaces(text: Str, columns: Size) -> Text {
  var rows = List<Text>()
  for line in text.lines() {
    var row = ""
    for index, word in line.split(' ').list() {
      if index > 0 and tui.display_width("{row} {word}") > columns {
        rows.push(replace(edit row, ""))
      } else if index > 0 {
        row.add(" ")
      }

      row.add(word)
    }

    rows.push(row)
  }

  rows.join("\n")
}

// Colors each unknown, so that students can watch them disappear.
pub fn with_unknowns(text: Str, style: Style) -> List<Run> {
  var ranges: List<StyledRange> = [StyledRange { start: 0, end: text.size, style }]
  for start, byte in text.bytes {
    if byte != '?' { continue }
    end = text.skip(start + 1, digits)
    if end > start + 1 {
      ranges.push(StyledRange { start, end, style: Style { ..style, color: :yellow } })
    }
  }

  tui.styled_runs(text, ranges)
}

const digits = ascii_set("0123456789")

// Pads or cuts a text to exactly this many columns.
pub fn cell(text: Str, columns: Size) -> Text {
  cut = tui.truncate(text, columns)
  cut + " ".repeat(max(0, columns - tui.display_width(cut)))
}

// A row of keys, each with what it does.
pub fn key_help(keys: [(Str, Str)]) {
  runs = keys.flat_map(((key, action)) => [
    Run { text: " {key}", style: strong },
    Run { text: " {action} ", style: muted },
  ])
  ui.styled_text(runs, wraps: false)
}
