// The box that shows a lesson's program, with the source that's lit.
import extra/term_ui as ui
import extra/tui { Run, Style, StyledRange }
import ./narration { Light }
import ./panes { border, muted }

// One row of the program on the screen. `start` is its offset in the source.
type SourceRow { line_number: Int?, start: Size, runs: List<Run> }

// The rows that a mark is on.
type RowRange { first: Int, last: Int }

// The program with its line numbers. If it doesn't fit, the rows of what's lit or underlined come
// first, so that both sides of a clash are in view however far apart they are. Returns the box's
// height.
pub fn show(text: Str, lights: [Light], columns: Size, max_rows: Size) -> Size {
  digit_count = "{text.count("\n") + 1}".size
  marks = marks_of(lights)
  all = wrapped(text, marks, max(1, columns - 2 * border - digit_count - 2))
  shown = rows_to_show(all.size, marks.map(mark => rows_of(mark, all)), max_rows)
  draw(all, shown, digit_count)
  shown.size + border
}

// All that's lit or underlined. A mark is drawn over any longer one, so an operator shows inside
// its underlined expression. Reverse video and underlining still show with no colors.
fn marks_of(lights: [Light]) -> List<StyledRange> {
  var marks = List<StyledRange>()
  for light in lights {
    (span, lit) = (light.span, Style { color: panes.color(light.role), reverse: true })
    marks.push(StyledRange { start: span.start, end: span.end, style: lit })
    if light.subject is some(subject) and subject != span {
      is_inside = span.start <= subject.start and subject.end <= span.end
      style = Style { ..lit, reverse: is_inside, underline: true, bold: true }
      marks.push(StyledRange { start: subject.start, end: subject.end, style })
    }
  }

  marks.sort_by(mark => mark.start - mark.end)
  marks
}

fn wrapped(text: Str, marks: [StyledRange], columns: Size) -> List<SourceRow> {
  var all = List<SourceRow>(), start = 0, line_number = 1, starts_line = true
  for runs in tui.wrap(tui.styled_runs(text.trim_end(), marks), columns) {
    var row = SourceRow { line_number: if starts_line { line_number } else { none }, start, runs }
    tui.trim_row_end(edit row.runs)
    all.push(row)
    start += runs.sum(run => run.text.size)
    starts_line = text[..start].ends_with("\n")
    if starts_line { line_number += 1 }
  }

  all
}

fn rows_of(mark: StyledRange, all: [SourceRow]) -> RowRange {
  RowRange {
    first: all.partition_point(row => row.start <= mark.start) - 1,
    last: all.partition_point(row => row.start < mark.end) - 1,
  }
}

// Picks at most `limit` of `count` rows: the marked rows before any other, and of either kind those
// nearest to where a mark starts.
fn rows_to_show(count: Size, marked: [RowRange], limit: Size) -> List<Size> {
  claim result.size == min(count, limit)

  // No row is shown that's outside all the marks, while a row of one is left out.
  claim every range in marked {
    every row in 0..count {
      if range.first <= row <= range.last and not result.has(row) {
        every shown in result {
          any other in marked { other.first <= shown <= other.last }
        }
      }
    }
  }

  ranks = List.filled_by(count, row => {
    is_outside = not marked.any(range => range.first <= row <= range.last)
    (is_outside, marked.map(range => (row - range.first).abs()).min() else row)
  })

  List.filled_by(count, row => Size(row)).sorted_by(row => ranks[row]).first_items(limit).sorted()
}

fn draw(all: [SourceRow], shown: [Size], digit_count: Size) {
  ui.column(height: :fixed(shown.size + border), () => {
    panes.rows("Program", shown.size, 0, (index, _) => {
      row = all[shown[index]]
      number = if row.line_number is some(line) { "{line}" } else { "" }
      gap = if is_beside_gap(shown[index], shown, all.size) { "⋮" } else { " " }
      [Run { text: "{number.pad_start(digit_count)}{gap} ", style: muted }] + row.runs
    })
  })
}

// Whether the row above this one or the row below it is left out, of `count` in all.
fn is_beside_gap(row: Size, shown: [Size], count: Size) -> Bool {
  row > 0 and not shown.has(row - 1) or row < count - 1 and not shown.has(row + 1)
}
