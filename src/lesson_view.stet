// The frame of the screen on which a lesson is stepped through, and the keys that work all through
// one. Each Mode has a view of its own, which fills the middle and has the other keys.
import extra/term_ui as ui
import extra/tui { Run, Style }
import ./caption_box
import ./chains_view
import ./key_help
import ./lesson { Stage }
import ./lists_view
import ./narration { Caption, Light }
import ./outline_view
import ./panes { muted, strong }
import ./program_box
import ./viewer { Pick, Viewer }

// The header, the key help, and the borders of the lists and of the caption.
const framing_rows = 6

pub fn show(edit viewer: Viewer) {
  handle_keys(edit viewer)
  ui.with_size((columns, rows) => {
    Commentary { title, caption, border_style } = commentary(viewer)
    header(viewer)
    source = viewer.lesson.program.source
    source_rows = program_box.show(source, lights_of(viewer, caption), columns, max(1, rows / 4))
    keys = show_middle(viewer, columns, rows)
    max_rows = if caption.may_grow { max(0, rows - source_rows - framing_rows) } else { rows / 3 }
    caption_box.show(title, caption, columns, max_rows, border_style)
    key_help.show(keys)
  })
}

// Returns the key help that goes with what it drew.
fn show_middle(viewer: Viewer, columns: Size, rows: Size) -> [(Str, Str)] {
  match viewer.mode() {
    :lists => {
      lists_view.show(viewer, rows)
      lists_view.keys
    }
    :chains(both) => {
      chains_view.show(viewer, both)
      chains_view.keys
    }
    :outline => {
      outline_view.show(viewer, columns)
      outline_view.keys
    }
  }
}

// All that the caption's box shows.
pub data Commentary { title: Text, caption: Caption, border_style: Style = Style {} }

// This doesn't go by the Mode, since the outline leaves a step's or a clash's caption in place.
pub fn commentary(viewer: Viewer) -> Commentary {
  both = viewer.lesson.chains
    else return Commentary { title: step_title(viewer, ""), caption: lists_view.caption(viewer) }

  Commentary {
    title: step_title(viewer, ": a clash in equation {viewer.lesson.solver.demands_begun}"),
    caption: chains_view.caption(viewer, both),
    border_style: Style { color: :red },
  }
}

// A pause or a refusal is told of in place of the remark.
fn step_title(viewer: Viewer, remark: Str) -> Text {
  step = "Step {viewer.lesson.steps_taken}"
  match viewer.shortfall {
    some(:paused) => "{step}: paused, as the types are huge. End goes on"
    some(:refused) => "{step}: that's too much to work out, so we've stayed here"
    none => "{step}{remark}"
  }
}

// A definition that was just picked in the outline is lit in place of the caption's own source.
pub fn lights_of(viewer: Viewer, caption: Caption) -> List<Light> {
  some(Pick { row, is_lit: true }) = viewer.pick else return caption.lights
  [Light { span: viewer.folds.entries[row].span_in(viewer.lesson.program) }]
}

fn handle_keys(edit viewer: Viewer) {
  // A presenter's clicker sends Page Down and Page Up.
  for key in [tui.Key.right, :char(' '), :page_down] {
    if ui.is_pressed(key) { viewer.move(:forward) }
  }

  for key in [tui.Key.left, :backspace, :page_up] {
    if ui.is_pressed(key) { viewer.move(:back) }
  }

  for index, key in ['1', '2', '3'] {
    if ui.is_pressed(:char(key)) { viewer.move(:stage(Stage.all[index])) }
  }

  if ui.is_pressed(:home) { viewer.move(:restart) }
  if ui.is_pressed(:end) { viewer.move(:end) }
  if ui.is_pressed(:char('s')) { viewer.toggle_pace() }
  if ui.is_pressed(:char('d')) { viewer.toggle_outline() }

  match viewer.mode() {
    :lists => lists_view.handle_keys(edit viewer)
    :chains(_) => chains_view.handle_keys(edit viewer)
    :outline => outline_view.handle_keys(edit viewer)
  }
}

fn header(viewer: Viewer) {
  var runs = List<Run>()
  for index, stage in Stage.all {
    if index > 0 { runs.push(Run { text: " › ", style: muted }) }
    style = if viewer.lesson.stage() == stage { Style { bold: true, reverse: true } } else { muted }
    runs.push(Run { text: " {index + 1} {stage.title} ", style })
  }

  if viewer.pace == :short { runs.push(Run { text: "   short steps", style: strong }) }
  ui.styled_text(runs, wraps: false)
}
