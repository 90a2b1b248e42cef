// A row of keys, each with what it does.
import extra/term_ui as ui
import extra/tui { Run }
import ./panes { muted, strong }

pub fn show(keys: [(Str, Str)]) {
  runs = keys.flat_map(((key, action)) => [
    Run { text: " {key}", style: strong },
    Run { text: " {action} ", style: muted },
  ])
  ui.styled_text(runs, wraps: false)
}
