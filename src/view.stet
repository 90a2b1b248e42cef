// The whole screen.
import extra/term_ui as ui
import ./app { App }
import ./editor_view
import ./lesson_view

// This runs again after every key, so change the state only inside a handler, such as
// `if ui.is_pressed(…)`.
pub fn show(edit app: App) {
  if edit app.viewer is some(viewer) {
    // Only the first handler that asks for a key gets it. The lesson asks first, so while the
    // outline is shown, Esc puts that away and doesn't leave the lesson too.
    lesson_view.show(edit viewer)
    if ui.is_pressed(:char('q')) { ui.quit() }
    if ui.is_pressed(:char('e')) or ui.is_pressed(:escape) { app.viewer = none }
  } else {
    editor_view.show(edit app)
  }

  // No key gets here while a dialog is open, so the menu of examples has its own Ctrl-Q.
  if ui.is_pressed(:char('q'), mods: :ctrl) { ui.quit() }
}
