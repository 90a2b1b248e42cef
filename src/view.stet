// The whole screen.
import ./app { App }
import ./editor_view

// This runs again after every key, so change the state only inside a handler, such as
// `if ui.is_pressed(…)`.
pub fn show(edit app: App) { editor_view.show(edit app) }
