// The program's state. This module knows nothing about the screen.
import extra/tui

pub data App { editor: tui.Editor }

pub fn App.new(program: Str) -> App { App { editor: tui.Editor.with_text(program, []) } }
