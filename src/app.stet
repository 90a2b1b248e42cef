// The program's state: the editor, the programs that it has replaced, and any lesson that's on.
// This module knows nothing about the screen.
import extra/tui
import ./examples { Example }
import ./lesson { Lesson }
import ./source { Mistake }
import ./viewer { Viewer }

// The editor is on the screen whenever there's no viewer.
pub data App {
  editor: tui.Editor,
  viewer: Viewer? = none,
  // The selected row of the menu of examples, while that's open.
  chosen_example: Size? = none,
  // The teacher's own programs that `load` has replaced, oldest first.
  kept: List<Text> = [],
}

pub fn App.new(program: Str) -> App { App { editor: tui.Editor.with_text(program, []) } }

pub fn App.mistake(self) -> Mistake? {
  _ = Lesson.new(@editor.text()) catch mistake { return mistake }
  none
}

// Replaces the program in one step, which can be undone.
pub fn App.load(edit self, program: Str) {
  // No program of the teacher's is lost, whether it was kept already or is in the editor.
  spec replaced = (old @editor).text()
  claim every each in old @kept { @kept.has(each) }
  claim replaced.is_blank()
    or Example.all.any(example => example.program == replaced)
    or @kept.has(replaced)

  current = @editor.text()
  if not current.is_blank() and not is_example(current) { @kept = ending_with(@kept, current) }

  @editor.end_undo_step()
  _ = @editor.replace(0, @editor.text().size, program)
  @editor.end_undo_step()
  @chosen_example = none
}

fn is_example(program: Str) -> Bool { Example.all.any(example => example.program == program) }

// What's printed on quitting: the kept programs, and then the editor's unless it's blank.
pub fn App.programs(self) -> List<Text> {
  claim every each in @kept { result.has(each) }
  claim @editor.text().is_blank() or result.last() == @editor.text()

  current = @editor.text()
  if current.is_blank() { @kept } else { ending_with(@kept, current) }
}

// Adds a program at the end of a list, or moves it there if it's in the list already.
fn ending_with(programs: [Text], last: Str) -> List<Text> {
  claim every each in programs { result.has(each) }
  claim result.last() == last

  programs.filter(each => each != last) + [last]
}

// Stays in the editor if the program is blank or has a mistake, and moves the cursor to a mistake.
pub fn App.start_lesson(edit self) {
  if @editor.text().is_blank() { return }
  lesson = Lesson.new(@editor.text()) catch mistake {
    return @editor.set_cursor(mistake.span.start)
  }

  @viewer = Viewer.new(lesson)
}
