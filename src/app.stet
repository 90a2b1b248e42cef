// The program's state, and what the user can do to it. This module knows nothing about the screen.
import extra/tui
import ./lesson { Lesson, Stage }
import ./syntax { PartId }

// The editor is on the screen whenever there's no viewer.
pub data App { editor: tui.Editor, viewer: Viewer? = none }

pub fn App.new(program: Str) -> App { App { editor: tui.Editor.with_text(program, []) } }

// Stays in the editor if the program has a mistake.
pub fn App.start_lesson(edit self) {
  lesson = Lesson.new(@editor.text()) catch _ { return }
  @viewer = Viewer { lesson }
}

// What the user is looking at, within one step.
pub type Focus = step | part(PartId)

pub type Move = forward | back | restart | stage(Stage) | end

pub type Viewer { pub readonly lesson: Lesson, pub readonly focus: Focus = :step }

pub fn Viewer.move(edit self, move: Move) {
  @focus = :step
  match move {
    :forward => @lesson.forward()
    :back => @lesson.back()
    :restart => @lesson.restart()
    :stage(stage) => @lesson.go_to_stage(stage)
    :end => @lesson.skip_to_end()
  }
}

// The part to keep in view, if any has been named.
pub fn Viewer.current_part(self) -> PartId? {
  if @focus is :part(part) { return part }
  if @lesson.current_demand() is some(id) { return @lesson.solver.demands[id].subject }
  Size.of(@lesson.named_count() - 1)
}

// Moves up or down the parts, and stops at either end.
pub fn Viewer.browse(edit self, rows: Int) {
  part = @current_part() else return
  @focus = :part((part + rows).clamp(0, @lesson.named_count() - 1))
}
