// Which steps are routine, and so are passed over while short steps are on. A Lesson knows nothing
// of this, so short steps can't change its steps.
import ./folds { Folds }
import ./lesson { Lesson }

pub type Pace = full | short

// Whether stepping stops at the lesson's latest step.
pub fn Pace.stops_at(self, lesson: Lesson, folds: Folds) -> Bool {
  if not folds.is_stop(lesson) { return false }
  if self == :full or not is_routine(lesson) { return true }

  // No other stop tells what a folded definition did to the names around it.
  not folds.changed_names(lesson).is_empty()
}

fn is_routine(lesson: Lesson) -> Bool {
  solver = lesson.solver
  match lesson.event {
    :solver_step(:worked(id)) => match solver.worked[id].outcome {
      :already_true | :split => true
      :solved(..) => solver.demands[solver.worked[id].equation.demand].rule is :number | :truth
        | :text | :parameter_use | :built_in | :local
      :different_shapes | :contains_itself(_) => false
    }
    :solver_step(:generalized(id)) => solver.demands[id].rule
        == :generalization(has_parameters: false)
      and solver.unknowns_in([solver.demands[id].subject]).is_empty()
    :start | :named(_) | :gathered(_) | :solver_step(:copied(..)) | :answer => false
  }
}
