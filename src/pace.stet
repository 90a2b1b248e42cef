// Which steps are routine, and so are passed over while short steps are on. A Lesson knows nothing
// of this, so short steps can't change its steps.
import ./demands { Demand, Rule }
import ./folds { Folds }
import ./lesson { Lesson }
import ./solver { Worked }
import ./types { TypeId }

pub type Pace = full | short

// Whether stepping stops at the lesson's latest step.
pub fn Pace.stops_at(self, lesson: Lesson, folds: Folds) -> Bool {
  claim result == @keeps(lesson, folds)

  // Nothing passes over a clash or the answer, and only a fold hides a step before solving.
  claim if lesson.solver.has_clashed() or lesson.event is :answer { result }
  claim if lesson.stage() != :solving { result == folds.shows(lesson) }

  // Short steps lose no announcement of what a folded definition settled outside itself.
  claim if folds.shows(lesson) and folds.settles_names(lesson) { result }

  if not folds.is_step_shown(lesson) { return false }
  if self == :full or not is_routine(lesson) { return true }

  // No other stop tells what a folded definition did to the names around it.
  not folds.settled_names(lesson).is_empty()
}

fn is_routine(lesson: Lesson) -> Bool {
  claim result == is_listed_as_routine(lesson)

  if lesson.chains is not none { return false }
  solver = lesson.solver
  match lesson.event {
    :solver_step(:worked(id)) => {
      Worked { equation, outcome } = solver.worked[id]
      rule = solver.demands[equation.demand].rule
      outcome is :already_true | :split or outcome is :solved(..) and is_obvious(rule)
    }
    :solver_step(:generalized(id)) => {
      Demand { rule, subject, .. } = solver.demands[id]
      rule == :generalization(has_parameters: false) and solver.unknowns_in([subject]).is_empty()
    }
    :start | :named(_) | :gathered(_) | :solver_step(:copied(..)) | :answer => false
  }
}

// Whether a rule just gives a part a type that's plain to see.
fn is_obvious(rule: Rule) -> Bool {
  rule is :number | :truth | :text | :parameter_use | :built_in | :local
}

pub spec fn Pace.keeps(self, lesson: Lesson, folds: Folds) -> Bool {
  folds.shows(lesson)
    and (self == :full or not is_listed_as_routine(lesson) or folds.settles_names(lesson))
}

// The four kinds of routine step, as README.md lists them.
spec fn is_listed_as_routine(lesson: Lesson) -> Bool {
  solver = lesson.solver
  if solver.has_clashed() { return false }
  if lesson.event is :solver_step(:generalized(id)) and solver.demands.get(id) is some(demand) {
    return demand.rule == :generalization(has_parameters: false)
      and not any unknown: TypeId { solver.has_unknown(demand.subject, unknown) }
  }

  :solver_step(:worked(id)) = lesson.event else return false
  worked = solver.worked.get(id) else return false
  demand = solver.demands.get(worked.equation.demand) else return false
  is_solved = worked.outcome is :solved(..)
  is_solved and demand.rule is :number | :truth | :text | :parameter_use | :built_in
    or worked.outcome is :already_true | :split
    or is_solved and demand.rule == :local
}
