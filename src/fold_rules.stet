// What's claimed of folding.
part of folds

// A folded definition hides the steps about its parts, except the one that names it and the one
// that says how general it is.
spec fn hides(entry: Entry, lesson: Lesson) -> Bool {
  entry.is_folded and match lesson.event {
    :start | :answer => false
    :named(part) => entry.name < part <= entry.value
    :gathered(id) => is_about(lesson, id, entry.name, entry.value)
    :solver_step(:generalized(_)) =>
      is_about(lesson, lesson.solver.demands_begun - 1, entry.name + 1, entry.value)
    :solver_step(_) => is_about(lesson, lesson.solver.demands_begun - 1, entry.name, entry.value)
  }
}

spec fn is_about(lesson: Lesson, id: Int, first_part: Int, last_part: Int) -> Bool {
  lesson.solver.demands.get(id) is some(demand) and first_part <= demand.subject <= last_part
}

pub spec fn Folds.shows(self, lesson: Lesson) -> Bool {
  lesson.solver.has_clashed() or not any entry in @entries { hides(entry, lesson) }
}

// Whether the latest step finishes a folded definition that settled the type of a name around it.
pub spec fn Folds.settles_names(self, lesson: Lesson) -> Bool {
  lesson.event is :solver_step(:generalized(id))
    and lesson.solver.demands.get(id) is some(last)
    and last.need is :general_except(around)
    and @entries.first_where(each => each.is_folded and each.name == last.subject) is some(entry)
    and any name in around { settles(lesson.solver, entry, name) }
}

// Whether one of a definition's equations solved an unknown in this name's type.
spec fn settles(solver: Solver, entry: Entry, name: PartId) -> Bool {
  any unknown: TypeId {
    solver.graph.contains(name, unknown)
      and was_solved_in(entry, solver.demands, solver.worked, unknown)
  }
}

spec fn was_solved_in(entry: Entry, all: [Demand], record: [Worked], unknown: TypeId) -> Bool {
  any worked in record {
    worked.outcome is :solved(_, id)
      and id == unknown
      and all.get(worked.equation.demand) is some(demand)
      and entry.has(demand.subject)
  }
}

// Whether each part's cover is the name of the first folded definition that has it.
spec fn are_covers(entries: [Entry], covers: [PartId?]) -> Bool {
  are_complete = every entry in entries {
    if entry.is_folded {
      entry.value < covers.size and every part, cover in covers {
        if entry.has(part) { cover is some(name) and name <= entry.name }
      }
    }
  }

  are_complete and every part, cover in covers {
    if cover is some(name) {
      any entry in entries { entry.is_folded and entry.has(part) and entry.name == name }
    }
  }
}
