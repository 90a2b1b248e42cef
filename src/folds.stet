// Which definitions are folded, and what that hides. A Lesson knows nothing of this, so folding
// can't change its steps.
part fold_rules

import ./demands { Demand, DemandId }
import ./lesson { Lesson }
import ./outline { Entry, EntryId, are_in_order }
import ./solver { Solver, Worked }
import ./syntax { PartId }
import ./types { TypeId }

pub type Folds {
  pub readonly entries: List<Entry>,
  // The `cover` of each part, as far as the last one that's folded. A move asks at every step.
  covers: List<PartId?>,
}
  claim are_in_order(@entries) and are_covers(@entries, @covers)

pub fn Folds.new(take entries: List<Entry>) -> Folds {
  proved require are_in_order(entries)
  claim result.entries == old entries

  var covers = List<PartId?>()
  for at, entry in entries {
    // An outer definition comes first, so one inside it finds its parts covered already.
    invariant are_covers(entries[..at], covers)
    invariant covers.is_empty() or any earlier in entries[..at] {
      earlier.is_folded and max(earlier.name, earlier.value + 1) == covers.size
    }

    if entry.is_folded {
      covers.grow_to(entry.name, none)
      covers.grow_to(entry.value + 1, entry.name)
    }
  }

  Folds { entries, covers }
}

// The name of the outermost folded definition that has this part.
fn Folds.cover(self, part: PartId) -> PartId? {
  if part < @covers.size { @covers[part] } else { none }
}

// Whether the lesson's latest step is a clash, or isn't hidden. Short steps may still pass over it,
// so `Pace.stops_at` says whether it's a stop.
pub fn Folds.is_step_shown(self, lesson: Lesson) -> Bool {
  claim result == @shows(lesson)

  part = lesson.subject() else return true
  name = @cover(part) else return true
  shows_through(lesson, name)
}

// Whether the latest step is one that a folded definition with this name doesn't hide.
fn shows_through(lesson: Lesson, name: PartId) -> Bool {
  lesson.chains is not none
    or lesson.subject() == name and lesson.event is :named(_) | :solver_step(:generalized(_))
}

// The named parts that have a row in the list. Of a folded definition, only the name has.
pub fn Folds.part_rows(self, lesson: Lesson) -> List<PartId> {
  shown = @opened_at(lesson)
  var rows = List<PartId>()
  for part in 0..lesson.named_count() {
    if (shown.cover(part) else part) == part { rows.push(part) }
  }

  rows
}

// One demand, or all those of the folded definition that has this name.
pub data DemandRow { first: DemandId, last: DemandId, name: PartId? }

pub fn Folds.demand_rows(self, lesson: Lesson) -> List<DemandRow> {
  shown = @opened_at(lesson)
  var rows = List<DemandRow>()
  for id, demand in lesson.solver.demands[..lesson.gathered_count()] {
    name = shown.cover(demand.subject)
    if name is not none and rows.last()?.name == name {
      rows[rows.size - 1].last = id
    } else {
      rows.push(DemandRow { first: id, last: id, name })
    }
  }

  rows
}

// The same folds, without those that hide the lesson's latest step.
pub fn Folds.opened_at(self, lesson: Lesson) -> Folds {
  claim result.shows(lesson)
  claim result.entries.size == @entries.size and every id, entry in @entries {
    result.entries[id].is_folded
      == (entry.is_folded and (lesson.solver.has_clashed() or not hides(entry, lesson)))
  }

  part = lesson.subject() else return self
  @refolded(entry => entry.is_folded and (not entry.has(part) or shows_through(lesson, entry.name)))
}

// At a folded definition's last stop, the names around it whose types it settled. A type reads
// differently just when one of its unknowns has been solved.
pub fn Folds.settled_names(self, lesson: Lesson) -> List<PartId> {
  claim if lesson.event is :solver_step(:generalized(id))
      and lesson.solver.demands.get(id) is some(last)
      and last.need is :general_except(around) {
    if @entries.first_where(each => each.is_folded and each.name == last.subject) is some(entry) {
      every name in around { result.has(name) == settles(lesson.solver, entry, name) }
    }
  }

  claim result.is_empty() != @settles_names(lesson)

  :solver_step(:generalized(id)) = lesson.event else return []
  all = lesson.solver.demands
  entry = @folded_entry(all[id].subject) else return []
  :general_except(around) = all[id].need else panic("only a definition is generalized")

  // With short steps, one move can ask about every definition, so this skips the earlier equations.
  record = lesson.solver.worked
  var solved = Set<TypeId>()
  for at in lesson.solver.worked_before(entry.name)..record.size {
    invariant every unknown: TypeId {
      solved.has(unknown) == was_solved_in(entry, all, record[..at], unknown)
    }

    worked = record[at]
    if worked.outcome is :solved(_, unknown) and entry.has(all[worked.equation.demand].subject) {
      solved.add(unknown)
    }
  }

  lesson.solver.graph.those_containing(around, solved)
}

fn Folds.folded_entry(self, name: PartId) -> Entry? {
  claim result == @entries.first_where(each => each.is_folded and each.name == name)

  for entry in @entries[@entries.partition_point(each => each.name < name)..] {
    if entry.name != name { break }
    if entry.is_folded { return entry }
  }

  none
}

// The ways to fold and open definitions.
pub type Refolding = toggle(EntryId) | open_only(EntryId) | open_around(EntryId) | open_all

pub fn Folds.after(self, refolding: Refolding) -> Folds {
  match refolding {
    :toggle(id) => {
      name = @entries[id].name
      @refolded(entry => entry.is_folded != (entry.name == name))
    }
    :open_only(id) => {
      chosen = @entries[id]
      @refolded(entry => not entry.has(chosen.name) and not chosen.has(entry.name))
    }
    :open_around(id) => {
      name = @entries[id].name
      @refolded(entry => entry.is_folded and not entry.has(name))
    }
    :open_all => @refolded(_ => false)
  }
}

fn Folds.refolded(self, is_folded: fn(Entry) -> Bool) -> Folds {
  Folds.new(@entries.map(entry => Entry { ..entry, is_folded: is_folded(entry) }))
}
