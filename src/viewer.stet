// A lesson as the user has it: her folds, her pace and what she's picked, and the moves that she
// can make. This module knows nothing about the screen.
import ./budget
import ./chains { Chain }
import ./demands { DemandId }
import ./folds { Folds, Refolding }
import ./lesson { Lesson, Stage }
import ./outline { Entry, EntryId }
import ./pace { Pace }
import ./solver { Side }
import ./syntax { PartId }

// What the user is looking at, within one step.
pub type Focus = step | part(PartId) | link(Side, Size)

// The outline's picked row, and whether its definition is lit.
pub data Pick { row: EntryId = 0, is_lit: Bool = false }

pub type Move =
  | forward
  | back
  | restart
  | stage(Stage)
  | demand(DemandId)
  | definition(EntryId)
  | end

// Why a move didn't get where it was going. One that's refused leaves the lesson as it was.
pub type Shortfall = paused | refused

pub type Viewer {
  pub readonly lesson: Lesson,
  pub readonly folds: Folds,
  pub readonly pace: Pace = :full,
  pub readonly focus: Focus = :step,
  // The outline is on the screen whenever there's a pick.
  pub readonly pick: Pick? = none,
  // This is about the last move.
  pub readonly shortfall: Shortfall? = none,
}

// Starts with just the given definitions folded.
pub fn Viewer.new(take lesson: Lesson) -> Viewer {
  folds = Folds.new(outline.entries(lesson.program))
  Viewer { lesson, folds }
}

// What's in the middle of the screen, which also decides what ↑, ↓, Tab and Enter do.
pub type Mode = lists | chains([Chain]) | outline

pub fn Viewer.mode(self) -> Mode {
  if @pick is not none { return :outline }
  if @lesson.chains is some(both) { :chains(both) } else { :lists }
}

pub fn Viewer.move(edit self, move: Move) {
  (@lesson, @folds) = budget.attempt(() => moved(@lesson, @folds, @pace, move)) else {
    @shortfall = :refused
    return
  }

  @focus = :step
  if move is :definition(_) { @pick = none }
  if edit @pick is some(pick) { pick.is_lit = false }
  @shortfall = if move == :end and not @lesson.is_over() { :paused } else { none }
}

// The folds that a move opens are part of its result, so one that's refused opens none.
fn moved(before: Lesson, folds_before: Folds, pace: Pace, move: Move) -> (Lesson, Folds) {
  // End may pause on a hidden step. That going back finds a stop again is only tested.
  claim move is :end | :back or result.1.shows(result.0)
  claim move is :end | :back | :demand(_) or pace.keeps(result.0, result.1)
  claim move is :demand(_) | :definition(_) or identical(result.1, folds_before)

  var lesson = before, folds = folds_before
  match move {
    :forward => {
      lesson.forward()
      lesson.forward_until(step => pace.stops_at(step, folds))
    }
    :back => lesson.back(step => pace.stops_at(step, folds))
    :restart => lesson.restart()
    :stage(stage) => {
      lesson.go_to_stage(stage)
      lesson.forward_until(step => pace.stops_at(step, folds))
    }
    :demand(demand) => {
      lesson.go_to_demand(demand)
      folds = folds.opened_at(lesson)
    }
    :definition(id) => {
      folds = folds.after(:open_around(id))
      go_to_definition(edit lesson, folds, pace, folds.entries[id])
    }
    :end => lesson.skip_to_end()
  }

  (lesson, folds)
}

// Goes to a definition's first stop in solving, or to the clash if that comes first.
fn go_to_definition(edit lesson: Lesson, folds: Folds, pace: Pace, entry: Entry) {
  claim folds.shows(lesson) and pace.keeps(lesson, folds)

  lesson.go_to_stage(:solving)
  lesson.forward_until(step => step.subject() is some(part) and entry.has(part))
  lesson.forward_until(step => pace.stops_at(step, folds))
}

// The part to keep in view, if any has been named.
pub fn Viewer.current_part(self) -> PartId? {
  if @focus is :part(part) { return part }
  if @lesson.current_demand() is some(id) { return @lesson.solver.demands[id].subject }
  Size.of(@lesson.named_count() - 1)
}

// Moves up or down the list of parts.
pub fn Viewer.browse_parts(edit self, rows: Int) {
  part = @current_part() else return
  listed = @folds.part_rows(@lesson)
  row = listed.find(part) else panic("the current part is always listed")
  @focus = :part(listed[(row + rows).clamp(0, listed.size - 1)])
}

// Moves along a chain. Above its first link is the clash as a whole.
pub fn Viewer.browse_chain(edit self, rows: Int) {
  both = @lesson.chains else return
  (side, index) = if @focus is :link(side, index) {
    (side, index + rows)
  } else {
    (Side.left, rows - 1)
  }

  @focus = if index < 0 { :step } else { :link(side, min(index, both[Int(side)].links.size - 1)) }
}

// Goes to the start of the other chain, or of the left one if neither has been picked.
pub fn Viewer.switch_chain(edit self) {
  if @lesson.chains is none { return }
  @focus = :link(if @focus is :link(:left, _) { :right } else { :left }, 0)
}

// Goes back in time to when the picked link's equation was solved.
pub fn Viewer.revisit_link(edit self) {
  (:link(side, index), some(both)) = (@focus, @lesson.chains) else return
  demand = both[Int(side)].links[index].demand else return
  @move(:demand(demand))
}

pub fn Viewer.toggle_pace(edit self) {
  // This never moves the lesson, or changes its types, its chains, its folds or what's picked.
  claim @pace != old @pace and identical(self, Viewer { ..old self, pace: @pace })

  @pace = if @pace == :full { :short } else { :full }
}

pub fn Viewer.toggle_outline(edit self) {
  @pick = if @pick is none { Pick {} } else { none }
}

// The definition that's picked, if the outline is shown and has any.
pub fn Viewer.picked(self) -> EntryId? {
  if @folds.entries.is_empty() { none } else { @pick?.row }
}

pub fn Viewer.browse_outline(edit self, rows: Int) {
  row = @picked() else return
  @pick = Pick { row: (row + rows).clamp(0, @folds.entries.size - 1), is_lit: true }
}

pub fn Viewer.refold(edit self, refolding: Refolding) {
  // Folding never moves the lesson, or changes its types or its chains.
  claim identical(@lesson, old @lesson)

  @folds = @folds.after(refolding)
  if @focus is :part(part) and not @folds.part_rows(@lesson).has(part) { @focus = :step }
}
