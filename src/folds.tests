// Checks folding and short steps against a slow model, which goes by where things are in the
// source, keeps every step of the unfolded lesson, and goes by how types and captions read.
import random
import ./app { App }
import ./exercises
import ./lesson { Stage }
import ./narration
import ./notation
import ./samples
import ./source { Span }
import ./syntax { Program }
import ./viewer { Viewer }

type Let { name: PartId, span: Span, is_folded: Bool = false }

type Model {
  program: Program,
  steps: List<Lesson>,
  lets: List<Let>,
  at: Size = 0,
  is_short: Bool = false,
}

fn is_within(inner: Span, outer: Span) -> Bool {
  outer.start <= inner.start and inner.end <= outer.end
}

fn Model.new(source: Str) -> Model {
  var lesson = Lesson.new(source), steps: List<Lesson> = [lesson], lets = List<Let>()
  while not lesson.is_over() {
    lesson.forward()
    steps.push(lesson)
  }

  for demand in lesson.solver.demands {
    if demand.rule == :definition { lets.push(Let { name: demand.subject, span: demand.source }) }
  }

  Model { program: lesson.program, steps, lets: lets.sorted_by(each => each.span.start) }
}

fn Let.is_finished_by(self, step: Lesson) -> Bool {
  step.event is :solver_step(:generalized(id)) and step.solver.demands[id].source == @span
}

fn Let.hides(self, step: Lesson) -> Bool {
  if not @is_folded or step.chains is not none or @is_finished_by(step) { return false }
  if step.event is :named(part) {
    return part != @name and is_within(step.program.parts[part].span, @span)
  }

  step.current_demand() is some(id) and is_within(step.solver.demands[id].source, @span)
}

const routine_phrases = [
  "is a number.",
  "is a truth value.",
  "is a text.",
  "is a parameter,",
  "is built in,",
  "That's already true.",
  "The shapes match,",
  "A `let` has the type of what follows",
]

fn Model.is_routine(self, step: Lesson) -> Bool {
  if step.stage() != :solving or step.is_over() { return false }
  if @lets.first_where(each => each.is_finished_by(step)) is some(finished) {
    return finished.span.text_in(@program.source).cut('=').0.words().count() == 1
      and not in_full(step, finished.name).contains("?")
  }

  said = narration.of_step(step).detail
  routine_phrases.any(phrase => said.contains(phrase))
}

fn Model.is_stop(self, step: Lesson) -> Bool {
  is_skipped = @is_short and @is_routine(step) and @settled_names(step).is_empty()
  not is_skipped and not @lets.any(each => each.hides(step))
}

// The first stop that's wanted, or else the last step.
fn Model.first_stop(self, is_wanted: fn(Lesson) -> Bool) -> Size {
  @steps.find_where(step => @is_stop(step) and is_wanted(step)) else (@steps.size - 1)
}

// The definitions that are drawn folded, apart from those inside another.
fn Model.closed(self) -> List<Let> {
  all = @lets.filter(each => each.is_folded and not each.hides(@steps[@at]))
  all.filter(each => not all.any(outer => outer != each and is_within(each.span, outer.span)))
}

fn Model.part_rows(self) -> List<PartId> {
  closed = @closed()
  List.filled_by(@steps[@at].named_count(), part => Size(part)).filter(part => {
    not closed.any(each => part != each.name and is_within(@program.parts[part].span, each.span))
  })
}

fn Model.demand_rows(self) -> List<DemandRow> {
  (all, closed) = (@steps[0].solver.demands, @closed())
  var rows = List.filled_by(@steps[@at].gathered_count(), id => {
    fold = closed.first_where(each => is_within(all[id].source, each.span))
      else return DemandRow { first: id, last: id, name: none }
    ids = List.filled_by(all.size, n => n).filter(n => is_within(all[n].source, fold.span))
    DemandRow { first: ids[0], last: ids[ids.size - 1], name: fold.name }
  })

  rows.dedup()
  rows
}

// The parameters and unfinished `let rec` names around a piece of source.
fn names_around(program: Program, span: Span) -> List<PartId> {
  var names = List<PartId>()
  for part in program.parts {
    match part.form {
      :function(parameters, body) if is_within(span, program.parts[body].span) =>
        names.extend(parameters)
      :local(outer, _) if is_within(span, program.parts[outer.value].span) => {
        names.extend(outer.parameters)
        if outer.is_recursive { names.push(outer.name) }
      }
      else => {}
    }
  }

  names.sorted()
}

fn Model.settled_names(self, now: Lesson) -> List<PartId> {
  fold = @lets.first_where(each => each.is_folded and each.is_finished_by(now)) else return []
  before = @steps.last_where(step => {
    not now.solver.demands[..step.solver.demands_begun].any(
      demand => is_within(demand.source, fold.span)
    )
  }) else panic("nothing is solved at the start")

  names_around(@program, fold.span).filter(name => in_full(before, name) != in_full(now, name))
}

fn in_full(step: Lesson, name: PartId) -> Text {
  notation.solved(step.solver.graph, name, cut_at: 1 << 30)
}

fn change_folds(edit rng: random.Rng, edit viewer: Viewer, edit model: Model) {
  id = rng.below(model.lets.size)
  span = model.lets[id].span
  match rng.below(8) {
    0 => {
      viewer.refold(:open_all)
      for edit each in model.lets { each.is_folded = false }
    }
    1 => {
      viewer.refold(:open_only(id))
      for edit each in model.lets {
        each.is_folded = not is_within(span, each.span) and not is_within(each.span, span)
      }
    }
    2 => {
      viewer.move(:definition(id))
      for edit each in model.lets {
        if is_within(span, each.span) { each.is_folded = false }
      }

      model.at = model.first_stop(step => {
        step.stage() == :solving
          and step.current_demand() is some(demand)
          and is_within(step.solver.demands[demand].source, span)
      })
    }
    else => {
      viewer.refold(:toggle(id))
      model.lets[id].is_folded = not model.lets[id].is_folded
    }
  }
}

fn make_move(edit rng: random.Rng, edit viewer: Viewer, edit model: Model) {
  begun = viewer.lesson.solver.demands_begun
  match rng.below(10) {
    0 => {
      viewer.move(:end)
      model.at = model.steps.size - 1
    }
    1..=2 => {
      stage = Stage.all[min(rng.below(4), 2)]
      viewer.move(:stage(stage))
      model.at = model.first_stop(step => step.stage() == stage)
    }
    3..=4 => {
      viewer.move(:back)
      model.at = model.steps[..model.at].find_last_where(step => model.is_stop(step)) else 0
    }
    5 if begun > 0 => {
      demand = rng.below(begun)
      viewer.move(:demand(demand))
      model.at = model.steps.count(step => step.solver.demands_begun <= demand)
      for edit each in model.lets {
        if each.hides(model.steps[model.at]) { each.is_folded = false }
      }
    }
    else => {
      viewer.move(:forward)
      model.at = model.first_stop(step => step.steps_taken > model.at)
    }
  }
}

fn check_against_model(edit rng: random.Rng, source: Str) {
  var app = App.new(source), model = Model.new(source)
  app.start_lesson()
  edit viewer = app.viewer else panic("the program can be read")
  for _ in 0..120 {
    if rng.chance(0.05) {
      viewer.toggle_pace()
      model.is_short = not model.is_short
    } else if not model.lets.is_empty() and rng.chance(0.3) {
      change_folds(edit rng, edit viewer, edit model)
    } else {
      make_move(edit rng, edit viewer, edit model)
    }

    (lesson, folds, step) = (viewer.lesson, viewer.folds, model.steps[model.at])
    expect (lesson.steps_taken, lesson.event, lesson.chains) == (model.at, step.event, step.chains)
    expect lesson.solver.graph.nodes == step.solver.graph.nodes
    expect folds.entries.map(each => each.is_folded) == model.lets.map(each => each.is_folded)
    expect folds.part_rows(lesson) == model.part_rows()
    expect folds.demand_rows(lesson) == model.demand_rows()
    expect folds.settled_names(lesson) == model.settled_names(step)

    rows = if rng.chance(0.5) { 1 } else { -1 }
    if step.chains is none { viewer.browse_parts(rows) } else { viewer.browse_chain(rows) }
    if viewer.focus is :part(part) { expect model.part_rows().has(part) }
  }
}

test "folding agrees with the model, in made-up programs" (seed: u64) {
  var rng = random.new(seed)
  check_against_model(edit rng, samples.sample(edit rng).natural_source())
}

test "folding agrees with the model, in list recursions that have slips" {
  var rng = random.new(each(0..8))
  check_against_model(edit rng, exercises.with_slips(edit rng).natural_source())
}

// Definitions within definitions, which mostly have a type, and settle the names around them.
fn entangled(edit rng: random.Rng, depth: Int) -> Text {
  if depth == 0 or rng.chance(0.2) {
    return samples.pick(edit rng, ["a", "a == b", "head b", "head a + 1", "c x", "fst d", "x == d"])
  }

  start = samples.pick(edit rng, ["let v", "let f x", "let rec c x", "let f a"])
  "{start} = {entangled(edit rng, depth - 1)} in {entangled(edit rng, depth - 1)}"
}

test "folding agrees with the model, where definitions settle the names around them" (seed: u64) {
  var rng = random.new(seed)
  check_against_model(edit rng, "fun a b c d x -> {entangled(edit rng, 3)}")
}
