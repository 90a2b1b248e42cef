import random
import ./samples

fn events(source: Str) -> List<Event> {
  var lesson = Lesson.new(source), seen = List<Event>()
  while not lesson.is_over() {
    lesson.forward()
    seen.push(lesson.event)
  }

  seen
}

fn Lesson.is_same_as(self, other: Lesson) -> Bool {
  (@steps_taken, @event, @chains) == (other.steps_taken, other.event, other.chains)
    and @solver.graph.nodes == other.solver.graph.nodes
    and @solver.worked == other.solver.worked
    and @solver.pending == other.solver.pending
    and @solver.general == other.solver.general
}

test "every part is named, then every equation is gathered, and then they're solved" {
  expect events("[1]") == [
    :named(0),
    :named(1),
    :gathered(0),
    :gathered(1),
    :solver_step(:worked(0)),
    :solver_step(:worked(1)),
    :answer,
  ]
}

test "a clash is the last step" {
  var lesson = Lesson.new("(1 2, 3)")
  lesson.skip_to_end()
  at_clash = copy lesson
  lesson.forward()
  expect lesson.is_same_as(at_clash) and lesson.chains is not none and lesson.current_demand() == 2
  lesson.back(_ => true)
  expect lesson.chains is none
}

test "each stage can be jumped to, from either side" {
  var lesson = Lesson.new("[1]")
  if each(false, true) { lesson.skip_to_end() }
  (stage, steps) = each((Stage.naming, 1), (Stage.gathering, 3), (Stage.solving, 5))
  lesson.go_to_stage(stage)
  expect lesson.steps_taken == steps
}

test "going back finds each step as it was" (seed: u64) {
  var rng = random.new(seed)
  var lesson = Lesson.new(samples.sample(edit rng).source()), earlier = List<Lesson>()
  while not lesson.is_over() {
    earlier.push(lesson)
    lesson.forward()
  }

  for expected in reverse earlier {
    lesson.back(_ => true)
    expect lesson.is_same_as(expected)
  }

  lesson.back(_ => true)
  expect lesson.is_same_as(earlier[0])
}

test "skipping to the end pauses while types keep doubling, and can go on" {
  var lesson = Lesson.new("let a x = x in " + "let a = (a, a) in ".repeat(7) + "a"), pauses = 0
  lesson.skip_to_end(pause_after: 100)
  while not lesson.is_over() {
    pauses += 1
    lesson.skip_to_end(pause_after: 100)
  }

  expect pauses > 2 and lesson.event == :answer
}
