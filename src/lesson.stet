// One program's inference as a sequence of steps, which can be taken in either direction.
import ./chains { Chain }
import ./demands { DemandId }
import ./solver { Solver, Step }
import ./syntax { PartId, Program }

pub table Stage | title: Str {
  naming        | "Name the parts"
  gathering     | "Gather equations"
  solving       | "Solve them"
}

// What the latest step did.
pub type Event = start | named(PartId) | gathered(DemandId) | solver_step(Step) | answer

pub type Lesson {
  pub readonly program: Program,
  pub readonly solver: Solver,
  pub readonly steps_taken: Size = 0,
  pub readonly event: Event = :start,
  // The left chain and the right one, if the latest step was a clash.
  pub readonly chains: [Chain; 2]? = none,
}
  // A clash always has its chains, and they're about this step's solver.
  claim (@chains is not none) == @solver.has_clashed()
  claim if @chains is some(both) { chains.explains(@solver, both) }

  // The program's type is only announced once every equation has been solved, with no clash.
  claim if @event is :answer {
    not @solver.has_clashed() and every id in 0..@solver.demands.size { @solver.is_met(id) }
  }

// Fails with a Mistake if the program can't be read.
pub fn Lesson.new(source: Str) -> Lesson {
  program = syntax.parse(source)
  solver = Solver.new(program.parts.size, demands.gather(program))
  Lesson { program, solver }
}

pub fn Lesson.stage(self) -> Stage? {
  match @event {
    :start => none
    :named(_) => :naming
    :gathered(_) => :gathering
    :solver_step(_) | :answer => :solving
  }
}

pub fn Lesson.named_count(self) -> Size { min(@steps_taken, @program.parts.size) }

pub fn Lesson.gathered_count(self) -> Size {
  min(@steps_taken - @named_count(), @solver.demands.size)
}

// The demand that the latest step was about.
pub fn Lesson.current_demand(self) -> DemandId? {
  match @event {
    :gathered(demand) => demand
    :solver_step(_) => @solver.demands_begun - 1
    :start | :named(_) | :answer => none
  }
}

// The part that the latest step was about.
pub fn Lesson.subject(self) -> PartId? {
  if @event is :named(part) { return part }
  @solver.demands[try @current_demand()].subject
}

pub fn Lesson.is_over(self) -> Bool { @event is :answer or @chains is not none }

// Does nothing after the last step.
pub fn Lesson.forward(edit self) {
  if @is_over() { return }
  @event = if @named_count() < @program.parts.size {
    :named(@named_count())
  } else if @gathered_count() < @solver.demands.size {
    :gathered(@gathered_count())
  } else if @solver.is_finished() {
    :answer
  } else {
    :solver_step(@solver.step())
  }

  @steps_taken += 1
  @chains = chains.explain(@solver)
}

// Going back is done by starting again, so there's no second way to arrive at a step.
pub fn Lesson.restart(edit self) {
  self = Lesson { program: @program, solver: Solver.new(@program.parts.size, @solver.demands) }
}

// Stays here if this step is the goal, and stops at the last step if none is.
pub fn Lesson.forward_until(edit self, is_goal: fn(Lesson) -> Bool) {
  while not @is_over() and not is_goal(self) { @forward() }
}

// Goes to the nearest earlier stop, or else to the start.
pub fn Lesson.back(edit self, is_stop: fn(Lesson) -> Bool) {
  previous = @steps_taken - 1
  var goal = 0
  @restart()
  while @steps_taken < previous {
    @forward()
    if is_stop(self) { goal = @steps_taken }
  }

  if @steps_taken == goal { return }
  @restart()
  @forward_until(lesson => lesson.steps_taken == goal)
}

pub fn Lesson.go_to_stage(edit self, stage: Stage) {
  @restart()
  while @stage() != stage { @forward() }
}

// Goes to the step that began to solve a demand, which the lesson has already reached.
pub fn Lesson.go_to_demand(edit self, demand: DemandId) {
  require demand < @solver.demands_begun

  @restart()
  while @solver.demands_begun <= demand { @forward() }
}

// Each definition can double the size of a type, so a short program can need more memory than there
// is. This stops early once the types have grown by `pause_after` nodes, and can be called again.
pub fn Lesson.skip_to_end(edit self, pause_after: Size = 100_000) {
  start = @solver.graph.nodes.size
  while not @is_over() and @solver.graph.nodes.size - start < pause_after { @forward() }
}
