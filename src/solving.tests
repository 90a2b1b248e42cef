// A helper for the tests of several modules.
import ./demands
import ./solver { Solver }
import ./syntax { Program }

// Runs the solver until it finishes or clashes.
pub fn solve_all(program: Program) -> Solver {
  var run = Solver.new(program.parts.size, demands.gather(program))
  while not run.is_finished() { _ = run.step() }
  run
}
