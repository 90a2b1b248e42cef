import sim
import tasks

test "a bug in a move isn't taken for a refusal" {
  sim.allow_panics(2)
  viewer = Viewer.new(Lesson.new("1"))

  // No equation has been reached yet, so this breaks a rule of `go_to_demand`.
  expect tasks.isolated(() => {
    var draft = copy viewer
    draft.move(:demand(0))
    draft.shortfall
  }) fails tasks.StopReport { reason: :panic, .. }
}
