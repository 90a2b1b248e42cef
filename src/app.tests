import sim
import tasks

test "a bug in a move isn't taken for a refusal" {
  sim.allow_panics(2)
  var app = App.new("1")
  app.start_lesson()
  viewer = app.viewer else panic("there's no lesson")

  // No equation has been reached yet, so this breaks a rule of `go_to_demand`.
  expect tasks.isolated(() => {
    var draft = copy viewer
    draft.move(:demand(0))
    draft.shortfall
  }) fails tasks.StopReport { reason: :panic, .. }
}
