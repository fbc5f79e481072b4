import ./route { sample }

type Step =
  | tick
  | next_stop
  | toggle(Measure)
  | toggle_everywhere(Measure)
  | adjust(Measure, i8)
  | remove_stop
  | clear_route
  | undo
  | replay

test "whatever she does, the notice has the time of the day's last real change" (
  steps: List<Step>,
) {
  var app = App.new(sample()), changed_at: Size? = none
  for step in steps {
    before = copy app.policy()
    match step {
      :tick => app.tick()
      :next_stop => app.select_next()
      :toggle(measure) => app.toggle(measure)
      :toggle_everywhere(measure) => app.toggle_everywhere(measure)
      :adjust(measure, notches) => app.adjust(measure, notches)
      :remove_stop => app.remove_stop()
      :clear_route => app.clear_route()
      :undo => app.undo()
      :replay => app.replay()
    }

    now = app.experiment.now()
    if now == 0 { changed_at = none } else if app.policy() != before { changed_at = now }
    expect app.policy_changed_at == changed_at
  }
}
