import ./helpers { hexagon, whole_day }
import ./policy { Marks }
import ./route { sample }

type Step =
  | tick
  | next_stop
  | toggle(Measure)
  | toggle_everywhere(Measure)
  | adjust(Threshold, i8)
  | remove_stop
  | clear_route
  | undo
  | replay

test "whatever she does, the notice has the time of the day's last real change" (
  steps: List<Step>,
) {
  var app = App.new(sample()), changed_at: Size? = none
  for step in steps {
    before = copy app.policy()
    match step {
      :tick => app.tick()
      :next_stop => app.select_next()
      :toggle(measure) => app.toggle(measure)
      :toggle_everywhere(measure) => app.toggle_everywhere(measure)
      :adjust(threshold, notches) => app.adjust(threshold, notches)
      :remove_stop => app.remove_stop()
      :clear_route => app.clear_route()
      :undo => app.undo()
      :replay => app.replay()
    }

    now = app.experiment.now()
    if now == 0 { changed_at = none } else if app.policy() != before { changed_at = now }
    expect app.policy_changed_at == changed_at
  }
}

// A policy whose points go by a stop's identity, and not by its place in the route.
data ModelPolicy {
  name: Text,
  thresholds: Policy,
  points: Map<Int, Marks>,
  // Its points before each edit that it has been through, by the edit's number.
  before_edit: Map<Int, Map<Int, Marks>> = Map(),
}

data ModelEdit { number: Int, stops_before: List<Int>? }

data Model { stops: List<Int>, policies: List<ModelPolicy>, edits: List<ModelEdit> = [] }

fn Model.policy(self, row: Size) -> Policy {
  marks = @stops.map(stop => @policies[row].points.get(stop) else Marks {})
  Policy { ..@policies[row].thresholds, marks }
}

fn Model.set_current(edit self, policy: Policy) {
  @policies[0].thresholds = policy
  for at, stop in @stops { @policies[0].points[stop] = policy.marks[at] }
}

fn Model.edit_stops(edit self, number: Int, take stops: List<Int>) {
  @edits.push(ModelEdit { number, stops_before: @stops })
  for edit policy in @policies { policy.before_edit[number] = policy.points }
  @set_stops(stops)
}

fn Model.undo(edit self) {
  ModelEdit { number, stops_before } = @edits.pop() else return
  stops = stops_before else return
  for edit policy in @policies {
    if policy.before_edit.get(number) is some(points) { policy.points = points }
  }

  @set_stops(stops)
}

fn Model.set_stops(edit self, take stops: List<Int>) {
  for edit policy in @policies {
    policy.points.retain((stop, _) => stops.has(stop))
    for end in [stops[0], stops[stops.size / 2]] {
      if edit policy.points.get(end) is some(marks) { marks.turns = false }
    }
  }

  @stops = stops
}

type FewDays = Int where 1 <= it <= 3

type StudyStep =
  | mark(u8, Measure)
  | adjust(Threshold)
  | keep
  | drop(u8)
  | watch(u8)
  | add_stop(u8)
  | remove_stop(u8)
  | clear
  | edit_field
  | undo
  | days(FewDays)
  | work(u16)

type StudySteps = List<StudyStep> where it.size <= 30

// Takes one step in both. `number` is new each time, so it serves as a new stop's identity too.
fn take_step(edit app: App, edit model: Model, step: StudyStep, number: Int) {
  if step is :mark(at, _) | :add_stop(at) | :remove_stop(at) {
    app.select_stop(at % model.stops.size)
  }

  if step is :drop(at) | :watch(at) { app.select_policy(at % model.policies.size) }
  (stop, row) = (app.selected_stop, app.selected_policy)
  match step {
    :mark(_, measure) => app.toggle(measure)
    :adjust(threshold) => app.adjust(threshold, 1)
    :keep => app.submit(:policy_name, "{number}")
    :drop(_) => app.drop_selected()
    :watch(_) => app.watch(Choice { row, day: 2 })
    :add_stop(_) => app.add_stop()
    :remove_stop(_) => app.remove_stop()
    :clear => app.clear_route()
    :edit_field => app.submit(:field(:of_stop(stop, :drive), false), "{101 + number}")
    :undo => app.undo()
    :days(count) => app.submit(:day_count, "{count}")
    :work(seconds) => app.study_for(2500 + Int(seconds))
  }

  stops = model.stops
  match step {
    :mark(_, _) | :adjust(_) => model.set_current(app.policy())
    :keep => if model.policies.size < 9 {
      model.policies.push(ModelPolicy { ..model.policies[0], name: "{number}", before_edit: Map() })
    }
    :drop(_) => if row > 0 { model.policies.remove(row) }
    :watch(_) => model.set_current(model.policy(row))
    :add_stop(_) => model.edit_stops(number, stops[..stop + 1] + [number] + stops[stop + 1..])
    :remove_stop(_) => if stops.size > 2 {
      model.edit_stops(number, stops[..stop] + stops[stop + 1..])
    }
    :clear => if app.history.size > model.edits.size {
      model.edit_stops(number, [number, 1000 + number])
    }
    :edit_field => model.edits.push(ModelEdit { number, stops_before: none })
    :undo => model.undo()
    :days(_) | :work(_) => {}
  }
}

// These leave points to lose, and edits to undo from both before and after a policy was kept.
const opening: List<StudyStep> = [
  :remove_stop(4),
  :mark(1, :turn),
  :mark(3, :turn),
  :mark(4, :hold),
  :keep,
  :add_stop(1),
  :mark(2, :skip),
  :keep,
]

test "whatever she does, points stay with their stops, and the figures are those of today's route and policies" (
  steps: StudySteps,
) {
  var app = App.new(hexagon(3, 40))
  current = ModelPolicy { name: "Current", thresholds: app.policy(), points: Map() }
  var model = Model { stops: [-1, -2, -3, -4, -5, -6], policies: [current] }
  for number, step in opening + steps {
    take_step(edit app, edit model, step, number)
    expect app.study.rows.map(row => row.name) == model.policies.map(policy => policy.name)
    expect app.study.rows.count(row => row.trial.is_mid_day()) <= 1
    for row in 0..model.policies.size {
      expect app.study.policy(row) == model.policy(row)
      days = app.study.counted_days(row)
      if days.last() is some(last) {
        expect last == whole_day(app.route(), model.policy(row), days.size)
      }
    }
  }
}
