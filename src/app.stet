// The state of the interface, and what the planner can do to it. It knows nothing about the screen.
part app_terms, asking, editing, studying

import unicode
import ./experiment { Experiment }
import ./fields { Field, StopField }
import ./policy { Measure, Policy, Threshold }
import ./route { Route, StopChange, min_stops, new_stop }
import ./study { DayCount, LostTurn, Refusal, Study, current_row, max_days }

pub const ticks_per_second = 20

// Simulated seconds in each tick.
const speeds: [Size; 6] = [1, 3, 6, 15, 60, 300]

pub table Screen | title: Str  | key: Char {
  loops          | "Loops"     | '1'
  compare        | "Compare"   | '2'
  people         | "Worse off" | '3'
  route          | "Route"     | '4'
  chart          | "Chart"     | '5'
  study          | "Study"     | '6'
}

pub type Dialog =
  | help
  | thresholds(selected: Threshold)
  | reply(Reply)
  | confirm_clear
  | confirm_watch(Choice)

pub type App {
  pub screen: Screen = :loops,
  pub dialog: Dialog? = none,
  pub readonly experiment: Experiment,
  pub readonly study: Study,
  // When the policy last changed, if part of the day had already run under another one.
  pub policy_changed_at: Size? = none,
  pub day: Int = 1,
  pub readonly selected_stop: Size = 0,
  // A row of that stop's list of people who are worse off.
  pub readonly selected_person: Size = 0,
  pub study_view: StudyView = :policies,
  pub readonly selected_policy: Size = current_row,
  // Until she chooses one of the selected policy's present days, the worst so far is selected.
  pub readonly selected_day: Int? = none,
  pub route_column: Size = 0,
  pub service_row: Size = 0,
  pub history: List<Earlier> = [],
  // An edit counts even if it has been undone.
  pub readonly has_edited: Bool = false,
  pub speed: Size = 2,
  pub is_paused: Bool = false,
  pub warning: Text = "",
}
  // No figure outlives an edit.
  claim @study.is_of(@experiment.baseline.route)
  // No method can change what a list is of, and forget to send it back to its top.
  claim every method {
    if @selected_stop != old @selected_stop or @experiment.now() < old @experiment.now() {
      @selected_person == 0
    }
  }
  // `watch` copies the selected policy to the current one, which leaves the selected one as it was.
  claim every method except [watch] {
    if subject_of_days(old @study, old @selected_policy) is some(earlier) {
      subject_of_days(@study, @selected_policy) == earlier or @selected_day is none
    }
  }

pub fn App.new(route: Route) -> App {
  App { experiment: Experiment.new(route, 1), study: Study.new(route) }
}

pub fn App.route(self) -> read Route { @experiment.baseline.route }

pub fn App.policy(self) -> read Policy { @study.policy(current_row) }

pub fn App.tick(edit self) { @experiment.advance(speeds[@speed], @policy()) }

// The clock stands still on the route's screen, so that she sees the new day from its start,
// and on the study's.
pub fn App.is_stopped(self) -> Bool { @is_paused or @screen is :route | :study }

pub fn App.is_running(self) -> Bool { not @is_stopped() and not @experiment.is_over() }

// Why the day is starting again.
type Cause = replay | made(Edit) | undone(Edit)

// The study moves to an edited route here too, since it and the live day must always share one.
fn App.start_again(edit self, route: Route, cause: Cause) {
  proved require if cause is :replay { route == @route() }

  var lost = List<LostTurn>()
  match cause {
    :replay => {}
    :made(:field) | :undone(:field) => @study.change_field(route)
    :made(:stops(change)) => lost = @study.change_stops(route, change)
    :undone(:stops(change)) => lost = @study.undo_stops(route, change)
  }

  @experiment = Experiment.new(route, @day)
  @policy_changed_at = none
  @rewind_people()
  if cause is not :replay { @rewind_days() }
  @select_stop(min(@selected_stop, route.stops.size - 1))
  if not lost.is_empty() { @warning = @lost_turns_warning(lost) }
}

// Starts the day again, with the same passengers and the policy as it now stands.
pub fn App.replay(edit self) { @start_again(@route(), :replay) }

pub fn App.next_day(edit self) {
  @day += 1
  @replay()
}

pub fn App.times_real_speed(self) -> Int { speeds[@speed] * ticks_per_second }

pub fn App.speed_up(edit self) { @speed = min(@speed + 1, speeds.size - 1) }

pub fn App.slow_down(edit self) { @speed = max(@speed - 1, 0) }

// Worse off goes back to its top with another stop, or when the day starts again.
fn App.rewind_people(edit self) { @selected_person = 0 }

// Days goes back to its top with another policy, or when that policy's figures start again.
fn App.rewind_days(edit self) { @selected_day = none }

pub fn App.select_person(edit self, row: Size) { @selected_person = row }

pub fn App.select_day(edit self, day: Int?) { @selected_day = day }

pub fn App.select_stop(edit self, stop: Size) {
  if stop != @selected_stop { @rewind_people() }
  @selected_stop = stop
}

pub fn App.select_next(edit self) { @select_stop(@route().stop_after(@selected_stop)) }

pub fn App.select_previous(edit self) { @select_stop(@route().stop_before(@selected_stop)) }

pub fn App.toggle(edit self, measure: Measure) {
  if measure.suits(@route(), @selected_stop) {
    var changed = copy @policy()
    changed.toggle(measure, @selected_stop)
    @change_policy(changed)
  } else {
    @warning = "Every bus turns here already: it's the end of the line."
  }
}

pub fn App.toggle_everywhere(edit self, measure: Measure) {
  var changed = copy @policy()
  changed.toggle_everywhere(measure, @route())
  @change_policy(changed)
}

pub fn App.adjust(edit self, threshold: Threshold, notches: Int) {
  var changed = copy @policy()
  changed.adjust(threshold, notches)
  @change_policy(changed)
}

fn App.change_policy(edit self, changed: Policy) {
  if changed == @policy() { return }
  if @experiment.now() > 0 { @policy_changed_at = @experiment.now() }
  if @selected_policy == current_row { @rewind_days() }
  @study.set_current(changed)
}
