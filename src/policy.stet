// The planner's changes, and the decisions that follow from them.
import ./gaps { Gaps }
import ./route { Capacity, Route, Seconds, StopChange }

pub type Measure = hold | skip | turn

pub fn Measure.suits(self, route: Route, stop: Size) -> Bool {
  self is not :turn or route.can_turn_at(stop)
}

// The measures that are set at one stop.
pub data Marks { holds: Bool = false, skips: Bool = false, turns: Bool = false }

pub fn Marks.has(self, measure: Measure) -> Bool {
  match measure {
    :hold => @holds
    :skip => @skips
    :turn => @turns
  }
}

fn Marks.set(edit self, measure: Measure, is_on: Bool) {
  match measure {
    :hold => @holds = is_on
    :skip => @skips = is_on
    :turn => @turns = is_on
  }
}

pub type Threshold = max_hold | crowded_at | turn_gap | hold_step

pub table threshold_of(measure: Measure) -> Threshold {
  :hold => :max_hold
  :skip => :crowded_at
  :turn => :turn_gap
}

pub type Percent = Int where 1 <= it <= 100
pub type StepLength = Int where 1 <= it <= 300

pub data Policy {
  // There's one for each stop.
  marks: List<Marks>,
  max_hold: Seconds = 90,
  // A bus is crowded when it's at least this full.
  crowded_at: Percent = 60,
  // A bus may turn when the one behind is no further off than this.
  turn_gap: Seconds = 60,
  // A held bus waits this many seconds before its gaps are looked at again.
  hold_step: StepLength = 1,
}

pub fn Policy.unchanged(route: Route) -> Policy {
  claim every marks in result.marks { not (marks.holds or marks.skips or marks.turns) }

  Policy { marks: List.filled(route.stops.size, Marks {}) }
}

pub fn Policy.has_points(self) -> Bool { @marks.any(marks => marks != Marks {}) }

pub fn Policy.toggle(edit self, measure: Measure, stop: Size) {
  @marks[stop].set(measure, not @marks[stop].has(measure))
}

// Sets a measure at every stop that it suits, or clears it if they all have it already.
pub fn Policy.toggle_everywhere(edit self, measure: Measure, route: Route) {
  stops = List.filled_by(@marks.size, stop => stop).filter(stop => measure.suits(route, stop))
  is_on = not stops.all(stop => @marks[stop].has(measure))
  for stop in stops { @marks[stop].set(measure, is_on) }
}

// Moves a threshold up or down, unless that would take it out of its range.
pub fn Policy.adjust(edit self, threshold: Threshold, notches: Int) {
  match threshold {
    :max_hold => @max_hold = Seconds.of(@max_hold + 10 * notches) else return
    :crowded_at => @crowded_at = Percent.of(@crowded_at + 5 * notches) else return
    :turn_gap => @turn_gap = Seconds.of(@turn_gap + 10 * notches) else return
    :hold_step => {
      // It goes by tens, with one second in place of none.
      tens = @hold_step / 10 + notches
      @hold_step = StepLength.of(if tens == 0 { 1 } else { 10 * tens }) else return
    }
  }
}

// The marks for the route that a change has made. Each stop that remains keeps its own.
pub fn Policy.marks_after(self, change: StopChange, route: Route) -> List<Marks> {
  var marks = copy @marks
  match change {
    :added(at) => marks.insert(at, Marks {})
    :removed(at) => { marks.remove(at) }
    :cleared => marks = Policy.unchanged(route).marks
  }

  marks
}

// Whether a bus that's ready to leave, and isn't in a step of a hold, should begin one.
pub fn Policy.should_hold(self, stop: Size, gaps: Gaps, seconds_held: Int) -> Bool {
  claim result == (@marks[stop].holds and gaps.ahead < gaps.behind and seconds_held < @max_hold)

  // A bus never begins a step in the way of one that has caught up with it.
  claim if gaps.behind == 0 and gaps.ahead >= 0 { not result }

  @marks[stop].holds and gaps.ahead < gaps.behind and seconds_held < @max_hold
}

// When a step of a hold is over. The hold's limit cuts its last step short.
pub fn Policy.end_of_step(self, step_began: Size, held_since: Size) -> Size {
  min(step_began + @hold_step, held_since + @max_hold)
}

// Whether a bus should leave without picking up. `load` is who is left after the drop-offs, and
// `was_passed_over` is whether the policy took the previous bus away from this stop.
pub fn Policy.should_skip(
  self,
  stop: Size,
  load: Size,
  capacity: Capacity,
  was_passed_over: Bool,
) -> Bool {
  claim if result { @marks[stop].skips and load > 0 and not was_passed_over }
  claim if @marks[stop].skips and load == capacity and not was_passed_over { result }

  @marks[stop].skips and not was_passed_over and 100 * load >= @crowded_at * capacity
}

// Whether a bus should put everyone off and cross the street. It does if another is close behind
// to take them, unless it would only land in another bunch. `behind` is the seconds that the next
// bus needs to get here, and `across` has the gaps that this one would have over there.
pub fn Policy.should_turn(
  self,
  stop: Size,
  behind: Int,
  across: Gaps,
  was_passed_over: Bool,
) -> Bool {
  claim if result {
    @marks[stop].turns and behind <= @turn_gap and not was_passed_over
  }

  // By these gaps, it's never sent to where it would be nearer to another bus than it is now.
  claim if result { min(across.ahead, across.behind) > behind }

  @marks[stop].turns
    and not was_passed_over
    and behind <= @turn_gap < min(across.ahead, across.behind)
}
