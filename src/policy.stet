// The planner's changes, and the decisions that follow from them.
import ./gaps { Gaps }
import ./route { Route, Seconds }

pub type Measure = | hold

// The measures that are set at one stop.
pub data Marks { holds: Bool = false }

pub fn Marks.has(self, measure: Measure) -> Bool {
  match measure {
    :hold => @holds
  }
}

fn Marks.set(edit self, measure: Measure, is_on: Bool) {
  match measure {
    :hold => @holds = is_on
  }
}

pub data Policy {
  // There's one for each stop.
  marks: List<Marks>,
  max_hold: Seconds = 90,
}

pub fn Policy.unchanged(route: Route) -> Policy {
  Policy { marks: List.filled(route.stops.size, Marks {}) }
}

pub fn Policy.toggle(edit self, measure: Measure, stop: Size) {
  @marks[stop].set(measure, not @marks[stop].has(measure))
}

// Sets a measure at every stop, or clears it if they all have it already.
pub fn Policy.toggle_everywhere(edit self, measure: Measure) {
  is_on = not @marks.all(marks => marks.has(measure))
  for edit marks in @marks { marks.set(measure, is_on) }
}

// Whether a bus that's ready to leave should stay for another second.
pub fn Policy.should_hold(self, stop: Size, gaps: Gaps, seconds_held: Int) -> Bool {
  claim result == (@marks[stop].holds and gaps.ahead < gaps.behind and seconds_held < @max_hold)

  // Holding never keeps a bus in the way of one that has caught up with it.
  claim if gaps.behind == 0 and gaps.ahead >= 0 { not result }

  @marks[stop].holds and gaps.ahead < gaps.behind and seconds_held < @max_hold
}
