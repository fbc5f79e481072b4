// The planner's changes, and the decisions that follow from them.
import ./gaps { Gaps }
import ./route { Route, Seconds }

// What buses may do at one stop.
pub data Marks { holds: Bool = false }

pub data Policy {
  // There's one for each stop.
  marks: List<Marks>,
  max_hold: Seconds = 90,
}

pub fn Policy.unchanged(route: Route) -> Policy {
  Policy { marks: List.filled(route.stops.size, Marks {}) }
}

// Whether a bus that's ready to leave should stay for another second.
pub fn Policy.should_hold(self, stop: Size, gaps: Gaps, seconds_held: Int) -> Bool {
  claim result == (@marks[stop].holds and gaps.ahead < gaps.behind and seconds_held < @max_hold)

  // Holding never keeps a bus in the way of one that has caught up with it.
  claim if gaps.behind == 0 and gaps.ahead >= 0 { not result }

  @marks[stop].holds and gaps.ahead < gaps.behind and seconds_held < @max_hold
}
