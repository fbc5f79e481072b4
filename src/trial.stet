// One policy on one route, played for day after day. Only the totals of a finished day are kept,
// and not its people.
import ./comparison { Comparison }
import ./experiment { Experiment }
import ./policy { Policy }
import ./route { Route }

// The route and the policy never change, so the figures can't go stale. A change needs a new trial.
pub type Trial {
  pub readonly route: Route,
  pub readonly policy: Policy,
  // The finished days, from day 1 on.
  pub readonly days: List<Comparison> = [],
  unfinished: Experiment? = none,
}

pub fn Trial.new(take route: Route, take policy: Policy) -> Trial { Trial { route, policy } }

pub fn Trial.is_mid_day(self) -> Bool { @unfinished is not none }

// Plays the next day for this much longer, or until it's over.
pub fn Trial.play(edit self, seconds: Size) {
  var today = @unfinished.take() else Experiment.new(@route, @days.size + 1)
  today.advance(seconds, @policy)
  if today.is_over() { @days.push(today.compare()) } else { @unfinished = today }
}

pub fn Trial.give_up_day(edit self) { @unfinished = none }

// This doesn't copy the people of a day that has begun.
pub fn Trial.finished_part(self) -> Trial { Trial { route: @route, policy: @policy, days: @days } }
