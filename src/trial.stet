// One policy on one route, played for day after day. Only the totals of a finished day are kept,
// and not its people.
part trial_terms

import ./comparison { Comparison }
import ./experiment { Experiment }
import ./policy { Policy }
import ./route { Route }

// The route and the policy never change, so the figures can't go stale. A change needs a new trial.
pub type Trial {
  pub readonly route: Route,
  pub readonly policy: Policy,
  // The finished days, from day 1 on.
  pub readonly days: List<Comparison> = [],
  unfinished: Experiment? = none,
  // The time at which each finished day ended, so that the claim below can say how long to play it
  // for. The program doesn't store this.
  ends: ProofOnly<List<Size>> = proof_only([]),
}
  // Each day's figures are those of playing it from its start until everyone has arrived, on this
  // route and under this policy.
  claim @ends.size == @days.size
  claim every index, figures in @days {
    outcome(@route, index + 1, @policy, @ends[index]) == figures
  }
  claim if @unfinished is some(today) { today.is_play_of(@route, @days.size + 1, @policy) }

pub fn Trial.new(take route: Route, take policy: Policy) -> Trial { Trial { route, policy } }

pub fn Trial.is_mid_day(self) -> Bool { @unfinished is not none }

// Plays the next day for this much longer, or until it's over.
pub fn Trial.play(edit self, seconds: Size) {
  var today = @unfinished.take() else Experiment.new(@route, @days.size + 1)
  today.advance(seconds, @policy)
  if today.is_over() {
    @days.push(today.compare())
    @ends = proof_only(@ends + [today.now()])
  } else {
    @unfinished = today
  }
}

pub fn Trial.give_up_day(edit self) { @unfinished = none }

// This doesn't copy the people of a day that has begun.
pub fn Trial.finished_part(self) -> Trial {
  Trial { route: @route, policy: @policy, days: @days, ends: @ends }
}
