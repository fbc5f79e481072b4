// The terms that the claims in trial.stet use. The program never runs any of this.
part of trial

fn final_figures(today: Experiment) -> Comparison? {
  if today.is_over() { today.compare() } else { none }
}

// What the comparison shows for a day that's played under one policy, if it ends at this time.
spec fn outcome(route: Route, day: Int, policy: Policy, end: Int) -> Comparison? {
  final_figures(try experiment.played(route, day, policy, end))
}
