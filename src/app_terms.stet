// The terms that the claims in app.stet and its parts use. The program never runs any of this.
part of app

// Whether the live day, its route and the current policy are all as they were.
spec fn App.has_live_day_of(self, before: App) -> Bool {
  identical(@experiment, before.experiment)
    and @policy() == before.policy()
    and (@day, @policy_changed_at, @speed, @is_paused)
      == (before.day, before.policy_changed_at, before.speed, before.is_paused)
}

// The name, policy and route whose days are listed, when this row is selected.
spec fn subject_of_days(study: Study, selected: Size) -> (Text, Policy, Route)? {
  row = try study.rows.get(selected)
  (row.name, row.trial.policy, row.trial.route)
}
