// The terms that the claims in study.stet use. The program never runs any of this.
part of study

// All of a row but its figures.
spec fn Row.choices(self) -> (Text, Policy, List<List<Marks>>) {
  (@name, @trial.policy, @earlier_marks)
}

pub spec fn has_same_policies(rows: [Row], others: [Row]) -> Bool {
  rows.size == others.size and every at, row in rows { row.choices() == others[at].choices() }
}

pub spec fn Study.is_of(self, route: Route) -> Bool {
  every row in @rows { row.trial.route == route }
}

// The points that a stop had before a change. A new one had none.
spec fn carried(before: [Marks], change: StopChange, stop: Int) -> Marks? {
  match change {
    :added(at) => if stop == at {
      Marks {}
    } else {
      before.get(if stop < at { stop } else { stop - 1 })
    }
    :removed(at) => before.get(if stop < at { stop } else { stop + 1 })
    :cleared => Marks {}
  }
}

// The points that a stop had before a change was undone. One that comes back had none.
spec fn carried_back(before: [Marks], change: StopChange, stop: Int) -> Marks? {
  match change {
    :added(at) => carried(before, :removed(at), stop)
    :removed(at) => carried(before, :added(at), stop)
    :cleared => Marks {}
  }
}

spec fn stops_added(change: StopChange) -> Int? {
  match change {
    :added(_) => 1
    :removed(_) => -1
    :cleared => none
  }
}

// Whether a stop has just these points, less a turn if it's at an end of the line.
spec fn is_left_of(marks: Marks, had: Marks?, route: Route, stop: Size) -> Bool {
  had is some(was) and marks == Marks { ..was, turns: was.turns and route.can_turn_at(stop) }
}

// Whether it has no figures, and the name and thresholds that it had.
spec fn Row.is_restart_of(self, before: Row) -> Bool {
  @name == before.name
    and @trial.days.is_empty()
    and @trial.policy == Policy { ..before.trial.policy, marks: @trial.policy.marks }
}
