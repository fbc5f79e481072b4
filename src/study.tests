import ./helpers { hexagon, whole_day }

const whole = 1_000_000

fn holding_at(stop: Size) -> Policy {
  var policy = Policy.unchanged(hexagon(3, 40))
  policy.toggle(:hold, stop)
  policy
}

// Two days are finished, and the third has begun.
fn under_way() -> Study {
  var study = Study.new(hexagon(3, 40))
  study.set_current(holding_at(0))
  for seconds in [whole, whole, 1000] { study.work(seconds) }
  study
}

fn Study.progress(self) -> List<Int> { List.filled_by(@rows.size, row => @counted_days(row).size) }

test "a study stops at its last day" {
  var study = under_way()
  study.set_day_count(4)
  for _ in 0..5 { study.work(whole) }
  expect study.is_finished() and study.rows[0].trial.days.size == 4
}

test "a shorter study counts fewer days, and lets go of the people of one that it won't finish" {
  var study = under_way()
  study.set_day_count(1)
  expect study.progress() == [1] and study.is_finished() and not study.rows[0].trial.is_mid_day()
  study.set_day_count(3)
  expect study.progress() == [2] and not study.is_finished()
}

test "a change of policy or route discards the figures, and the day that had begun" {
  var study = under_way()
  (route, policy) = each((hexagon(3, 40), holding_at(1)), (hexagon(2, 40), holding_at(0)))
  study.set_current(policy)
  if route != hexagon(3, 40) { study.change_field(route) }
  expect study.progress() == [0]
  study.work(whole)
  expect study.counted_days(0) == [whole_day(route, policy, 1)]
}

test "setting the policy that's current already discards nothing" {
  var study = under_way()
  study.set_current(holding_at(0))
  expect study.progress() == [2]
}

test "a kept policy starts with the current one's finished days, and the two then take turns" {
  var study = under_way()
  expect study.keep("depot") is none and study.progress() == [2, 2]
  for progress in [[3, 2], [3, 3], [4, 3]] {
    study.work(whole)
    expect study.progress() == progress
  }
}

test "a day that has begun is finished before a policy that's further behind starts one" {
  var study = under_way()
  _ = study.keep("depot")
  for seconds in [whole, 1000] { study.work(seconds) }
  study.set_current(holding_at(1))
  study.work(whole)
  expect study.progress() == [0, 3]
}
