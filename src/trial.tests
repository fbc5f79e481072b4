import ./helpers { hexagon, whole_day }
import ./policy { Marks }

fn holding_everywhere() -> Trial {
  Trial.new(hexagon(3, 40), Policy { marks: List.filled(6, Marks { holds: true }) })
}

test "however the work is cut up, each day is the one that she'd play" {
  seconds = each(1, 777, 1_000_000)
  var trial = holding_everywhere()
  while trial.days.size < 3 { trial.play(seconds) }
  expect trial.days == [1, 2, 3].map(day => whole_day(trial.route, trial.policy, day))
  expect not trial.is_mid_day()
}

test "a day doesn't count until its last riders have arrived" {
  var trial = holding_everywhere()
  trial.play(3601)
  expect trial.days.is_empty() and trial.is_mid_day()
}

test "a day that was given up is played again from its start" {
  var trial = holding_everywhere()
  trial.play(1_000_000)
  trial.play(1000)
  trial.give_up_day()
  expect not trial.is_mid_day()
  trial.play(1_000_000)
  expect trial.days == [1, 2].map(day => whole_day(trial.route, trial.policy, day))
}
