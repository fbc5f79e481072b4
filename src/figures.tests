import ./comparison { Side, Times }

// A day on which everyone came from the second stop, and waited for 1,000 seconds in all when left
// alone.
fn day(riders: Int, added_seconds: Int) -> Comparison {
  overall = Tally {
    riders,
    baseline: Times { waiting: 1000 },
    yours: Times { waiting: 1000 + added_seconds },
  }

  Comparison { by_stop: [Tally {}, overall], overall }
}

fn numbered(times: Int) -> Tally {
  Tally {
    riders: times,
    yours: Times { waiting: 2 * times, riding: 3 * times },
    baseline: Times { waiting: 4 * times, riding: 5 * times },
    better: Side { riders: 6 * times, large_changes: 7 * times, seconds: 8 * times },
    worse: Side { riders: 9 * times, large_changes: 10 * times, seconds: 11 * times },
    left_behind_alone: 12 * times,
    left_behind: 13 * times,
    put_off: 14 * times,
  }
}

test "each figure is added to its own kind" {
  expect total([numbered(1), numbered(100)]) == numbered(101)
}

test "a busy day weighs more than a quiet one" {
  days = [day(9, -90), day(1, 40)]
  expect changes(overall(days)).trip == -5
  expect from_stop(days, 0) == Tally {} and from_stop(days, 1) == overall(days)
}

test "the trip's change is between the rounded averages of whole trips" {
  tally = Tally { riders: 10, yours: Times { waiting: 14, riding: 24 } }
  expect changes(tally) == Changes { wait: 1, ride: 2, trip: 4 }
}

test "one second in all helps or hurts a day, but the order goes by what's shown" {
  days = [day(100, -1), day(100, 0), day(100, 1), day(100, -200), day(100, 200), day(100, 2)]
  expect days_helped(days) == 2 and days_hurt(days) == 3
  expect worst_first(days) == [5, 1, 2, 3, 6, 4]
}

test "with no days, nothing has changed" {
  expect changes(overall([])) == Changes { wait: 0, ride: 0, trip: 0 }
  expect worst_first([]).is_empty()
}
