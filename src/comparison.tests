import ./demand { Rider }

fn waiting(origin: Size) -> Trip { Trip.new(Rider { origin, destination: 2, appeared: 0 }) }

fn finished(origin: Size, wait: Size, ride: Size) -> Trip {
  var trip = waiting(origin)
  trip.board(0, wait)
  trip.get_off(2, wait + ride)
  trip
}

test "a gain on average doesn't hide those who lost, even by a second" {
  yours = [finished(0, 10, 100), finished(0, 50, 111), finished(1, 5, 5), finished(0, 90, 100)]
  baseline = [finished(0, 310, 100), finished(0, 60, 100), finished(1, 4, 6), finished(0, 60, 100)]
  result = compare(yours, baseline, 3, 999)
  expect result.by_stop[0] == Tally {
    riders: 3,
    yours: Times { waiting: 150, riding: 311 },
    baseline: Times { waiting: 430, riding: 300 },
    better: Side { riders: 1, large_changes: 1, seconds: 300 },
    worse: Side { riders: 2, seconds: 31 },
  }

  expect result.by_stop[1].better == Side {} and result.by_stop[1].worse == Side {}
  expect result.by_stop[2] == Tally {}
  expect result.overall.riders == 4 and result.overall.yours == Times { waiting: 155, riding: 316 }
  expect worse_off(yours, baseline, 0, 999) == [3, 1]
    and worse_off(yours, baseline, 1, 999).is_empty()
}

test "someone who was put off goes on losing time, under the stop where they began" {
  var stranded = waiting(0)
  stranded.board(0, 10)
  stranded.get_off(1, 60)
  now = each(200, 900)
  result = compare([stranded], [finished(0, 10, 100)], 3, now)
  expect result.by_stop[0].worse.seconds == now - 110 and result.by_stop[0].put_off == 1
  expect result.by_stop[0].yours == Times { waiting: now - 50, riding: 50 }
  expect result.by_stop[1] == Tally {}
}

test "someone who hasn't arrived in either copy is neither better nor worse off yet" {
  overall = compare([waiting(0)], [waiting(0)], 3, 500).overall
  expect overall
    == Tally { riders: 1, yours: Times { waiting: 500 }, baseline: Times { waiting: 500 } }
}
