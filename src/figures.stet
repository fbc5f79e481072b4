// What a policy's finished days add up to, and how averages are rounded. The days are in order,
// from day 1.
part figures_terms

import ./comparison { Comparison, Tally }

fn total(tallies: [Tally]) -> Tally {
  claim is_sum_of(result, tallies)

  var sum = Tally {}
  for tally in tallies { sum = sum.plus(tally) }
  sum
}

// The people of all the days are one group, so that averages are over people and not days.
pub fn overall(days: [Comparison]) -> Tally {
  claim is_sum_of(result, days.map(day => day.overall))

  total(days.map(day => day.overall))
}

pub fn from_stop(days: [Comparison], stop: Size) -> Tally {
  require every day in days { stop < day.by_stop.size }

  claim is_sum_of(result, days.map(day => day.by_stop[stop]))

  total(days.map(day => day.by_stop[stop]))
}

pub fn days_helped(days: [Comparison]) -> Int {
  days.count(day => day.overall.yours.whole_trip() < day.overall.baseline.whole_trip())
}

pub fn days_hurt(days: [Comparison]) -> Int {
  days.count(day => day.overall.yours.whole_trip() > day.overall.baseline.whole_trip())
}

// Rounds to the nearest second.
pub fn per_rider(seconds: Int, riders: Int) -> Int { (seconds + riders / 2) / riders }

// This is between the rounded averages, so that it agrees with them when they're shown beside it.
pub fn average_change(baseline: Int, yours: Int, riders: Int) -> Int {
  if riders == 0 { 0 } else { per_rider(yours, riders) - per_rider(baseline, riders) }
}

// The seconds that a policy adds to each average. Each is rounded by itself, so the wait and the
// ride needn't add up to the trip.
pub data Changes { wait: Int, ride: Int, trip: Int }

pub fn changes(tally: Tally) -> Changes {
  Tally { baseline, yours, riders, .. } = tally
  Changes {
    wait: average_change(baseline.waiting, yours.waiting, riders),
    ride: average_change(baseline.riding, yours.riding, riders),
    trip: average_change(baseline.whole_trip(), yours.whole_trip(), riders),
  }
}

// The days' numbers, by the trip change that's shown. Ties go to the earlier day.
pub fn worst_first(days: [Comparison]) -> List<Int> {
  // No day is hidden, or listed twice.
  claim result.size == days.size and every day in 1..=days.size { result.has(day) }

  losses = days.map(day => changes(day.overall).trip)
  List.filled_by(days.size, index => index + 1).sorted_by(day => (-losses[day - 1], day))
}
