// The terms that the claims in comparison.stet use. The program never runs any of this.
part of comparison

// The time from turning up until arriving, or until now.
spec fn elapsed(trip: Trip, now: Int) -> Int {
  (if trip.place is :arrived { trip.since } else { now }) - trip.rider.appeared
}

spec fn is_later(yours: Trip, baseline: Trip, now: Int) -> Bool {
  elapsed(yours, now) > elapsed(baseline, now)
}

spec fn is_total_from(stop: Int, times: Times, trips: [Trip], now: Size) -> Bool {
  times.waiting
      == trips.sum(trip => if trip.rider.origin == stop { trip.waiting_time(now) } else { 0 })
    and times.riding
      == trips.sum(trip => if trip.rider.origin == stop { trip.riding_time(now) } else { 0 })
}

// The people from one stop, or everyone.
spec fn is_among(trip: Trip, stop: Int?) -> Bool { stop is none or stop == trip.rider.origin }

// How much longer each of the first `count` trips is than its twin, or 0 if it's from another stop.
spec fn excesses(stop: Int?, trips: [Trip], twins: [Trip], count: Int, now: Int) -> [Int] {
  require 0 <= count <= trips.size, trips.size == twins.size

  range_list(0, count).map(index => {
    if is_among(trips[index], stop) {
      elapsed(trips[index], now) - elapsed(twins[index], now)
    } else {
      0
    }
  })
}

spec fn Side.sums_up(self, changes: [Int]) -> Bool {
  @riders == changes.count(seconds => seconds > 0)
    and @large_changes == changes.count(seconds => seconds >= 5 * 60)
    and @seconds == changes.sum(seconds => max(seconds, 0))
}

spec fn Tally.has_sides_of(
  self,
  stop: Int?,
  yours: [Trip],
  baseline: [Trip],
  count: Int,
  now: Int,
) -> Bool {
  require 0 <= count <= yours.size, yours.size == baseline.size

  @worse.sums_up(excesses(stop, yours, baseline, count, now))
    and @better.sums_up(excesses(stop, baseline, yours, count, now))
}
