// Sets each person's trip beside the same person's trip in the other copy. Trips that aren't over
// count with the time that they've taken so far.
part comparison_terms

import ./trip { Trip }

// A change of this many seconds is counted as a large one.
pub const large_change = 300

pub data Times { waiting: Int = 0, riding: Int = 0 }

fn Times.add(edit self, trip: Trip, now: Size) {
  @waiting += trip.waiting_time(now)
  @riding += trip.riding_time(now)
}

fn Times.plus(self, other: Times) -> Times {
  Times { waiting: @waiting + other.waiting, riding: @riding + other.riding }
}

pub fn Times.whole_trip(self) -> Int { @waiting + @riding }

// The people who gained, or those who lost, and by how many seconds in all.
pub data Side { riders: Int = 0, large_changes: Int = 0, seconds: Int = 0 }

fn Side.add(edit self, seconds: Int) {
  @riders += 1
  @seconds += seconds
  if seconds >= large_change { @large_changes += 1 }
}

fn Side.plus(self, other: Side) -> Side {
  Side {
    riders: @riders + other.riders,
    large_changes: @large_changes + other.large_changes,
    seconds: @seconds + other.seconds,
  }
}

// The totals for a group of people.
pub data Tally {
  riders: Int = 0,
  yours: Times = Times {},
  baseline: Times = Times {},
  better: Side = Side {},
  worse: Side = Side {},
  left_behind_alone: Int = 0,
  // These two count people in the planner's copy.
  left_behind: Int = 0,
  put_off: Int = 0,
}

fn Tally.add(edit self, yours: Trip, baseline: Trip, now: Size) {
  @riders += 1
  @yours.add(yours, now)
  @baseline.add(baseline, now)
  lost = seconds_lost(yours, baseline, now)
  if lost > 0 { @worse.add(lost) }
  if lost < 0 { @better.add(-lost) }
  if baseline.was_left_behind { @left_behind_alone += 1 }
  if yours.was_left_behind { @left_behind += 1 }
  if yours.was_put_off { @put_off += 1 }
}

pub fn Tally.plus(self, other: Tally) -> Tally {
  Tally {
    riders: @riders + other.riders,
    yours: @yours.plus(other.yours),
    baseline: @baseline.plus(other.baseline),
    better: @better.plus(other.better),
    worse: @worse.plus(other.worse),
    left_behind_alone: @left_behind_alone + other.left_behind_alone,
    left_behind: @left_behind + other.left_behind,
    put_off: @put_off + other.put_off,
  }
}

// This is negative if the policy has saved them time.
pub fn seconds_lost(yours: Trip, baseline: Trip, now: Size) -> Int {
  yours.total_time(now) - baseline.total_time(now)
}

// People count under the stop where they first waited, even if they were put off at another.
pub data Comparison { by_stop: List<Tally>, overall: Tally }

pub fn compare(yours: [Trip], baseline: [Trip], stop_count: Size, now: Size) -> Comparison {
  proved require yours.map(trip => trip.rider) == baseline.map(trip => trip.rider)

  // Everyone is counted once, and so is everyone whose trip is longer.
  claim result.overall.riders == yours.size
  claim result.overall.worse.riders
    == range_list(0, yours.size).count(index => is_later(yours[index], baseline[index], now))
  claim result.by_stop.sum(tally => tally.worse.riders) == result.overall.worse.riders
  claim every stop, tally in result.by_stop {
    tally.riders == yours.count(trip => trip.rider.origin == stop)
  }

  // A stop's times are those of the people who began there, in each copy.
  claim every stop, tally in result.by_stop {
    is_total_from(stop, tally.yours, yours, now)
      and is_total_from(stop, tally.baseline, baseline, now)
  }

  // Overall and at each stop, each side has just its own people, and all that they gained or lost.
  claim result.overall.has_sides_of(none, yours, baseline, yours.size, now)
  claim every stop, tally in result.by_stop {
    tally.has_sides_of(stop, yours, baseline, yours.size, now)
  }

  // Everyone who was left behind counts once, in the copy where that happened.
  claim result.overall.left_behind == yours.count(trip => trip.was_left_behind)
  claim result.overall.left_behind_alone == baseline.count(trip => trip.was_left_behind)

  var by_stop = List.filled(stop_count, Tally {}), overall = Tally {}
  for index, trip in yours {
    invariant overall.left_behind_alone == baseline[..index].count(twin => twin.was_left_behind)
    invariant overall.has_sides_of(none, yours, baseline, index, now)
    invariant every stop, tally in by_stop { tally.has_sides_of(stop, yours, baseline, index, now) }
    invariant every stop, tally in by_stop {
      is_total_from(stop, tally.baseline, baseline[..index], now)
    }

    by_stop[trip.rider.origin].add(trip, baseline[index], now)
    overall.add(trip, baseline[index], now)
  }

  Comparison { by_stop, overall }
}

// The indexes of everyone from a stop who is worse off, beginning with the worst.
pub fn worse_off(yours: [Trip], baseline: [Trip], stop: Size, now: Size) -> List<Size> {
  require yours.size == baseline.size

  claim every index in 0..yours.size {
    result.has(index)
      == (yours[index].rider.origin == stop and is_later(yours[index], baseline[index], now))
  }

  // Nobody is listed twice, and whoever lost more comes first.
  claim every index in result { index < yours.size and result.count_of(index) == 1 }
  claim every row in 1..result.size {
    (above, below) = (result[row - 1], result[row])
    elapsed(yours[above], now) - elapsed(baseline[above], now)
      >= elapsed(yours[below], now) - elapsed(baseline[below], now)
  }

  var found = List<Size>()
  for index, trip in yours {
    if trip.rider.origin == stop and seconds_lost(trip, baseline[index], now) > 0 {
      found.push(index)
    }
  }

  found.sorted_by(index => -seconds_lost(yours[index], baseline[index], now))
}
