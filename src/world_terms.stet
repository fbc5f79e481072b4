// The terms that the claims in world.stet use. None of this runs, and it's kept apart from the code
// that it judges, so that one slip can't change both.
part of world

spec fn is_laid_out(route: Route, positions: [Int], length: Int) -> Bool {
  positions.size == route.stops.size and positions[0] == 0 and every stop, position in positions {
    0 <= position < length
      and position + route.stops[stop].seconds_to_next == (positions.get(stop + 1) else length)
  }
}

// The seconds of driving to a stop from the one before it.
spec fn drive_to(route: Route, stop: Int) -> Int {
  require 0 <= stop < route.stops.size

  route.stops[if stop == 0 { route.stops.size - 1 } else { stop - 1 }].seconds_to_next
}

spec fn is_moving(bus: Bus) -> Bool { bus.activity is :driving | :skipping | :turning }

spec fn World.is_standing(self, number: Size) -> Bool {
  number < @buses.size and not is_moving(@buses[number])
}

spec fn is_on_route(bus: Bus, route: Route, now: Int) -> Bool {
  if bus.stop >= route.stops.size or bus.busy_until < now { return false }
  if not is_moving(bus) { return bus.reaches_stop_at <= now }
  longest = if bus.activity is :turning {
    route.service.seconds_to_turn
  } else {
    drive_to(route, bus.stop)
  }

  bus.busy_until == bus.reaches_stop_at and bus.reaches_stop_at - now <= longest
}

// A bus that's moving is short of its stop by the seconds that it has left.
spec fn World.true_position(self, bus: Bus) -> Int {
  opaque

  require bus.stop < @stop_positions.size

  claim 0 <= result < @length

  seconds_left = if is_moving(bus) { bus.reaches_stop_at - @now } else { 0 }
  (@stop_positions[bus.stop] - seconds_left).floor_mod(@length)
}

pub spec fn World.riders(self) -> [Rider] { @trips.map(trip => trip.rider) }

spec fn is_found_once(person: Size, place: Place, platforms: [Platform], buses: [Bus]) -> Bool {
  match place {
    :waiting_at(stop) =>
      stop < platforms.size and platforms[stop].queue.items().count_of(person) == 1
    :on_bus(number) => number < buses.size and buses[number].cabin.riders.count_of(person) == 1
    :arrived => true
  }
}

spec fn has_true_notes(platform: Platform, trips: [Trip]) -> Bool {
  platform.noted <= platform.queue.size and every place, person in platform.queue.items() {
    if place < platform.noted { person < trips.size and trips[person].was_left_behind }
  }
}

spec fn can_move(trip: Trip, to: Place, bus: Bus, number: Size) -> Bool {
  match bus.activity {
    :loading | :holding(_) => trip.place == :waiting_at(bus.stop) and to == :on_bus(number)
    :unloading =>
      trip.place == :on_bus(number) and to is :arrived and trip.rider.destination == bus.stop
    :emptying => trip.place == :on_bus(number) and to == :waiting_at(bus.stop)
    :driving | :skipping | :turning => false
  }
}

// These are 0 for someone who hasn't turned up yet.
spec fn World.waited(self, person: Int) -> Int {
  if @trips.get(person) is some(trip) { trip.waiting_time(@now) } else { 0 }
}

spec fn World.rode(self, person: Int) -> Int {
  if @trips.get(person) is some(trip) { trip.riding_time(@now) } else { 0 }
}

spec fn World.has_times_of(self, earlier: World) -> Bool {
  every person, trip in @trips {
    trip.waiting_time(@now) == earlier.waited(person)
      and trip.riding_time(@now) == earlier.rode(person)
  }
}

spec fn can_follow(before: Activity, next: Activity) -> Bool {
  match before {
    :driving | :skipping => next is :unloading
    :unloading => next is :unloading | :emptying | :skipping | :loading
    :loading => next is :loading | :holding(_) | :driving
    :holding(_) => next is :holding(_) | :driving
    :emptying => next is :emptying | :turning
    :turning => next is :loading
  }
}

spec fn has_made_drop_offs(bus: Bus, trips: [Trip]) -> Bool {
  every person in bus.cabin.riders {
    person < trips.size and trips[person].rider.destination != bus.stop
  }
}

// Whether a bus has just finished its drop-offs, and so has to turn, skip or pick up.
spec fn World.is_deciding(self, bus: Bus) -> Bool {
  bus.activity is :unloading and has_made_drop_offs(bus, @trips)
}

spec fn has_begun_turn(bus: Bus) -> Bool { bus.activity is :emptying | :turning }

spec fn World.position_across(self, stop: Size) -> Int {
  opaque

  claim 0 <= result < @length

  (@stop_positions[@route.stop_facing(stop)] - @route.service.seconds_to_turn).floor_mod(@length)
}

// Where a bus counts as being, when another looks across the street.
spec fn World.counted_position(self, bus: Bus) -> Int {
  if bus.activity is :emptying { @position_across(bus.stop) } else { @true_position(bus) }
}

// The stop that a bus counts as being at or bound for, when another decides whether to turn.
spec fn World.counted_stop(self, bus: Bus) -> Int {
  if bus.activity is :emptying { @route.stop_facing(bus.stop) } else { bus.stop }
}

spec fn World.counted_arrival(self, bus: Bus) -> Int {
  if bus.activity is :emptying {
    @now + @route.service.seconds_to_turn
  } else {
    bus.reaches_stop_at
  }
}

spec fn World.driving_time(self, from: Int, to: Int) -> Int {
  if from <= to { to - from } else { to - from + @length }
}

// Whether one bus is behind another that's in the same place. Each is given by when it reaches its
// stop, and its number. One that's on its way to a stop has left this place, so it's in front of
// one that hasn't. Otherwise the one that came later is behind.
spec fn World.is_tucked_behind(self, follower: (Int, Int), leader: (Int, Int)) -> Bool {
  if (follower.0 > @now) != (leader.0 > @now) { leader.0 > @now } else { follower > leader }
}

// What a bus has left of its drive or its crossing.
spec fn World.seconds_left(self, bus: Bus) -> Int { max(@counted_arrival(bus) - @now, 0) }

// Another bus is behind by the time that it needs to reach this one's stop.
spec fn World.has_bus_behind(self, number: Size, gap: Int) -> Bool {
  opaque

  here = @stop_positions[@buses[number].stop]
  any other, bus in @buses {
    behind = @seconds_left(bus) + @driving_time(@stop_positions[@counted_stop(bus)], here)
    is_tucked =
      @is_tucked_behind((@counted_arrival(bus), other), (@counted_arrival(@buses[number]), number))
    if behind == 0 { is_tucked } else { behind <= gap }
  }
}

// Whether a bus can get from one stop to another in this time. This follows the road a stop at a
// time, so it can't share a mistake about positions or laps with the gaps.
spec fn World.can_drive(self, from: Int, to: Int, seconds: Int) -> Bool {
  require 0 <= from < @route.stops.size
  decreases max(seconds + 1, 0)

  if seconds < 0 { return false }
  next = if from == @route.stops.size - 1 { 0 } else { from + 1 }
  from == to or @can_drive(next, to, seconds - @route.stops[from].seconds_to_next)
}

proof fn World.driving_time_is_enough(self, from: Int, to: Int, seconds: Int) {
  require 0 <= from < @route.stops.size, 0 <= to < @route.stops.size
  decreases max(seconds + 1, 0)

  claim if @driving_time(@stop_positions[from], @stop_positions[to]) <= seconds {
    @can_drive(from, to, seconds)
  }

  if seconds < 0 or from == to { return }
  next = if from == @route.stops.size - 1 { 0 } else { from + 1 }
  @driving_time_is_enough(next, to, seconds - @route.stops[from].seconds_to_next)
}

// Whether any other bus could get to this one's stop in this time.
spec fn World.has_bus_coming(self, number: Size, seconds: Int) -> Bool {
  opaque

  any other, bus in @buses {
    other != number
      and @can_drive(@counted_stop(bus), @buses[number].stop, seconds - @seconds_left(bus))
  }
}

proof fn World.bus_behind_is_coming(self, number: Size, gap: Size) {
  require number < @buses.size and @buses[number].activity is :unloading

  claim if @has_bus_behind(number, gap) { @has_bus_coming(number, gap) }

  here = @buses[number].stop
  prove every bus in @buses {
    (from, seconds) = (@counted_stop(bus), gap - @seconds_left(bus))
    if @driving_time(@stop_positions[from], @stop_positions[here]) <= seconds {
      @can_drive(from, here, seconds)
    }
  } by {
    @driving_time_is_enough(@counted_stop(bus), here, gap - @seconds_left(bus))
  }
}

spec fn World.is_clear_across(self, number: Size, gap: Int) -> Bool {
  across = @position_across(@buses[number].stop)
  every other, bus in @buses {
    position = @counted_position(bus)
    other == number or min(@driving_time(across, position), @driving_time(position, across)) > gap
  }
}

// A bus may turn only if another is within the turning gap behind it, and none is within that gap
// across the street, counting every bus that has begun a turn as over there.
spec fn World.may_turn(self, number: Size, policy: Policy) -> Bool {
  policy.marks[@buses[number].stop].turns
    and not @platforms[@buses[number].stop].was_passed_over
    and @has_bus_behind(number, policy.turn_gap)
    and @is_clear_across(number, policy.turn_gap)
}

spec fn World.may_skip(self, bus: Bus, policy: Policy) -> Bool {
  policy.marks[bus.stop].skips
    and not @platforms[bus.stop].was_passed_over
    and 100 * bus.cabin.riders.size >= policy.crowded_at * bus.cabin.capacity
}

// Whether a bus has picked up everyone that it can.
spec fn World.is_ready(self, bus: Bus) -> Bool {
  bus.activity is :loading | :holding(_)
    and (bus.cabin.riders.size == bus.cabin.capacity or @platforms[bus.stop].queue.size == 0)
}

// When a bus's hold began, or would begin.
spec fn hold_start(bus: Bus, now: Int) -> Int {
  if bus.activity is :holding(hold) { hold.since } else { now }
}

spec fn has_step_left(bus: Bus, now: Int) -> Bool {
  bus.activity is :holding(hold) and hold.step_ends > now
}

// A held bus has begun its latest step, and waits for at least the first second of it.
spec fn has_begun_its_step(bus: Bus, now: Int) -> Bool {
  if bus.activity is :holding(hold) {
    hold.step_began <= now and hold.step_began < bus.busy_until
  } else {
    true
  }
}

// Whether any step that a bus is in is at a holding point, and will end when it has lasted the
// policy's length, or at the limit if that's sooner.
spec fn is_step_timed_by(bus: Bus, now: Int, policy: Policy) -> Bool {
  :holding(hold) = bus.activity else return true
  hold.step_ends <= now
    or (is_holding_point(bus.stop, policy)
      and hold.step_ends == min(hold.step_began + policy.hold_step, hold.since + policy.max_hold))
}

spec fn is_holding_point(stop: Size, policy: Policy) -> Bool {
  policy.marks.get(stop) is some(marks) and marks.holds
}

// Whether a bus's step is what it should be in this second, given how the bus was before it.
// Nothing here looks at another bus.
spec fn follows_step(was: Bus, bus: Bus, now: Int, policy: Policy) -> Bool {
  if not is_step_timed_by(bus, now, policy) { return false }
  if was.activity is :holding(earlier)
      and earlier.step_ends > now
      and is_holding_point(was.stop, policy)
      and now - earlier.step_began < policy.hold_step
      and now - earlier.since < policy.max_hold {
    return bus.stop == was.stop
      and bus.activity is :holding(hold)
      and hold.since == earlier.since
      and hold.step_began == earlier.step_began
      and hold.step_ends > now
  }

  // Any earlier step is over, so the bus can only be in a new one.
  :holding(hold) = bus.activity else return true
  hold.step_ends <= now or hold.step_began == now
}

// How far one bus is behind another. Of two in one place, the one in front is a lap behind the
// other.
spec fn World.gap_between(self, follower: Int, leader: Int) -> Int {
  gap = @driving_time(@true_position(@buses[follower]), @true_position(@buses[leader]))
  is_tucked = @is_tucked_behind(
    (@buses[follower].reaches_stop_at, follower),
    (@buses[leader].reaches_stop_at, leader),
  )
  if gap == 0 and not is_tucked { @length } else { gap }
}

// Whether some bus ahead is nearer than every bus behind.
spec fn World.is_nearer_bus_ahead(self, number: Size) -> Bool {
  any leader in 0..@buses.size {
    every follower in 0..@buses.size {
      @gap_between(number, leader) < @gap_between(follower, number)
    }
  }
}

spec fn World.may_hold(self, number: Size, since: Int, policy: Policy) -> Bool {
  policy.marks[@buses[number].stop].holds
    and @is_nearer_bus_ahead(number)
    and @now - since < policy.max_hold
}

// Whether a bus has had company where it stands, all of which is just driving off.
spec fn World.is_last_of_bunch(self, number: Size) -> Bool {
  here = @true_position(@buses[number])
  (any other, bus in @buses { other != number and @true_position(bus) == here })
    and every other, bus in @buses {
      if other != number and @true_position(bus) == here {
        is_moving(bus) and bus.busy_until > @now
      }
    }
}

// Whether every bus that has got to this stop is putting people off to turn.
spec fn World.has_no_pickup_at(self, stop: Size) -> Bool {
  every bus in @buses {
    if bus.stop == stop and bus.reaches_stop_at <= @now { bus.activity is :emptying }
  }
}
