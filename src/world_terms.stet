// The terms that the claims in world.stet use. None of this runs, and it's kept apart from the code
// that it judges, so that one slip can't change both.
part of world

spec fn can_follow(before: Activity, next: Activity) -> Bool {
  match before {
    :driving | :skipping => next is :unloading
    :unloading => next is :unloading | :emptying | :skipping | :loading
    :loading => next is :loading | :holding(_) | :driving
    :holding(_) => next is :holding(_) | :driving
    :emptying => next is :emptying | :turning
    :turning => next is :loading
  }
}

// Whether a bus has just finished its drop-offs, and so has to turn, skip or pick up.
spec fn World.is_deciding(self, bus: Bus) -> Bool {
  bus.activity is :unloading and every rider in bus.cabin.riders {
    rider < @trips.size and @trips[rider].rider.destination != bus.stop
  }
}

spec fn has_begun_turn(bus: Bus) -> Bool { bus.activity is :emptying | :turning }

spec fn World.position_across(self, stop: Size) -> Int {
  (@stop_positions[@route.stop_facing(stop)] - @route.service.seconds_to_turn).floor_mod(@length)
}

// Where a bus counts as being, when another decides whether to turn.
spec fn World.counted_position(self, bus: Bus) -> Int {
  if bus.activity is :emptying { @position_across(bus.stop) } else { @position_of(bus) }
}

spec fn World.counted_arrival(self, bus: Bus) -> Int {
  if bus.activity is :emptying {
    @now + @route.service.seconds_to_turn
  } else {
    bus.reaches_stop_at
  }
}

spec fn World.driving_time(self, from: Int, to: Int) -> Int {
  if from <= to { to - from } else { to - from + @length }
}

// Of two buses in one place, the one that came later is behind.
spec fn World.has_bus_behind(self, number: Size, gap: Int) -> Bool {
  here = @counted_position(@buses[number])
  any other, bus in @buses {
    behind = @driving_time(@counted_position(bus), here)
    came_later = (@counted_arrival(bus), other) > (@counted_arrival(@buses[number]), number)
    if behind == 0 { came_later } else { behind <= gap }
  }
}

spec fn World.is_clear_across(self, number: Size, gap: Int) -> Bool {
  across = @position_across(@buses[number].stop)
  every other, bus in @buses {
    position = @counted_position(bus)
    other == number or min(@driving_time(across, position), @driving_time(position, across)) > gap
  }
}

spec fn World.may_turn(self, number: Size, policy: Policy) -> Bool {
  policy.marks[@buses[number].stop].turns
    and not @platforms[@buses[number].stop].was_passed_over
    and @has_bus_behind(number, policy.turn_gap)
    and @is_clear_across(number, policy.turn_gap)
}
