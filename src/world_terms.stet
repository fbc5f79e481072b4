// The terms that the claims in world.stet use. None of this runs, and it's kept apart from the code
// that it judges, so that one slip can't change both.
part of world

spec fn has_begun_turn(bus: Bus) -> Bool { bus.activity is :emptying | :turning }

spec fn World.position_across(self, stop: Size) -> Int {
  (@stop_positions[@route.stop_facing(stop)] - @route.service.seconds_to_turn).floor_mod(@length)
}

// Where a bus counts as being, when another decides whether to turn.
spec fn World.counted_position(self, bus: Bus) -> Int {
  if bus.activity is :emptying { @position_across(bus.stop) } else { @position_of(bus) }
}

spec fn World.counted_arrival(self, bus: Bus) -> Int {
  if bus.activity is :emptying {
    @now + @route.service.seconds_to_turn
  } else {
    bus.reaches_stop_at
  }
}

spec fn World.driving_time(self, from: Int, to: Int) -> Int {
  if from <= to { to - from } else { to - from + @length }
}

// Of two buses in one place, the one that came later is behind.
spec fn World.has_bus_behind(self, number: Size, gap: Int) -> Bool {
  here = @counted_position(@buses[number])
  any other, bus in @buses {
    behind = @driving_time(@counted_position(bus), here)
    came_later = (@counted_arrival(bus), other) > (@counted_arrival(@buses[number]), number)
    if behind == 0 { came_later } else { behind <= gap }
  }
}

spec fn World.is_clear_across(self, number: Size, gap: Int) -> Bool {
  across = @position_across(@buses[number].stop)
  every other, bus in @buses {
    position = @counted_position(bus)
    other == number or min(@driving_time(across, position), @driving_time(position, across)) > gap
  }
}
