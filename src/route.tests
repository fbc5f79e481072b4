test "positions are in seconds of driving" {
  expect sample().position_of(0) == 0 and sample().position_of(2) == 190
  expect sample().length() == 1080
}

test "the last stop leads back to the first" {
  expect sample().stop_after(11) == 0 and sample().stop_before(0) == 11
  expect sample().stop_after(3) == 4 and sample().stop_before(4) == 3
}

test "a bus can't turn early at either end of the line" {
  var route = sample()
  route.stops.truncate(6)
  expect List.filled_by(6, stop => route.stop_facing(stop)) == [0, 5, 4, 3, 2, 1]
  expect List.filled_by(6, stop => route.can_turn_at(stop))
    == [false, true, true, false, true, true]
  route.stops.truncate(5)
  expect List.filled_by(5, stop => route.can_turn_at(stop)) == [false, true, false, true, true]
}
