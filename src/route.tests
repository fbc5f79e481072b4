test "positions are in seconds of driving" {
  expect sample().position_of(0) == 0 and sample().position_of(2) == 190
  expect sample().length() == 1080
}

test "the last stop leads back to the first" {
  expect sample().stop_after(11) == 0 and sample().stop_before(0) == 11
  expect sample().stop_after(3) == 4 and sample().stop_before(4) == 3
}
