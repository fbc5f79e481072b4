fn Trip.times(self, now: Size) -> (Int, Int) { (@waiting_time(now), @riding_time(now)) }

test "a trip is a wait and then a ride, and its clock stops at the end" {
  var trip = Trip.new(Rider { origin: 1, destination: 4, appeared: 100 })
  expect trip.times(130) == (30, 0)
  trip.board(0, 160)
  expect trip.times(200) == (60, 40)
  trip.get_off(4, 400)
  expect trip.times(9000) == (60, 240)
}

test "someone who gets off short of their stop is waiting again" {
  var trip = Trip.new(Rider { origin: 1, destination: 4, appeared: 100 })
  trip.board(0, 160)
  trip.get_off(3, 300)
  expect trip.place == :waiting_at(3) and trip.times(350) == (110, 140)
  trip.board(1, 500)
  trip.get_off(4, 600)
  expect trip.times(9000) == (260, 240) and trip.total_time(9000) == 500
}
