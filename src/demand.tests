import ./route { sample }

fn everyone_on_day(route: Route, seed: Int) -> List<Rider> {
  var rng = random.new(seed), riders = List<Rider>()
  for now in 0..25 * seconds_per_hour { riders.append(newcomers(route, now, edit rng)) }
  riders
}

test "people turn up at the rate that was entered, until the day closes" {
  var route = sample()
  route.stops[0].riders_per_hour = 0
  route.stops[1].riders_per_hour = 3600
  riders = everyone_on_day(route, 1)
  expect riders.count(rider => rider.origin == 0) == 0
  expect riders.count(rider => rider.origin == 1) == 3 * 3600

  // 720 are expected, and this is three standard deviations either way.
  expect 640 <= riders.count(rider => rider.origin == 2) <= 800
}

test "people go to other stops, in proportion to their draw" {
  var route = sample()
  route.stops[0].riders_per_hour = 3600
  riders = everyone_on_day(route, 1)
  expect riders.all(rider => rider.destination != rider.origin)

  // Station has 5 of the 26 draw that's left, so 2,077 of 10,800 are expected.
  expect 1950 <= riders.count(rider => rider.origin == 0 and rider.destination == 2) <= 2200
}

test "a seed repeats its day, and another gives a different one" {
  expect everyone_on_day(sample(), 1) == everyone_on_day(sample(), 1)
  expect everyone_on_day(sample(), 1) != everyone_on_day(sample(), 2)
}

test "the last person turns up in the last second of the route's hours" {
  var route = sample()
  route.stops[0].riders_per_hour = 3600
  route.service.hours = each(1, 24)
  expect everyone_on_day(route, 1).last()?.appeared == route.service.hours * 3600 - 1
}
