import ./helpers { crowd, hexagon }

// Returns the world after these people turn up at the start, and nobody else does.
fn run(route: Route, riders: [Rider], seconds: Size) -> World {
  var world = World.new(route)
  world.step(riders)
  while world.now < seconds { world.step([]) }
  world
}

// Each rider's waiting and riding time.
fn World.times(self) -> List<(Int, Int)> {
  @trips.map(trip => (trip.waiting_time(@now), trip.riding_time(@now)))
}

test "buses start evenly spaced, even between stops" {
  world = World.new(hexagon(4, 10))
  expect world.buses.map(bus => world.position_of(bus)) == [0, 150, 300, 450]
}

test "people board in turn, and ride past the end of the loop to their stop" {
  world = run(hexagon(1, 10), crowd(2, 4, 1), 1000)
  expect world.times() == [(400, 306), (403, 304)]
  expect world.is_empty()
}

test "a bus that finds more people falls behind" {
  world = run(hexagon(2, 50), crowd(20, 0, 2) + crowd(2, 3, 5), 90)
  expect world.buses.map(bus => world.position_of(bus)) == [30, 384]
}

test "someone who doesn't fit keeps waiting for the next bus" {
  expect run(hexagon(2, 1), crowd(2, 0, 1), 200).times() == [(0, 103), (200, 0)]
  expect run(hexagon(2, 1), crowd(2, 0, 1), 999).times() == [(0, 103), (300, 103)]
}
