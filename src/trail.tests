import ./helpers { hexagon }
import ./policy { Policy }

test "a trail keeps the last four hours" {
  var world = World.new(hexagon(1, 1)), trail = Trail.new()
  for _ in 0..5 * 3600 {
    world.step([], Policy.unchanged(world.route))
    trail.follow(world)
  }

  expect trail.samples.size == 4 * 3600 / 5
  for index, sample in trail.samples {
    expect sample.time == 3605 + 5 * index and sample.positions == [sample.time % 600]
  }
}
