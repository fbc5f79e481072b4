import ./helpers { hexagon }
import ./policy { Policy }

test "a bus with nobody to stop for draws a straight line" {
  var world = World.new(hexagon(1, 1)), trail = Trail.new()
  for _ in 0..235 {
    world.step([], Policy.unchanged(world.route))
    trail.follow(world)
  }

  // Each dot is 30 seconds both ways.
  expect plot(trail, world.length, 0, 4, 5) == ["⠑⢄  ", "  ⠑⢄", "    ", "    ", "    "]
  expect plot(trail, world.length, 120, 2, 5) == ["  ", "⠑⢄", "  ", "  ", "  "]
}
