import ./desk { Desk }
import ./helpers { hexagon }
import ./policy { Policy }

test "a bus with nobody to stop for draws a straight line" {
  var world = World.new(hexagon(1, 1)), trail = Trail.new()
  for _ in 0..235 {
    world.step([], Policy.unchanged(world.route))
    trail.follow(world)
  }

  // Each dot is 30 seconds both ways.
  expect plot(trail, world.length, 0, 4, 5) == ["⠑⢄  ", "  ⠑⢄", "    ", "    ", "    "]
  expect plot(trail, world.length, 120, 2, 5) == ["  ", "⠑⢄", "  ", "  ", "  "]
}

test "both charts are headed by the times that they show" {
  var desk = Desk.new()
  desk.press("5")
  expect desk.screen().count("0h00 → 1h09") == 2
  desk.finish_day()
  expect desk.screen().count("2h25 → 3h34") == 2
}

test "the charts need nine rows" {
  var desk = Desk.new()
  desk.press("5")
  (rows, drawn) = each((9, 2), (8, 0))
  desk.session.resize((80, rows))
  expect desk.screen().count("0h00 → 1h09") == drawn
  expect desk.screen().count("The window is too small for the chart.") == 2 - drawn
}
