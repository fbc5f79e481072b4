import ./desk { Desk, left, right, squeezed }
import ./person { Person, desk_with_every_measure, people_of }
import ./route { sample }

test "everyone whom the comparison calls worse off is listed, with what happened to them" {
  var desk = Desk.new()
  desk.press("3")
  expect desk.screen().contains("0 people from Depot worse off")
  desk.press("h{right}{right}{right}s{right}t{left}2")
  desk.finish_day()
  worse = desk.row("Market")[10]
  desk.press("3")
  screen = desk.screen()
  expect screen.contains("{worse} people from Market worse off")
  expect screen.contains("left behind") and screen.contains("put off") and screen.contains("held ")
}

// The words of their row in the list of those who are worse off.
fn Person.listing(self) -> Text {
  events: [(Bool, Text); 5] = [
    (@yours.place is :waiting_at(_), "still waiting"),
    (@yours.place is :on_bus(_), "still riding"),
    (@yours.was_left_behind, "left behind"),
    (@yours.was_put_off, "put off"),
    (@yours.seconds_held > 0, "held {look.span(@yours.seconds_held)}"),
  ]

  story = events.filter(event => event.0).map(event => event.1).join(", ")
  cells: List<Text> = [
    look.clock(@yours.rider.appeared),
    sample().stops[@yours.rider.destination].name,
    look.change(@yours.waiting_time(@now) - @alone.waiting_time(@now)),
    look.change(@yours.riding_time(@now) - @alone.riding_time(@now)),
    "+{look.span(@delay())}",
    if story.is_empty() { "the buses ran differently" } else { story },
  ]

  cells.join(" ")
}

test "each stop's list has a true row for everyone who is worse off, with the worst first" {
  var desk = desk_with_every_measure(each(false, true))
  losers = people_of(desk).filter(person => person.delay() > 0).sorted_by(person => -person.delay())
  desk.press("3")
  desk.session.resize((100, 260))  // Every list fits in this without scrolling.
  for stop, details in sample().stops {
    expected = losers.filter(person => person.yours.rider.origin == stop)
    screen = desk.screen()
    lines = screen.lines().filter(line => not line.is_blank())
    expect lines[1] == "{expected.size} people from {details.name} worse off"
    expect lines[3..lines.size - 2].map(squeezed) == expected.map(person => person.listing())
    desk.press(right)
  }
}
