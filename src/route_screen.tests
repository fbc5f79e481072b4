import clock { FakeClock }
import ./desk { Desk, down, left, right, up }
import ./route { Stop, sample }

// Each reading of the clock takes a millisecond, so that the study's work in a frame comes to an
// end.
with Clock = FakeClock { step: 1 }

test "she can enter a route of her own, and both copies run it" {
  var desk = Desk.new()
  desk.watch(10)
  desk.press("4cy\rQuay 1\r{down}a Zoë's square \r300\r\r45\r{right.repeat(4)}\r2\r")
  route = desk.app.route()
  expect route.stops.map(stop => "{stop.name}") == ["Quay 1", "Stop 2", "Zoë's square"]
  expect route.stops[2]
    == Stop { name: "Zoë's square", riders_per_hour: 300, draw: 1, seconds_to_next: 45 }
  expect desk.app.experiment.now() == 0 and desk.app.experiment.yours.buses.size == 2
  desk.press("1")
  expect desk.screen().count("Quay 1") == 2
}

test "a number that's out of range is asked for again" {
  var desk = Desk.new()
  desk.press("4{right}\r-5\r")
  expect desk.screen().contains("isn't a whole number") and desk.app.route() == sample()
  desk.press("5\r")
  expect desk.row("Depot")[..4] == ["Depot", "5", "2", "100"]
}

test "an edit starts the same day again, under one policy from its start" {
  var desk = Desk.new()
  desk.press("nn=")
  desk.watch(4)
  desk.press("H")
  expect desk.line("1 Loops").ends_with(" 300×") and desk.screen().contains("changed at")
  desk.press("4{up}\r")
  expect desk.screen().contains("╭ Oak Road ─")
  desk.press("\x1b")
  desk.press("{right.repeat(4)}{up}\r")
  expect desk.screen().contains("╭ Hours in the day ─")
  desk.press("1\r")
  expect desk.line("1 Loops").contains("Day 3 0h00")
  desk.press("2")
  expect not desk.screen().contains("changed at")
  desk.finish_day()
  expect desk.line("1 Loops").ends_with("1h26 all arrived")
  expect desk.line("Everyone") == "Everyone 1236 3:21 1:45 -1:36 11:01 11:57 +0:56 608 601 2:00"
}

test "marks stay with their stops, and an undo brings both back" {
  var desk = Desk.new()
  desk.press("h{right}{right}s{left}{left}4x")
  expect desk.app.route().stops[1].name == "Station" and desk.app.policy().marks[1].skips
  expect not desk.app.policy().marks[0].holds
  desk.press("u")
  expect desk.app.route() == sample()
  expect desk.app.policy().marks[0].holds and desk.app.policy().marks[2].skips
}

// On the route's screen, a minute into a day with a hold at every stop.
fn desk_with_work_to_lose() -> Desk {
  var desk = Desk.new()
  desk.press("H{right}")
  desk.watch(10)
  desk.press("4")
  desk
}

// Compares the route, the day, the policy and where she is. An App has no `==`.
fn App.is_same_as(self, other: App) -> Bool {
  @experiment.yours == other.experiment.yours
    and @experiment.baseline == other.experiment.baseline
    and @policy() == other.policy()
    and @history == other.history
    and (@day, @speed, @is_paused, @screen)
      == (other.day, other.speed, other.is_paused, other.screen)
    and (@selected_stop, @route_column) == (other.selected_stop, other.route_column)
}

test "c asks before it clears, and saying no changes nothing" {
  var desk = desk_with_work_to_lose()
  before = copy desk.app
  desk.press("c")
  expect desk.screen().contains("Clear all 12 stops?")
  expect desk.screen().contains("y clear  n esc enter c q keep them")
  desk.press("x")
  expect desk.screen().contains("Clear all 12 stops?")
  desk.press(each("n", "\x1b", "\r", "c", "q"))
  expect not desk.screen().contains("Clear all")
  expect desk.app.is_same_as(before) and not desk.session.has_quit()
  desk.press("u")
  expect desk.screen().contains("There's nothing to undo.")
}

test "y clears the route and its marks, and u brings them back" {
  var desk = desk_with_work_to_lose()
  policy = copy desk.app.policy()
  desk.press("cy")
  expect desk.app.route().stops.map(stop => "{stop.name}") == ["Stop 1", "Stop 2"]
  expect desk.app.dialog is none and not desk.app.policy().marks.any(marks => marks.holds)
  desk.press("u")
  expect desk.app.route() == sample() and desk.app.policy() == policy
}

test "the question has the route's own number of stops, and y does nothing without it" {
  var desk = Desk.new()
  desk.press("4xyc")
  expect desk.screen().contains("Clear all 11 stops?")
}

test "every other key is ignored while the question is open, even if it can't be seen" {
  var desk = desk_with_work_to_lose()
  desk.session.resize(each((80, 24), (1, 1)))
  before = copy desk.app
  desk.press("c")
  var keys: List<Text> = [up, down, left, right, "\t", "\x1by", "\x19", "\x1b[200~y\x1b[201~"]
  for code in 32..128 { keys.push("{Char(u8(code))}") }
  for key in keys.filter(each => each is not "y" | "n" | "c" | "q") {
    desk.press(key)
    desk.watch(1)
    expect desk.app.dialog == :confirm_clear
    expect desk.app.is_same_as(before) and not desk.session.has_quit()
  }
}

test "undoing a clear brings the marks back, even on a route of two stops" {
  var desk = Desk.new()
  desk.press("4cy\rQuay\r1h4cyu")
  expect desk.app.route().stops[0].name == "Quay" and desk.app.policy().marks[0].holds
}

test "a clear that only takes the marks away doesn't leave their results behind" {
  var desk = Desk.new()
  desk.press("4cy1H+++")
  desk.watch(10)
  expect desk.app.experiment.yours != desk.app.experiment.baseline
  desk.press("4cy")
  expect desk.app.experiment.now() == 0 and not desk.app.policy().marks[0].holds
  desk.press("cyu")
  expect desk.app.policy().marks[0].holds
}

test "undoing an edit to a field keeps the marks that were set since" {
  var desk = Desk.new()
  desk.press("4\rQuay\r1h4u")
  expect desk.app.route() == sample() and desk.app.policy().marks[0].holds
}

test "a turning point that becomes the end of the line is dropped, and she's told" {
  var desk = Desk.new()
  desk.press("{right}t{left}4x")
  expect not desk.app.policy().marks[0].turns
  expect desk.screen().contains("no longer turn early at Elm Park")
}

test "a new stop has no marks, and those after it keep theirs" {
  var desk = Desk.new()
  desk.press("{right}h{left}4a\r\r\r\r")
  expect desk.app.route().stops[2].name == "Elm Park"
  expect desk.app.policy().marks[..4].map(marks => marks.holds) == [false, false, true, false]
}

test "a new stop can make a turning point the end of the line too" {
  var desk = Desk.new()
  desk.press("{right.repeat(5)}t{left}4a\r\r\r\r")
  expect not desk.app.policy().marks.any(marks => marks.turns)
  expect desk.screen().contains("no longer turn early at Mill Lane")
}

test "after an edit is undone, the day has the same people as before" {
  var edited = Desk.new(), untouched = Desk.new()
  edited.press("{left}4a\r\r\r\ru1")
  expect edited.app.selected_stop == 11
  edited.press("4\rQuay\r1")  // Nor does a stop's name matter.
  edited.watch(20)
  untouched.watch(20)
  expect edited.app.experiment.yours.trips == untouched.app.experiment.yours.trips
}

test "the last two stops can't be removed" {
  var desk = Desk.new()
  desk.press("4" + "x".repeat(12))
  expect desk.app.route().stops.size == 2 and desk.screen().contains("at least two stops")
}

test "x removes nothing while the cursor is on the service" {
  var desk = Desk.new()
  desk.press("H6d1\r")
  desk.finish_study()
  figures = desk.row("Current")
  desk.press("4{right.repeat(4)}x")
  expect desk.app.route() == sample() and desk.screen().contains("Move to a stop to remove it.")
  desk.press("6")
  expect desk.row("Current") == figures
  desk.press("4u")
  expect desk.screen().contains("There's nothing to undo.")
  desk.press("{left}x")
  expect desk.app.route().stops == sample().stops[1..]
}

// The name in the row of stops that has a highlighted cell, if any has.
fn Desk.highlighted_stop(edit self) -> Text? {
  frame = @frame()
  stops_width = 50
  for line in frame.runs()[1..] {
    at = line.find_where(run => run.style.reverse) else continue
    if line[..at].sum(run => run.text.size) >= stops_width { continue }
    row = line.map(run => run.text).join("")
    return copy row.cut_text("  ").0
  }

  none
}

type Move = left | right | up | down | remove

test "wherever the cursor is, x removes the highlighted stop or nothing" (moves: List<Move>) {
  var desk = Desk.new()
  desk.press("4{right.repeat(each(0, 4))}")
  for move in moves {
    (before, highlighted) = (copy desk.app.route(), desk.highlighted_stop())
    desk.press([left, right, up, down, "x"][Int(move)])
    if move is :remove and highlighted is some(name) and before.stops.size > 2 {
      expect desk.app.route().stops == before.stops.filter(stop => stop.name != name)
    } else {
      expect desk.app.route() == before
    }

    if move is :remove and highlighted is none {
      expect desk.screen().contains("Move to a stop to remove it.")
    }
  }
}
