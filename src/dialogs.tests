import clock { FakeClock }
import ./desk { Desk, down, left, right, squeezed }
import ./policy { Policy }
import ./route { sample }

// Each reading of the clock takes a millisecond, so that the study's work in a frame comes to an
// end.
with Clock = FakeClock { step: 1 }

test "w adjusts the thresholds, which stay in range" {
  var desk = Desk.new()
  desk.press("w{right}{down}{right.repeat(20)}{down}{left.repeat(20)}")
  expect desk.screen().contains("at most 1:40") and desk.screen().contains("100% full")
  desk.press("w")
  policy = desk.app.policy()
  expect (policy.max_hold, policy.crowded_at, policy.turn_gap) == (100, 100, 10)
  expect desk.app.dialog is none and desk.app.selected_stop == 0
}

test "w's last line has the step, which goes from 0:01 to 0:10, and by tens to 5:00" {
  var desk = Desk.new()
  desk.press("w{down.repeat(3)}")
  lines = desk.screen().lines().map(line => "{line}")
  turn = lines.find_where(line => line.contains("Turn early when")) else panic("it has no turn")
  expect lines[turn + 1].contains("Hold in steps of 0:01")
  for (key, shown) in [(left, "0:01"), (right, "0:10"), (left, "0:01")] {
    desk.press(key)
    expect desk.screen().contains("Hold in steps of {shown}")
  }

  for seconds in 10..=300 by 10 {
    desk.press(right)
    expect desk.app.policy() == Policy { ..Policy.unchanged(sample()), hold_step: seconds }
  }

  desk.press(right)
  expect desk.screen().contains("Hold in steps of 5:00") and desk.screen().contains("esc close")
}

test "a threshold can be lowered, and the policy lasts into the next day" {
  var desk = Desk.new()
  desk.press("hw{left.repeat(20)}{down}{left}wrn")
  policy = desk.app.policy()
  expect (policy.max_hold, policy.crowded_at) == (10, 55) and policy.marks[0].holds
}

test "the help fits the screen" {
  var desk = Desk.new()
  desk.press("?")
  expect desk.screen().contains("A late bus") and desk.screen().contains("people waiting")
  expect desk.screen().contains("v changes view") and desk.screen().contains("esc close")
  expect desk.screen().contains("Set a hold's steps too: the gaps are only looked at between them")
}

// The open box's title, and then its lines.
fn Desk.box(edit self) -> List<Text> {
  screen = @screen()
  (_, some(rest)) = screen.cut_text("╭") else panic("a box is open")
  lines = rest.cut_text("╰").0.lines()
  [squeezed(lines[0].cut_text("╮").0.replace("─", ""))]
    + lines[1..].filter_map(line => line.split_text("│").get(1).map(squeezed))
}

test "a new stop's boxes refuse a number that's out of range, and each answer is undone by itself" {
  var desk = Desk.new()
  desk.press("4aQuay\r3601\r")
  expect desk.box() == [
    "Quay",
    "People who turn up in an hour, from 0 to 3600",
    "60",
    "That isn't a whole number in the range.",
    "enter accept esc close",
  ]

  desk.press("90\r")
  expect desk.box()[1].contains("popularity") and desk.box()[3].is_empty()
  desk.press("\x1b")
  expect desk.row("Quay")[..4] == ["Quay", "90", "1", "90"] and desk.app.selected_stop == 1
  expect desk.screen().contains("13 stops, 1370 riders an hour, 19:30 of driving.")
  desk.press("u")
  expect desk.row("Quay")[1] == "60"
  desk.press("u")
  expect desk.app.route().stops[1].name == "Stop 13"
  desk.press("u")
  expect desk.screen().contains("12 stops, 1280 riders an hour, 18:00 of driving.")
}

test "the study's boxes say why they refuse an answer" {
  var desk = Desk.new()
  desk.press("6d0\r")
  expect desk.box() == [
    "Days to study",
    "How many days, from 1 to 200",
    "20",
    "That isn't a whole number from 1 to 200.",
    "enter accept esc cancel",
  ]

  desk.press("\x1b")
  desk.press("k\r")
  expect desk.box() == [
    "Keep the current policy",
    "A name of 1 to 12 characters",
    "",
    "The name can't be blank.",
    "enter accept esc cancel",
  ]
}
