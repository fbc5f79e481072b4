import ./desk { Desk, down, left, right }
import ./policy { Policy }
import ./route { sample }

test "w adjusts the thresholds, which stay in range" {
  var desk = Desk.new()
  desk.press("w{right}{down}{right.repeat(20)}{down}{left.repeat(20)}")
  expect desk.screen().contains("at most 1:40") and desk.screen().contains("100% full")
  desk.press("w")
  policy = desk.app.policy()
  expect (policy.max_hold, policy.crowded_at, policy.turn_gap) == (100, 100, 10)
  expect desk.app.dialog is none and desk.app.selected_stop == 0
}

test "w's last line has the step, which goes from 0:01 to 0:10, and by tens to 5:00" {
  var desk = Desk.new()
  desk.press("w{down.repeat(3)}")
  lines = desk.screen().lines().map(line => "{line}")
  turn = lines.find_where(line => line.contains("Turn early when")) else panic("it has no turn")
  expect lines[turn + 1].contains("Hold in steps of 0:01")
  for (key, shown) in [(left, "0:01"), (right, "0:10"), (left, "0:01")] {
    desk.press(key)
    expect desk.screen().contains("Hold in steps of {shown}")
  }

  for seconds in 10..=300 by 10 {
    desk.press(right)
    expect desk.app.policy() == Policy { ..Policy.unchanged(sample()), hold_step: seconds }
  }

  desk.press(right)
  expect desk.screen().contains("Hold in steps of 5:00") and desk.screen().contains("esc close")
}

test "a threshold can be lowered, and the policy lasts into the next day" {
  var desk = Desk.new()
  desk.press("hw{left.repeat(20)}{down}{left}wrn")
  policy = desk.app.policy()
  expect (policy.max_hold, policy.crowded_at) == (10, 55) and policy.marks[0].holds
}

test "the help fits the screen" {
  var desk = Desk.new()
  desk.press("?")
  expect desk.screen().contains("A late bus") and desk.screen().contains("people waiting")
  expect desk.screen().contains("v changes view") and desk.screen().contains("esc close")
  expect desk.screen().contains("Set a hold's steps too: the gaps are only looked at between them")
}
