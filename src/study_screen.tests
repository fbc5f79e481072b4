import clock { FakeClock }
import ./desk { Desk }

// Each reading of the clock takes a millisecond, so that a frame's work comes to an end.
with Clock = FakeClock { step: 1 }

// This saves drawing the frames in between.
fn Desk.finish_study(edit self) {
  while @app.is_studying() { @app.study_for(100_000) }
}

fn Desk.line(edit self, start: Str) -> Text { @row(start).join(" ") }

test "the figures for holding everywhere, over five days and then one" {
  var desk = Desk.new()
  desk.press("H6d5\r")
  desk.finish_study()
  expect desk.line("Current") == "Current 5 of 5 -5:29 +1:00 -4:29 5383 250 5 0"
  desk.press("d1\r")
  expect desk.line("Current") == "Current 1 of 1 -5:35 +1:09 -4:25 1283 81 1 0"
}

test "d takes a number from 1 to 200, and asks again for anything else" {
  var desk = Desk.new()
  desk.press("6d{each("0", "201", "ten", "-1", "2.5", "99999999999999999999")}\r")
  expect desk.screen().contains("isn't a whole number") and desk.app.study.day_count == 20
  (keys, count) = each((" 200 \r", 200), ("\r", 20), ("7\x1b", 20))
  desk.press(keys)
  expect desk.app.dialog is none and desk.screen().contains("0 of {count} ")
}

test "the study works a little in each frame, at any speed, and only while it's showing" {
  var desk = Desk.new()
  desk.press("H{each("", " ", "--", "+++")}6")
  desk.watch(3)
  expect desk.line("Current") == "Current 0 of 20 · · · 0 0 0 0"
  desk.watch(12)
  first_day = "Current 1 of 20 -5:35 +1:09 -4:25 1283 81 1 0"
  expect desk.line("Current") == first_day and desk.app.experiment.now() == 0
  desk.press("2")
  desk.watch(15)
  desk.press("6")
  expect desk.line("Current") == first_day
}
