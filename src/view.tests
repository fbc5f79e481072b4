import clock { FakeClock }
import ./desk { Desk, down, left, move_step, right, set_service }

// Each reading of the clock takes a millisecond, so that the study's work in a frame comes to an
// end.
with Clock = FakeClock { step: 1 }

// The lines that are drawn under each copy's title, after two hours with these keys pressed.
fn drawings(keys: Str) -> (Text, Text) {
  var desk = Desk.new()
  desk.press("{keys}+++")
  desk.watch(24)
  screen = desk.screen()
  (yours, some(baseline)) = screen.cut_text("Left alone") else panic("both copies are shown")
  (yours.lines()[2..11].join("\n"), baseline.lines()[1..10].join("\n"))
}

test "on the loops and the chart, a policy changes only the top drawing" {
  screen = each("1", "5")
  (top, bottom) = drawings(screen)
  (changed_top, changed_bottom) = drawings("{screen}HST")
  expect top == bottom and changed_bottom == bottom and changed_top != top
}

test "h toggles the selected stop, and H all of them" {
  var desk = Desk.new()
  desk.press("{right}h{left}{left}h")
  expect desk.app.policy().marks[1].holds and desk.app.policy().marks[11].holds
  expect desk.screen().count("─H─") == 2
  desk.press("h")
  expect desk.app.policy().marks.count(marks => marks.holds) == 1
  desk.press("H")
  expect desk.app.policy().marks.all(marks => marks.holds)
  desk.press("H")
  expect desk.app.policy() == Desk.new().app.policy()
}

test "the clock can be paused, sped up and slowed" {
  var desk = Desk.new()
  desk.watch(10)
  desk.press(" ")
  desk.watch(10)
  expect desk.screen().contains("0h01  paused")
  desk.press(" ++++++")
  desk.watch(1)
  expect desk.screen().contains("0h06  6000×")
  desk.press("--------")
  expect desk.screen().contains(" 20×")
}

test "r replays the same day, and n starts another" {
  var desk = Desk.new()
  desk.press("h+++")
  desk.watch(3)
  first = desk.app.experiment.yours
  desk.press("r")
  desk.watch(3)
  expect desk.app.experiment.yours == first
  desk.press("n")
  desk.watch(3)
  expect desk.app.experiment.yours != first and desk.screen().contains("Day 2  0h15")
}

test "she's told if the results come partly from an earlier policy" {
  var desk = Desk.new()
  desk.press("h")
  desk.watch(10)
  expect not desk.screen().contains("changed at")
  desk.press(each("s", "T", "w{left}w", move_step(1)))
  expect desk.screen().contains("changed at 0h01")
  desk.press("r")
  expect not desk.screen().contains("changed at")
}

test "she isn't told of a change if her key changed nothing" {
  // The hold is at its shortest already, and a route of two stops has nowhere to turn.
  (setup, keys) = each(("w{left.repeat(20)}w", "w{left}w"), (copy "4cy1", copy "T"))
  var desk = Desk.new()
  desk.press(setup)
  desk.watch(10)
  desk.press(keys)
  expect not desk.screen().contains("changed at")
}

type Action = key(u8) | number(u8) | resize(u8, u8) | watch

test "no keys or window size can break a screen" (actions: List<Action>) {
  set_time_limit(120s)
  var desk = Desk.new()
  desk.press(each("", "6Tkturns\rH"))
  for action in actions {
    match action {
      :key(choice) => {
        events = desk.session.active_events()
        desk.session.send_event(events[choice % events.size])
      }
      :number(number) => desk.press("4\r{number}\r1")
      :resize(columns, rows) => desk.session.resize((columns, rows / 4))
      :watch => desk.watch(3)
    }

    _ = desk.screen()
    expect desk.app.selected_stop < desk.app.route().stops.size
    expect desk.app.policy().marks.size == desk.app.route().stops.size
  }
}

test "the top line says when the last riders are on their way, and when all have arrived" {
  var desk = Desk.new()
  desk.press("+++")
  desk.watch(37)
  expect desk.line("1 Loops").ends_with("3h05 last riders")
  desk.finish_day()
  expect desk.line("1 Loops").ends_with("3h33 all arrived")
}

test "the top line fits, even late in a long day with a high number" {
  var desk = Desk.new()
  (hours, status) = each((3, "Day 200  3h00  all arrived"), (24, "Day 200 24h00 all arrived"))
  desk.press("4cy{right}\r0\r{down}\r0\r{set_service(:hours, hours)}{"n".repeat(199)}")
  desk.finish_day()
  top = desk.screen().lines()[0]
  expect top.starts_with("1 Loops 2 Compare 3 Worse off 4 Route 5 Chart 6 Study ")
  expect top.ends_with(status)
}
