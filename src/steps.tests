// Holding in steps, as she sets it and sees it on the screens.
import clock { FakeClock }
import ./desk { Desk, left, move_step, right }
import ./helpers { quiet_route }
import ./look
import ./person { losses, people_of }

// Each reading of the clock takes a millisecond, so that the study's work in a frame comes to an
// end.
with Clock = FakeClock { step: 1 }

// Day 7 of a route with hardly any riders, with a hold at its first stop. Bus A gets there now.
fn quiet_desk(notches: Int) -> Desk {
  var desk = Desk.new(quiet_route(1))
  desk.press("hw{right.repeat(33)}w{move_step(notches)}{"n".repeat(6)}+++")
  desk.watch(6)
  desk.press("-----")
  expect desk.app.experiment.now() == 1800
  desk
}

// Watches until bus A pulls away from the first stop, and returns when it did.
fn Desk.departure(edit self) -> Int {
  while @app.experiment.yours.buses[0].stop == 0 { @watch(1) }
  @app.experiment.now() - 1
}

test "on a quiet route, a longer step makes a longer hold" {
  (notches, held, loss) = each((0, 31, 31), (2, 40, 60), (6, 60, 120))
  var desk = quiet_desk(notches)
  gaps = desk.app.experiment.yours.gaps_around(0)
  expect (gaps.ahead, gaps.behind) == (269, 331)
  expect desk.departure() == 1800 + held
  desk.finish_day()
  expect losses(people_of(desk)) == [loss, loss]
}

type StepNotches = Int where 0 <= it <= 30
type LimitNotches = Int where 1 <= it <= 42

test "the step's line ends with how long a bus's first step really is" (
  step: StepNotches,
  limit: LimitNotches,
) {
  set_time_limit(120s)
  var desk = quiet_desk(step)
  desk.press("w{left.repeat(42 - limit)}w")
  desk.watch(1)
  :holding(hold) = desk.app.experiment.yours.buses[0].activity else panic("bus A is held")
  (asked, taken) = (look.span(max(10 * step, 1)), look.span(hold.step_ends - hold.step_began))
  line = "Hold in steps of {asked}"
    + if taken == asked { "" } else { ", cut to {taken} by the limit" }
  desk.press("w")
  expect desk.screen().contains("│ {line}  ")
  desk.press("w6")
  expect desk.line("Hold in") == line
}

test "ten seconds into a step, she can clear the holding point or shorten the step" {
  var desk = quiet_desk(6)
  desk.watch(10)
  (keys, leaves) = each((copy "h", 1810), (move_step(-1), 1850), (copy "hh", 1860))
  desk.press(" {keys} ")
  expect desk.departure() == leaves
}

test "with steps of 5:00 and no points, nobody's trip changes" {
  var desk = Desk.new()
  desk.press("{move_step(30)}2")
  desk.finish_day()
  expect desk.screen().contains("Nobody's trip has changed")
  expect desk.app.experiment.yours == desk.app.experiment.baseline
}
