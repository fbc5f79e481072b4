import clock { FakeClock }
import ./desk { Desk, down, left, move_step, right, set_service, up }
import ./helpers { long_route, quiet_route }
import ./person { losses, people_of }
import ./policy { Policy }
import ./route { Stop, sample }

// Each reading of the clock takes a millisecond, so that the study's work in a frame comes to an
// end.
with Clock = FakeClock { step: 1 }

// Watches until the policy has a bus do this.
fn Desk.watch_for(edit self, measure: Measure) {
  while not @app.experiment.yours.buses.any(bus => bus.measure() == measure) {
    expect @app.is_running()
    @watch(1)
  }
}

test "the buses bunch while she watches, unless she holds them" {
  var desk = Desk.new()
  expect not desk.screen().contains("at once")
  desk.press("H+++")
  desk.watch(24)
  screen = desk.screen()
  (yours, some(baseline)) = screen.cut_text("Left alone") else panic("both copies are shown")
  expect baseline.contains("buses at once") and not yours.contains("at once")
}

// The lines that are drawn under each copy's title, after two hours with these keys pressed.
fn drawings(keys: Str) -> (Text, Text) {
  var desk = Desk.new()
  desk.press("{keys}+++")
  desk.watch(24)
  screen = desk.screen()
  (yours, some(baseline)) = screen.cut_text("Left alone") else panic("both copies are shown")
  (yours.lines()[2..11].join("\n"), baseline.lines()[1..10].join("\n"))
}

test "on the loops and the chart, a policy changes only the top drawing" {
  screen = each("1", "5")
  (top, bottom) = drawings(screen)
  (changed_top, changed_bottom) = drawings("{screen}HST")
  expect top == bottom and changed_bottom == bottom and changed_top != top
}

test "a hold is announced" {
  var desk = Desk.new()
  desk.press("H")
  desk.watch_for(:hold)
  expect desk.screen().contains("held at") and desk.screen().contains("‖")
}

test "h toggles the selected stop, and H all of them" {
  var desk = Desk.new()
  desk.press("{right}h{left}{left}h")
  expect desk.app.policy().marks[1].holds and desk.app.policy().marks[11].holds
  expect desk.screen().count("─H─") == 2
  desk.press("h")
  expect desk.app.policy().marks.count(marks => marks.holds) == 1
  desk.press("H")
  expect desk.app.policy().marks.all(marks => marks.holds)
  desk.press("H")
  expect desk.app.policy() == Desk.new().app.policy()
}

test "the clock can be paused, sped up and slowed" {
  var desk = Desk.new()
  desk.watch(10)
  desk.press(" ")
  desk.watch(10)
  expect desk.screen().contains("0h01  paused")
  desk.press(" ++++++")
  desk.watch(1)
  expect desk.screen().contains("0h06  6000×")
  desk.press("--------")
  expect desk.screen().contains(" 20×")
}

test "r replays the same day, and n starts another" {
  var desk = Desk.new()
  desk.press("h+++")
  desk.watch(3)
  first = desk.app.experiment.yours
  desk.press("r")
  desk.watch(3)
  expect desk.app.experiment.yours == first
  desk.press("n")
  desk.watch(3)
  expect desk.app.experiment.yours != first and desk.screen().contains("Day 2  0h15")
}

test "s lets crowded buses skip the selected stop" {
  var desk = Desk.new()
  desk.press("{right}{right}{right}s++")
  desk.watch_for(:skip)
  expect desk.screen().contains("skipped pickups at Market")
}

test "t turns buses at the selected stop, unless it's the end of the line" {
  var desk = Desk.new()
  desk.press("t")
  expect desk.screen().contains("end of the line") and not desk.app.policy().marks[0].turns
  desk.press("{right.repeat(4)}t+")
  desk.watch_for(:turn)
  expect desk.screen().contains("↕")
  desk.press("T")
  expect desk.app.policy().marks.count(marks => marks.turns) == 10
}

// Day 7 of a route with hardly any riders, with a hold at its first stop. Bus A gets there now.
fn quiet_desk(notches: Int) -> Desk {
  var desk = Desk.new(quiet_route(1))
  desk.press("hw{right.repeat(33)}w{move_step(notches)}{"n".repeat(6)}+++")
  desk.watch(6)
  desk.press("-----")
  expect desk.app.experiment.now() == 1800
  desk
}

// Watches until bus A pulls away from the first stop, and returns when it did.
fn Desk.departure(edit self) -> Int {
  while @app.experiment.yours.buses[0].stop == 0 { @watch(1) }
  @app.experiment.now() - 1
}

test "on a quiet route, a longer step makes a longer hold" {
  (notches, held, loss) = each((0, 31, 31), (2, 40, 60), (6, 60, 120))
  var desk = quiet_desk(notches)
  gaps = desk.app.experiment.yours.gaps_around(0)
  expect (gaps.ahead, gaps.behind) == (269, 331)
  expect desk.departure() == 1800 + held
  desk.finish_day()
  expect losses(people_of(desk)) == [loss, loss]
}

type StepNotches = Int where 0 <= it <= 30
type LimitNotches = Int where 1 <= it <= 42

test "the step's line ends with how long a bus's first step really is" (
  step: StepNotches,
  limit: LimitNotches,
) {
  set_time_limit(120s)
  var desk = quiet_desk(step)
  desk.press("w{left.repeat(42 - limit)}w")
  desk.watch(1)
  :holding(hold) = desk.app.experiment.yours.buses[0].activity else panic("bus A is held")
  (asked, taken) = (look.span(max(10 * step, 1)), look.span(hold.step_ends - hold.step_began))
  line = "Hold in steps of {asked}"
    + if taken == asked { "" } else { ", cut to {taken} by the limit" }
  desk.press("w")
  expect desk.screen().contains("│ {line}  ")
  desk.press("w6")
  expect desk.line("Hold in") == line
}

test "ten seconds into a step, she can clear the holding point or shorten the step" {
  var desk = quiet_desk(6)
  desk.watch(10)
  (keys, leaves) = each((copy "h", 1810), (move_step(-1), 1850), (copy "hh", 1860))
  desk.press(" {keys} ")
  expect desk.departure() == leaves
}

test "w adjusts the thresholds, which stay in range" {
  var desk = Desk.new()
  desk.press("w{right}{down}{right.repeat(20)}{down}{left.repeat(20)}")
  expect desk.screen().contains("at most 1:40") and desk.screen().contains("100% full")
  desk.press("w")
  policy = desk.app.policy()
  expect (policy.max_hold, policy.crowded_at, policy.turn_gap) == (100, 100, 10)
  expect desk.app.dialog is none and desk.app.selected_stop == 0
}

test "w's last line has the step, which goes from 0:01 to 0:10, and by tens to 5:00" {
  var desk = Desk.new()
  desk.press("w{down.repeat(3)}")
  lines = desk.screen().lines().map(line => "{line}")
  turn = lines.find_where(line => line.contains("Turn early when")) else panic("it has no turn")
  expect lines[turn + 1].contains("Hold in steps of 0:01")
  for (key, shown) in [(left, "0:01"), (right, "0:10"), (left, "0:01")] {
    desk.press(key)
    expect desk.screen().contains("Hold in steps of {shown}")
  }

  for seconds in 10..=300 by 10 {
    desk.press(right)
    expect desk.app.policy() == Policy { ..Policy.unchanged(sample()), hold_step: seconds }
  }

  desk.press(right)
  expect desk.screen().contains("Hold in steps of 5:00") and desk.screen().contains("esc close")
}

test "with steps of 5:00 and no points, nobody's trip changes" {
  var desk = Desk.new()
  desk.press("{move_step(30)}2")
  desk.finish_day()
  expect desk.screen().contains("Nobody's trip has changed")
  expect desk.app.experiment.yours == desk.app.experiment.baseline
}

test "a threshold can be lowered, and the policy lasts into the next day" {
  var desk = Desk.new()
  desk.press("hw{left.repeat(20)}{down}{left}wrn")
  policy = desk.app.policy()
  expect (policy.max_hold, policy.crowded_at) == (10, 55) and policy.marks[0].holds
}

test "she's told if the results come partly from an earlier policy" {
  var desk = Desk.new()
  desk.press("h")
  desk.watch(10)
  expect not desk.screen().contains("changed at")
  desk.press(each("s", "T", "w{left}w", move_step(1)))
  expect desk.screen().contains("changed at 0h01")
  desk.press("r")
  expect not desk.screen().contains("changed at")
}

test "she isn't told of a change if her key changed nothing" {
  // The hold is at its shortest already, and a route of two stops has nowhere to turn.
  (setup, keys) = each(("w{left.repeat(20)}w", "w{left}w"), (copy "4cy1", copy "T"))
  var desk = Desk.new()
  desk.press(setup)
  desk.watch(10)
  desk.press(keys)
  expect not desk.screen().contains("changed at")
}

test "the help fits the screen" {
  var desk = Desk.new()
  desk.press("?")
  expect desk.screen().contains("A late bus") and desk.screen().contains("people waiting")
  expect desk.screen().contains("v changes view") and desk.screen().contains("esc close")
  expect desk.screen().contains("Set a hold's steps too: the gaps are only looked at between them")
}

test "she can enter a route of her own, and both copies run it" {
  var desk = Desk.new()
  desk.watch(10)
  desk.press("4cy\rQuay 1\r{down}a Zoë's square \r300\r\r45\r{right.repeat(4)}\r2\r")
  route = desk.app.route()
  expect route.stops.map(stop => "{stop.name}") == ["Quay 1", "Stop 2", "Zoë's square"]
  expect route.stops[2]
    == Stop { name: "Zoë's square", riders_per_hour: 300, draw: 1, seconds_to_next: 45 }
  expect desk.app.experiment.now() == 0 and desk.app.experiment.yours.buses.size == 2
  desk.press("1")
  expect desk.screen().count("Quay 1") == 2
}

test "a number that's out of range is asked for again" {
  var desk = Desk.new()
  desk.press("4{right}\r-5\r")
  expect desk.screen().contains("isn't a whole number") and desk.app.route() == sample()
  desk.press("5\r")
  expect desk.row("Depot")[..4] == ["Depot", "5", "2", "100"]
}

test "marks stay with their stops, and an undo brings both back" {
  var desk = Desk.new()
  desk.press("h{right}{right}s{left}{left}4x")
  expect desk.app.route().stops[1].name == "Station" and desk.app.policy().marks[1].skips
  expect not desk.app.policy().marks[0].holds
  desk.press("u")
  expect desk.app.route() == sample()
  expect desk.app.policy().marks[0].holds and desk.app.policy().marks[2].skips
}

// On the route's screen, a minute into a day with a hold at every stop.
fn desk_with_work_to_lose() -> Desk {
  var desk = Desk.new()
  desk.press("H{right}")
  desk.watch(10)
  desk.press("4")
  desk
}

// Compares the route, the day, the policy and where she is. An App has no `==`.
fn App.is_same_as(self, other: App) -> Bool {
  @experiment.yours == other.experiment.yours
    and @experiment.baseline == other.experiment.baseline
    and @policy() == other.policy()
    and @history == other.history
    and (@day, @speed, @is_paused, @screen)
      == (other.day, other.speed, other.is_paused, other.screen)
    and (@selected_stop, @route_column) == (other.selected_stop, other.route_column)
}

test "c asks before it clears, and saying no changes nothing" {
  var desk = desk_with_work_to_lose()
  before = copy desk.app
  desk.press("c")
  expect desk.screen().contains("Clear all 12 stops?")
  expect desk.screen().contains("y clear  n esc enter c q keep them")
  desk.press("x")
  expect desk.screen().contains("Clear all 12 stops?")
  desk.press(each("n", "\x1b", "\r", "c", "q"))
  expect not desk.screen().contains("Clear all")
  expect desk.app.is_same_as(before) and not desk.session.has_quit()
  desk.press("u")
  expect desk.screen().contains("There's nothing to undo.")
}

test "y clears the route and its marks, and u brings them back" {
  var desk = desk_with_work_to_lose()
  policy = copy desk.app.policy()
  desk.press("cy")
  expect desk.app.route().stops.map(stop => "{stop.name}") == ["Stop 1", "Stop 2"]
  expect desk.app.dialog is none and not desk.app.policy().marks.any(marks => marks.holds)
  desk.press("u")
  expect desk.app.route() == sample() and desk.app.policy() == policy
}

test "the question has the route's own number of stops, and y does nothing without it" {
  var desk = Desk.new()
  desk.press("4xyc")
  expect desk.screen().contains("Clear all 11 stops?")
}

test "every other key is ignored while the question is open, even if it can't be seen" {
  var desk = desk_with_work_to_lose()
  desk.session.resize(each((80, 24), (1, 1)))
  before = copy desk.app
  desk.press("c")
  var keys: List<Text> = [up, down, left, right, "\t", "\x1by", "\x19", "\x1b[200~y\x1b[201~"]
  for code in 32..128 { keys.push("{Char(u8(code))}") }
  for key in keys.filter(each => each is not "y" | "n" | "c" | "q") {
    desk.press(key)
    desk.watch(1)
    expect desk.app.dialog == :confirm_clear
    expect desk.app.is_same_as(before) and not desk.session.has_quit()
  }
}

test "undoing a clear brings the marks back, even on a route of two stops" {
  var desk = Desk.new()
  desk.press("4cy\rQuay\r1h4cyu")
  expect desk.app.route().stops[0].name == "Quay" and desk.app.policy().marks[0].holds
}

test "a clear that only takes the marks away doesn't leave their results behind" {
  var desk = Desk.new()
  desk.press("4cy1H+++")
  desk.watch(10)
  expect desk.app.experiment.yours != desk.app.experiment.baseline
  desk.press("4cy")
  expect desk.app.experiment.now() == 0 and not desk.app.policy().marks[0].holds
  desk.press("cyu")
  expect desk.app.policy().marks[0].holds
}

test "undoing an edit to a field keeps the marks that were set since" {
  var desk = Desk.new()
  desk.press("4\rQuay\r1h4u")
  expect desk.app.route() == sample() and desk.app.policy().marks[0].holds
}

test "a turning point that becomes the end of the line is dropped, and she's told" {
  var desk = Desk.new()
  desk.press("{right}t{left}4x")
  expect not desk.app.policy().marks[0].turns
  expect desk.screen().contains("no longer turn early at Elm Park")
}

test "a new stop has no marks, and those after it keep theirs" {
  var desk = Desk.new()
  desk.press("{right}h{left}4a\r\r\r\r")
  expect desk.app.route().stops[2].name == "Elm Park"
  expect desk.app.policy().marks[..4].map(marks => marks.holds) == [false, false, true, false]
}

test "a new stop can make a turning point the end of the line too" {
  var desk = Desk.new()
  desk.press("{right.repeat(5)}t{left}4a\r\r\r\r")
  expect not desk.app.policy().marks.any(marks => marks.turns)
  expect desk.screen().contains("no longer turn early at Mill Lane")
}

test "after an edit is undone, the day has the same people as before" {
  var edited = Desk.new(), untouched = Desk.new()
  edited.press("{left}4a\r\r\r\ru1")
  expect edited.app.selected_stop == 11
  edited.press("4\rQuay\r1")  // Nor does a stop's name matter.
  edited.watch(20)
  untouched.watch(20)
  expect edited.app.experiment.yours.trips == untouched.app.experiment.yours.trips
}

test "the last two stops can't be removed" {
  var desk = Desk.new()
  desk.press("4" + "x".repeat(12))
  expect desk.app.route().stops.size == 2 and desk.screen().contains("at least two stops")
}

test "x removes nothing while the cursor is on the service" {
  var desk = Desk.new()
  desk.press("H6d1\r")
  desk.finish_study()
  figures = desk.row("Current")
  desk.press("4{right.repeat(4)}x")
  expect desk.app.route() == sample() and desk.screen().contains("Move to a stop to remove it.")
  desk.press("6")
  expect desk.row("Current") == figures
  desk.press("4u")
  expect desk.screen().contains("There's nothing to undo.")
  desk.press("{left}x")
  expect desk.app.route().stops == sample().stops[1..]
}

// The name in the row of stops that has a highlighted cell, if any has.
fn Desk.highlighted_stop(edit self) -> Text? {
  frame = @frame()
  stops_width = 50
  for line in frame.runs()[1..] {
    at = line.find_where(run => run.style.reverse) else continue
    if line[..at].sum(run => run.text.size) >= stops_width { continue }
    row = line.map(run => run.text).join("")
    return copy row.cut_text("  ").0
  }

  none
}

type Move = left | right | up | down | remove

test "wherever the cursor is, x removes the highlighted stop or nothing" (moves: List<Move>) {
  var desk = Desk.new()
  desk.press("4{right.repeat(each(0, 4))}")
  for move in moves {
    (before, highlighted) = (copy desk.app.route(), desk.highlighted_stop())
    desk.press([left, right, up, down, "x"][Int(move)])
    if move is :remove and highlighted is some(name) and before.stops.size > 2 {
      expect desk.app.route().stops == before.stops.filter(stop => stop.name != name)
    } else {
      expect desk.app.route() == before
    }

    if move is :remove and highlighted is none {
      expect desk.screen().contains("Move to a stop to remove it.")
    }
  }
}

type Action = key(u8) | number(u8) | resize(u8, u8) | watch

test "no keys or window size can break a screen" (actions: List<Action>) {
  set_time_limit(120s)
  var desk = Desk.new()
  desk.press(each("", "6Tkturns\rH"))
  for action in actions {
    match action {
      :key(choice) => {
        events = desk.session.active_events()
        desk.session.send_event(events[choice % events.size])
      }
      :number(number) => desk.press("4\r{number}\r1")
      :resize(columns, rows) => desk.session.resize((columns, rows / 4))
      :watch => desk.watch(3)
    }

    _ = desk.screen()
    expect desk.app.selected_stop < desk.app.route().stops.size
    expect desk.app.policy().marks.size == desk.app.route().stops.size
  }
}

test "on a long route, the ends and the selected stop are still named" {
  var desk = Desk.new(long_route(60))
  desk.press(right.repeat(17))
  screen = desk.screen()
  expect screen.contains("Street 0")
    and screen.contains("Street 17")
    and screen.contains("Street 30")
  expect not screen.contains("…")
}

test "the top line fits, even late in a long day with a high number" {
  var desk = Desk.new()
  (hours, status) = each((3, "Day 200  3h00  all arrived"), (24, "Day 200 24h00 all arrived"))
  desk.press("4cy{right}\r0\r{down}\r0\r{set_service(:hours, hours)}{"n".repeat(199)}")
  desk.finish_day()
  top = desk.screen().lines()[0]
  expect top.starts_with("1 Loops 2 Compare 3 Worse off 4 Route 5 Chart 6 Study ")
  expect top.ends_with(status)
}
