import clock { FakeClock }
import ./desk { Desk, down, left, move_step, page_down, page_up, right, squeezed, up }
import ./helpers { long_route, quiet_route }

// Each reading of the clock takes a millisecond, so that a frame's work comes to an end.
with Clock = FakeClock { step: 1 }

test "the figures for holding everywhere, over five days and then one" {
  var desk = Desk.new()
  desk.press("H6d5\r")
  desk.finish_study()
  expect desk.line("Current") == "Current 5 of 5 -5:29 +1:00 -4:29 5383 250 5 0"
  desk.press("d1\r")
  expect desk.line("Current") == "Current 1 of 1 -5:35 +1:09 -4:25 1283 81 1 0"
}

test "d takes a number from 1 to 200, and asks again for anything else" {
  var desk = Desk.new()
  desk.press("6d{each("0", "201", "ten", "-1", "2.5", "99999999999999999999")}\r")
  expect desk.screen().contains("isn't a whole number") and desk.app.study.day_count == 20
  (keys, count) = each((" 200 \r", 200), ("\r", 20), ("7\x1b", 20))
  desk.press(keys)
  expect desk.app.dialog is none and desk.screen().contains("0 of {count} ")
}

test "the study works a little in each frame, at any speed, and only while it's showing" {
  var desk = Desk.new()
  desk.press("H{each("", " ", "--", "+++")}6")
  desk.watch(3)
  expect desk.line("Current") == "Current 0 of 20 · · · 0 0 0 0"
  desk.watch(12)
  first_day = "Current 1 of 20 -5:35 +1:09 -4:25 1283 81 1 0"
  expect desk.line("Current") == first_day and desk.app.experiment.now() == 0
  desk.press("2")
  desk.watch(15)
  desk.press("6")
  expect desk.line("Current") == first_day
}

fn Desk.names(self) -> List<Text> { @app.study.rows.map(row => row.name) }

fn Desk.points(self, row: Size, measure: Measure) -> List<Text> {
  var names = List<Text>()
  for stop, marks in @app.study.policy(row).marks {
    if marks.has(measure) { names.push(@app.route().stops[stop].name) }
  }

  names
}

fn Desk.press_at(edit self, stop: Str, keys: Str) {
  @press("6")
  while @app.route().stops[@app.selected_stop].name != stop { @press(right) }
  @press(keys)
}

fn desk_with_four_kept() -> Desk {
  var desk = Desk.new()
  desk.press("6hkdepot\rHkall\rH")
  desk.press_at("Library", "tklibrary\rt")
  desk.press_at("Harbor", "hw{left.repeat(8)}wkharbor\rh")
  desk
}

fn Desk.finished_rows(edit self) -> List<Text> {
  @press("6")
  @finish_study()
  @names().map(name => @line(name))
}

const four_kept_rows: List<Text> = [
  "Current 20 of 20 · · · 0 0 0 0",
  "depot 20 of 20 -1:04 +0:18 -0:47 38002 10641 16 4",
  "all 20 of 20 -5:39 +1:01 -4:40 21728 1109 20 0",
  "library 20 of 20 -1:24 +0:20 -1:05 27095 11972 17 3",
  "harbor 20 of 20 -0:10 +0:03 -0:08 55816 3316 12 8",
]

test "the figures for four kept policies" {
  set_time_limit(120s)
  var desk = desk_with_four_kept()
  expect desk.finished_rows() == four_kept_rows
  desk.press("s")
  expect desk.line("Current") == "Current 0 of 20 · · · 0 0 0 0"
  expect desk.screen().count("20 of 20") == 4
  desk.press("4\rQuay\r6")
  expect desk.screen().count(" 0 of 20") == 5
}

test "the figures for four kept policies, without Elm Park and with it back" {
  set_time_limit(120s)
  var desk = desk_with_four_kept()
  desk.press_at("Elm Park", "4x")
  expect desk.points(3, :turn) == ["Library"]
  expect desk.finished_rows()[3] == "library 20 of 20 -2:37 +0:26 -2:12 19663 6943 20 0"
  desk.press("4u")
  expect desk.finished_rows() == four_kept_rows
}

test "a kept policy loses a turn that's left at the end of the line, until that's undone" {
  var desk = desk_with_four_kept()
  for stop in ["Oak Road", "Hospital", "Town Hall"] { desk.press_at(stop, "4x") }
  expect desk.points(3, :turn).is_empty()
  expect desk.line("Buses no")
    == `Buses no longer turn early at Library in "library": it's the end of the line.`
  desk.press("u")
  expect desk.points(3, :turn) == ["Library"]
}

test "a policy that was kept after an edit keeps its points at the stops that outlast the undo" {
  var desk = Desk.new()
  desk.press_at("Elm Park", "4x")
  desk.press_at("Harbor", "hklate\r4u")
  expect desk.points(1, :hold) == ["Harbor"]
  desk.press_at("Depot", "4a\r\r\r\r6h{right}hkadded\r4u")
  expect desk.points(2, :hold) == ["Elm Park"]
  desk.press("cy6Hkcleared\r")
  expect desk.points(1, :hold).is_empty()
  desk.press("4u")
  expect desk.points(3, :hold).is_empty() and desk.points(1, :hold) == ["Harbor"]
}

test "an undo can leave a later policy's turn at the end of the line too" {
  var desk = Desk.new()
  desk.press_at("Oak Road", "4x")
  desk.press_at("Harbor", "tklate\r4u")
  expect desk.points(1, :turn).is_empty() and desk.screen().contains(`at Harbor in "late"`)
}

test "a clear that only takes a kept policy's points away can be undone" {
  var desk = Desk.new()
  desk.press("4cy6hkone\rh4cy")
  expect desk.points(1, :hold).is_empty()
  desk.press("u")
  expect desk.points(1, :hold) == ["Stop 1"]
}

test "k says why it refuses a name, and a name's letters do nothing else" {
  var desk = Desk.new()
  (name, reason) = each(
    ("", "blank"),
    (" \u{3000}", "blank"),
    ("thirteen long", "longer than 12"),
    ("Current", "in the list"),
    (" cafe\u{301} ", "in the list"),
  )

  desk.press("6kcafé\rk{name}\r")
  expect desk.screen().contains(reason)
  desk.press("quiet hrs 6\rk{"駅".repeat(12)}\rkunwanted\x1b")
  expect desk.names() == ["Current", "café", "quiet hrs 6", "駅".repeat(12)]
  expect desk.app.dialog is none and not desk.app.policy().has_points()
  expect desk.app.day == 1 and not desk.app.is_paused and not desk.session.has_quit()
}

fn desk_with_eight_kept() -> Desk {
  var desk = Desk.new()
  desk.press("4x6HST")  // With 11 stops, removing the first moves both ends of the line.
  for number in 1..=8 { desk.press("kEverything {number}\r") }
  desk
}

test "a ninth policy is refused until one is dropped" {
  var desk = desk_with_eight_kept()
  for keys in ["k", "ninth\r"] {
    desk.press(keys)
    expect desk.screen().contains("kept 8 policies already") and not desk.names().has("ninth")
  }

  desk.press("\x1b")
  desk.press("{down}xkninth\r")
  expect desk.names()[1] == "Everything 2" and desk.names()[8] == "ninth"
}

test "she's told of every turn that an edit drops, from every policy" {
  var desk = desk_with_eight_kept()
  desk.press("4x")
  words = squeezed(desk.screen())
  expect words.contains("at Station in") and words.contains("at Ropewalk in")
  expect desk.names().all(name => words.count(name) == 2)
}

test "x drops the selected kept policy for good, and never the current one" {
  var desk = desk_with_four_kept()
  desk.press("4x6x")
  expect desk.screen().contains("Only a kept policy")
  desk.press("{down.repeat(4)}x{up}xkall\r4u")
  expect desk.names() == ["Current", "depot", "library", "all"]
  expect desk.points(3, :hold).is_empty()
}

test "a policy key changes and selects the current policy, and no other" {
  var desk = Desk.new()
  desk.press("6knothing\r{down}{right}")
  expect desk.app.selected_policy == 1
  desk.press(each("h", "s", "t", "H", "S", "T", "w{right}w"))
  expect desk.app.selected_policy == 0 and desk.app.policy() != Desk.new().app.policy()
  expect desk.app.study.policy(1) == Desk.new().app.policy()
}

test "studying, keeping and dropping leave the live day as it was" {
  set_time_limit(120s)
  var desk = Desk.new()
  desk.press("+++")
  desk.watch(5)
  desk.press("H")
  desk.watch(5)
  desk.press(each(" ", ""))
  before = desk.screen()
  desk.press("6kmine\r")
  desk.watch(5)
  desk.finish_study()
  desk.press("{down}x")
  expect desk.finished_rows() == [four_kept_rows[2].replace("all", "Current")]
  desk.press("1")
  expect desk.screen() == before and before.contains("changed at 0h25")
}

test "the selected policy's points and thresholds are shown" {
  var desk = desk_with_four_kept()
  desk.press("s{right}s")
  (row, hold, skip, turn) = each(
    (0, "0:10: nowhere", "Harbor, Ropewalk", "nowhere"),
    (2, "1:30: every stop", "nowhere", "nowhere"),
    (3, "1:30: nowhere", "nowhere", "Library"),
    (4, "0:10: Harbor", "nowhere", "nowhere"),
  )

  desk.press(down.repeat(row))
  expect desk.line("Hold") == "Hold for at most {hold}"
  expect desk.line("Skip") == "Skip pickups when at least 60% full: {skip}"
  expect desk.line("Turn") == "Turn early when the next bus is within 1:00: {turn}"
  expect desk.screen().contains("Stop: Ropewalk")
}

test "a long list of points scrolls, under all nine policies" {
  var desk = Desk.new(long_route(100))
  desk.press("6T")
  for number in 1..=8 { desk.press("kturns {number}\r") }
  expect not desk.screen().contains("99")
  desk.press(page_down.repeat(3))
  expect desk.screen().contains("99") and desk.screen().count("0 of 20") == 9
  desk.press(page_up.repeat(3))
  expect desk.screen().contains("Hold for") and desk.app.selected_policy == 0
}

test "the policy that takes a dropped one's place shows its points from the top" {
  var desk = Desk.new(long_route(100))
  desk.press("6HTkone\rSktwo\r{down}{page_down}")
  expect not desk.screen().contains("Hold for")
  desk.press("x")
  expect desk.screen().contains("Policies: two") and desk.screen().contains("Hold for")
}

test "the stops for a turn at Library" {
  set_time_limit(120s)
  var desk = Desk.new()
  desk.press_at("Library", "tklibrary\rt{down}v")
  desk.finish_study()
  expect desk.line("Stops").starts_with("Stops: library, 20 of 20 days")
  expect desk.line("Depot") == "Depot 4239 7:35 5:59 -1:36 11:37 12:02 +0:25 2009 1485 5:16"
  expect desk.line("Everyone")
    == "Everyone 76455 7:29 6:05 -1:24 11:15 11:35 +0:20 35889 27095 5:26"
  expect desk.line("Left behind")
    == "Left behind: 2179 alone, 18089 with your policy. Put off early: 5679."
  expect desk.row("Library")[1] == "T" and desk.screen().contains("Oak Road")

  // Here the arrows choose a stop, and x drops nothing.
  desk.press("{up}xvxv")
  expect desk.app.selected_stop == 3 and desk.app.selected_policy == 1
  expect desk.line("library") == four_kept_rows[3]
}

// The words of each row that Days is showing.
fn Desk.day_rows(edit self) -> List<Text> {
  screen = @screen()
  screen.lines()[3..21].map(squeezed).filter(row => not row.is_empty())
}

test "the days for holding at Depot" {
  set_time_limit(120s)
  var desk = Desk.new()
  desk.press("6hkdepot\rh{down}vv")
  desk.finish_study()
  expect desk.line("Days").starts_with("Days: depot, 20 of 20 days")
  rows = desk.day_rows()
  expect rows[0] == "4 3804 +2:57 +0:12 +3:09 2658 1215"
  desk.press(down.repeat(19))
  last = desk.day_rows()[17]
  for (row, day, trip) in [
    (rows[1], "13", "+0:33"),
    (rows[2], "20", "+0:11"),
    (last, "10", "-3:05"),
  ] {
    expect row.words().get(0) == day and row.words().get(4) == trip
  }
}

test "the selection stays with the day that she chose, as worse ones finish" {
  var desk = Desk.new()
  desk.press("6hd3\rvv")
  desk.finish_study()
  desk.press("{down}{up}")
  chosen = desk.app.selected_day
  desk.press("d4\r")
  desk.finish_study()
  expect desk.day_rows()[0].starts_with("4 ")
  expect chosen is not none and desk.app.selected_day == chosen
}

fn quiet_study(riders_per_hour: u8) -> Desk {
  var desk = Desk.new(quiet_route(riders_per_hour))
  desk.press("6Hd8\r")
  desk.finish_study()
  desk
}

test "the figures for a route that has hardly any riders" {
  var desk = quiet_study(1)
  expect desk.row("Current").last_items(4) == ["2", "0", "0", "1"]
  desk.press("v")
  expect desk.row("Everyone")[1..4] == ["14", "2:15", "2:19"]
  desk.press("v")
  rows = desk.day_rows()
  expect rows.map(row => row.first_bytes(1)).join("") == "71234568"
  expect rows[0].words().get(4) == "+0:20"
}

test "a study of a route with no riders finishes, with no changes" {
  var desk = quiet_study(0)
  expect desk.line("Current") == "Current 8 of 8 · · · 0 0 0 0"
  desk.press("v")
  expect desk.screen().contains("Nobody's trip has changed")
  desk.press("v")
  expect desk.day_rows() == List.filled_by(8, index => "{index + 1} 0 · · · 0 0")
}

test "Enter plays the worst day, and asks before it loses a policy that isn't kept" {
  set_time_limit(120s)
  var desk = desk_with_four_kept()
  desk.finish_study()
  desk.press("{down}vv\r")
  expect desk.app.screen is :loops and desk.app.day == 4 and desk.app.experiment.now() == 0
  expect desk.points(0, :hold) == ["Depot"] and desk.app.policy().max_hold == 90
  desk.finish_day()
  desk.press("2")
  expect desk.screen().contains("2658 worse off")

  desk.press("S6v{down}{down}")
  (screen, policy) = (desk.screen(), copy desk.app.policy())
  for no in ["n", "\x1b", "\r", "q"] {
    desk.press("\rxYH1r{down}")
    expect desk.screen().contains(`Lose it, and use "all"?`)
    desk.press(no)
    expect desk.screen() == screen and desk.app.policy() == policy and not desk.session.has_quit()
  }

  desk.press("\ry")
  expect desk.app.screen is :loops and desk.app.day == 4 and desk.app.experiment.now() == 0
  expect desk.points(0, :hold).size == 12 and desk.points(0, :skip).is_empty()
  expect not desk.screen().contains("changed at")
}

test "Enter only asks if the current policy has points, is being replaced and has no kept twin" {
  var desk = Desk.new()
  desk.watch(5)
  desk.press("6hkdepot\rHkall\r")
  (keys, asks) = each(
    (copy down, false),
    ("Hw{left}w{down}", false),
    (copy "S", false),
    ("S{down}", true),
    ("w{down}{left}w{down}{down}", true),
    ("{move_step(1)}{down}", true),
    ("{move_step(1)}{move_step(-1)}{down}", false),
  )

  desk.press("{keys}\r")
  expect desk.screen().contains("Lose it") == asks and (desk.app.screen is :study) == asks
  expect (desk.app.experiment.now() > 0) == asks
}

test "Enter does nothing in Stops, or in Days before one has finished" {
  var desk = Desk.new()
  desk.press("6{each("v", "vv")}{down}\r")
  expect desk.app.screen is :study and desk.app.dialog is none
}

test "y plays the day that she chose, even if a worse one finished while she was being asked" {
  var desk = Desk.new()
  desk.press("6hkdepot\rS{down}d4\rvv")
  while desk.app.study.counted_days(1).is_empty() { desk.app.study_for(100_000) }
  desk.press("\r")
  desk.finish_study()
  desk.press("y")
  expect desk.app.screen is :loops and desk.app.day == 1
}

test "on a long route, Stops scrolls and keeps its totals and sentences in sight" {
  var desk = Desk.new(long_route(30))
  desk.press("6Hd1\rv{left}")
  desk.finish_study()
  expect ["Street 29", "Everyone", "Put off early"].all(text => desk.screen().contains(text))
}

test "all of a shorter study's days are in sight, though she had scrolled past them" {
  var desk = quiet_study(1)
  desk.press("d200\rvv")
  desk.finish_study()
  desk.press("{down.repeat(each(60, 199))}d8\r")
  expect desk.day_rows().map(row => row.first_bytes(1)).join("") == "71234568"
}

test "the figures for five policies that hold in steps, each of which keeps its own" {
  set_time_limit(120s)
  var desk = Desk.new()
  desk.press("6w{right.repeat(33)}wHkall 1\r{move_step(3)}kall 30\r{move_step(3)}kall 60\r")
  desk.press("Hh{move_step(-6)}kdepot 1\r{move_step(6)}kdepot 60\rh")
  kept: List<Text> = [
    "all 1 20 of 20 -5:39 +1:01 -4:40 21732 1108 20 0",
    "all 30 20 of 20 -5:36 +1:52 -3:45 26574 3272 20 0",
    "all 60 20 of 20 -5:25 +3:24 -2:02 34385 10722 19 1",
    "depot 1 20 of 20 -4:39 +0:46 -3:54 24260 3454 20 0",
    "depot 60 20 of 20 -4:22 +0:56 -3:28 25160 5417 20 0",
  ]

  expect desk.finished_rows()[1..] == kept
  desk.press("{down.repeat(5)}\r6")
  expect desk.line("Current") == kept[4].replace("depot 60", "Current")
  desk.press(move_step(-1))
  expect desk.line("Hold in") == "Hold in steps of 0:50"
  expect desk.line("Current") == "Current 0 of 20 · · · 0 0 0 0"
  expect desk.names()[1..].map(name => desk.line(name)) == kept

  desk.press("{down}{down}")
  expect desk.line("Hold in") == "Hold in steps of 0:30"
  desk.press("\r")
  expect desk.screen().contains(`Lose it, and use "all 30"?`)
  desk.press("yw")
  expect desk.app.screen is :loops and desk.screen().contains("Hold in steps of 0:30")
  desk.press("w2")
  desk.finish_day()
  expect desk.row("Everyone").last_items(3) == ["2482", "1409", "2:54"]
}

test "a step that's longer than its own policy's limit is said to be cut short" {
  set_time_limit(120s)
  var desk = Desk.new()
  cut = "Hold in steps of 5:00, cut to 1:30 by the limit"
  desk.press("6H{move_step(30)}w")
  expect desk.screen().contains("│ {cut} ")
  desk.press("wkcut\rw{right.repeat(20)}")
  expect desk.screen().contains("│ Hold in steps of 5:00, cut to 4:50 by the limit ")
  desk.press(right)
  expect desk.screen().contains("│ Hold in steps of 5:00 ") and not desk.screen().contains("cut to")
  desk.press("{right.repeat(12)}w")
  desk.finish_study()
  expect desk.row("Current")[6] == "+75:46" and desk.line("Hold in") == "Hold in steps of 5:00"
  desk.press(down)
  expect desk.row("cut")[6] == "+0:01" and desk.line("Hold in") == cut
}

test "the step's line is in sight under all nine policies" {
  var desk = desk_with_eight_kept()
  expect desk.line("Hold in") == "Hold in steps of 0:01" and desk.screen().count("0 of 20") == 9
  desk.press(move_step(30))
  expect desk.line("Hold in") == "Hold in steps of 5:00, cut to 1:30 by the limit"
}

test "the live day still stands still once the study has finished" {
  set_time_limit(120s)
  var desk = Desk.new()
  desk.press("{move_step(3)}H")
  desk.watch(10)
  expect desk.app.is_running() and desk.app.experiment.now() == 60
  desk.press("6")
  while desk.app.is_studying() { desk.watch(1) }
  desk.watch(5 * app.ticks_per_second)
  expect desk.screen().contains("20 of 20") and desk.app.experiment.now() == 60

  // Nor does it make that time up afterward.
  desk.press("1")
  desk.watch(1)
  expect desk.app.experiment.now() == 66
}
