import ./desk { Desk, down, left, move_step, right, set_service }
import ./person { Person, desk_with_every_measure, gains, losses, people_of }
import ./route { sample }
import ./trip { Trip }

test "the bar shows one person who is worse off among a million who are better off" {
  (large_changes, last) = each((0, "░"), (1, "▓"))
  tally = Tally {
    riders: 1_000_001,
    better: Side { riders: 1_000_000 },
    worse: Side { riders: 1, large_changes },
  }

  expect outcome_bar(tally, 10).map(run => run.text).join("") == "▒".repeat(9) + last
}

// The verdict on a screen of 80 columns, with a bar of 9.
fn verdict_text(tally: Tally) -> Text {
  var session = ui.Session.new((80, 24))
  session.render((edit provider) => with ui.View = edit provider { verdict(tally, 9) }).text()
}

const one_worse_off = Tally { riders: 9, worse: Side { riders: 1, seconds: 1 } }

test "the verdict is given if anyone's trip has changed, even if it's only for the worse" {
  screen = verdict_text(Tally { ..one_worse_off, left_behind_alone: 4, left_behind: 3, put_off: 2 })
  expect screen.lines()[..4] == [
    "········░",
    "Nobody is better off.",
    "1 worse off, by 0:01 on average, and 0 of them by 5 minutes or more.",
    "Left behind: 4 alone, 3 with your policy. Put off early: 2.",
  ]
}

test "those left behind aren't shown until someone's trip has changed" {
  expect not verdict_text(Tally { riders: 9, left_behind_alone: 3, left_behind: 3 })
    .contains("Left behind")
}

test "the last line has room for figures of seven digits" {
  tally = Tally {
    ..one_worse_off,
    left_behind_alone: 1_234_567,
    left_behind: 9_999_999,
    put_off: 7_654_321,
  }

  expect verdict_text(tally)
    .contains("Left behind: 1234567 alone, 9999999 with your policy. Put off early: 7654321.")
}

test "figures that are too long for one line aren't cut off" {
  side = Side { riders: 100_000_001, large_changes: 100_000_000, seconds: 90_000_000_000 }
  text = verdict_text(Tally {
    riders: 207_360_000,
    better: side,
    worse: side,
    left_behind_alone: 207_000_000,
    left_behind: 207_000_000,
    put_off: 123_456_789,
  })

  expect text.count("more.") == 2 and text.contains("123456789.")
}

fn mean(seconds: [Int]) -> Int {
  (F64(seconds.sum()) / F64(seconds.size)).round().to_int() else panic("there's nothing to average")
}

test "the comparison shows the times of the people who began at each stop" {
  var desk = Desk.new()
  desk.press("2")
  expect desk.screen().contains("Nobody's trip has changed yet")
  desk.press("h{right}{right}{right}s{right}t")
  desk.finish_day()

  // Library is where buses turn, so people from other stops wait there too.
  yours = desk.app.experiment.yours.trips.filter(trip => trip.rider.origin == 4)
  alone = desk.app.experiment.baseline.trips.filter(trip => trip.rider.origin == 4)
  now = desk.app.experiment.now()
  waits = [alone, yours].map(trips => mean(trips.map(trip => trip.waiting_time(now))))
  rides = [alone, yours].map(trips => mean(trips.map(trip => trip.riding_time(now))))
  later = List.filled_by(yours.size, index => yours[index].since - alone[index].since)
  expect desk.row("Library")[..11] == [
    "Library",
    "T",
    "{yours.size}",
    look.span(waits[0]),
    look.span(waits[1]),
    look.change(waits[1] - waits[0]),
    look.span(rides[0]),
    look.span(rides[1]),
    look.change(rides[1] - rides[0]),
    "{later.count(seconds => seconds < 0)}",
    "{later.count(seconds => seconds > 0)}",
  ]
}

// The average without the policy, the average with it, and the change.
fn averages(people: [Person], time_of: fn(Trip, Size) -> Int) -> List<Text> {
  alone = mean(people.map(person => time_of(person.alone, person.now)))
  yours = mean(people.map(person => time_of(person.yours, person.now)))
  [look.span(alone), look.span(yours), look.change(yours - alone)]
}

test "every figure for a stop, and for everyone, follows from those people's trips" {
  var desk = desk_with_every_measure(each(false, true))
  everyone = people_of(desk)
  var groups = Map<Text, List<Person>>()
  for stop, details in sample().stops {
    groups[details.name] = everyone.filter(person => person.yours.rider.origin == stop)
  }

  groups["Everyone"] = everyone
  for name, people in groups {
    waits = averages(people, (trip, now) => trip.waiting_time(now))
    rides = averages(people, (trip, now) => trip.riding_time(now))
    sides = "{gains(people).size} {losses(people).size} {look.span(mean(losses(people)))}"
    desk.press("2")
    expect desk.row(name).last_items(10).join(" ")
      == "{people.size} {waits.join(" ")} {rides.join(" ")} {sides}"
    desk.press("1")
    expect desk.screen().contains("{name} wait {waits[2]} ride {rides[2]}")
    desk.press(right)
  }
}

test "the comparison's sentences and its bar give each side its own figures" {
  var desk = desk_with_every_measure(each(false, true))
  desk.press("2")
  people = people_of(desk)
  bar = desk.row("█")[0]
  (word, changes, small, large) =
    each(("better", gains(people), "▒", "█"), ("worse", losses(people), "░", "▓"))
  large_count = changes.count(seconds => seconds >= 5 * 60)
  average = look.span(mean(changes))
  expect desk.screen()
    .lines()
    .has(
      "{changes.size} {word} off, by {average} on average, and {large_count} of them by 5 minutes or more."
    )

  // Each band is less than a cell from its share of the 80.
  for (glyph, count) in [(large, large_count), (small, changes.size - large_count)] {
    expect (bar.count(glyph) * people.size - 80 * count).abs() < people.size
  }
}

test "the last line counts the people left behind so far in each copy" {
  var desk = desk_with_every_measure(each(false, true))
  desk.press("2")
  people = people_of(desk)
  alone = people.count(person => person.alone.was_left_behind)
  yours = people.count(person => person.yours.was_left_behind)
  put_off = people.count(person => person.yours.was_put_off)
  expect desk.line("Left behind")
    == "Left behind: {alone} alone, {yours} with your policy. Put off early: {put_off}."
}

// Presses these keys, runs the day, and reads the comparison's Everyone row and its last line:
// riders | wait alone, yours | ride alone, yours | better, worse, by | left behind alone, yours |
// put off.
fn figures_after(keys: Str) -> Text {
  var desk = Desk.new()
  desk.press(keys)
  desk.finish_day()
  desk.press("2")
  expect desk.screen().contains("all arrived")
  row = desk.row("Everyone")
  last = desk.row("Left behind:")
  "{row[1]} | {row[2]} {row[3]} | {row[5]} {row[6]} | {row[8..].join(" ")} | {last[2]} {last[4]} | {last[11].trim_suffix(".")}"
}

const turn_at_library = "{right.repeat(4)}t"

test "the figures for a turn at Library, on three days" {
  expect figures_after(turn_at_library)
    == "3906 | 7:25 5:54 | 11:19 11:43 | 1890 1382 8:13 | 301 853 | 321"
  expect figures_after("{turn_at_library}n")
    == "3900 | 8:11 5:51 | 11:11 11:36 | 2014 1291 6:48 | 15 834 | 328"
  expect figures_after("{turn_at_library}nn")
    == "3795 | 7:48 6:43 | 11:19 11:39 | 2331 940 7:14 | 0 1061 | 207"
}

test "the figures for turns at Market and Library, with a turning gap of 1:30" {
  expect figures_after("{turn_at_library}{left}tw{down}{down}{right.repeat(3)}w")
    == "3906 | 7:25 5:17 | 11:19 11:50 | 2248 1032 7:35 | 301 1176 | 373"
}

test "the figures for turning everywhere, and holding at Station" {
  expect figures_after("T{right}{right}h")
    == "3906 | 7:25 3:08 | 11:19 12:24 | 2266 1314 2:52 | 301 510 | 524"
}

test "the figures for turns at Station and Town Hall, which take 3 minutes" {
  expect figures_after("{set_service(:turn, 180)}{right.repeat(2)}t{right.repeat(7)}t")
    == "3906 | 7:25 5:36 | 11:19 12:00 | 2337 863 9:00 | 301 1079 | 255"
}

test "the figures for turns everywhere, which take 3 minutes, and holding at College" {
  expect figures_after("{set_service(:turn, 180)}T{right.repeat(8)}h")
    == "3906 | 7:25 3:16 | 11:19 12:24 | 2410 1368 3:28 | 301 651 | 478"
}

test "the figures for turns that take more than a lap" {
  expect figures_after("{set_service(:turn, 1100)}T")
    == "3906 | 7:25 5:05 | 11:19 12:25 | 1811 1632 4:56 | 301 1010 | 493"
}

test "the figures for a day on which a crossing bus is rightly close behind" {
  expect figures_after("{set_service(:turn, 240)}T")
    == "3906 | 7:25 4:04 | 11:19 12:25 | 2081 1404 4:03 | 301 854 | 613"
}

test "the figures for a day on which a bus that's about to cross is rightly close behind" {
  service = set_service(:turn, 20) + set_service(:alight, 5)
  expect figures_after("{service}Tw{down}{down}{left.repeat(4)}w")
    == "3906 | 12:16 9:53 | 15:02 16:24 | 1905 1491 11:32 | 879 1781 | 406"
}

test "the figures for days without a turn" {
  expect figures_after("H") == "3906 | 7:25 1:50 | 11:19 12:28 | 2592 1283 2:13 | 301 14 | 0"
  expect figures_after("S") == "3906 | 7:25 8:03 | 11:19 11:17 | 1364 2260 2:16 | 301 1317 | 0"
}

test "the figures for steps of 0:30 at Depot and Harbor, with skipping and a turn" {
  points = "hS{turn_at_library}{right.repeat(2)}h"
  expect figures_after("{points}w{right.repeat(33)}w{move_step(3)}n")
    .starts_with("3900 | 8:11 2:10 | 11:11 11:31 | 2924 883 2:02 | 15 393 |")
}
