test "the bar shows one person who is worse off among a million who are better off" {
  (large_changes, last) = each((0, "░"), (1, "▓"))
  tally = Tally {
    riders: 1_000_001,
    better: Side { riders: 1_000_000 },
    worse: Side { riders: 1, large_changes },
  }

  expect outcome_bar(tally, 10).map(run => run.text).join("") == "▒".repeat(9) + last
}

// The verdict on a screen of 80 columns, with a bar of 9.
fn verdict_text(tally: Tally) -> Text {
  var session = ui.Session.new((80, 24))
  session.render((edit provider) => with ui.View = edit provider { verdict(tally, 9) }).text()
}

const one_worse_off = Tally { riders: 9, worse: Side { riders: 1, seconds: 1 } }

test "the verdict is given if anyone's trip has changed, even if it's only for the worse" {
  screen = verdict_text(Tally { ..one_worse_off, left_behind_alone: 4, left_behind: 3, put_off: 2 })
  expect screen.lines()[..4] == [
    "········░",
    "Nobody is better off.",
    "1 worse off, by 0:01 on average, and 0 of them by 5 minutes or more.",
    "Left behind: 4 alone, 3 with your policy. Put off early: 2.",
  ]
}

test "those left behind aren't shown until someone's trip has changed" {
  expect not verdict_text(Tally { riders: 9, left_behind_alone: 3, left_behind: 3 })
    .contains("Left behind")
}

test "the last line has room for figures of seven digits" {
  tally = Tally {
    ..one_worse_off,
    left_behind_alone: 1_234_567,
    left_behind: 9_999_999,
    put_off: 7_654_321,
  }

  expect verdict_text(tally)
    .contains("Left behind: 1234567 alone, 9999999 with your policy. Put off early: 7654321.")
}

test "figures that are too long for one line aren't cut off" {
  side = Side { riders: 100_000_001, large_changes: 100_000_000, seconds: 90_000_000_000 }
  text = verdict_text(Tally {
    riders: 207_360_000,
    better: side,
    worse: side,
    left_behind_alone: 207_000_000,
    left_behind: 207_000_000,
    put_off: 123_456_789,
  })

  expect text.count("more.") == 2 and text.contains("123456789.")
}
