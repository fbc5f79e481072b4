test "the bar shows one person who is worse off among a million who are better off" {
  (large_changes, last) = each((0, "░"), (1, "▓"))
  tally = Tally {
    riders: 1_000_001,
    better: Side { riders: 1_000_000 },
    worse: Side { riders: 1, large_changes },
  }

  expect outcome_bar(tally, 10).map(run => run.text).join("") == "▒".repeat(9) + last
}

test "the verdict is given if anyone's trip has changed, even if it's only for the worse" {
  tally = Tally { riders: 9, worse: Side { riders: 1, seconds: 1 }, left_behind: 3, put_off: 2 }
  var session = ui.Session.new((80, 24))
  screen =
    session.render((edit provider) => with ui.View = edit provider { verdict(tally, 9) }).text()
  expect screen.lines()[..4] == [
    "········░",
    "Nobody is better off.",
    "1 worse off, by 0:01 on average, and 0 of them by 5 minutes or more.",
    "With your policy, 3 left behind and 2 put off early.",
  ]
}
