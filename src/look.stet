// The styles and wording that the screens share.
import extra/term_ui as ui
import extra/tui { Color, Run, Style }
import ./figures
import ./policy { Marks, Measure, Policy, Threshold }

pub const plain = Style {}
pub const muted = Style { dim: true }
pub const strong = Style { bold: true }
pub const gain = Style { color: :green }
pub const loss = Style { color: :red }
pub const alarm = Style { color: :red, bold: true }

pub const max_table_width = 96

pub const yours_title = "With your policy"
pub const baseline_title = "Left alone"

pub table color_of(measure: Measure) -> Color {
  :hold => :blue
  :skip => :magenta
  :turn => :cyan
}

// A colored initial for each measure that's set at a stop.
pub fn initials(marks: Marks) -> List<Run> {
  Measure.all.filter(measure => marks.has(measure)).map(measure => Run {
    text: measure.name.first_bytes(1).upper_ascii(),
    style: Style { color: color_of(measure), bold: true },
  })
}

// The letters start again after Z.
pub fn bus_letter(number: Size) -> Text { "{Char(u8('A' + number % 26))}" }

pub fn threshold(policy: Policy, which: Threshold) -> Text {
  match which {
    :max_hold => "Hold for at most {span(policy.max_hold)}"
    :crowded_at => "Skip pickups when at least {policy.crowded_at}% full"
    :turn_gap => "Turn early when the next bus is within {span(policy.turn_gap)}"
    :hold_step if policy.hold_step > policy.max_hold =>
      "Hold in steps of {span(policy.hold_step)}, cut to {span(policy.max_hold)} by the limit"
    :hold_step => "Hold in steps of {span(policy.hold_step)}"
  }
}

// Minutes and seconds, as in 12:05. Longer times are in hours, so that they fit the same column.
pub fn span(seconds: Int) -> Text {
  require seconds >= 0

  if seconds >= 100 * 3600 { return "{seconds / 3600}h" }
  if seconds >= 100 * 60 { return clock(seconds) }
  "{seconds / 60}:{(seconds % 60).zero_pad(2)}"
}

// The time since the day began, as in 1h05.
pub fn clock(seconds: Int) -> Text { "{seconds / 3600}h{(seconds / 60 % 60).zero_pad(2)}" }

pub fn change(seconds: Int) -> Text {
  if seconds < 0 { "-{span(-seconds)}" } else if seconds > 0 { "+{span(seconds)}" } else { "·" }
}

pub fn for_change(seconds: Int) -> Style {
  if seconds < 0 { gain } else if seconds > 0 { loss } else { muted }
}

pub fn average(seconds: Int, riders: Int) -> Text {
  if riders == 0 { "·" } else { span(figures.per_rider(seconds, riders)) }
}

pub fn count(riders: Int) -> Text {
  if riders >= 10_000_000 { return "{riders / 1_000_000}M" }
  if riders < 100_000 { "{riders}" } else { "{riders / 1000}k" }
}

// A table's cell, aligned to the right.
pub fn cell(text: Str, width: Size, style: Style = plain) -> Run {
  Run { text: text.pad_start(width), style }
}

// A line of keys and what they do.
pub fn hints(keys: [(Str, Str)]) {
  var runs = List<Run>()
  for (key, meaning) in keys {
    runs.push(Run { text: key, style: strong })
    runs.push(Run { text: " {meaning}  ", style: muted })
  }

  ui.styled_text(runs, wraps: false)
}

expect span(725) == "12:05" and span(7500) == "2h05" and span(400_000) == "111h"
expect change(-61) == "-1:01" and change(5) == "+0:05" and average(119, 2) == "1:00"
expect count(99_999) == "99999" and count(1_036_800) == "1036k" and count(20_736_000) == "20M"
expect for_change(1) == loss and for_change(-1) == gain and for_change(0) == muted
