// The styles and wording that the screens share.
import extra/tui { Color, Run, Style }
import ./policy { Marks, Measure }

pub const plain = Style {}
pub const muted = Style { dim: true }
pub const strong = Style { bold: true }
pub const alarm = Style { color: :red, bold: true }

pub const yours_title = "With your policy"
pub const baseline_title = "Left alone"

pub table color_of(measure: Measure) -> Color {
  :hold => :blue
  :skip => :magenta
  :turn => :cyan
}

// A colored initial for each measure that's set at a stop.
pub fn initials(marks: Marks) -> List<Run> {
  Measure.all.filter(measure => marks.has(measure)).map(measure => Run {
    text: measure.name.first_bytes(1).upper_ascii(),
    style: Style { color: color_of(measure), bold: true },
  })
}

// Minutes and seconds, as in 12:05.
pub fn span(seconds: Int) -> Text {
  require seconds >= 0

  "{seconds / 60}:{(seconds % 60).zero_pad(2)}"
}

// The time since the day began, as in 1h05.
pub fn clock(seconds: Int) -> Text { "{seconds / 3600}h{(seconds / 60 % 60).zero_pad(2)}" }

expect span(725) == "12:05" and clock(3959) == "1h05"
