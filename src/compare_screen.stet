// Waiting and riding time by stop, and how many people gained and lost.
import extra/term_ui as ui
import extra/tui { Run, Style }
import ./app { App }
import ./comparison { Side, Tally, large_change }
import ./figures
import ./look { cell }
import ./policy { Marks, Policy }

pub fn show(edit app: App) {
  comparison = app.experiment.compare()
  selected = by_stop(app, app.policy(), comparison.overall, stop => comparison.by_stop[stop])
  app.select_stop(selected)
}

// Draws the table and the sentences under it. Returns the stop that's now selected.
pub fn by_stop(app: App, policy: Policy, overall: Tally, tally_at: fn(Size) -> Tally) -> Size {
  var selected = app.selected_stop
  ui.with_size((columns, _) => {
    width = min(columns, look.max_table_width)
    row_width = max(width - 1, 0)  // The list keeps a column for its scroll bar.
    ui.column(width: :fixed(width), () => {
      ui.column(width: :fixed(row_width), headings)
      count = app.route().stops.size
      selected = ui.list("stops", count, selected, height: :at_most(count), stop => {
        tally_row(app.route().stops[stop].name, policy.marks[stop], tally_at(stop))
      })

      ui.column(
        width: :fixed(row_width),
        style: look.strong,
        () => tally_row("Everyone", Marks {}, overall),
      )
      ui.separator()
      verdict(overall, width)
    })
  })

  selected
}

fn headings() {
  ui.label(
    "── average wait ──  ── average ride ──  ── whole trip ───",
    style: look.muted,
    align: :right,
  )
  ui.row(() => {
    ui.label("From", style: look.muted, width: :fill)
    ui.label("riders  alone yours change  alone yours change better worse    by", style: look.muted)
  })
}

fn tally_row(name: Str, marks: Marks, tally: Tally) {
  var cells: List<Run> = [cell(look.count(tally.riders), 6)]
  cells.append(time_cells(tally.baseline.waiting, tally.yours.waiting, tally.riders))
  cells.append(time_cells(tally.baseline.riding, tally.yours.riding, tally.riders))
  cells.push(cell(look.count(tally.better.riders), 7, look.for_change(-tally.better.riders)))
  cells.push(cell(look.count(tally.worse.riders), 6, look.for_change(tally.worse.riders)))
  cells.push(cell(look.average(tally.worse.seconds, tally.worse.riders), 6))
  ui.row(() => {
    ui.label(name, width: :fill)
    ui.styled_text(look.initials(marks), wraps: false, align: :right, width: :fixed(4))
    ui.styled_text(cells, wraps: false)
  })
}

fn time_cells(baseline: Int, yours: Int, riders: Int) -> List<Run> {
  change = figures.average_change(baseline, yours, riders)
  [
    cell(look.average(baseline, riders), 7),
    cell(look.average(yours, riders), 6),
    cell(look.change(change), 7, look.for_change(change)),
  ]
}

fn verdict(overall: Tally, width: Size) {
  if overall.better.riders == 0 and overall.worse.riders == 0 {
    return ui.text("Nobody's trip has changed yet. Choose a stop, and press h, s or t.")
  }

  ui.styled_text(outcome_bar(overall, width), wraps: false)

  // These wrap, since the figures of many days can be too long for one line.
  ui.text(describe(overall.better, "better"), style: look.gain)
  ui.text(describe(overall.worse, "worse"), style: look.loss)
  ui.text(
    "Left behind: {overall.left_behind_alone} alone, {overall.left_behind} with your policy. Put off early: {overall.put_off}."
  )
}

fn describe(side: Side, word: Str) -> Text {
  if side.riders == 0 { return "Nobody is {word} off." }
  average = look.average(side.seconds, side.riders)
  "{side.riders} {word} off, by {average} on average, and {side.large_changes} of them by {large_change / 60} minutes or more."
}

// Lines everyone up, from those who gained most to those who lost most. The bands' ends are rounded
// down, so that the last one shows however small it is.
fn outcome_bar(tally: Tally, width: Size) -> List<Run> {
  bands: [(Int, Str, Style); 5] = [
    (tally.better.large_changes, "█", look.gain),
    (tally.better.riders - tally.better.large_changes, "▒", look.gain),
    (tally.riders - tally.better.riders - tally.worse.riders, "·", look.muted),
    (tally.worse.riders - tally.worse.large_changes, "░", look.loss),
    (tally.worse.large_changes, "▓", look.loss),
  ]

  var runs = List<Run>(), riders = 0, drawn = 0
  for (count, glyph, style) in bands {
    riders += count
    end = riders * width / tally.riders
    runs.push(Run { text: glyph.repeat(end - drawn), style })
    drawn = end
  }

  runs
}
