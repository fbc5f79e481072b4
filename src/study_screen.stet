// The policies side by side, over many days.
import extra/term_ui as ui
import extra/tui { Run, Style }
import ./app { App }
import ./compare_screen
import ./comparison { Tally, large_change }
import ./figures
import ./look { hints }
import ./policy { Measure, Policy, threshold_of }
import ./route { Route }
import ./study { Study }

// The study works for this long between frames, which is about as long as a key has to wait.
const work_time = 20ms

// The most work between two readings of the clock, in simulated seconds times the square of the
// route's size. That's about a minute of the sample route, and takes a small part of `work_time`.
const work_per_reading = 20_000

const rows_per_page = 5

// The widest figure sets each column's width, so that none is ever cut short.
fn figure_column(title: Str) -> ui.TableColumn {
  ui.TableColumn { title, width: :fit, align: :right }
}

const outcome_columns =
  ["  wait", "  ride", "  trip", " worse", "by {large_change / 60} min"].map(figure_column)

const policy_columns: List<ui.TableColumn> = [
  ui.TableColumn { title: "Policy" },
  figure_column("days"),
]
  + outcome_columns
  + [figure_column("helped"), figure_column("hurt")]

const day_columns: List<ui.TableColumn> =
  [figure_column("Day"), figure_column("  riders")] + outcome_columns

pub fn work(edit app: App) {
  // A second's cost grows with the square of the stops and of the buses, so the clock is read more
  // often on a large route.
  size = app.route().stops.size + app.route().service.buses
  seconds = max(work_per_reading / size / size, 1)
  deadline = Clock.monotonic() + work_time
  while not app.study.is_finished() and Clock.monotonic() < deadline { app.study_for(seconds) }
}

pub fn show(edit app: App) {
  ui.with_size((columns, _) => {
    ui.column(width: :fixed(min(columns, look.max_table_width)), height: :fill, () => {
      ui.row(() => {
        ui.label(title(app), style: look.strong, width: :fill)
        hints([("v", "view"), ("d", "days"), ("k", "keep")])
      })

      match app.study_view {
        :policies => policies(edit app)
        :stops => stops(edit app)
        :days => day_list(edit app)
      }
    })
  })

  if ui.is_pressed(:char('v')) { app.next_study_view() }
  if ui.is_pressed(:char('d')) { app.ask(:day_count) }
  if ui.is_pressed(:char('k')) { app.ask_for_name() }
}

fn title(app: App) -> Text {
  name = app.study.rows[app.selected_policy].name
  days = progress(app.study, app.selected_policy)
  match app.study_view {
    :policies => "Policies: {name}"
    :stops => "Stops: {name}, {days} days"
    :days => "Days: {name}, {days} days"
  }
}

fn policies(edit app: App) {
  // These come before the table, which would take them.
  if ui.is_pressed(:page_down) { ui.scroll_by(points_name(app), rows_per_page) }
  if ui.is_pressed(:page_up) { ui.scroll_by(points_name(app), -rows_per_page) }
  selected = ui.table_list(
    "policies",
    policy_columns,
    app.study.rows.size,
    app.selected_policy,
    takes_focus: false,
    height: :fixed(app.study.rows.size + 1),
    (row, column) => {
      cell = policy_cells(app.study, row)[column]
      ui.label(cell.text, style: cell.style, align: policy_columns[column].align)
    },
  )
  app.select_policy(selected)
  ui.separator()
  ui.scroll(points_name(app), takes_focus: false, () => {
    policy = app.study.policy(app.selected_policy)
    for measure in Measure.all {
      ui.styled_text([
        Run {
          text: "{look.threshold(policy, threshold_of(measure))}: ",
          style: Style { color: look.color_of(measure) },
        },
        Run { text: points(policy, measure, app.route()) },
      ])
    }

    ui.label(look.threshold(policy, :hold_step), style: Style { color: look.color_of(:hold) })
  })

  footer(app, [("↑↓", "select"), ("enter", "make current"), ("x", "drop"), ("pgdn", "more points")])
  if ui.is_pressed(:enter) { app.ask_or_watch(app.day) }
  if ui.is_pressed(:char('x')) { app.drop_selected() }
}

// Each policy's points scroll by themselves. Its row wouldn't do, since a drop gives that to
// another.
fn points_name(app: App) -> Text { "points {app.study.rows[app.selected_policy].name}" }

fn points(policy: Policy, measure: Measure, route: Route) -> Text {
  var names = List<Text>()
  for stop, marks in policy.marks {
    if marks.has(measure) { names.push(route.stops[stop].name) }
  }

  if names.is_empty() { return "nowhere" }
  if names.size == route.stops.size { "every stop" } else { names.join(", ") }
}

fn stops(edit app: App) {
  days = app.study.counted_days(app.selected_policy)
  selected = compare_screen.by_stop(
    app,
    app.study.policy(app.selected_policy),
    figures.overall(days),
    stop => figures.from_stop(days, stop),
  )
  app.select_stop(selected)
}

fn day_list(edit app: App) {
  days = app.study.counted_days(app.selected_policy)
  order = figures.worst_first(days)

  // Rows move as days finish, so the selection goes by the day's number.
  chosen = order.find_where(day => app.selected_day == day)
  selected = ui.table_list("days", day_columns, order.size, chosen else 0, (row, column) => {
    cell = day_cells(order[row], days[order[row] - 1].overall)[column]
    ui.label(cell.text, style: cell.style, align: :right)
  })

  app.select_day(if chosen is none and selected == 0 { none } else { order[selected] })
  footer(app, [("↑↓", "select"), ("enter", "watch this day")])
  if order.get(selected) is some(day) and ui.is_pressed(:enter) { app.ask_or_watch(day) }
}

// It names the selected stop, since that's where the policy keys act.
fn footer(app: App, keys: [(Str, Str)]) {
  ui.row(() => {
    hints(keys)
    ui.label("Stop: {app.route().stops[app.selected_stop].name}", align: :right, width: :fill)
  })
}

fn progress(study: Study, row: Size) -> Text {
  "{study.counted_days(row).size} of {study.day_count}"
}

fn policy_cells(study: Study, row: Size) -> List<Run> {
  days = study.counted_days(row)
  var cells: List<Run> = [Run { text: study.rows[row].name }, Run { text: progress(study, row) }]
  cells.append(outcome_cells(figures.overall(days)))
  cells.push(Run { text: "{figures.days_helped(days)}" })
  cells.push(Run { text: "{figures.days_hurt(days)}" })
  cells
}

fn day_cells(day: Int, tally: Tally) -> List<Run> {
  [Run { text: "{day}" }, Run { text: "{tally.riders}" }] + outcome_cells(tally)
}

fn outcome_cells(tally: Tally) -> List<Run> {
  changes = figures.changes(tally)
  var cells = [changes.wait, changes.ride, changes.trip].map(seconds => Run {
    text: look.change(seconds),
    style: look.for_change(seconds),
  })

  for riders in [tally.worse.riders, tally.worse.large_changes] {
    cells.push(Run { text: "{riders}", style: look.for_change(riders) })
  }

  cells
}
