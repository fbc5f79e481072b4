// The policies side by side, over many days.
import extra/term_ui as ui
import extra/tui { Run }
import ./app { App, Answer }
import ./comparison { Tally, large_change }
import ./figures
import ./look { hints }
import ./study { Study }

// The study works for this long between frames, which is about as long as a key has to wait.
const work_time = 20ms

// The widest figure sets each column's width, so that none is ever cut short.
fn figure_column(title: Str) -> ui.TableColumn {
  ui.TableColumn { title, width: :fit, align: :right }
}

const outcome_columns =
  ["  wait", "  ride", "  trip", " worse", "by {large_change / 60} min"].map(figure_column)

const policy_columns: List<ui.TableColumn> = [
  ui.TableColumn { title: "Policy" },
  figure_column("days"),
]
  + outcome_columns
  + [figure_column("helped"), figure_column("hurt")]

pub fn work(edit app: App) {
  // A second's cost grows with the square of the stops and of the buses, so the clock is read more
  // often on a large route.
  size = app.route().stops.size + app.route().service.buses
  seconds = max(20_000 / size / size, 1)
  deadline = Clock.monotonic() + work_time
  while not app.study.is_finished() and Clock.monotonic() < deadline { app.study_for(seconds) }
}

pub fn show(edit app: App) {
  ui.with_size((columns, _) => {
    ui.column(width: :fixed(min(columns, look.max_table_width)), height: :fill, () => {
      ui.row(() => {
        ui.label("Policies", style: look.strong, width: :fill)
        hints([("d", "days"), ("k", "keep")])
      })

      policies(edit app)
    })
  })

  if ui.is_pressed(:char('d')) { app.dialog = :day_count(Answer {}) }
  if ui.is_pressed(:char('k')) { app.ask_for_name() }
}

fn policies(edit app: App) {
  app.selected_policy = ui.table_list(
    "policies",
    policy_columns,
    app.study.rows.size,
    app.selected_policy,
    (row, column) => {
      cell = policy_cells(app.study, row)[column]
      ui.label(cell.text, style: cell.style, align: policy_columns[column].align)
    },
  )
  hints([("↑↓", "select"), ("x", "drop")])
  if ui.is_pressed(:char('x')) { app.drop_selected() }
}

fn progress(study: Study, row: Size) -> Text {
  "{study.counted_days(row).size} of {study.day_count}"
}

fn policy_cells(study: Study, row: Size) -> List<Run> {
  days = study.counted_days(row)
  var cells: List<Run> = [Run { text: study.rows[row].name }, Run { text: progress(study, row) }]
  cells.append(outcome_cells(figures.overall(days)))
  cells.push(Run { text: "{figures.days_helped(days)}" })
  cells.push(Run { text: "{figures.days_hurt(days)}" })
  cells
}

fn outcome_cells(tally: Tally) -> List<Run> {
  changes = figures.changes(tally)
  var cells = [changes.wait, changes.ride, changes.trip].map(seconds => Run {
    text: look.change(seconds),
    style: look.for_change(seconds),
  })

  for riders in [tally.worse.riders, tally.worse.large_changes] {
    cells.push(Run { text: "{riders}", style: look.for_change(riders) })
  }

  cells
}
