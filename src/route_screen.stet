// Where the planner enters the stops, their demand and the service.
import extra/term_ui as ui
import extra/tui { Run, Style }
import ./app { App }
import ./fields { Field, ServiceField, StopField }
import ./look { hints }

// The service is the last column, after those of the stops.
const service_column = StopField.all.size
const stops_width = 50
const service_width = 26
const number_width = 9

pub fn show(edit app: App) {
  ui.row(height: :fill, gap: 4, () => {
    ui.column(width: :fixed(stops_width), () => stops(app))
    ui.column(width: :fixed(service_width), () => service(app))
  })

  route = app.route()
  demand = route.stops.sum(stop => Int(stop.riders_per_hour))
  ui.label(
    "{route.stops.size} stops, {demand} riders an hour, {look.span(route.length())} of driving. An edit restarts the day.",
    style: look.muted,
  )
  hints([
    ("←↑↓→", "move"),
    ("enter", "edit"),
    ("a", "add stop"),
    ("x", "remove"),
    ("c", "clear route"),
    ("u", "undo"),
  ])
  keys(edit app)
}

fn keys(edit app: App) {
  if ui.is_pressed(:left) { app.route_column = max(app.route_column - 1, 0) }
  if ui.is_pressed(:right) { app.route_column = min(app.route_column + 1, service_column) }
  if ui.is_pressed(:up) { move_down(edit app, -1) }
  if ui.is_pressed(:down) { move_down(edit app, 1) }
  if ui.is_pressed(:enter) { app.ask(:field(selected_field(app), is_new_stop: false)) }
  if ui.is_pressed(:char('a')) { app.add_stop() }
  if ui.is_pressed(:char('x')) { remove_stop(edit app) }
  if ui.is_pressed(:char('c')) { app.dialog = :confirm_clear }
  if ui.is_pressed(:char('u')) { app.undo() }
}

fn remove_stop(edit app: App) {
  match selected_field(app) {
    :of_stop(_, _) => app.remove_stop()
    :of_service(_) => app.warning = "Move to a stop to remove it."
  }
}

fn move_down(edit app: App, rows: Int) {
  if app.route_column == service_column {
    app.service_row = (app.service_row + rows).floor_mod(ServiceField.all.size)
  } else {
    app.select_stop((app.selected_stop + rows).floor_mod(app.route().stops.size))
  }
}

fn selected_field(app: App) -> Field {
  if app.route_column == service_column { return :of_service(ServiceField.all[app.service_row]) }
  :of_stop(app.selected_stop, StopField.all[app.route_column])
}

fn stops(app: App) {
  stop_row(StopField.all.map(field => Run { text: field.title, style: look.muted }))
  ui.with_size((_, rows) => {
    // A long route scrolls to keep the selected stop in the middle.
    count = app.route().stops.size
    first = max(min(app.selected_stop - rows / 2, count - rows), 0)
    for stop in first..min(first + rows, count) {
      stop_row(StopField.all.map(field => value(app, :of_stop(stop, field))))
    }
  })
}

fn stop_row(cells: [Run]) {
  ui.row(() => {
    ui.label(cells[0].text, style: cells[0].style, width: :fill)
    for cell in cells[1..] {
      ui.label(cell.text, style: cell.style, align: :right, width: :fixed(number_width))
    }
  })
}

fn service(app: App) {
  ui.label("Service", style: look.muted)
  for field in ServiceField.all {
    ui.row(() => {
      ui.label(field.title, width: :fill)
      ui.styled_text([value(app, :of_service(field))], wraps: false)
    })
  }
}

fn value(app: App, field: Field) -> Run {
  Run {
    text: fields.shown(app.route(), field),
    style: Style { reverse: field == selected_field(app) },
  }
}
