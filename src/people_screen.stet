// The people from one stop whom the policy made worse off, and what happened to each of them.
import extra/term_ui as ui
import ./app { App }
import ./comparison
import ./look
import ./trip { Trip }

const columns = [
  ui.TableColumn { title: "came", width: :fixed(5), align: :right },
  ui.TableColumn { title: "going to", width: :fixed(12) },
  ui.TableColumn { title: "wait", width: :fixed(6), align: :right },
  ui.TableColumn { title: "ride", width: :fixed(6), align: :right },
  ui.TableColumn { title: "in all", width: :fixed(6), align: :right },
  ui.TableColumn { title: " what happened" },
]

pub fn show(edit app: App) {
  people = app.experiment.worse_off(app.selected_stop)
  stop = app.route().stops[app.selected_stop].name
  ui.label("{people.size.with_noun("person", "people")} from {stop} worse off", style: look.strong)
  selected = ui.table_list("people", columns, people.size, app.selected_person, (row, column) => {
    person_cell(app, people[row], column)
  })

  app.select_person(selected)
}

fn person_cell(app: App, rider: Size, column: Size) {
  yours = app.experiment.yours.trips[rider]
  baseline = app.experiment.baseline.trips[rider]
  now = app.experiment.now()
  match column {
    0 => ui.label(look.clock(yours.rider.appeared), align: :right)
    1 => ui.label(app.route().stops[yours.rider.destination].name)
    2 => change_cell(yours.waiting_time(now) - baseline.waiting_time(now))
    3 => change_cell(yours.riding_time(now) - baseline.riding_time(now))
    4 => change_cell(comparison.seconds_lost(yours, baseline, now))
    else => ui.label(" {story(yours)}")
  }
}

fn change_cell(seconds: Int) {
  ui.label(look.change(seconds), style: look.for_change(seconds), align: :right)
}

fn story(trip: Trip) -> Text {
  var events = List<Text>()
  match trip.place {
    :waiting_at(_) => events.push("still waiting")
    :on_bus(_) => events.push("still riding")
    :arrived => {}
  }

  if trip.was_left_behind { events.push("left behind") }
  if trip.was_put_off { events.push("put off") }
  if trip.seconds_held > 0 { events.push("held {look.span(trip.seconds_held)}") }
  if events.is_empty() { "the buses ran differently" } else { events.join(", ") }
}
