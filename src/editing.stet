// Changing the route. Every change restarts the day, since the two copies have to share one route
// from the start.
part of app

// A field that's being typed in. For a new stop, each field leads on to the next.
pub data Entry {
  field: Field,
  typed: Text = "",
  is_new_stop: Bool = false,
  was_refused: Bool = false,
}

// The route before an edit, with the policy's marks for its stops if the edit changed those too.
pub data Earlier { route: Route, marks: List<Marks>? }

// An empty entry keeps the field as it is.
pub fn App.submit(edit self, entry: Entry) {
  text = unicode.trim(entry.typed)
  if not text.is_empty() {
    changed = fields.written(@route(), entry.field, text) else {
      @dialog = :entry(Entry { ..entry, typed: "", was_refused: true })
      return
    }

    if changed != @route() { @change_route(changed, none) }
  }

  @dialog = none
  if entry.is_new_stop
      and entry.field is :of_stop(stop, field)
      and StopField.all.get(Int(field) + 1) is some(next) {
    @dialog = :entry(Entry { field: :of_stop(stop, next), is_new_stop: true })
  }
}

// Adds a stop after the selected one, and asks for its details.
pub fn App.add_stop(edit self) {
  at = @selected_stop + 1
  var changed = copy @route()

  // allow(slow-guard): the name is only a few bytes long.
  changed.stops.insert(at, new_stop("Stop {changed.stops.size + 1}"))
  @change_route(changed, @policy.marks)
  @policy.marks.insert(at, Marks {})
  @selected_stop = at
  @fit_to_stops()
  @dialog = :entry(Entry { field: :of_stop(at, :label), is_new_stop: true })
}

pub fn App.remove_stop(edit self) {
  if @route().stops.size == min_stops {
    @warning = "A route needs at least two stops."
    return
  }

  var changed = copy @route()
  changed.stops.remove(@selected_stop)
  @change_route(changed, @policy.marks)
  @policy.marks.remove(@selected_stop)
  @fit_to_stops()
}

// Leaves the smallest route there can be, to build on.
pub fn App.clear_route(edit self) {
  cleared = Route { stops: [new_stop("Stop 1"), new_stop("Stop 2")], service: @route().service }
  marks = replace(edit @policy.marks, Policy.unchanged(cleared).marks)
  if cleared != @route() or marks != @policy.marks { @change_route(cleared, marks) }
  @selected_stop = 0
}

pub fn App.undo(edit self) {
  earlier = @history.pop() else {
    @warning = "There's nothing to undo."
    return
  }

  if earlier.marks is some(marks) { @policy.marks = marks }
  @start_day(earlier.route)
  @fit_to_stops()
}

fn App.change_route(edit self, changed: Route, take marks_to_restore: List<Marks>?) {
  @history.push(Earlier { route: @route(), marks: marks_to_restore })
  @start_day(changed)
}

// Adding or removing a stop moves the far end of the line, perhaps onto a turning point.
fn App.fit_to_stops(edit self) {
  @selected_stop = min(@selected_stop, @route().stops.size - 1)
  for stop in 0..@route().stops.size {
    if @policy.marks[stop].turns and not @route().can_turn_at(stop) {
      @policy.marks[stop].turns = false
      @warning =
        "Buses no longer turn early at {@route().stops[stop].name}: it's the end of the line."
    }
  }
}
