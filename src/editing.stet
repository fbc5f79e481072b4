// Changing the route. Every change restarts the day, since the two copies have to share one route
// from the start.
part of app

// An edit changes either one field, or which stops there are.
pub type Edit = field | stops(StopChange)

// An edit that can be undone, and the route before it.
pub data Earlier { route: Route, change: Edit }

// An empty reply keeps the field as it is.
fn App.set_field(edit self, field: Field, is_new_stop: Bool, typed: Str) {
  text = unicode.trim(typed)
  if not text.is_empty() {
    changed = fields.written(@route(), field, text) else return @ask(
      :field(field, is_new_stop),
      refusal: "That isn't a whole number in the range.",
    )

    if changed != @route() { @change_route(changed, :field) }
  }

  if is_new_stop
      and field is :of_stop(stop, answered)
      and StopField.all.get(Int(answered) + 1) is some(next) {
    @ask(:field(:of_stop(stop, next), is_new_stop: true))
  }
}

// Adds a stop after the selected one, and asks for its details.
pub fn App.add_stop(edit self) {
  at = @selected_stop + 1
  var changed = copy @route()

  // allow(slow-guard): the name is only a few bytes long.
  changed.stops.insert(at, new_stop("Stop {changed.stops.size + 1}"))
  @change_route(changed, :stops(:added(at)))
  @select_stop(at)
  @ask(:field(:of_stop(at, :label), is_new_stop: true))
}

pub fn App.remove_stop(edit self) {
  if @route().stops.size == min_stops {
    @warning = "A route needs at least two stops."
    return
  }

  var changed = copy @route()
  changed.stops.remove(@selected_stop)
  @change_route(changed, :stops(:removed(@selected_stop)))
}

// Leaves the smallest route there can be, to build on.
pub fn App.clear_route(edit self) {
  cleared = Route { stops: [new_stop("Stop 1"), new_stop("Stop 2")], service: @route().service }
  has_points = @study.rows.any(row => row.trial.policy.has_points())
  if cleared != @route() or has_points { @change_route(cleared, :stops(:cleared)) }
  @select_stop(0)
}

pub fn App.undo(edit self) {
  earlier = @history.pop() else {
    @warning = "There's nothing to undo."
    return
  }

  @start_again(earlier.route, :undone(earlier.change))
}

fn App.change_route(edit self, changed: Route, change: Edit) {
  @history.push(Earlier { route: @route(), change })
  @has_edited = true
  @start_again(changed, :made(change))
}

// Names each stop where a turning point was dropped, and any kept policies that lost it.
fn App.lost_turns_warning(self, lost: [LostTurn]) -> Text {
  var sentences = List<Text>()
  for stop, turns in lost.group_by(turn => turn.stop) {
    names = turns.map(turn => "\"{@study.rows[turn.row].name}\"").join(", ")
    under = if turns.all(turn => turn.row == current_row) { "" } else { " in {names}" }
    sentences.push(
      "Buses no longer turn early at {@route().stops[stop].name}{under}: it's the end of the line."
    )
  }

  sentences.join(" ")
}
