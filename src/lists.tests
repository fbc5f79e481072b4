// Where the two lists that put the worst first, Worse off and Days, open.
import clock { FakeClock }
import extra/term_ui as ui
import ./app { App, StudyView }
import ./desk { Desk, down, end, left, right, squeezed, up }
import ./figures
import ./helpers { hexagon }
import ./look

with Clock = FakeClock { step: 1 }

// The first row that's showing, under the screens' names, the title and the headings.
fn Desk.top_row(edit self) -> Text { squeezed(@screen().lines()[3]) }

// The first line that's highlighted has the screen's name.
fn Desk.selected_row(edit self) -> Text {
  highlighted = ui.highlighted_text(@frame())
  squeezed(highlighted.lines().get(1) else "")
}

test "a stop's list keeps her place, until another stop is selected or another day begins" {
  var desk = Desk.new()
  desk.press("h")
  desk.finish_day()
  desk.press("3{end}")
  last = desk.selected_row()
  desk.press("23")
  expect desk.selected_row() == last and last != desk.top_row()

  desk.press("2{down}{down}3")
  expect desk.top_row().contains("+19:18") and desk.selected_row() == desk.top_row()

  desk.press("2{up}{up}3{end}2n")
  desk.finish_day()
  desk.press("3")
  expect desk.top_row().contains("+18:51") and desk.selected_row() == desk.top_row()
}

test "Days opens at the worst day of the policy that takes a dropped one's place" {
  set_time_limit(120s)
  var desk = Desk.new()
  desk.press("6hka\rHkb\r")
  desk.finish_study()
  desk.press("{down}vv")
  for _ in 0..20 {
    if not desk.selected_row().starts_with("16 ") { desk.press(down) }
  }

  expect desk.selected_row().starts_with("16 ")
  desk.press("vxvv")
  expect desk.screen().contains("Days: b") and desk.selected_row() == desk.top_row()
  expect desk.top_row().starts_with("4 ") and desk.top_row().words().get(4) == "-2:02"
  desk.press("\r")
  expect desk.app.screen is :loops and desk.app.day == 4
}

test "Days opens at its worst day after an edit, though its days finish while it isn't showing" {
  set_time_limit(120s)
  var desk = Desk.new()
  desk.press("h6vv")
  desk.finish_study()
  desk.press(end)
  expect desk.selected_row().starts_with("10 ")
  desk.press("v4\rQuay\r6")
  desk.finish_study()
  desk.press("vv")
  expect desk.selected_row() == desk.top_row()
  expect desk.top_row().starts_with("4 ") and desk.top_row().words().get(4) == "+3:09"
  desk.press("\r")
  expect desk.app.screen is :loops and desk.app.day == 4
}

// Both lists scroll in this window, and there are two kept policies.
fn desk_with_short_lists() -> Desk {
  var desk = Desk.new(hexagon(3, 40))
  desk.session.resize((80, 9))
  desk.press("6d5\rHhka\rhkb\r")
  desk
}

// Lets the live day and the study finish, without drawing either list.
fn Desk.catch_up(edit self) {
  while not @app.experiment.is_over() { @app.tick() }
  @finish_study()
}

fn Desk.open_study(edit self, view: StudyView) {
  @press("6")
  while @app.study_view != view { @press("v") }
}

fn Desk.open_list(edit self, is_days: Bool) {
  if is_days { @open_study(:days) } else { @press("3") }
}

// The start of the list's worst row, from the figures and not from the screen.
fn App.worst_row(self, is_days: Bool) -> Text {
  if is_days {
    return "{figures.worst_first(@study.counted_days(@selected_policy))[0]} "
  }

  worst = @experiment.worse_off(@selected_stop).first() else return ""
  rider = @experiment.yours.trips[worst].rider
  "{look.clock(rider.appeared)} {@route().stops[rider.destination].name} "
}

type Place = loops | compare | people | route | chart | policies | stops | days

// What each does depends on the screen. Enter answers its own question, or renames a stop.
table Keys  | typed: Str {
  next      | right
  previous  | left
  row_down  | down
  row_up    | up
  replay    | "r"
  next_day  | "n"
  hold      | "h"
  turn      | "t"
  look_at_w | "ww"
  change_w  | "w{right}w"
  keep      | "kz\r"
  add_stop  | "a"
  remove    | "x"
  undo      | "u"
  enter     | "\ry\r"
}

type Visits = List<(Place, Keys)> where it.size <= 5
type PolicyRow = Int where 0 <= it <= 2

test "a list opens at its worst case once it lists something else, and otherwise where she left it" (
  policy: PolicyRow,
  visits: Visits,
) {
  set_time_limit(120s)
  var desk = desk_with_short_lists()
  desk.press(down.repeat(policy))
  desk.catch_up()

  // The row that she left selected in Worse off and in Days, or none for the worst.
  var left_at = [false, true].map(is_days => {
    desk.open_list(is_days)
    desk.press(end)
    some(desk.selected_row())
  })

  for (place, keys) in visits {
    if place is :people | :days and keys is :row_down | :row_up { continue }
    if StudyView.from_name(place.name) is some(view) {
      desk.open_study(view)
    } else {
      desk.press("{Int(place) + 1}")
    }

    (stop, name) = (desk.app.selected_stop, copy desk.app.study.rows[desk.app.selected_policy].name)
    desk.press(keys.typed)
    if desk.app.dialog is not none { desk.press("\x1b") }
    (study, row) = (desk.app.study, desk.app.selected_policy)
    if desk.app.selected_stop != stop or desk.app.experiment.now() == 0 { left_at[0] = none }
    if study.rows[row].name != name or study.counted_days(row).is_empty() { left_at[1] = none }
  }

  // If she's on one of the lists, that's read first, before leaving it resets its scrolling.
  desk.catch_up()
  is_in_study = desk.app.screen is :study
  for is_days in [is_in_study, not is_in_study] {
    desk.open_list(is_days)
    if left_at[if is_days { 1 } else { 0 }] is some(row) {
      expect desk.selected_row() == row
    } else {
      expect desk.selected_row() == desk.top_row()
        and desk.top_row().starts_with(desk.app.worst_row(is_days))
    }
  }
}
