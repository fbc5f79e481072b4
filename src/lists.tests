// Where the two lists that put the worst first, Worse off and Days, open.
import clock { FakeClock }
import extra/term_ui as ui
import ./desk { Desk, down, end, up }

with Clock = FakeClock { step: 1 }

fn without_padding(row: Str) -> Text {
  row.replace("┃", "").replace("│", "").words().list().join(" ")
}

// The first row that's showing, under the screens' names, the title and the headings.
fn Desk.top_row(edit self) -> Text { without_padding(@screen().lines()[3]) }

// The first line that's highlighted has the screen's name.
fn Desk.selected_row(edit self) -> Text {
  highlighted = ui.highlighted_text(@frame())
  without_padding(highlighted.lines().get(1) else "")
}

test "a stop's list keeps her place, until another stop is selected or another day begins" {
  var desk = Desk.new()
  desk.press("h")
  desk.finish_day()
  desk.press("3{end}")
  last = desk.selected_row()
  desk.press("23")
  expect desk.selected_row() == last and last != desk.top_row()

  desk.press("2{down}{down}3")
  expect desk.top_row().contains("+19:18") and desk.selected_row() == desk.top_row()

  desk.press("2{up}{up}3{end}2n")
  desk.finish_day()
  desk.press("3")
  expect desk.top_row().contains("+18:51") and desk.selected_row() == desk.top_row()
}

test "Days opens at the worst day of the policy that takes a dropped one's place" {
  set_time_limit(120s)
  var desk = Desk.new()
  desk.press("6hka\rHkb\r")
  desk.finish_study()
  desk.press("{down}vv")
  for _ in 0..20 {
    if not desk.selected_row().starts_with("16 ") { desk.press(down) }
  }

  expect desk.selected_row().starts_with("16 ")
  desk.press("vxvv")
  expect desk.screen().contains("Days: b") and desk.selected_row() == desk.top_row()
  expect desk.top_row().starts_with("4 ") and desk.top_row().words().get(4) == "-2:02"
  desk.press("\r")
  expect desk.app.screen is :loops and desk.app.day == 4
}
