import extra/term_ui as ui
import extra/tui { Frame }
import ./app { App, ticks_per_second }
import ./fields { ServiceField }
import ./route { Route, sample }
import ./view

// A planner at a terminal of 80 by 24.
pub data Desk { app: App, session: ui.Session }

pub fn Desk.new(route: Route = sample()) -> Desk {
  var desk = Desk { app: App.new(route), session: ui.Session.new((80, 24)) }
  _ = desk.screen()
  desk
}

pub fn Desk.frame(edit self) -> Frame {
  @session.render((edit provider) => with ui.View = edit provider { view.show(edit @app) })
}

pub fn Desk.screen(edit self) -> Text { @frame().text() }

pub fn Desk.press(edit self, keys: Str) {
  @session.send_keys(keys)
  _ = @screen()
}

pub fn Desk.watch(edit self, ticks: Size) {
  for _ in 0..ticks {
    @session.advance(1s / ticks_per_second)
    _ = @screen()
  }
}

pub const up = "\x1b[A"
pub const down = "\x1b[B"
pub const right = "\x1b[C"
pub const left = "\x1b[D"
pub const end = "\x1b[F"
pub const page_up = "\x1b[5~"
pub const page_down = "\x1b[6~"

// The keys that move the length of a hold's steps up or down by this many notches.
pub fn move_step(notches: Int) -> Text {
  "w{down.repeat(3)}{(if notches < 0 { left } else { right }).repeat(notches.abs())}w"
}

// The keys that type a number into one of the service's fields, from the first of them.
pub fn set_service(field: ServiceField, number: Int) -> Text {
  "4{right.repeat(4)}{down.repeat(Int(field))}\r{number}\r{up.repeat(Int(field))}1"
}

pub fn Desk.finish_day(edit self) {
  @press("+++++")
  while @app.is_running() { @watch(1) }
}

// This saves drawing the frames in between, and works whichever screen is showing.
pub fn Desk.finish_study(edit self) {
  while not @app.study.is_finished() { @app.study_for(100_000) }
}

// A row's words with one space between them, and without a scroll bar or a box's sides.
pub fn squeezed(row: Str) -> Text {
  row.replace("┃", "").replace("│", "").words().list().join(" ")
}

// The line that begins with this text, squeezed.
pub fn Desk.line(edit self, start: Str) -> Text {
  screen = @screen()
  line =
    screen.lines().first_where(each => each.starts_with(start)) else panic("there's no such row")
  squeezed(line)
}

pub fn Desk.row(edit self, start: Str) -> List<Text> {
  line = @line(start)
  line.words().map(word => "{word}")
}
