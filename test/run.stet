// Types into the built program, PROGRAM, on a terminal of its own, and checks what it draws.
//
// Keep this to starting, a key or two and quitting. Test whole screens with a ui.Session.
import exec
import io
import net
import settings
import tasks
import extra/tui

// Plays the program's output on `screen`, which is a terminal emulator, until that shows `text`.
fn wait_for(terminal: net.Conn, edit screen: tui.Pane, text: Str) {
  while not screen.frame(0).text().contains(text) {
    output = tasks.limit_waits(10s, () => terminal.next()) catch _ { none }
    _ = screen.push(output else panic("it didn't show {text}, but {screen.frame(0).text()}"))
  }
}

// A whole day of the most buses and the most demand, which the buses can't begin to carry.
fn overloaded_route() -> Text {
  stop = `{"name": "Corner", "riders_per_hour": 3600, "draw": 1, "seconds_to_next": 1}`
  stops = List.filled(12, stop).join(",")
  `{"service": {"buses": 99, "capacity": 1, "hours": 24}, "stops": [` + stops + "]}"
}

fn main() {
  io.save("route.json", overloaded_route())
  program = settings.program("PROGRAM") else panic("PROGRAM isn't set")
  options = exec.Start {
    input: :terminal,
    output: :terminal,
    rows: 24,
    columns: 80,
    input_permit: exec.any_input(),
  }

  :started(child) = exec.start("{program} route.json", options) else panic("it didn't start")
  terminal = Exec.stream(child, :input) else panic("it has no terminal")
  var screen = tui.Pane.new(80, 24, 0)
  wait_for(terminal, edit screen, "Left alone")
  terminal.add("HST+++2".bytes)
  wait_for(terminal, edit screen, "Day 1  1h")
  wait_for(terminal, edit screen, "worse off, by")

  // One day of this would take minutes, so these keys are answered in the middle of it.
  terminal.add("6d200\r".bytes)
  wait_for(terminal, edit screen, "0 of 200")
  _ = tasks.sleep(500ms)
  terminal.add("v".bytes)
  wait_for(terminal, edit screen, "Stops: Current")
  terminal.add("q".bytes)

  // Read to the end, since it can't end while the terminal's buffer is full.
  while tasks.limit_waits(10s, () => terminal.next()) is not none {}
  if not exec.wait_for_end(child) is :exited(0) { panic("it didn't end cleanly") }
}
