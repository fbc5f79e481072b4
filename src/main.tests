// These tests run the real main on a fake terminal. Time is simulated, so waiting takes no time.
import file_details
import json
import sim
import sockets { FakeSignals }
import system { FakeDisk, FakeEnv, FakeLog, FakeStdin, FakeStdout }
import tasks
import unix { FakeTerminal }
import extra/tui
import ./desk { right, squeezed }
import ./route { Route }

with Env = FakeEnv.new(),
  Fs, Disk, FileInfo, FileControl = FakeDisk.new(),
  Log = FakeLog.new(),
  Signals = FakeSignals.new(),
  Stdin = FakeStdin { input: [], stays_open: true },
  Stdout, Console = FakeStdout.new(),
  Terminal = FakeTerminal.new()

test "q quits, and the terminal is put back" {
  // If the q were lost, the program would rightly keep running.
  run_as_written()
  Stdin.after(1s, "+")
  Stdin.after(2s, "q")
  expect main() == 0 and Terminal.mode is :normal
  expect Stdout.out.contains("Left alone")
}

test "Ctrl-C isn't a success" {
  run_as_written()
  Stdin.after(1s, "\x03")
  expect main() == 130
}

test "the terminal is put back after SIGTERM" {
  run_as_written()  // If the signal were lost, the program would rightly keep running.
  Signals.after(1s, :term)
  _ = main()
  expect Terminal.mode is :normal and Signals.exit_signal == :term
}

test "it says so if there's no terminal" {
  Terminal.attached = false
  expect main() == 1 and Log.lines.any(line => line.contains("can't use the terminal"))
}

// What the terminal was showing when the program put it back.
fn last_screen() -> Text {
  var pane = tui.Pane.new(80, 24, 0)
  _ = pane.push(Stdout.out.cut_bytes("\x1b[?1049l").0)
  pane.frame(0).text()
}

test "README.md's first try gives the row that it shows" {
  run_as_written()
  Stdin.after(1s, "Hr+++")
  Stdin.after(5s, "2")
  Stdin.after(6s, "q")
  expect main() == 0 and last_screen().contains("all arrived")
  expect squeezed(last_screen())
    .contains("Everyone 3906 7:25 1:50 -5:35 11:19 12:28 +1:09 2592 1283 2:13")
}

// Renames the first stop.
const rename = "4\rFerry\r"

fn first_saved_stop() -> Text { RouteFile.open("route.json").saved.stops[0].name }

// Runs the program on route.json, and does something outside it after this long.
fn run_with_outsider<T, E>(delay: Duration, act: fn() -> T fails E) -> (u8, T) {
  run_as_written()
  Env.arguments = ["route.json"]
  tasks.all(
    () => main(),
    () => {
      _ = tasks.sleep(delay)
      act()
    },
  )
}

// Types these keys and later quits, and expects her file to be just as she wrote it.
fn run_without_saving(keys: Str, quit: Str) -> u8 {
  run_as_written()
  Env.arguments = ["route.json"]
  hers = route_file.to_json(route.sample()) + "\n"  // A save would drop the blank line.
  io.save("route.json", hers)
  Stdin.after(1s, keys)
  Stdin.after(3s, quit)
  code = main()
  expect io.read_text("route.json") == hers
  code
}

test "a route that she enters is there the next time" {
  run_as_written()
  Env.arguments = ["route.json"]
  Stdin.after(1s, "{rename}q")
  expect main() == 0 and first_saved_stop() == "Ferry"

  Stdout.out.clear()
  Stdin.after(1s, "q")
  expect main() == 0 and Stdout.out.contains("Ferry")
}

test "an edit just before a signal is saved" {
  run_as_written()
  Env.arguments = ["route.json"]
  Stdin.after(1100ms, rename)
  Signals.after(1200ms, :term)
  _ = main()
  expect first_saved_stop() == "Ferry"
}

test "an edit is saved within half a second, while the program is still running" {
  sim.set_max_delay(0ms)  // This times the program's wait, and not the disk.
  typed_at = each(1010ms, 1510ms)
  Stdin.after(typed_at, rename)
  Stdin.after(3s, "q")
  (code, saved) = run_with_outsider(typed_at + 500ms, () => first_saved_stop())
  expect code == 0 and saved == "Ferry"
}

test "asking to clear leaves the file as it was written, unless she answers y" {
  (quit, code) = each(("qq", 0), ("nq", 0), ("\x03", 130))
  expect run_without_saving("4c", quit) == code and Stdout.out.contains("Clear all 12 stops?")
}

test "a study runs by itself, and neither it nor a kept policy touches the route's file" {
  expect run_without_saving("6d1\rHkall\r", "q") == 0 and Stdout.out.contains("-4:25")
}

test "x in the service leaves the file as it was written" {
  expect run_without_saving("4{right.repeat(4)}x", "q") == 0
}

test "a file may leave out some or all of the service, and is still left as it was written" {
  run_as_written()
  stops = """
    [\{"name": "Depot", "riders_per_hour": 60, "draw": 1, "seconds_to_next": 240},
     \{"name": "Station", "riders_per_hour": 300, "draw": 3, "seconds_to_next": 180},
     \{"name": "Harbor", "riders_per_hour": 120, "draw": 2, "seconds_to_next": 300}]
    """
  (service, everyone) = each(
    (`, "service": {"buses": 3}`, "Everyone 1416 5:17 2:00 -3:17 6:34 6:50 +0:16 916 476 1:37"),
    ("", "Everyone 1416 3:11 0:56 -2:15 6:05 6:13 +0:08 989 341 0:47"),
  )

  hers = `{"stops": ` + stops + service + "}"
  io.save("route.json", hers)
  Env.arguments = ["route.json"]
  Stdin.after(1s, "Hr+++2")
  Stdin.after(5s, "q")
  expect main() == 0 and io.read_text("route.json") == hers
  expect last_screen().lines().any(line => squeezed(line) == everyone)
}

test "Ctrl-Z suspends the program, except at the question" {
  run_as_written()
  (keys, takeovers) = each(("4\x1a", 2), ("4c\x1an", 1))
  Stdin.after(1s, keys)
  Stdin.after(2s, "q")
  alternate_screen = "\x1b[?1049h"
  expect main() == 0 and Stdout.out.utf8_lossy().count(alternate_screen) == takeovers
}

test "a clear is saved within half a second, and its undoing survives Ctrl-C at the question" {
  sim.set_max_delay(0ms)  // This times the program's wait, and not the disk.
  Stdin.after(1010ms, "H4cy")
  Stdin.after(3s, "uc\x03")
  (code, saved) = run_with_outsider(1510ms, () => RouteFile.open("route.json").saved)
  expect saved.stops.map(stop => "{stop.name}") == ["Stop 1", "Stop 2"]
  expect code == 130 and RouteFile.open("route.json").saved == route.sample()
}

test "a route that can't be saved is reported, and printed at the end" {
  run_as_written()
  Env.arguments = ["route.json"]
  _ = RouteFile.open("route.json")
  Fs.free_bytes = 0
  Stdin.after(1s, rename)
  Stdin.after(3s, "q")
  expect main() == 1 and first_saved_stop() == "Depot"
  expect Stdout.out.contains("Not saved") and Stdout.out.contains(`"name": "Ferry"`)
}

test "an edit doesn't overwrite what was put in the file meanwhile" {
  theirs = route_file.to_json(route.sample()).replace("Station", "Quay")
  Stdin.after(2s, rename)
  Stdin.after(4s, "q")
  (code, _) = run_with_outsider(1s, () => io.save("route.json", theirs))
  expect io.read_text("route.json") == theirs and code == 1
  expect Stdout.out.contains("Not saved") and Stdout.out.contains(`"name": "Ferry"`)
}

test "a file that isn't a valid route is refused, and left alone" {
  valid = route_file.to_json(route.sample())
  (text, complaint) = each(
    (valid.replace(`"buses": 6`, `"buses": 0`), "service.buses"),
    (valid.replace("capacity", "capcity"), "capcity"),
    (valid.replace("Depot", " "), "can't be blank"),
    (copy `{"stops": []}`, "at least two stops"),
  )

  Env.arguments = ["route.json"]
  io.save("route.json", text)
  expect main() == 1 and Log.lines.any(line => line.contains(complaint))
  expect io.read_text("route.json") == text
}

const set_riders_to_77 = "4{right}\r77\r"

fn sample_with(riders: route.PerHour) -> Route {
  var edited = route.sample()
  edited.stops[0].riders_per_hour = riders
  edited
}

// Types these keys, does something outside the program once they're saved, and then quits.
fn run_with_change<E>(keys: Str, quit: Str, change: fn() fails E) -> u8 {
  sim.set_max_delay(10ms)  // The steps are a second apart, and have to come in order.
  Stdin.after(1s, keys)
  Stdin.after(4s, quit)
  run_with_outsider(3s, () => change()).0
}

fn has_printed_a_route() -> Bool { Stdout.out.contains(`"stops"`) }

test "quitting writes an edited route again, if its file has been removed" {
  (quit, code) = each(("q", 0), ("\x03", 130))
  expect run_with_change(set_riders_to_77, quit, () => io.remove("route.json")) == code
  expect RouteFile.open("route.json").saved == sample_with(77) and not has_printed_a_route()
}

test "quitting prints an edited route, if an older copy has been saved over it" {
  older = route_file.to_json(route.sample())
  expect run_with_change(set_riders_to_77, each("q", "\x03"), () => io.save("route.json", older))
    == 1
  expect io.read_text("route.json") == older
  expect Stdout.out.contains(route_file.to_json(sample_with(77)))
  expect Log.lines.any(line => line.contains("the file was changed outside this window"))
}

test "quitting leaves the file alone, if she made no edit or it has her route" {
  (keys, theirs) = each(
    ("4", route_file.to_json(route.sample()).replace(`"hours": 3`, `"hours": 4`)),
    (set_riders_to_77, json.encode(sample_with(77))),
  )

  expect run_with_change(keys, "q", () => io.save("route.json", theirs)) == 0
  expect io.read_text("route.json") == theirs and not has_printed_a_route()
}

// There are few of these, so that the file often gets a route that she has had too. 70 is the
// sample's own.
type Riders = Int where 70 <= it <= 72

// What she does, what happens to the file, or enough time for a save.
type Step = set_riders(Riders) | undo | remove | write(Riders) | damage | wait
type Steps = List<Step> where it.size <= 12

fn Step.duration(self) -> Duration {
  if self is :wait { 570ms } else { 70ms }
}

fn file_text() -> Text? {
  io.read_text("route.json") catch io.Error { reason: :missing, .. } { none }
}

fn holds(text: Text?, riders: Riders) -> Bool {
  text is some(held) and json.try_decode<Route>(held) == sample_with(riders)
}

// What she knows when she quits.
data Sitting {
  // Her route after each edit that she hasn't undone, and every one that she has had.
  routes: List<Riders> = [70],
  ever_had: List<Riders> = [70],
  is_last_edit_saved: Bool = false,
  file: Text? = none,
}

fn Sitting.riders(self) -> Riders { @routes[@routes.size - 1] }

fn Sitting.take_step(edit self, step: Step) {
  before = @riders()
  match step {
    :set_riders(riders) => if riders != before { @routes.push(riders) }
    :undo => @routes.truncate(max(@routes.size - 1, 1))
    :remove => io.remove("route.json")
    :write(riders) => io.save("route.json", json.encode(sample_with(riders)))
    :damage => io.save("route.json", `{"stops": [`)
    :wait => {}
  }

  _ = tasks.sleep(step.duration())
  @file = file_text()
  if @riders() != before {
    @ever_had.push(@riders())
    @is_last_edit_saved = false
  }

  if step is :wait and holds(@file, @riders()) { @is_last_edit_saved = true }
}

test "whatever happens to the file, quitting leaves an edited route in it or prints it" (
  steps: Steps,
) {
  set_time_limit(120s)
  run_as_written()
  sim.set_max_delay(0ms)  // The steps have to come in order.
  Env.arguments = ["route.json"]
  (quit, usual_code) = each(("q", 0), ("\x03", 130))

  // The fake doesn't wake a read that's under way for new keys, so they're all queued first.
  Stdin.after(100ms, " 4{right}")
  all_steps = [Step.wait][..] + steps
  var time = 1ms
  for step in all_steps {
    if step is :set_riders(riders) { Stdin.after(time, "\r{riders}\r") }
    if step is :undo { Stdin.after(time, "u") }
    time += step.duration()
  }

  Stdin.after(time, quit)
  (code, sitting) = tasks.all(
    () => main(),
    () => {
      var so_far = Sitting {}
      for step in all_steps { so_far.take_step(step) }
      so_far
    },
  )

  hers = sitting.riders()
  if sitting.ever_had.size == 1 or holds(sitting.file, hers) {
    expect file_text() == sitting.file and not has_printed_a_route() and code == usual_code
  } else if has_printed_a_route() {
    expect Stdout.out.contains(route_file.to_json(sample_with(hers))) and code == 1
    expect sitting.file is not none and file_text() == sitting.file
  } else {
    expect holds(file_text(), hers) and code == usual_code

    // Only an edit that was still to be saved replaces anything, and then only her own route.
    is_replaceable =
      not sitting.is_last_edit_saved and sitting.ever_had.any(riders => holds(sitting.file, riders))
    expect sitting.file is none or is_replaceable
  }
}

test "a file that has her route is enough, even if nothing more can be written there" {
  is_full = each(true, false)
  code = run_with_change(set_riders_to_77, "q", () => {
    if is_full { Fs.free_bytes = 0 } else { file_details.chmod(".", 0o555) }
  })

  expect code == 0 and not has_printed_a_route()
}
