// The frame around the screens, and the keys that they share.
import extra/term_ui as ui
import extra/tui { Run, Style }
import ./app { App, Screen, ticks_per_second }
import ./chart_screen
import ./compare_screen
import ./dialogs
import ./look { hints }
import ./loop_screen
import ./people_screen
import ./policy { Measure }
import ./route_screen
import ./study { current_row }
import ./study_screen

const warning_time = 4s

// What the screens' names leave of 80 columns.
const status_width = 26

pub fn show(edit app: App) {
  if app.is_running() and ui.every("tick", 1s / ticks_per_second) { app.tick() }
  if app.is_studying() and ui.every("study", 1ms) { study_screen.work(edit app) }

  header(edit app)
  match app.screen {
    :loops => loop_screen.show(app)
    :compare => compare_screen.show(edit app)
    :people => people_screen.show(edit app)
    :route => route_screen.show(edit app)
    :chart => chart_screen.show(app)
    :study => study_screen.show(edit app)
  }

  if app.screen is not :route { policy_keys(edit app) }
  common_keys(edit app)
  dialogs.show(edit app)
}

fn header(edit app: App) {
  ui.row(gap: 1, () => {
    for screen in Screen.all {
      style = if screen == app.screen { Style { reverse: true, bold: true } } else { look.muted }
      ui.label("{screen.key} {screen.title}", style: style)
      if ui.is_pressed(:char(screen.key)) { app.screen = screen }
    }

    ui.label(status(app), align: :right, width: :fill)
  })
}

fn status(app: App) -> Text {
  pace = if app.experiment.is_over() {
    "all arrived"
  } else if app.is_stopped() {
    "paused"
  } else if app.experiment.is_open() {
    "{app.times_real_speed()}×"
  } else {
    "last riders"
  }

  roomy = "Day {app.day}  {look.clock(app.experiment.now())}  {pace}"
  if roomy.char_count() <= status_width { roomy } else { roomy.replace("  ", " ") }
}

// The keys that toggle a measure at the selected stop, and at every stop.
table keys_for(measure: Measure) -> (Char, Char) {
  :hold => ('h', 'H')
  :skip => ('s', 'S')
  :turn => ('t', 'T')
}

// Returns whether this key was pressed. If so, the study selects the policy that it acts on.
fn take_policy_key(edit app: App, key: Char) -> Bool {
  is_pressed = ui.is_pressed(:char(key))
  if is_pressed { app.select_policy(current_row) }
  is_pressed
}

fn policy_keys(edit app: App) {
  if ui.is_pressed(:right) { app.select_next() }
  if ui.is_pressed(:left) { app.select_previous() }
  for measure in Measure.all {
    (here, everywhere) = keys_for(measure)
    if take_policy_key(edit app, here) { app.toggle(measure) }
    if take_policy_key(edit app, everywhere) { app.toggle_everywhere(measure) }
  }

  if take_policy_key(edit app, 'w') { app.dialog = :thresholds(:max_hold) }
  ui.row(() => {
    hints([("←→", "stop"), ("h", "hold"), ("s", "skip"), ("t", "turn early"), ("w", "when")])
    if app.policy_changed_at is some(time) {
      ui.label(
        "changed at {look.clock(time)}: r replays",
        style: Style { color: :yellow },
        align: :right,
        width: :fill,
      )
    }
  })
}

fn common_keys(edit app: App) {
  if ui.is_pressed(:char(' ')) { app.is_paused = not app.is_paused }
  if ui.is_pressed(:char('+')) or ui.is_pressed(:char('=')) { app.speed_up() }
  if ui.is_pressed(:char('-')) { app.slow_down() }
  if ui.is_pressed(:char('r')) { app.replay() }
  if ui.is_pressed(:char('n')) { app.next_day() }
  if ui.is_pressed(:char('?')) { app.dialog = :help }
  if ui.is_pressed(:char('q')) { ui.quit() }

  if app.warning.is_empty() {
    hints([
      ("space", "pause"),
      ("+-", "speed"),
      ("r", "replay"),
      ("n", "next day"),
      ("?", "help"),
      ("q", "quit"),
    ])
  } else {
    // An edit's warning may name every kept policy, and that screen has rows to spare.
    ui.styled_text([Run { text: app.warning, style: look.alarm }], wraps: app.screen is :route)
    if ui.after(app.warning, warning_time) { app.warning.clear() }
  }
}
