// The boxes that open over a screen.
import extra/term_ui as ui
import ./app { App, Choice, Question, Reply }
import ./fields
import ./look { hints }
import ./policy { Threshold }
import ./study { max_days, max_name_length }

const help_text = """
  A late bus finds more people, loads for longer and falls further behind.
  Both loops get the same people at the same times. You control the top one.

  ← →  choose a stop. A capital H, S or T sets or clears every stop.
  h    hold a bus here while its gap ahead is shorter than its gap behind
  s    let a crowded bus drop off here without picking up
  t    put everyone off here and cross the street, if a bus is close behind
  w    say when: how long a hold, how crowded, and how close behind.
       Set a hold's steps too: the gaps are only looked at between them

  A change takes effect at once. r replays the whole day with it, for the
  same people, and n brings different people.

  6    study policies over many days. v changes view, and d how many days
  k    there, keep a copy of your policy. ↑ ↓ select a row, and x drops one
       Enter makes it current, and replays the live day or the selected one

  A 34▸  bus A with 34 aboard: green, yellow from 2/3 full, red when full
  ▪ at a stop   ‖ held   ! skipped pickups   ↕ turning   ⣿⡆11 people waiting
  """

pub fn show(edit app: App) {
  dialog = app.dialog else return
  match dialog {
    :help => help(edit app)
    :thresholds(selected) => thresholds(edit app, selected)
    :reply(reply) => reply_box(edit app, reply)
    :confirm_clear => confirm_clear(edit app)
    :confirm_watch(choice) => confirm_watch(edit app, choice)
  }
}

fn help(edit app: App) {
  ui.dialog("help", "Three Buses at Once", width: :fixed(78), gap: 1, () => {
    ui.text(help_text)
    hints([("esc", "close")])
    close_on(edit app, '?')
  })
}

fn thresholds(edit app: App, selected: Threshold) {
  ui.dialog("thresholds", "When to step in", width: :fixed(56), gap: 1, () => {
    count = Threshold.all.size
    row = ui.list("lines", count, Int(selected), height: :fixed(count), at => {
      ui.label(look.threshold(app.policy(), Threshold.all[at]))
    })

    app.dialog = :thresholds(Threshold.all[row])
    if ui.is_pressed(:left) { app.adjust(selected, -1) }
    if ui.is_pressed(:right) { app.adjust(selected, 1) }
    hints([("↑↓", "choose"), ("←→", "change"), ("esc", "close")])
    close_on(edit app, 'w')
  })
}

// The words of a question's box. `present` shows in its line until she types, and `escape` is what
// Esc is said to do.
data Wording { title: Text, prompt: Text, present: Text = "", escape: Text = "cancel" }

fn wording(app: App, question: Question) -> Wording {
  match question {
    :field(field, _) => {
      (title, prompt) = match field {
        :of_stop(stop, which) => ("{app.route().stops[stop].name}", which.prompt)
        :of_service(which) => ("{which.title}", which.prompt)
      }

      Wording { title, prompt, present: fields.shown(app.route(), field), escape: "close" }
    }
    :day_count => Wording {
      title: "Days to study",
      prompt: "How many days, from 1 to {max_days}",
      present: "{app.study.day_count}",
    }
    :policy_name => Wording {
      title: "Keep the current policy",
      prompt: "A name of 1 to {max_name_length} characters",
    }
  }
}

fn reply_box(edit app: App, take reply: Reply) {
  words = wording(app, reply.question)
  ui.dialog("reply {reply.question}", words.title, width: :fixed(58), () => {
    ui.label(words.prompt)
    is_submitted = ui.text_input("typed", edit reply.typed, placeholder: words.present)
    ui.label(reply.refusal, style: look.alarm)
    hints([("enter", "accept"), ("esc", words.escape)])
    app.dialog = :reply(reply)
    if is_submitted { app.submit(reply.question, reply.typed) }
    if ui.is_pressed(:escape) { app.dialog = none }
  })
}

fn confirm_clear(edit app: App) {
  ui.dialog("clear", "Clear the route", gap: 1, () => {
    ui.label("Clear all {app.route().stops.size} stops?")
    hints([("y", "clear"), ("n esc enter c q", "keep them")])
    if take_yes_or_no(edit app) { app.clear_route() }
    if ui.is_pressed(:char('c')) { app.dialog = none }
  })
}

fn confirm_watch(edit app: App, choice: Choice) {
  ui.dialog("watch", "Replace the current policy", width: :fixed(58), gap: 1, () => {
    ui.text(
      "You haven't kept the current policy.\nLose it, and use \"{app.study.rows[choice.row].name}\"?"
    )
    hints([("y", "replace it"), ("n esc enter q", "leave it")])
    if take_yes_or_no(edit app) { app.watch(choice) }
  })
}

// Returns true when she answers `y`. Either answer closes the question.
fn take_yes_or_no(edit app: App) -> Bool {
  is_yes = ui.is_pressed(:char('y'))
  if is_yes { app.dialog = none }
  close_on(edit app, 'n')

  // Other keys are ignored, and this one would suspend the program if nothing took it.
  _ = ui.is_pressed(:char('z'), mods: :ctrl)
  is_yes
}

// This key closes the dialog, as the usual ones do.
fn close_on(edit app: App, key: Char) {
  if ui.is_pressed(:escape) or ui.is_pressed(:enter) { app.dialog = none }
  if ui.is_pressed(:char(key)) or ui.is_pressed(:char('q')) { app.dialog = none }
}
