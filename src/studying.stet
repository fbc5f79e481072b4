// What the planner can do on the study's screen.
part of app

pub type StudyView = policies | stops | days

// A row of the study, and the day on which she wants to watch its policy.
pub data Choice { row: Size, day: Int }

pub fn App.is_studying(self) -> Bool { @screen is :study and not @study.is_finished() }

pub fn App.study_for(edit self, seconds: Size) {
  claim @has_live_day_of(old self)

  @study.work(seconds)
}

// An empty reply keeps the number as it is.
fn App.set_day_count(edit self, typed: Str) {
  claim @has_live_day_of(old self)

  text = unicode.trim(typed)
  if text.to_int() is some(number) and DayCount.of(number) is some(count) {
    @study.set_day_count(count)
  } else if not text.is_empty() {
    @ask(:day_count, refusal: "That isn't a whole number from 1 to {max_days}.")
  }
}

pub fn App.select_policy(edit self, row: Size) {
  if row != @selected_policy { @rewind_days() }
  @selected_policy = row
}

pub fn App.next_study_view(edit self) {
  @study_view = StudyView.all[(Int(@study_view) + 1) % StudyView.all.size]
}

// The box opens even if there's no room, or the name that she goes on to type would act as keys.
pub fn App.ask_for_name(edit self) {
  @ask(:policy_name, refusal: if @study.is_full() { Refusal.full.reason } else { "" })
}

fn App.keep(edit self, name: Str) {
  claim @has_live_day_of(old self)

  if @study.keep(name) is some(refusal) { @ask(:policy_name, refusal: refusal.reason) }
}

pub fn App.drop_selected(edit self) {
  claim @has_live_day_of(old self)

  if @selected_policy == current_row {
    @warning = "Only a kept policy can be dropped."
    return
  }

  @study.drop_kept(@selected_policy)

  // Another policy is now selected, even if the row is the same.
  @selected_policy = min(@selected_policy, @study.rows.size - 1)
  @rewind_days()
}

pub fn App.ask_or_watch(edit self, day: Int) {
  choice = Choice { row: @selected_policy, day }
  if @study.would_lose_current(choice.row) {
    @dialog = :confirm_watch(choice)
  } else {
    @watch(choice)
  }
}

pub fn App.watch(edit self, choice: Choice) {
  @study.make_current(choice.row)
  @day = choice.day
  @replay()
  @screen = :loops
}
