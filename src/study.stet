// The planner's policies, and what each has done so far over the days that she's studying.
part study_terms

import unicode
import ./comparison { Comparison }
import ./policy { Marks, Policy }
import ./route { Route, StopChange }
import ./trial { Trial }

pub const max_days = 200
pub const max_kept = 8
pub const max_name_length = 12

pub type DayCount = Int where 1 <= it <= max_days

// The policy that the live day runs. The kept ones follow it, oldest first.
pub const current_row: Size = 0

pub data Row {
  name: Text,
  trial: Trial,
  // Its points before each change to the stops that it has been through, for undoing those.
  earlier_marks: List<List<Marks>> = [],
}

pub type Study { pub readonly rows: List<Row>, pub readonly day_count: DayCount = 20 }
  claim 1 <= @rows.size <= 1 + 8

pub fn Study.new(route: Route) -> Study {
  Study { rows: [Row { name: "Current", trial: Trial.new(route, Policy.unchanged(route)) }] }
}

pub fn Study.policy(self, row: Size) -> read Policy { @rows[row].trial.policy }

pub fn Study.set_current(edit self, policy: Policy) {
  claim @policy(current_row) == policy and identical(@rows[1..], (old @rows)[1..])

  edit trial = @rows[current_row].trial
  if policy != trial.policy { trial = Trial.new(trial.route, policy) }
}

pub table Refusal | reason: Str {
  full            | "You've kept {max_kept} policies already. Drop one first."
  blank           | "The name can't be blank."
  long            | "That name is longer than {max_name_length} characters."
  taken           | "That name is in the list already."
}

pub fn Study.is_full(self) -> Bool { @rows.size > max_kept }

fn Study.refusal(self, name: Str) -> Refusal? {
  if @is_full() { return :full }
  if name.is_empty() { return :blank }
  if unicode.grapheme_count(name) > max_name_length { return :long }
  if @rows.any(row => row.name == name) { return :taken }
  none
}

// Keeps a copy of the current policy, or says why not.
pub fn Study.keep(edit self, typed: Str) -> Refusal? {
  spec count = old @rows.size
  claim @rows.size == count + if result is none { 1 } else { 0 }
  claim identical(@rows[..count], old @rows)
  claim if result is none { @policy(count) == @policy(current_row) }

  name = unicode.nfc(unicode.trim(typed))
  refusal = @refusal(name)
  if refusal is none {
    @rows.push(Row { name, trial: @rows[current_row].trial.finished_part() })
  }

  refusal
}

pub fn Study.drop_kept(edit self, row: Size) {
  require row != current_row

  claim identical(@rows, (old @rows)[..row] + (old @rows)[row + 1..])

  @rows.remove(row)
}

pub fn Study.make_current(edit self, row: Size) {
  claim @policy(current_row) == (old self).policy(row) and identical(@rows[1..], (old @rows)[1..])

  if @policy(row) != @policy(current_row) {
    @rows[current_row].trial = @rows[row].trial.finished_part()
  }
}

// Whether making this row's policy current would leave no copy of the points that she has set.
pub fn Study.would_lose_current(self, row: Size) -> Bool {
  current = @policy(current_row)
  row != current_row
    and current.has_points()
    and not @rows[1..].any(kept => kept.trial.policy == current)
}

// Days that were finished for a longer study stay, but don't count.
pub fn Study.counted_days(self, row: Size) -> [Comparison] {
  @rows[row].trial.days.first_items(@day_count)
}

pub fn Study.set_day_count(edit self, count: DayCount) {
  claim has_same_policies(@rows, old @rows)

  @day_count = count
  for edit row in @rows {
    if row.trial.days.size >= count { row.trial.give_up_day() }
  }
}

pub fn Study.is_finished(self) -> Bool { @rows.all(row => row.trial.days.size >= @day_count) }

// Plays up to this much of one day. A day that has begun is finished first, so that only one day's
// people are ever in memory. Then the policy that's furthest behind has its turn.
pub fn Study.work(edit self, seconds: Size) {
  claim has_same_policies(@rows, old @rows)

  if @is_finished() { return }
  next = @rows.find_min_by(row => (not row.trial.is_mid_day(), row.trial.days.size))
    else panic("there's always a current policy")
  @rows[next].trial.play(seconds)
}

// Follows an edit that leaves every stop in its place.
pub fn Study.change_field(edit self, route: Route) {
  claim has_same_policies(@rows, old @rows) and @is_of(route)

  for edit row in @rows { row.trial = Trial.new(route, row.trial.policy) }
}

// A turning point that was dropped, because it was left at an end of the line.
pub data LostTurn { row: Size, stop: Size }

pub fn Study.change_stops(edit self, route: Route, change: StopChange) -> List<LostTurn> {
  claim @rows.size == old @rows.size and @is_of(route)
  claim every at, row in @rows {
    before = (old @rows)[at]
    row.is_restart_of(before)
      and row.earlier_marks == before.earlier_marks + [before.trial.policy.marks]
  }

  // No stop is left out, and no point moves to another stop.
  claim if stops_added(change) is some(more) {
    every at, row in @rows {
      row.trial.policy.marks.size == (old self).policy(at).marks.size + more
    }
  }

  claim every at, row in @rows {
    every stop, marks in row.trial.policy.marks {
      is_left_of(marks, carried((old self).policy(at).marks, change, stop), route, stop)
    }
  }

  var lost = List<LostTurn>()
  for at, edit row in @rows {
    row.earlier_marks.push(row.trial.policy.marks)
    marks = row.trial.policy.marks_after(change, route)
    for stop in row.start_over(route, marks) { lost.push(LostTurn { row: at, stop }) }
  }

  lost
}

// Goes back to `route`, which is the one from before the latest change to the stops. A policy that
// was kept since then has no earlier points to go back to, so it keeps those at the stops that
// remain.
pub fn Study.undo_stops(edit self, route: Route, change: StopChange) -> List<LostTurn> {
  claim @rows.size == old @rows.size and @is_of(route)
  claim every at, row in @rows {
    before = (old @rows)[at]
    row.is_restart_of(before) and every stop, marks in row.trial.policy.marks {
      if before.earlier_marks.last() is some(earlier) {
        is_left_of(marks, earlier.get(stop), route, stop)
      } else {
        is_left_of(marks, carried_back(before.trial.policy.marks, change, stop), route, stop)
      }
    }
  }

  claim every at, row in @rows {
    before = (old @rows)[at]
    if before.earlier_marks.last() is some(earlier) {
      row.trial.policy.marks.size == earlier.size
    } else if stops_added(change) is some(more) {
      row.trial.policy.marks.size == before.trial.policy.marks.size - more
    }
  }

  var lost = List<LostTurn>()
  for at, edit row in @rows {
    marks = row.earlier_marks.pop() else row.trial.policy.marks_after(change.undone(), route)
    for stop in row.start_over(route, marks) { lost.push(LostTurn { row: at, stop }) }
  }

  lost
}

// Adding or removing a stop moves the far end of the line, perhaps onto a turning point. Returns
// the stops where one is dropped for that.
fn Row.start_over(edit self, route: Route, take marks: List<Marks>) -> List<Size> {
  var ends = List<Size>()
  for stop, edit here in marks {
    if here.turns and not route.can_turn_at(stop) {
      here.turns = false
      ends.push(stop)
    }
  }

  @trial = Trial.new(route, Policy { ..@trial.policy, marks })
  ends
}
