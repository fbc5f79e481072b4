// The questions to which the planner types an answer.
part of app

pub type Question =
  // For a new stop, each field leads on to the next.
  | field(Field, is_new_stop: Bool)
  | day_count
  | policy_name

// What she has typed so far, and why her last reply was refused.
pub data Reply { question: Question, typed: Text = "", refusal: Text = "" }

pub fn App.ask(edit self, question: Question, refusal: Str = "") {
  @dialog = :reply(Reply { question, refusal })
}

// This closes the box, unless the reply is refused or leads to another question.
pub fn App.submit(edit self, question: Question, typed: Str) {
  claim if question is :day_count | :policy_name { @has_live_day_of(old self) }

  @dialog = none
  match question {
    :field(field, is_new_stop) => @set_field(field, is_new_stop, typed)
    :day_count => @set_day_count(typed)
    :policy_name => @keep(typed)
  }
}
