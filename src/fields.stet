// Finds a field that an agronomist has to correct. Go turns one that's left out into "".

import ./catalog { Cause, Question }

// A cause or a question goes by its id, or by its index if that's what is missing.
pub type BadField = cause_id(Size) | advice(Text) | question_id(Size)

// Fields go by their names in Go.
pub fn BadField.message(self) -> Text {
  match self {
    :cause_id(at) => "the ID of the cause at index {at} is empty"
    :advice(id) => "the Advice of cause {id} is empty"
    :question_id(at) => "the ID of the question at index {at} is empty"
  }
}

pub spec fn has_no_blanks(causes: [Cause], questions: [Question]) -> Bool {
  (every cause in causes { cause.id != "" and cause.advice != "" })
    and every question in questions { question.id != "" }
}

// The field is where it's said to be, and it really is wrong.
pub spec fn BadField.is_true_of(self, causes: [Cause], questions: [Question]) -> Bool {
  match self {
    :cause_id(at) => at < causes.size and causes[at].id == ""
    :advice(id) => id != "" and any cause in causes { cause.id == id and cause.advice == "" }
    :question_id(at) => at < questions.size and questions[at].id == ""
  }
}

pub fn first_bad_field(causes: [Cause], questions: [Question]) -> BadField? {
  claim terminates
  claim never panics
  claim (result is none) == has_no_blanks(causes, questions)
  claim if result is some(field) { field.is_true_of(causes, questions) }

  for at, cause in causes {
    if cause.id.is_empty() { return :cause_id(at) }
    if cause.advice.is_empty() { return :advice(cause.id) }
  }

  for at, question in questions {
    if question.id.is_empty() { return :question_id(at) }
  }

  none
}
