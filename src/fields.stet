// Finds a field that an agronomist has to correct. Go turns one that's left out into "" or 0.

import ./catalog { Cause, Confidence, Policy, Question, certain }

// A cause or a question goes by its id, or by its index if that's what is missing. A number comes
// with the value that was given, and the ample confidence has the required one after it.
pub type BadField =
  | cause_id(Size)
  | advice(Text)
  | prior(Text, Int)
  | question_id(Size)
  | effort(Text, Int)
  | question_limit(Int)
  | required_confidence(Int)
  | ample_confidence(Int, Int)
  | hedge_confidence(Int)
  | lookahead_limit(Int)

// Fields go by their names in Go.
pub fn BadField.message(self) -> Text {
  match self {
    :cause_id(at) => "the ID of the cause at index {at} is empty"
    :advice(id) => "the Advice of cause {id} is empty"
    :prior(id, given) => "the Prior of cause {id} is {given}, but must be at least 1"
    :question_id(at) => "the ID of the question at index {at} is empty"
    :effort(id, given) => "the Effort of question {id} is {given}, but must be at least 1"
    :question_limit(given) => "QuestionLimit is {given}, but must be at least 0"
    :required_confidence(given) => bad_confidence("RequiredConfidence", given, "over 50%")
    :ample_confidence(given, required) => {
      source = if given < required { "the RequiredConfidence of " } else { "" }
      bad_confidence("AmpleConfidence", given, "at least {source}{percentage(required)}")
    }
    :hedge_confidence(given) => bad_confidence("HedgeConfidence", given, "over 50%")
    :lookahead_limit(given) => "LookaheadLimit is {given}, but must be at least 0"
  }
}

fn bad_confidence(field: Str, given: Int, lower_bound: Str) -> Text {
  "{field} is {percentage(given)}, but must be {lower_bound} and at most 100%"
}

type Percent = Decimal(2)

fn percentage(hundredths: Int) -> Text {
  "{Percent.units(hundredths).text().without_trailing_zeros()}%"
}

pub spec fn has_no_blanks(causes: [Cause], questions: [Question]) -> Bool {
  (every cause in causes { cause.id != "" and cause.advice != "" })
    and every question in questions { question.id != "" }
}

pub spec fn is_in_range(causes: [Cause], questions: [Question], policy: Policy) -> Bool {
  (every cause in causes { cause.prior >= 1 })
    and (every question in questions { question.effort >= 1 })
    and policy.question_limit >= 0
    and policy.lookahead_limit >= 0
    and 5_000 < policy.required_confidence <= 10_000
    and 5_000 < policy.hedge_confidence <= 10_000
    and if policy.ample_confidence is some(ample) { policy.required_confidence <= ample <= 10_000 }
}

// The field is where it's said to be, it holds what it's said to, and that really is wrong.
pub spec fn BadField.is_true_of(
  self,
  causes: [Cause],
  questions: [Question],
  policy: Policy,
) -> Bool {
  match self {
    :cause_id(at) => at < causes.size and causes[at].id == ""
    :advice(id) => id != "" and any cause in causes { cause.id == id and cause.advice == "" }
    :prior(id, given) => id != ""
      and given < 1
      and any cause in causes { cause.id == id and cause.prior == given }
    :question_id(at) => at < questions.size and questions[at].id == ""
    :effort(id, given) => id != ""
      and given < 1
      and any one in questions { one.id == id and one.effort == given }
    :question_limit(given) => given == policy.question_limit and given < 0
    :required_confidence(given) =>
      given == policy.required_confidence and not 5_000 < given <= 10_000
    :ample_confidence(given, required) => policy.ample_confidence == given
      and required == policy.required_confidence
      and 5_000 < required <= 10_000
      and not required <= given <= 10_000
    :hedge_confidence(given) => given == policy.hedge_confidence and not 5_000 < given <= 10_000
    :lookahead_limit(given) => given == policy.lookahead_limit and given < 0
  }
}

pub fn first_bad_field(causes: [Cause], questions: [Question], policy: Policy) -> BadField? {
  claim terminates
  claim never panics
  claim (result is none)
    == (has_no_blanks(causes, questions) and is_in_range(causes, questions, policy))
  claim if result is some(field) { field.is_true_of(causes, questions, policy) }

  for at, cause in causes {
    if cause.id.is_empty() { return :cause_id(at) }
    if cause.advice.is_empty() { return :advice(cause.id) }
    if cause.prior < 1 { return :prior(cause.id, cause.prior) }
  }

  for at, question in questions {
    if question.id.is_empty() { return :question_id(at) }
    if question.effort < 1 { return :effort(question.id, question.effort) }
  }

  first_bad_in_policy(policy)
}

fn first_bad_in_policy(policy: Policy) -> BadField? {
  (required, hedge) = (policy.required_confidence, policy.hedge_confidence)
  if policy.question_limit < 0 { return :question_limit(policy.question_limit) }
  if Confidence.of(required) is none { return :required_confidence(required) }
  if policy.ample_confidence is some(ample) and (ample < required or ample > certain) {
    return :ample_confidence(ample, required)
  }

  if Confidence.of(hedge) is none { return :hedge_confidence(hedge) }
  if policy.lookahead_limit < 0 { return :lookahead_limit(policy.lookahead_limit) }
  none
}
