// What the service tells the library: its causes, its questions, its policy and a farmer's replies.
// They're all known by the service's own ids, and the wording stays with the service.
//
// The records' numbers are plain Ints, since a range on one would stop the service's call without
// saying what to correct. fields.stet has their ranges, and every Guide is proved to keep to them.

import ./fields { BadField }

// A chance is a whole number of hundredths of a percent, so that arithmetic on it can be exact.
pub const certain = 10_000

pub type Chance = Int where 0 <= it <= certain
pub type Limit = Int where it >= 0

// At 50% or less, two conflicting pieces of advice could both be confident.
pub type Confidence = Int where 5_000 < it <= 10_000

pub data Cause {
  id: Text,
  // Causes that call for the same action share an advice, and their probabilities add up.
  advice: Text,
  // How common the cause is, relative to the others.
  prior: Int,
}

pub type Answer = yes | probably | dont_know | probably_not | no
pub data Reply { question: Text, answer: Answer }

// Whether a list of replies, or of known signs, answers this question. The claims have a term of
// their own for it, `has_answer_to`, so that a slip here can't change them too.
pub fn answers_question(list: [Reply], id: Str) -> Bool { list.any(one => one.question == id) }

// Asks whether the crop shows one sign.
pub data Question {
  id: Text,
  // How much work it is to answer, relative to the others.
  effort: Int = 1,
  // The yes or no that the farmer has to have given first.
  prerequisite: Reply? = none,
}

export const default_hedge_confidence = 7_500
export const default_lookahead_limit = 1_000_000

pub data Policy {
  question_limit: Int,
  required_confidence: Int,
  // How far "probably" and "probably not" are trusted. At 75%, "probably" is taken to be said three
  // times as often when the sign is there as when it isn't.
  hedge_confidence: Int = default_hedge_confidence,
  // Advice that has this much is given at once, even if more answers could still change it.
  ample_confidence: Int? = none,
  // How many runs of answers one call may try, to show that no question is worth asking.
  lookahead_limit: Int = default_lookahead_limit,
}

pub type BadCatalog =
  | bad_field(BadField)
  | no_causes
  | duplicate_cause(Text)
  | duplicate_question(Text)
  | unknown_prerequisite(Text)
  | unsure_prerequisite(Text)
  | circular_prerequisite(Text)

export fn BadCatalog.message(self) -> Text {
  match self {
    :bad_field(field) => field.message()
    :no_causes => "there are no causes"
    :duplicate_cause(id) => "cause {id} is listed twice"
    :duplicate_question(id) => "question {id} is listed twice"
    :unknown_prerequisite(id) => "the prerequisite of {id} isn't a known question"
    :unsure_prerequisite(id) => "the prerequisite of {id} must be a yes or a no"
    :circular_prerequisite(id) => "the prerequisites of {id} go round in a circle"
  }
}

pub spec fn has_distinct_ids(questions: [Question]) -> Bool {
  every b in 0..questions.size {
    every a in 0..b { questions[a].id != questions[b].id }
  }
}

pub spec fn has_distinct_causes(causes: [Cause]) -> Bool {
  every b in 0..causes.size {
    every a in 0..b { causes[a].id != causes[b].id }
  }
}

pub spec fn has_firm_prerequisites(questions: [Question]) -> Bool {
  every question in questions {
    if question.prerequisite is some(needed) { needed.answer is :yes | :no }
  }
}

pub fn check_catalog(causes: [Cause], questions: [Question]) fails BadCatalog {
  claim terminates
  claim never panics
  claim if succeeds { has_distinct_causes(causes) and has_distinct_ids(questions) }
  claim if succeeds { has_firm_prerequisites(questions) }

  if causes.is_empty() { fail :no_causes }
  if first_repeat(causes.map(cause => cause.id)) is some(id) { fail :duplicate_cause(id) }
  if first_repeat(questions.map(question => question.id)) is some(id) {
    fail :duplicate_question(id)
  }

  check_prerequisites(questions)
}

pub fn first_repeat(ids: [Text]) -> Text? {
  claim (result is none) == every b in 0..ids.size {
    every a in 0..b { ids[a] != ids[b] }
  }

  var seen = Set<Text>()
  for at, id in ids {
    invariant every earlier in seen { ids[..at].has(earlier) }

    if seen.has(id) { return id }
    seen.add(id)
  }

  none
}

fn check_prerequisites(questions: [Question]) fails BadCatalog {
  var parents = Map<Text, Text>()
  for question in questions {
    needed = question.prerequisite else continue
    if needed.answer is not :yes | :no { fail :unsure_prerequisite(question.id) }
    if not questions.any(other => other.id == needed.question) {
      fail :unknown_prerequisite(question.id)
    }

    parents[question.id] = needed.question
  }

  for question in questions {
    var id: Str = question.id, steps = 0
    while parents.get(id) is some(parent) {
      if steps >= questions.size { fail :circular_prerequisite(question.id) }
      id = parent
      steps += 1
    }
  }
}
