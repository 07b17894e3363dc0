// Which questions may be asked, given the replies so far.

import ./catalog { Limit, Question, Reply, answers_question }
import ./terms { may_ask }

// A question is open if it hasn't been asked, and its prerequisite has been met.
pub fn is_open(question: Question, replies: [Reply]) -> Bool {
  if question.prerequisite is some(needed) and not replies.has(needed) { return false }
  not answers_question(replies, question.id)
}

pub spec fn are_the_open(questions: [Question], replies: [Reply], open: [Question]) -> Bool {
  (every one in open { questions.has(one) and may_ask(questions, replies, one.id) })
    and every one in questions {
      if may_ask(questions, replies, one.id) { open.has(one) }
    }
}

// The follow-ups that are this many steps on from the open questions.
pub spec fn follow_ups_at(questions: [Question], open: [Question], steps: Int) -> [Question] {
  if steps <= 0 { return open }
  parents = follow_ups_at(questions, open, steps - 1)
  questions.filter(one => {
    one.prerequisite is some(needed) and parents.any(parent => parent.id == needed.question)
  })
}

// The open questions, and then the follow-ups that `count` more questions are enough to reach.
pub fn askable_within(questions: [Question], open: [Question], count: Int) -> List<Question> {
  claim begins_with_open(questions, open, result)
  claim every steps in 0..count {
    every one in follow_ups_at(questions, open, steps) { result.has(one) }
  }

  var askable = copy open, level = copy open
  for steps in 1..count {
    invariant level == follow_ups_at(questions, open, steps - 1)
    invariant every one in level { askable.has(one) }

    level = follow_ups(questions, level)
    if level.is_empty() {
      prove every later in steps..count { follow_ups_at(questions, open, later).is_empty() }

      break
    }

    askable.extend(level)
  }

  askable
}

// Each of the rest is a follow-up to one that's before it.
pub spec fn begins_with_open(questions: [Question], open: [Question], askable: [Question]) -> Bool {
  open.is_prefix_of(askable) and every at in open.size..askable.size {
    questions.has(askable[at])
      and askable[at].prerequisite is some(needed)
      and any parent in 0..at { askable[parent].id == needed.question }
  }
}

fn follow_ups(questions: [Question], parents: [Question]) -> List<Question> {
  claim result == questions.filter(one => {
    one.prerequisite is some(needed) and parents.any(parent => parent.id == needed.question)
  })

  ids = Set.of(parents.map(parent => parent.id))
  questions.filter(one => one.prerequisite is some(needed) and ids.has(needed.question))
}

pub type BadConversation =
  | too_many_replies
  | unknown_question(Text)
  | repeated_question(Text)
  | unmet_prerequisite(Text)
  | unknown_sign(Text)
  | repeated_sign(Text)
  | unknown_cause(Text)
  | repeated_prior(Text)
  | low_prior(Text, Int)

export fn BadConversation.message(self) -> Text {
  match self {
    :too_many_replies => "there are more replies than the question limit"
    :unknown_question(id) => "{id} isn't a known question"
    :repeated_question(id) => "{id} was answered twice"
    :unmet_prerequisite(id) => "{id} was answered before its prerequisite was met"
    :unknown_sign(id) => "{id} is a known sign, but isn't a question in the catalog"
    :repeated_sign(id) => "{id} is a known sign twice"
    :unknown_cause(id) => "{id} has a local prior, but isn't a cause in the catalog"
    :repeated_prior(id) => "{id} is given a local prior twice"
    :low_prior(id, given) => "the local prior of {id} is {given}, but must be at least 1"
  }
}

// The service keeps the conversation, so it's checked on every call. A text message that was
// delivered twice, say, would otherwise count as two pieces of evidence.
pub fn check_replies(questions: [Question], limit: Limit, replies: [Reply]) fails BadConversation {
  if replies.size > limit { fail :too_many_replies }

  for at, reply in replies {
    id = reply.question
    question = questions.first_where(known => known.id == id) else fail :unknown_question(id)
    if answers_question(replies[..at], id) { fail :repeated_question(id) }
    if question.prerequisite is some(needed) and not replies[..at].has(needed) {
      fail :unmet_prerequisite(id)
    }
  }
}
