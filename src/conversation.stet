// Which questions may be asked, given the replies so far.

import ./catalog { Limit, Question, Reply }

pub fn was_asked(id: Str, replies: [Reply]) -> Bool { replies.any(reply => reply.question == id) }

// A question is open if it hasn't been asked, and its prerequisite has been met.
pub fn is_open(question: Question, replies: [Reply]) -> Bool {
  if question.prerequisite is some(needed) and not replies.has(needed) { return false }
  not was_asked(question.id, replies)
}

// The open questions, and then the follow-ups that `count` more questions are enough to reach.
pub fn askable_within(questions: [Question], open: [Question], count: Int) -> List<Question> {
  var askable = copy open, level = copy open
  for _ in 1..count {
    parents = Set.of(level.map(question => question.id))
    level =
      questions.filter(one => one.prerequisite is some(needed) and parents.has(needed.question))
    if level.is_empty() { break }
    askable.extend(level)
  }

  askable
}

pub type BadConversation =
  | too_many_replies
  | unknown_question(Text)
  | repeated_question(Text)
  | unmet_prerequisite(Text)

export fn BadConversation.message(self) -> Text {
  match self {
    :too_many_replies => "there are more replies than the question limit"
    :unknown_question(id) => "{id} isn't a known question"
    :repeated_question(id) => "{id} was answered twice"
    :unmet_prerequisite(id) => "{id} was answered before its prerequisite was met"
  }
}

// The service keeps the conversation, so it's checked on every call. A text message that was
// delivered twice, say, would otherwise count as two pieces of evidence.
pub fn check_replies(questions: [Question], limit: Limit, replies: [Reply]) fails BadConversation {
  if replies.size > limit { fail :too_many_replies }

  for at, reply in replies {
    id = reply.question
    question = questions.first_where(known => known.id == id) else fail :unknown_question(id)
    if was_asked(id, replies[..at]) { fail :repeated_question(id) }
    if not is_open(question, replies[..at]) { fail :unmet_prerequisite(id) }
  }
}
