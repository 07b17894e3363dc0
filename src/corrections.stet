// What becomes of a known sign when the service reads it back, and the farmer replies.
//
// The reply takes the sign's place, unless it's a *pass*: a "don't know" to a known sign. That
// mustn't change the ranking, so it uses up a question and leaves the sign standing.

import ./background { Background, check_signs }
import ./catalog { Reply }
import ./conversation { BadConversation, check_replies, was_asked }
import ./guide { Guide }

pub fn is_any_read_back(known: [Reply], replies: [Reply]) -> Bool {
  replies.any(reply => is_read_back(known, reply))
}

fn is_read_back(known: [Reply], reply: Reply) -> Bool {
  known.any(sign => sign.question == reply.question)
}

pub fn without_passes(known: [Reply], replies: [Reply]) -> List<Reply> {
  replies.filter(reply => reply.answer != :dont_know or not is_read_back(known, reply))
}

// A copy of the guide for this farm, without the signs that were replaced or the questions that
// passes used up. It goes with the replies that `without_passes` leaves.
pub fn corrected(guide: Guide, farm: Background, replies: [Reply]) -> Guide fails BadConversation {
  check_signs(guide.questions, farm.known)  // Even those that are about to be left out.
  unread = guide.for_farm(leaving_out(farm, replies))

  // A pass has to come in its turn like any reply, and then opens what the record does.
  agreeing = replies.map(reply => record_if_passed(farm.known, reply))
  check_replies(unread.to_ask(), guide.policy.question_limit, agreeing)

  answers = without_passes(farm.known, replies)
  passes = replies.size - answers.size
  if passes == 0 { return unread }
  guide.for_farm(leaving_out(farm, answers)).with_questions_used(passes)
}

fn leaving_out(farm: Background, replies: [Reply]) -> Background {
  Background { ..farm, known: farm.known.filter(sign => not was_asked(sign.question, replies)) }
}

fn record_if_passed(known: [Reply], reply: Reply) -> Reply {
  if reply.answer != :dont_know { return reply }
  known.first_where(sign => sign.question == reply.question) else reply
}
