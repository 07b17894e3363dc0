// What becomes of a known sign when the service reads it back, and the farmer replies.
//
// The reply takes the sign's place, unless it's a *pass*: a "don't know" to a known sign. That
// mustn't change the ranking, so it uses up a question and leaves the sign standing.

part proofs/corrections

import ./background { Background, are_valid_signs, check_signs, has_local_priors }
import ./catalog { Policy, Question, Reply, answers_question }
import ./conversation { BadConversation, check_replies }
import ./counting
import ./guide { Guide }
import ./ranking { differ_only_in_limit }
import ./terms {
  counted, has_answer_to, if_agreeing, is_all_that_counts, is_pass, is_valid_conversation,
  keeps_the_rules, left_out, may_ask_next, not_passed, passes_agreeing,
}

pub fn is_any_read_back(known: [Reply], replies: [Reply]) -> Bool {
  replies.any(reply => answers_question(known, reply.question))
}

pub fn without_passes(known: [Reply], replies: [Reply]) -> List<Reply> {
  claim result == not_passed(known, replies)

  replies.filter(reply => reply.answer != :dont_know or not answers_question(known, reply.question))
}

// A copy of the guide for this farm, without the signs that were replaced or the questions that
// passes used up. It goes with the replies that `without_passes` leaves.
pub fn corrected(guide: Guide, farm: Background, replies: [Reply]) -> Guide fails BadConversation {
  spec others = not_passed(farm.known, replies)

  claim succeeds
    == (are_valid_signs(guide.questions, farm.known)
      and guide.for_farm(left_out(farm, replies)) returns local
      and is_valid_conversation(local, passes_agreeing(farm.known, replies)))
  claim if succeeds { is_valid_conversation(result, others) }

  claim if succeeds {
    result.known.signs == left_out(farm, others).known
      and has_local_priors(guide.causes, farm.priors, result.causes)
      and result.questions == guide.questions
      and identical(result.estimates, guide.estimates)
  }

  claim if succeeds {
    result.policy == Policy { ..guide.policy, question_limit: result.policy.question_limit }
      and result.policy.question_limit - others.size == guide.policy.question_limit - replies.size
  }

  // So the question of each known sign and each reply is still closed.
  claim if succeeds {
    every one in farm.known + replies {
      has_answer_to(result.known.signs, one.question) or has_answer_to(others, one.question)
    }
  }

  claim if succeeds {
    guide.for_farm(left_out(farm, others)) returns unpassed
      and differ_only_in_limit(result, unpassed)
  }

  claim if succeeds and others == replies {
    identical(result, guide.for_farm(left_out(farm, replies)))
  }

  check_signs(guide.questions, farm.known)  // Even those that are about to be left out.
  unread = guide.for_farm(leaving_out(farm, replies))

  // A pass has to come in its turn like any reply, and then opens what the record does.
  agreeing = replies.map(reply => record_if_passed(farm.known, reply))
  prove agreeing == passes_agreeing(farm.known, replies)
  proof counting.same_conversations_are_valid(unread, agreeing)
  check_replies(unread.to_ask(), guide.policy.question_limit, agreeing)

  answers = without_passes(farm.known, replies)
  passes = replies.size - answers.size
  if passes == 0 { return unread }

  local = guide.for_farm(leaving_out(farm, answers)).with_questions_used(passes)
  proof passed_records_stand(unread.to_ask(), guide.policy.question_limit, farm, replies)
  proof passes_can_be_dropped(unread, local, farm.known, replies)
  local
}

fn leaving_out(farm: Background, replies: [Reply]) -> Background {
  claim result == left_out(farm, replies)

  Background {
    ..farm,
    known: farm.known.filter(sign => not answers_question(replies, sign.question)),
  }
}

fn record_if_passed(known: [Reply], reply: Reply) -> Reply {
  if reply.answer != :dont_know { return reply }
  known.first_where(sign => sign.question == reply.question) else reply
}
