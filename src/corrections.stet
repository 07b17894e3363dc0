// What becomes of a known sign, or record, when the service reads it back and the farmer replies.
//
// The reply takes the record's place, unless it's a "don't know". That mustn't change the ranking,
// so it only uses up a question, and the record stands.

part proofs/corrections

import ./background { Background, are_valid_priors, are_valid_signs, check_signs, has_local_priors }
import ./catalog { Policy, Reply, answers_question }
import ./conversation { BadConversation, check_replies }
import ./counting
import ./guide { Guide }
import ./ranking { differ_only_in_limit }
import ./terms {
  as_if_confirmed, counted, has_answer_to, has_dont_know_to_record, is_all_that_counts,
  is_dont_know_to_record, is_valid_conversation, keeps_the_rules, kept_replies, left_out,
  may_ask_next, reply_or_record,
}

pub fn is_any_read_back(known: [Reply], replies: [Reply]) -> Bool {
  replies.any(reply => answers_question(known, reply.question))
}

// Checks the two things that a `CorrectedCall` leaves out, and that `assess` therefore never sees:
// the records that are replaced, and each "don't know" to a record.
pub fn check_read_backs(guide: Guide, farm: Background, replies: [Reply]) fails BadConversation {
  claim succeeds
    == (are_valid_signs(guide.questions, farm.known)
      and if has_dont_know_to_record(farm.known, replies) {
        guide.for_farm(left_out(farm, replies)) returns as_if_asked
          and is_valid_conversation(as_if_asked, as_if_confirmed(farm.known, replies))
      })

  check_signs(guide.questions, farm.known)
  if not replies.any(reply => leaves_record_standing(farm.known, reply)) { return }

  // Such a reply has to come in its turn, and then opens what its record does. So it's checked as
  // if the question had been asked, and the farmer had given the record's answer.
  as_if_asked = guide.for_farm(leaving_out(farm, replies))
  confirmed = replies.map(reply => record_if_dont_know(farm.known, reply))
  prove confirmed == as_if_confirmed(farm.known, replies)
  proof counting.same_conversations_are_valid(as_if_asked, confirmed)
  check_replies(as_if_asked.to_ask(), guide.policy.question_limit, confirmed)
}

// The arguments for `assess`, in which no reply is to a known sign. The guide has lost the records
// that were replaced, and the replies have lost each "don't know" to a record.
pub type CorrectedCall { pub readonly guide: Guide, pub readonly replies: List<Reply> }

pub fn CorrectedCall.new(guide: Guide, farm: Background, replies: [Reply]) -> CorrectedCall
    fails BadConversation {
  proved require if has_dont_know_to_record(farm.known, replies) {
    replies.size <= guide.policy.question_limit
  }

  claim if are_valid_signs(guide.questions, farm.known) {
    succeeds == are_valid_priors(guide.causes, farm.priors)
  }

  claim if succeeds {
    result.replies == kept_replies(farm.known, replies)
      and result.guide.known.signs == left_out(farm, result.replies).known
      and has_local_priors(guide.causes, farm.priors, result.guide.causes)
      and result.guide.questions == guide.questions
      and identical(result.guide.estimates, guide.estimates)
  }

  // So the question of each known sign and each reply is still closed.
  claim if succeeds {
    every one in farm.known + replies {
      has_answer_to(result.guide.known.signs, one.question)
        or has_answer_to(result.replies, one.question)
    }
  }

  // Just as many questions are left.
  claim if succeeds {
    limit = result.guide.policy.question_limit
    result.guide.policy == Policy { ..guide.policy, question_limit: limit }
      and limit - result.replies.size == guide.policy.question_limit - replies.size
  }

  claim if succeeds {
    guide.for_farm(left_out(farm, result.replies)) returns local
      and differ_only_in_limit(result.guide, local)
  }

  claim if succeeds and result.replies == replies {
    identical(result.guide, guide.for_farm(left_out(farm, replies)))
  }

  // Replies that came in their turn are still a conversation.
  claim if succeeds
      and guide.for_farm(left_out(farm, replies)) returns as_if_asked
      and is_valid_conversation(as_if_asked, as_if_confirmed(farm.known, replies)) {
    is_valid_conversation(result.guide, result.replies)
  } by {
    kept_replies_are_valid(guide.for_farm(left_out(farm, replies)), result.guide, farm, replies)
  }

  kept = replies.filter(reply => not leaves_record_standing(farm.known, reply))
  prove kept == kept_replies(farm.known, replies)
  prove has_dont_know_to_record(farm.known, replies) or kept == replies
  local = guide.for_farm(leaving_out(farm, kept))
  CorrectedCall { guide: local.with_limit_lowered_by(replies.size - kept.size), replies: kept }
}

fn leaves_record_standing(known: [Reply], reply: Reply) -> Bool {
  reply.answer == :dont_know and answers_question(known, reply.question)
}

fn leaving_out(farm: Background, replies: [Reply]) -> Background {
  claim result == left_out(farm, replies)

  known = farm.known.filter(sign => not answers_question(replies, sign.question))
  Background { ..farm, known }
}

fn record_if_dont_know(known: [Reply], reply: Reply) -> Reply {
  if reply.answer != :dont_know { return reply }
  known.first_where(sign => sign.question == reply.question) else reply
}
