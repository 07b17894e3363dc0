// Chooses the next question to ask a farmer about a struggling crop, or ends the conversation with
// advice or a referral.

import ./src/background { Background, are_valid_priors, are_valid_signs }
import ./src/belief { Advice, Belief, share }
import ./src/catalog { Reply }
import ./src/choice { best_first }
import ./src/conversation { BadConversation, check_replies }
import ./src/corrections { CorrectedCall, check_read_backs, is_any_read_back }
import ./src/counting
import ./src/guide { Guide }
import ./src/lookahead { ceiling_was_right, first_worth_asking, lookahead_ran_out }
import ./src/ranking { RankedCause, is_ranking, rank }
import ./src/runs { settled_for_good }
import ./src/terms {
  always_reaches, as_if_confirmed, could_matter, counted, exact_support, exact_total,
  has_ample_advice, has_answer_to, has_dont_know_to_record, is_all_that_counts, is_fraction, is_met,
  is_valid_conversation, keeps_the_rules, kept_replies, left_out, may_ask_next, never_reaches,
  reaches,
}

pub type Referral = limit_reached | nothing_worth_asking | no_cause_fits
pub type Step = ask(Text) | advise(Advice) | refer(Referral)

pub data Assessment {
  step: Step,
  ranking: List<RankedCause>,
  // The known signs whose prerequisites haven't been met, in the order that they were given.
  waiting: List<Reply> = [],
}

// Says what to do next, given all of a farmer's replies so far, in order. The library remembers
// nothing between calls, so any process can pick a conversation up.
export fn assess(guide: Guide, replies: [Reply]) -> Assessment fails BadConversation {
  spec limit = guide.policy.question_limit
  spec required = guide.policy.required_confidence
  spec facts = counted(guide.known, replies)

  // A valid conversation always gets an answer. The exceptions are for the library `big`, whose
  // division to a float has no claims, and which has the only recursion.
  claim terminates
  claim never panics except [share, "deep recursion"]
  claim succeeds == is_valid_conversation(guide, replies)

  // No question is known already, repeated, asked before its prerequisite is met, or asked past the
  // limit.
  claim if succeeds and result.step is :ask(id) {
    replies.size < limit and may_ask_next(guide, replies, id)
  }

  // A guide knows no signs when it's loaded, and then only a reply can meet a prerequisite.
  claim if succeeds and guide.known.signs.is_empty() and result.step is :ask(id) {
    terms.may_ask(guide.questions, replies, id)
  } by {
    counting.nothing_known_adds_nothing(guide, replies)
  }

  // A known sign counts exactly once if its prerequisite is met. Otherwise it's listed as waiting.
  claim if succeeds {
    is_all_that_counts(guide.questions, guide.known.signs, replies, facts)
  }

  claim if succeeds {
    result.waiting == guide.known.signs.filter(sign => {
      sign.answer != :dont_know and not is_met(guide.questions, facts, sign.question)
    })
  }

  claim if succeeds and result.step is :ask(id) { not has_answer_to(replies, id) }
  claim if succeeds {
    every cause in result.ranking {
      every sign in cause.favored_by_known { guide.known.signs.has(sign) }
    }
  }

  // A farmer is never asked a blank question, or given a blank advice.
  claim if succeeds and result.step is :ask(id) { id != "" }
  claim if succeeds and result.step is :advise(advice) { advice.id != "" }

  // Advice has the required confidence, and a farmer is only referred if no advice has.
  claim if succeeds and result.step is :advise(advice) {
    reaches(guide, facts, advice.id, required)
      and is_fraction(
        advice.confidence,
        exact_support(guide, facts, advice.id),
        exact_total(guide, facts),
      )
  }

  claim if succeeds and result.step is :refer(_) {
    every cause in guide.causes { not reaches(guide, facts, cause.advice, required) }
  }

  // A farmer isn't referred while some answers could still lead to advice.
  claim if succeeds and result.step is :refer(_) and ceiling_was_right() {
    every cause in guide.causes { never_reaches(guide, replies, cause.advice) }
  }

  // Unless its confidence is ample, advice isn't given while some answers could still undo it.
  claim if succeeds and result.step is :advise(advice) and ceiling_was_right() {
    has_ample_advice(guide, facts) or always_reaches(guide, replies, advice.id)
  }

  // A question is only asked if it could change what the farmer is told, or if the lookahead ran
  // out before it could tell.
  claim if succeeds and result.step is :ask(id) {
    could_matter(guide, replies, id) or lookahead_ran_out()
  }

  // A referral gives the true reason.
  claim if succeeds {
    (result.step is :refer(:no_cause_fits)) == (exact_total(guide, facts) == 0)
  }

  claim if succeeds and result.step is :refer(:limit_reached) { replies.size == limit }
  claim if succeeds and result.step is :refer(:nothing_worth_asking) { replies.size < limit }

  // Advice that has ample confidence is given at once.
  claim if succeeds and has_ample_advice(guide, facts) { result.step is :advise(_) }

  // src/dont_know.stet proves from this that a "don't know" leaves the ranking as it was.
  claim if succeeds { is_ranking(guide, replies, result.ranking) }

  proof counting.same_conversations_are_valid(guide, replies)
  check_replies(guide.to_ask(), guide.policy.question_limit, replies)

  proof counting.each_counts_once_when_met(guide, replies)
  proof terms.no_estimate_is_missing(guide, replies)
  prove every id: Text {
    terms.may_ask(guide.to_ask(), replies, id) == may_ask_next(guide, replies, id)
  } by {
    counting.same_questions_are_open(guide, replies, id)
  }

  all_facts = guide.known.counted_with(replies)
  belief = Belief(guide, all_facts)
  Assessment {
    step: next_step(guide, replies, belief),
    ranking: rank(guide, replies, all_facts, belief),
    waiting: waiting_signs(guide, replies),
  }
}

// The same, starting from what's already known about the farm. A reply to a known sign's question
// takes that sign's place, unless it's a "don't know".
export fn assess_with(guide: Guide, farm: Background, replies: [Reply]) -> Assessment
    fails BadConversation {
  spec kept = kept_replies(farm.known, replies)

  claim terminates
  claim never panics except [share, "deep recursion"]

  // The whole background is checked, and a reply to a known sign has to come in its turn.
  claim succeeds
    == (are_valid_signs(guide.questions, farm.known)
      and guide.for_farm(left_out(farm, replies)) returns local
      and is_valid_conversation(local, as_if_confirmed(farm.known, replies)))

  // So all that `assess` claims holds here too, as if the replaced signs had been left out.
  claim if succeeds and not has_dont_know_to_record(farm.known, replies) {
    identical(result, assess(guide.for_farm(left_out(farm, replies)), replies))
  }

  claim if succeeds and has_dont_know_to_record(farm.known, replies) {
    identical(result, assess(CorrectedCall(guide, farm, replies).guide, kept))
  }

  // The ranking is that of the kept replies, with the records that still stand.
  claim if succeeds {
    guide.for_farm(left_out(farm, kept)) returns local and is_ranking(local, kept, result.ranking)
  }

  // A record that the farmer has replaced is never shown as a reason, or as waiting.
  claim if succeeds {
    every reply in replies {
      if reply.answer != :dont_know {
        not has_answer_to(result.waiting, reply.question) and every cause in result.ranking {
          not has_answer_to(cause.favored_by_known, reply.question)
        }
      }
    }
  }

  // A known sign is never the next question. Every reply uses up a question, and nothing else does.
  claim if succeeds and result.step is :ask(id) {
    every sign in farm.known { sign.question != id }
  }

  claim if succeeds and result.step is :ask(id) {
    replies.size < guide.policy.question_limit and not has_answer_to(replies, id)
  }

  claim if succeeds and result.step is :refer(:limit_reached) {
    replies.size == guide.policy.question_limit
  }

  claim if replies.is_empty() {
    succeeds
      == (are_valid_signs(guide.questions, farm.known)
        and are_valid_priors(guide.causes, farm.priors))
  }

  // Without a "don't know" to a record, the claims' three lists are one.
  prove has_dont_know_to_record(farm.known, replies)
    or (kept == replies and as_if_confirmed(farm.known, replies) == replies)

  // Most calls read nothing back, and are spared the second check and the copies below.
  if not is_any_read_back(farm.known, replies) {
    prove left_out(farm, replies) == farm and left_out(farm, kept) == farm
    return assess(guide.for_farm(farm), replies)
  }

  check_read_backs(guide, farm, replies)
  call = CorrectedCall(guide, farm, replies)
  assessment = assess(call.guide, call.replies)
  spec local = guide.for_farm(left_out(farm, kept))
  proof ranking.limit_is_ignored(call.guide, local, kept, assessment.ranking)
  assessment
}

fn waiting_signs(guide: Guide, replies: [Reply]) -> List<Reply> {
  proved require counting.has_none_known(guide, replies)
  spec facts = counted(guide.known, replies)

  claim result == guide.known.signs.filter(sign => {
    sign.answer != :dont_know and not is_met(guide.questions, facts, sign.question)
  })

  prove every sign in guide.known.signs {
    sign.answer == :dont_know
      or counting.has_arrived(guide, replies, sign) == is_met(guide.questions, facts, sign.question)
  } by {
    counting.arrives_when_met(guide, replies, sign)
  }

  guide.known.waiting(replies)
}

fn next_step(guide: Guide, replies: [Reply], belief: Belief) -> Step {
  proved require belief.follows(guide, counted(guide.known, replies))
  proved require keeps_the_rules(guide.to_ask(), guide.policy.question_limit, replies)

  claim terminates
  claim never panics except [share, "deep recursion"]

  proof belief.agrees_with_terms(guide, counted(guide.known, replies))
  proof settled_for_good(guide, replies)
  if belief.is_impossible() { return :refer(:no_cause_fits) }

  policy = guide.policy
  is_at_limit = replies.size >= policy.question_limit
  is_ample = policy.ample_confidence is some(ample) and belief.advice_at(guide, ample) is not none
  if not is_at_limit and not is_ample {
    candidates = best_first(guide, replies, belief)
    if first_worth_asking(guide, replies, belief, candidates) is some(at) {
      return :ask(candidates[at].id)
    }
  }

  if belief.advice_at(guide, policy.required_confidence) is some(advice) { return :advise(advice) }
  :refer(if is_at_limit { :limit_reached } else { :nothing_worth_asking })
}
