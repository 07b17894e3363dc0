// Chooses the next question to ask a farmer about a struggling crop, or ends the conversation with
// advice or a referral.

import ./src/background { Background }
import ./src/belief { Advice, Belief, share }
import ./src/catalog { Reply }
import ./src/conversation { BadConversation, check_none_known, check_replies }
import ./src/guide { Guide }
import ./src/information { best_first }
import ./src/lookahead { ceiling_was_right, first_worth_asking, lookahead_ran_out }
import ./src/ranking { RankedCause, is_ranking, rank, rank_from }
import ./src/runs { settled_for_good }
import ./src/terms {
  always_reaches, could_matter, counted, exact_support, exact_total, has_ample_advice, is_fraction,
  keeps_the_rules, may_ask, never_reaches, reaches,
}

pub type Referral = limit_reached | nothing_worth_asking | no_cause_fits
pub type Step = ask(Text) | advise(Advice) | refer(Referral)

pub data Assessment {
  step: Step,
  ranking: List<RankedCause>,
  // The known signs whose prerequisites haven't been met, in the order that they were given.
  waiting: List<Reply> = [],
}

// Says what to do next, given all of a farmer's replies so far, in order. The library remembers
// nothing between calls, so any process can pick a conversation up.
export fn assess(guide: Guide, replies: [Reply]) -> Assessment fails BadConversation {
  spec limit = guide.policy.question_limit
  spec required = guide.policy.required_confidence
  spec signs = counted(guide, replies)

  // A valid conversation always gets an answer. The exceptions are for the library `big`, whose
  // division to a float has no claims, and which has the only recursion.
  claim terminates
  claim never panics except [share, "deep recursion"]
  claim succeeds == keeps_the_rules(guide.to_ask, limit, replies)

  // No question is repeated, asked before its prerequisite is met, or asked past the limit.
  claim if succeeds and result.step is :ask(id) {
    replies.size < limit and may_ask(guide.questions, signs, id)
  }

  // A farmer is never asked a blank question, or given a blank advice.
  claim if succeeds and result.step is :ask(id) { id != "" }
  claim if succeeds and result.step is :advise(advice) { advice.id != "" }

  // Advice has the required confidence, and a farmer is only referred if no advice has.
  claim if succeeds and result.step is :advise(advice) {
    reaches(guide, signs, advice.id, required)
      and is_fraction(
        advice.confidence,
        exact_support(guide, signs, advice.id),
        exact_total(guide, signs),
      )
  }

  claim if succeeds and result.step is :refer(_) {
    every cause in guide.causes { not reaches(guide, signs, cause.advice, required) }
  }

  // A farmer isn't referred while some answers could still lead to advice.
  claim if succeeds and result.step is :refer(_) and ceiling_was_right() {
    every cause in guide.causes { never_reaches(guide, replies, cause.advice) }
  }

  // Unless its confidence is ample, advice isn't given while some answers could still undo it.
  claim if succeeds and result.step is :advise(advice) and ceiling_was_right() {
    has_ample_advice(guide, signs) or always_reaches(guide, replies, advice.id)
  }

  // A question is only asked if it could change what the farmer is told, or if the lookahead ran
  // out before it could tell.
  claim if succeeds and result.step is :ask(id) {
    could_matter(guide, replies, id) or lookahead_ran_out()
  }

  // A referral gives the true reason.
  claim if succeeds {
    (result.step is :refer(:no_cause_fits)) == (exact_total(guide, signs) == 0)
  }

  claim if succeeds and result.step is :refer(:limit_reached) { replies.size == limit }
  claim if succeeds and result.step is :refer(:nothing_worth_asking) { replies.size < limit }

  // Advice that has ample confidence is given at once.
  claim if succeeds and has_ample_advice(guide, signs) { result.step is :advise(_) }

  claim if succeeds { is_ranking(guide, replies, result.ranking) }

  // So `dont_know_changes_nothing` is about the ranking that the caller gets.
  claim if succeeds { identical(result.ranking, rank(guide, replies)) }

  check_none_known(guide.known.signs, replies)
  check_replies(guide.to_ask, guide.policy.question_limit, replies)

  counting = guide.known.counted_with(replies)
  belief = Belief(guide, counting)
  Assessment {
    step: next_step(guide, replies, belief),
    ranking: rank_from(guide, replies, counting, belief),
    waiting: guide.known.waiting(replies),
  }
}

// The same, starting from what's already known about the farm.
export fn assess_with(guide: Guide, farm: Background, replies: [Reply]) -> Assessment
    fails BadConversation {
  assess(guide.for_farm(farm), replies)
}

fn next_step(guide: Guide, replies: [Reply], belief: Belief) -> Step {
  proved require belief.follows(guide, counted(guide, replies))
  proved require keeps_the_rules(guide.to_ask, guide.policy.question_limit, replies)

  claim terminates
  claim never panics except [share, "deep recursion"]

  proof settled_for_good(guide, replies)
  if belief.is_impossible() { return :refer(:no_cause_fits) }

  policy = guide.policy
  is_at_limit = replies.size >= policy.question_limit
  is_ample = policy.ample_confidence is some(ample) and belief.advice_at(guide, ample) is not none
  if not is_at_limit and not is_ample {
    candidates = best_first(guide, replies, belief)
    if first_worth_asking(guide, replies, belief, candidates) is some(at) {
      return :ask(candidates[at].id)
    }
  }

  if belief.advice_at(guide, policy.required_confidence) is some(advice) { return :advise(advice) }
  :refer(if is_at_limit { :limit_reached } else { :nothing_worth_asking })
}
