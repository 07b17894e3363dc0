// Proves that a "don't know" leaves the ranking exactly as it was: the causes, their order, their
// probabilities and the signs that favor them. The rule compares two calls, so it's claimed of a
// function that makes both. There's one for each of the calls that Go can make.

import /cropquestion { assess, assess_with }
import ./background { Background }
import ./catalog { Reply }
import ./guide { Guide }
import ./ranking { RankedCause, is_ranking, one_ranking_at_most }
import ./terms {
  counted, evidence_for, exact_weight, favors, is_dont_know_to_record, kept_replies, lead_up,
  left_out,
}

pub fn dont_know_keeps_ranking_of_assess(
  guide: Guide,
  replies: [Reply],
  question: Str,
) -> ProofOnly<Bool> {
  claim if succeeds { result }

  reply = Reply { question, answer: :dont_know }
  (before, after) = (assess(guide, replies), assess(guide, replies + [copy reply]))
  proof same_after_dont_know(guide, replies, reply, before.ranking, after.ranking)
  proof_only(identical(after.ranking, before.ranking))
}

// That goes for any background, even if the reply is to a known sign.
pub fn dont_know_keeps_ranking_of_assess_with(
  guide: Guide,
  farm: Background,
  replies: [Reply],
  question: Str,
) -> ProofOnly<Bool> {
  claim if succeeds { result }

  reply = Reply { question, answer: :dont_know }
  longer = replies + [copy reply]
  spec kept = kept_replies(farm.known, replies)
  prove kept_replies(farm.known, longer)
    == if is_dont_know_to_record(farm.known, reply) { kept } else { kept + [reply] }
  prove left_out(farm, kept_replies(farm.known, longer)) == left_out(farm, kept)

  (before, after) = (assess_with(guide, farm, replies), assess_with(guide, farm, longer))
  spec local = guide.for_farm(left_out(farm, kept))
  prove is_ranking(local, kept_replies(farm.known, longer), after.ranking)
  prove identical(after.ranking, before.ranking) by {
    if is_dont_know_to_record(farm.known, reply) {
      one_ranking_at_most(local, kept, after.ranking, before.ranking)
    } else {
      same_after_dont_know(local, kept, reply, before.ranking, after.ranking)
    }
  }

  proof_only(identical(after.ranking, before.ranking))
}

proof fn same_after_dont_know(
  guide: Guide,
  replies: [Reply],
  reply: Reply,
  before: [RankedCause],
  after: [RankedCause],
) {
  require reply.answer == :dont_know
  require is_ranking(guide, replies, before), is_ranking(guide, replies + [reply], after)

  claim identical(after, before)

  (facts, longer) = (counted(guide.known, replies), replies + [reply])
  prove counted(guide.known, longer) == facts + [reply]
  prove every at in 0..guide.causes.size {
    exact_weight(guide, facts + [reply], at) == exact_weight(guide, facts, at)
  }

  prove every at in 0..guide.causes.size {
    evidence_for(guide, facts + [reply], longer, at) == evidence_for(guide, facts, replies, at)
      and evidence_for(guide, facts + [reply], guide.known.signs, at)
        == evidence_for(guide, facts, guide.known.signs, at)
  } by {
    dont_know_favors_nothing(guide, facts + [reply], reply, at)
    same_evidence(guide, facts, reply, replies, at)
  }

  prove is_ranking(guide, replies, after)  // It would do for the shorter conversation too.
  one_ranking_at_most(guide, replies, after, before)
}

proof fn dont_know_favors_nothing(guide: Guide, facts: [Reply], reply: Reply, cause: Int) {
  require reply.answer == :dont_know

  claim not favors(guide, facts, reply, cause)

  place = facts.find(reply) else return
  needed = lead_up(guide.questions, facts[..place], reply.question)
  prove every at in 0..guide.causes.size {
    exact_weight(guide, needed + [reply], at) == exact_weight(guide, needed, at)
  }
}

proof fn same_evidence(guide: Guide, facts: [Reply], reply: Reply, among: [Reply], cause: Int) {
  require reply.answer == :dont_know

  claim evidence_for(guide, facts + [reply], among, cause)
    == evidence_for(guide, facts, among, cause)

  last = among.last() else return
  same_evidence(guide, facts, reply, among[..among.size - 1], cause)
  prove favors(guide, facts + [reply], last, cause) == favors(guide, facts, last, cause) by {
    if last == reply {
      dont_know_favors_nothing(guide, facts + [reply], reply, cause)
    } else {
      prove (facts + [reply]).find(last) == facts.find(last)
    }
  }
}
