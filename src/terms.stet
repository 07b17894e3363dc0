// The terms that the claims use. They're kept apart from the code that they judge.
//
// Three kinds of list share the type `[Reply]`, so here and in the code they're told apart by name:
// - `replies` are what the farmer has said. Only they count toward the question limit.
// - `known`, or `known.signs`, are the background's signs, whether they count or are still waiting.
// - `facts` are all that counts toward a probability: the replies, and the known signs whose
//   prerequisites are met. Get them from `counted`, or in code from `Known.counted_with`. The
//   replies alone will only do if nothing is known.

import big { Integer }
import ./background { Background }
import ./catalog { Question, Reply }
import ./guide { Guide }
import ./known { Known }

pub spec fn has_answer_to(list: [Reply], id: Str) -> Bool {
  any one in list { one.question == id }
}

// The question is in the catalog, it hasn't been asked, and its prerequisite has been met.
pub spec fn may_ask(questions: [Question], replies: [Reply], id: Str) -> Bool {
  not has_answer_to(replies, id) and any question in questions {
    question.id == id and if question.prerequisite is some(needed) { replies.has(needed) }
  }
}

pub spec fn keeps_the_rules(questions: [Question], limit: Int, replies: [Reply]) -> Bool {
  replies.size <= limit
    and every at in 0..replies.size { may_ask(questions, replies[..at], replies[at].question) }
}

// The known signs that begin to count with this reply, or with none, from the start.
pub spec fn brought(known: Known, reply: Reply?) -> [Reply] {
  known.arrivals.filter(one => one.awaits == reply).map(one => one.sign)
}

// The facts: the replies, and the known signs that count along with them. This goes by what
// `Known.new` worked out, and `is_all_that_counts` says what it has to come to.
pub spec fn counted(known: Known, replies: [Reply]) -> [Reply] {
  last = replies.last() else return brought(known, none)
  counted(known, replies[..replies.size - 1]) + [last] + brought(known, last)
}

pub spec fn needs(questions: [Question], id: Str) -> Reply? {
  question = questions.first_where(one => one.id == id) else return none
  question.prerequisite
}

pub spec fn is_met(questions: [Question], facts: [Reply], id: Str) -> Bool {
  if needs(questions, id) is some(needed) { facts.has(needed) }
}

// The facts are the replies, and just those known signs whose prerequisites are met. They would do
// as a conversation, so each is there once, after its prerequisite. A known "don't know" has
// nothing to count.
pub spec fn is_all_that_counts(
  questions: [Question],
  known: [Reply],
  replies: [Reply],
  facts: [Reply],
) -> Bool {
  keeps_the_rules(questions, facts.size, facts) and every sign: Reply {
    facts.has(sign)
      == (replies.has(sign)
        or (known.has(sign)
          and sign.answer != :dont_know
          and is_met(questions, facts, sign.question)))
  }
}

// It isn't known or replied, and a reply or a known sign that counts has met its prerequisite.
pub spec fn may_ask_next(guide: Guide, replies: [Reply], id: Str) -> Bool {
  not has_answer_to(guide.known.signs, id)
    and may_ask(guide.questions, counted(guide.known, replies), id)
}

// Only the replies count toward the limit. counting.stet proves that this is the same as keeping
// the rules of `guide.to_ask()`, which is how the terms below put it.
pub spec fn is_valid_conversation(guide: Guide, replies: [Reply]) -> Bool {
  replies.size <= guide.policy.question_limit
    and every at in 0..replies.size { may_ask_next(guide, replies[..at], replies[at].question) }
}

// A record is a known sign. Any other reply to one takes its place.
pub spec fn is_dont_know_to_record(known: [Reply], reply: Reply) -> Bool {
  reply.answer == :dont_know and has_answer_to(known, reply.question)
}

pub spec fn has_dont_know_to_record(known: [Reply], replies: [Reply]) -> Bool {
  any reply in replies { is_dont_know_to_record(known, reply) }
}

pub spec fn kept_replies(known: [Reply], replies: [Reply]) -> [Reply] {
  replies.filter(reply => not is_dont_know_to_record(known, reply))
}

// The replies, with the record in place of each "don't know" to one.
pub spec fn as_if_confirmed(known: [Reply], replies: [Reply]) -> [Reply] {
  replies.map(reply => reply_or_record(known, reply))
}

pub spec fn reply_or_record(known: [Reply], reply: Reply) -> Reply {
  record = known.first_where(sign => sign.question == reply.question) else return reply
  if reply.answer == :dont_know { record } else { reply }
}

// The background, without the signs whose questions these replies answer.
pub spec fn left_out(farm: Background, replies: [Reply]) -> Background {
  Background { ..farm, known: farm.known.filter(sign => not has_answer_to(replies, sign.question)) }
}

pub spec fn has_estimates(guide: Guide, signs: [Reply]) -> Bool {
  every sign in signs { guide.estimates.has(sign.question) }
}

pub proof fn no_estimate_is_missing(guide: Guide, replies: [Reply]) {
  require keeps_the_rules(guide.to_ask(), guide.policy.question_limit, replies)

  claim has_estimates(guide, replies)
  claim every fact in counted(guide.known, replies) {
    guide.estimates.get(fact.question) is some(chances) and chances.size == guide.causes.size
  }

  known_signs_have_estimates(guide, replies)
}

pub proof fn known_signs_have_estimates(guide: Guide, replies: [Reply]) {
  require has_estimates(guide, replies)

  claim has_estimates(guide, counted(guide.known, replies))

  if replies.size > 0 {
    known_signs_have_estimates(guide, replies[..replies.size - 1])
  }
}

// How likely the reply is under a cause, on a scale that's the same for every cause. A term needs a
// value for any input, but by `no_estimate_is_missing`, no valid conversation meets the defaults.
pub spec fn exact_likelihood(guide: Guide, reply: Reply, cause: Int) -> Int {
  claim result >= 0

  chances = guide.estimates.get(reply.question) else []
  yes = chances.get(cause) else 0
  no = 10_000 - yes
  trust = guide.policy.hedge_confidence
  match reply.answer {
    :yes => yes
    :probably => trust * yes + (10_000 - trust) * no
    :dont_know => 1
    :probably_not => trust * no + (10_000 - trust) * yes
    :no => no
  }
}

// Bayes' rule, before dividing by the total.
pub spec fn exact_weight(guide: Guide, facts: [Reply], cause: Int) -> Int {
  claim result >= 0

  last = facts.last() else return guide.causes.get(cause)?.prior else 0
  exact_weight(guide, facts[..facts.size - 1], cause) * exact_likelihood(guide, last, cause)
}

pub spec fn joint_likelihood(guide: Guide, signs: [Reply], cause: Int) -> Int {
  claim result >= 0

  last = signs.last() else return 1
  joint_likelihood(guide, signs[..signs.size - 1], cause) * exact_likelihood(guide, last, cause)
}

pub spec fn exact_total(guide: Guide, facts: [Reply]) -> Int {
  range_list(0, guide.causes.size).sum(at => exact_weight(guide, facts, at))
}

pub spec fn exact_support(guide: Guide, facts: [Reply], advice: Str) -> Int {
  range_list(0, guide.causes.size).sum(at => {
    if guide.causes[at].advice == advice { exact_weight(guide, facts, at) } else { 0 }
  })
}

// The float is what the library `big` gives for this fraction, which is the nearest one.
pub spec fn is_fraction(shown: F64, part: Int, total: Int) -> Bool {
  any above: Integer {
    any below: Integer {
      above.value() == part
        and below.value() == total
        and identical(above.divide_to_float(below), some(shown))
    }
  }
}

pub proof fn one_fraction_at_most(one: F64, other: F64, part: Int, total: Int) {
  require is_fraction(one, part, total), is_fraction(other, part, total)

  claim identical(one, other)

  prove every a: Integer {
    every b: Integer {
      if a.value() == b.value() { a == b }
    }
  } by {
    a.equals_by_value(b)
  }
}

// Where a cause is in the catalog.
pub spec fn place_of(guide: Guide, id: Str) -> Int {
  guide.causes.find_where(cause => cause.id == id) else guide.causes.size
}

// One cause is likelier than the other, or ties with it and is earlier in the catalog.
pub spec fn outranks(guide: Guide, facts: [Reply], cause: Int, other: Int) -> Bool {
  lead = exact_weight(guide, facts, cause) - exact_weight(guide, facts, other)
  lead > 0 or (lead == 0 and cause < other)
}

// The causes that call for this advice have at least the needed probability between them.
pub spec fn reaches(guide: Guide, facts: [Reply], advice: Str, needed: Int) -> Bool {
  total = exact_total(guide, facts)
  total != 0 and exact_support(guide, facts, advice) * 10_000 >= total * needed
}

pub spec fn has_ample_advice(guide: Guide, facts: [Reply]) -> Bool {
  guide.policy.ample_confidence is some(ample)
    and any cause in guide.causes { reaches(guide, facts, cause.advice, ample) }
}

// The conversation could go on to be `later`, with answers that some cause allows.
pub spec fn may_become(guide: Guide, replies: [Reply], later: [Reply]) -> Bool {
  replies.is_prefix_of(later)
    and keeps_the_rules(guide.to_ask(), guide.policy.question_limit, later)
    and exact_total(guide, counted(guide.known, later)) != 0
}

pub spec fn never_reaches(guide: Guide, replies: [Reply], advice: Str) -> Bool {
  every later: List<Reply> {
    if may_become(guide, replies, later) {
      not reaches(guide, counted(guide.known, later), advice, guide.policy.required_confidence)
    }
  }
}

pub spec fn always_reaches(guide: Guide, replies: [Reply], advice: Str) -> Bool {
  every later: List<Reply> {
    if may_become(guide, replies, later) {
      reaches(guide, counted(guide.known, later), advice, guide.policy.required_confidence)
    }
  }
}

// That an advice has the required confidence, or that it hasn't.
pub spec data Goal { advice: Text, is_confident: Bool }

// Facts that no cause allows meet no goal.
pub spec fn meets(guide: Guide, facts: [Reply], goal: Goal) -> Bool {
  exact_total(guide, facts) != 0
    and reaches(guide, facts, goal.advice, guide.policy.required_confidence) == goal.is_confident
}

// The goal is met now, or would be after some more questions and answers that keep the rules.
pub spec fn could_meet(guide: Guide, replies: [Reply], goal: Goal) -> Bool {
  decreases max(guide.policy.question_limit - replies.size, 0)

  meets(guide, counted(guide.known, replies), goal)
    or (replies.size < guide.policy.question_limit and any next: Reply {
      may_ask(guide.to_ask(), replies, next.question) and could_meet(guide, replies + [next], goal)
    })
}

// No more answers could change what the farmer is told. Either they can't take an advice's
// confidence away, or they can't give it to any.
pub spec fn is_settled(guide: Guide, replies: [Reply]) -> Bool {
  (any cause in guide.causes {
    not could_meet(guide, replies, Goal { advice: cause.advice, is_confident: false })
  })
    or every cause in guide.causes {
      not could_meet(guide, replies, Goal { advice: cause.advice, is_confident: true })
    }
}

// Some answer to this question, alone or with others after it, takes an advice to the other side
// of the required confidence.
pub spec fn could_matter(guide: Guide, replies: [Reply], question: Str) -> Bool {
  any next: Reply {
    next.question == question and any cause in guide.causes {
      could_meet(guide, replies + [next], Goal {
        advice: cause.advice,
        is_confident: not reaches(
          guide,
          counted(guide.known, replies),
          cause.advice,
          guide.policy.required_confidence,
        ),
      })
    }
  }
}

// The earlier replies that a question couldn't have been asked without: its prerequisite, that
// one's prerequisite, and so on.
pub spec fn lead_up(questions: [Question], earlier: [Reply], id: Str) -> [Reply] {
  decreases earlier.size

  question = questions.first_where(one => one.id == id) else return []
  needed = question.prerequisite else return []
  at = earlier.find(needed) else return []
  lead_up(questions, earlier[..at], needed.question) + [needed]
}

// The cause has a higher probability after the reply than it had before.
pub spec fn makes_likelier(guide: Guide, before: [Reply], reply: Reply, cause: Int) -> Bool {
  exact_weight(guide, before + [reply], cause) * exact_total(guide, before)
    > exact_weight(guide, before, cause) * exact_total(guide, before + [reply])
}

// The sign counts, and makes the cause likelier in the shortest conversation that could have it.
pub spec fn favors(guide: Guide, facts: [Reply], sign: Reply, cause: Int) -> Bool {
  facts.find(sign) is some(at)
    and makes_likelier(guide, lead_up(guide.questions, facts[..at], sign.question), sign, cause)
}

pub spec fn evidence_for(guide: Guide, facts: [Reply], among: [Reply], cause: Int) -> [Reply] {
  among.filter(sign => favors(guide, facts, sign, cause))
}
