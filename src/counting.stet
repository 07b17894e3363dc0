// Proves that what known.stet works out in advance keeps the rules for known signs, in any
// conversation. Nothing here is compiled.

import ./catalog { Question, Reply }
import ./guide { Guide }
import ./known { are_among, has_no_repeats, is_placed }
import ./terms {
  brought, counted, exact_likelihood, exact_weight, has_answer_to, is_all_that_counts, is_met,
  is_valid_conversation, keeps_the_rules, may_ask, may_ask_next,
}

spec fn has_come(awaited: Reply?, replies: [Reply]) -> Bool {
  if awaited is some(reply) { replies.has(reply) }
}

pub spec fn has_arrived(guide: Guide, replies: [Reply], sign: Reply) -> Bool {
  any one in guide.known.arrivals { one.sign == sign and has_come(one.awaits, replies) }
}

pub spec fn has_none_known(guide: Guide, replies: [Reply]) -> Bool {
  every reply in replies { not has_answer_to(guide.known.signs, reply.question) }
}

proof fn what_is_brought(guide: Guide, reply: Reply?) {
  claim every sign: Reply {
    brought(guide.known, reply).has(sign)
      == any one in guide.known.arrivals { one.sign == sign and one.awaits == reply }
  }
}

proof fn what_is_counted(guide: Guide, replies: [Reply]) {
  claim every sign: Reply {
    counted(guide.known, replies).has(sign)
      == (replies.has(sign) or has_arrived(guide, replies, sign))
  }

  what_is_brought(guide, replies.last())
  if replies.size > 0 { what_is_counted(guide, replies[..replies.size - 1]) }
}

// The claims of `assess` speak of facts, and SPEC.md's promises speak of the farmer's replies. This
// shows that they're the same thing for a guide as it's loaded.
pub proof fn nothing_known_adds_nothing(guide: Guide, replies: [Reply]) {
  require guide.known.signs.is_empty()

  claim counted(guide.known, replies) == replies

  if replies.size > 0 {
    nothing_known_adds_nothing(guide, replies[..replies.size - 1])
  }
}

proof fn opens_with_its_original(
  guide: Guide,
  replies: [Reply],
  original: Question,
  left: Question,
) {
  require has_none_known(guide, replies), guide.known.stands_for(original, left)

  claim has_come(left.prerequisite, replies)
    == has_come(original.prerequisite, counted(guide.known, replies))

  what_is_counted(guide, replies)
}

pub proof fn same_questions_are_open(guide: Guide, replies: [Reply], id: Str) {
  require has_none_known(guide, replies)

  claim may_ask(guide.to_ask(), replies, id) == may_ask_next(guide, replies, id)

  facts = counted(guide.known, replies)
  prove are_among(guide.known.signs, guide.known.arrivals)
  prove if not has_answer_to(guide.known.signs, id) {
    has_answer_to(replies, id) == has_answer_to(facts, id)
  } by {
    what_is_counted(guide, replies)
  }

  prove every original in guide.questions {
    every left in guide.to_ask() {
      if guide.known.stands_for(original, left) {
        has_come(left.prerequisite, replies) == has_come(original.prerequisite, facts)
      }
    }
  } by {
    opens_with_its_original(guide, replies, original, left)
  }

  prove if may_ask_next(guide, replies, id) { may_ask(guide.to_ask(), replies, id) }
}

pub proof fn same_conversations_are_valid(guide: Guide, replies: [Reply]) {
  spec keeps_them = keeps_the_rules(guide.to_ask(), guide.policy.question_limit, replies)

  claim keeps_them == is_valid_conversation(guide, replies)
  claim if keeps_them { has_none_known(guide, replies) }

  if not has_none_known(guide, replies) { return }
  prove every at, reply in replies {
    may_ask(guide.to_ask(), replies[..at], reply.question)
      == may_ask_next(guide, replies[..at], reply.question)
  } by {
    same_questions_are_open(guide, replies[..at], reply.question)
  }
}

pub proof fn arrives_when_met(guide: Guide, replies: [Reply], sign: Reply) {
  require has_none_known(guide, replies)

  claim has_arrived(guide, replies, sign)
    == (guide.known.signs.has(sign)
      and sign.answer != :dont_know
      and is_met(guide.questions, counted(guide.known, replies), sign.question))

  (known, arrivals) = (guide.known.signs, guide.known.arrivals)
  prove are_among(known, arrivals) and has_no_repeats(arrivals)
  what_is_counted(guide, replies)
  if arrivals.find_where(one => one.sign == sign) is some(at) {
    prove is_placed(guide.questions, known, arrivals, at)
  }
}

proof fn one_more_keeps_the_rules(questions: [Question], facts: [Reply], next: Reply) {
  require keeps_the_rules(questions, facts.size, facts), may_ask(questions, facts, next.question)

  claim keeps_the_rules(questions, facts.size + 1, facts + [next])
}

spec fn brought_of_first(guide: Guide, reply: Reply?, count: Int) -> [Reply] {
  if not 0 <= count <= guide.known.arrivals.size { return [] }
  guide.known.arrivals[..count].filter(one => one.awaits == reply).map(one => one.sign)
}

// Each sign that a reply brings in comes after its prerequisite, and isn't there already.
proof fn brought_keep_the_rules(guide: Guide, before: [Reply], reply: Reply?, count: Int) {
  require 0 <= count <= guide.known.arrivals.size
  require keeps_the_rules(guide.questions, before.size, before), has_come(reply, before)
  require every one in guide.known.arrivals {
    if one.awaits == reply {
      every sign in before { sign.question != one.sign.question }
    }
  }

  spec after = before + brought_of_first(guide, reply, count)

  claim keeps_the_rules(guide.questions, after.size, after)

  if count == 0 { return }

  brought_keep_the_rules(guide, before, reply, count - 1)
  arrivals = guide.known.arrivals
  (earlier, last) = (brought_of_first(guide, reply, count - 1), arrivals[count - 1])
  if last.awaits != reply {
    prove after == before + earlier
    return
  }

  prove after == before + earlier + [last.sign]
  prove has_no_repeats(arrivals)
    and is_placed(guide.questions, guide.known.signs, arrivals, count - 1)
  prove every at in 0..count - 1 {
    if arrivals[at].awaits == reply { earlier.has(arrivals[at].sign) }
  }

  prove every sign in earlier { sign.question != last.sign.question }
  prove is_met(guide.questions, before + earlier, last.sign.question)
  one_more_keeps_the_rules(guide.questions, before + earlier, last.sign)
}

proof fn counted_keep_the_rules(guide: Guide, replies: [Reply]) {
  require is_valid_conversation(guide, replies)

  spec facts = counted(guide.known, replies)

  claim keeps_the_rules(guide.questions, facts.size, facts)

  arrivals = guide.known.arrivals
  last = replies.last() else {
    brought_keep_the_rules(guide, [], none, arrivals.size)
    return
  }

  earlier = replies[..replies.size - 1]
  counted_keep_the_rules(guide, earlier)
  before = counted(guide.known, earlier)
  prove every one in arrivals {
    if one.awaits == last {
      every sign in before + [last] { sign.question != one.sign.question }
    }
  } by {
    what_is_counted(guide, earlier)
    prove are_among(guide.known.signs, arrivals) and has_no_repeats(arrivals)
    prove every sign in before { earlier.has(sign) or has_arrived(guide, earlier, sign) }
  }

  brought_keep_the_rules(guide, before + [last], last, arrivals.size)
}

// A known sign counts exactly once if its prerequisite is met, and otherwise not at all.
pub proof fn each_counts_once_when_met(guide: Guide, replies: [Reply]) {
  require is_valid_conversation(guide, replies)

  spec facts = counted(guide.known, replies)

  claim is_all_that_counts(guide.questions, guide.known.signs, replies, facts)

  counted_keep_the_rules(guide, replies)
  prove every sign: Reply {
    facts.has(sign)
      == (replies.has(sign)
        or (guide.known.signs.has(sign)
          and sign.answer != :dont_know
          and is_met(guide.questions, facts, sign.question)))
  } by {
    what_is_counted(guide, replies)
    arrives_when_met(guide, replies, sign)
  }
}

// With the known signs in any other order, the same ones count, and every cause weighs the same.
pub proof fn order_is_ignored(guide: Guide, shuffled: Guide, replies: [Reply], cause: Int) {
  require guide.causes == shuffled.causes, guide.questions == shuffled.questions
  require guide.policy == shuffled.policy, identical(guide.estimates, shuffled.estimates)
  require is_permutation(guide.known.signs, shuffled.known.signs)
  require is_valid_conversation(guide, replies)

  spec one = counted(guide.known, replies)
  spec other = counted(shuffled.known, replies)

  claim is_valid_conversation(shuffled, replies)
  claim every sign: Reply { one.has(sign) == other.has(sign) }
  claim exact_weight(guide, one, cause) == exact_weight(shuffled, other, cause)

  if replies.last() is some(last) {
    earlier = replies[..replies.size - 1]
    order_is_ignored(guide, shuffled, earlier, cause)
    prove every sign in counted(shuffled.known, earlier) { counted(guide.known, earlier).has(sign) }
    prove may_ask_next(shuffled, earlier, last.question)
  }

  each_counts_once_when_met(guide, replies)
  (given, regiven) = (guide.known.signs, shuffled.known.signs)
  counts_in_both(guide.questions, given, regiven, replies, one, other, one.size)
  counts_in_both(guide.questions, regiven, given, replies, other, one, other.size)
  same_facts_weigh_the_same(guide, shuffled, one, other, cause)
}

spec fn are_distinct(facts: [Reply]) -> Bool {
  every b in 0..facts.size {
    every a in 0..b { facts[a] != facts[b] }
  }
}

proof fn weight_without(guide: Guide, facts: [Reply], at: Int, cause: Int) {
  require 0 <= at < facts.size

  claim exact_weight(guide, facts, cause)
    == exact_weight(guide, facts.without(at), cause) * exact_likelihood(guide, facts[at], cause)

  earlier = facts[..facts.size - 1]
  if at < earlier.size { weight_without(guide, earlier, at, cause) }
}

proof fn same_facts_weigh_the_same(
  guide: Guide,
  shuffled: Guide,
  one: [Reply],
  other: [Reply],
  cause: Int,
) {
  require guide.causes == shuffled.causes
  require guide.policy == shuffled.policy, identical(guide.estimates, shuffled.estimates)
  require are_distinct(one), are_distinct(other)
  require every sign in one { other.has(sign) }
  require every sign in other { one.has(sign) }

  claim exact_weight(guide, one, cause) == exact_weight(shuffled, other, cause)

  last = one.last() else {
    prove other.first() is none
    return
  }

  at = other.find(last) else return
  weight_without(shuffled, other, at, cause)
  same_facts_weigh_the_same(guide, shuffled, one[..one.size - 1], other.without(at), cause)
}

proof fn counts_in_both(
  questions: [Question],
  known: [Reply],
  shuffled: [Reply],
  replies: [Reply],
  one: [Reply],
  other: [Reply],
  count: Int,
) {
  require every sign in known { shuffled.has(sign) }
  require is_all_that_counts(questions, known, replies, one)
  require is_all_that_counts(questions, shuffled, replies, other)
  require catalog.has_distinct_ids(questions), 0 <= count <= one.size

  claim every at in 0..count { other.has(one[at]) }

  if count == 0 { return }
  counts_in_both(questions, known, shuffled, replies, one, other, count - 1)
}
