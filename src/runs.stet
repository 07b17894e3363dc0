// Proves that the lookahead's shortcuts lose nothing. It tries only some answers, only to the
// questions that are in reach, and each set of answers in only one order. Nothing here is compiled.

import ./catalog { Question, Reply }
import ./conversation { are_the_open, begins_with_open, follow_ups_at }
import ./guide { Guide }
import ./terms {
  Goal, always_reaches, brought, could_meet, counted, joint_likelihood, exact_likelihood,
  exact_support, exact_total, exact_weight, has_answer_to, is_settled, keeps_the_rules, may_ask,
  may_become, meets, never_reaches, reaches,
}

// Like `could_meet`, but each further reply has to be one of those allowed.
pub spec fn could_meet_with(guide: Guide, replies: [Reply], goal: Goal, allowed: [Reply]) -> Bool {
  decreases max(guide.policy.question_limit - replies.size, 0)

  meets(guide, counted(guide.known, replies), goal)
    or (replies.size < guide.policy.question_limit and any next in allowed {
      may_ask(guide.to_ask(), replies, next.question)
        and could_meet_with(guide, replies + [next], goal, allowed)
    })
}

pub proof fn allow_all(guide: Guide, replies: [Reply], goal: Goal, allowed: [Reply]) {
  decreases max(guide.policy.question_limit - replies.size, 0)

  claim if could_meet_with(guide, replies, goal, allowed) { could_meet(guide, replies, goal) }

  if replies.size >= guide.policy.question_limit { return }
  prove every next in allowed {
    if could_meet_with(guide, replies + [next], goal, allowed) {
      could_meet(guide, replies + [next], goal)
    }
  } by {
    allow_all(guide, replies + [next], goal, allowed)
  }
}

pub proof fn ruled_out_for_good(guide: Guide, replies: [Reply], goal: Goal) {
  decreases max(guide.policy.question_limit - replies.size, 0)

  claim if exact_total(guide, counted(guide.known, replies)) == 0 {
    not could_meet(guide, replies, goal)
  }

  if replies.size >= guide.policy.question_limit
      or exact_total(guide, counted(guide.known, replies)) != 0 {
    return
  }

  prove every at in 0..guide.causes.size {
    exact_weight(guide, counted(guide.known, replies), at) == 0
  }

  prove every next: Reply { not could_meet(guide, replies + [next], goal) } by {
    weight_after(guide, replies, next)
    ruled_out_for_good(guide, replies + [next], goal)
  }
}

// Once a conversation is settled, each advice stays on its side of the required confidence.
pub proof fn settled_for_good(guide: Guide, replies: [Reply]) {
  spec required = guide.policy.required_confidence
  spec is_over = is_settled(guide, replies)
    or exact_total(guide, counted(guide.known, replies)) == 0
    or replies.size >= guide.policy.question_limit

  claim every cause in guide.causes {
    if is_over and reaches(guide, counted(guide.known, replies), cause.advice, required) {
      always_reaches(guide, replies, cause.advice)
    }
  } by {
    prove every other in guide.causes {
      if reaches(guide, counted(guide.known, replies), other.advice, required) {
        other.advice == cause.advice
      }
    } by {
      one_advice_at_most(guide, counted(guide.known, replies), other.advice, cause.advice)
    }

    no_run_is_missed(guide, replies, Goal { advice: cause.advice, is_confident: false })
  }

  claim every cause in guide.causes {
    if is_over
        and guide.causes.all(
          other => not reaches(guide, counted(guide.known, replies), other.advice, required)
        ) {
      never_reaches(guide, replies, cause.advice)
    }
  } by {
    ruled_out_for_good(guide, replies, Goal { advice: cause.advice, is_confident: true })
    no_run_is_missed(guide, replies, Goal { advice: cause.advice, is_confident: true })
  }
}

// `could_meet` covers every way that a conversation may go on.
proof fn no_run_is_missed(guide: Guide, replies: [Reply], goal: Goal) {
  claim every later: List<Reply> {
    if may_become(guide, replies, later) and meets(guide, counted(guide.known, later), goal) {
      could_meet(guide, replies, goal)
    }
  } by {
    met_from(guide, later, replies.size, goal)
  }
}

proof fn met_from(guide: Guide, later: [Reply], count: Int, goal: Goal) {
  require keeps_the_rules(guide.to_ask(), guide.policy.question_limit, later)
  require meets(guide, counted(guide.known, later), goal), 0 <= count <= later.size

  claim could_meet(guide, later[..count], goal)

  if count == later.size { return }
  met_from(guide, later, count + 1, goal)
  prove later[..count + 1] == later[..count] + [later[count]]
}

proof fn one_advice_at_most(guide: Guide, facts: [Reply], one: Str, other: Str) {
  spec required = guide.policy.required_confidence

  claim if reaches(guide, facts, one, required) and reaches(guide, facts, other, required) {
    one == other
  }

  prove one == other
    or exact_support(guide, facts, one) + exact_support(guide, facts, other)
      <= exact_total(guide, facts)
}

// Replies to a question that's been answered are of no more use.
pub proof fn drop_answered(
  guide: Guide,
  replies: [Reply],
  goal: Goal,
  allowed: [Reply],
  kept: [Reply],
) {
  require every reply in allowed { kept.has(reply) or has_answer_to(replies, reply.question) }
  decreases max(guide.policy.question_limit - replies.size, 0)

  claim if could_meet_with(guide, replies, goal, allowed) {
    could_meet_with(guide, replies, goal, kept)
  }

  if replies.size >= guide.policy.question_limit { return }
  prove every next in allowed {
    if could_meet_with(guide, replies + [next], goal, allowed) {
      could_meet_with(guide, replies + [next], goal, kept)
    }
  } by {
    drop_answered(guide, replies + [next], goal, allowed, kept)
  }
}

// So many parts of the weights after one conversation, and so many of those after another.
spec data Blend { a: List<Reply>, a_parts: Int, b: List<Reply>, b_parts: Int, scale: Int }

// The weights after these replies are the blend's, and whatever may follow them may follow either
// of its conversations.
spec fn is_blend(guide: Guide, replies: [Reply], blend: Blend) -> Bool {
  opens_as_much(blend.a, replies)
    and opens_as_much(blend.b, replies)
    and weighs_as(guide, counted(guide.known, replies), blend.with_known(guide))
}

spec fn weighs_as(guide: Guide, facts: [Reply], blend: Blend) -> Bool {
  blend.scale > 0
    and blend.a_parts >= 0
    and blend.b_parts >= 0
    and every at in 0..guide.causes.size {
      blend.mixes(
        exact_weight(guide, facts, at),
        exact_weight(guide, blend.a, at),
        exact_weight(guide, blend.b, at),
      )
    }
}

spec fn Blend.with_known(self, guide: Guide) -> Blend {
  Blend { ..self, a: counted(guide.known, @a), b: counted(guide.known, @b) }
}

spec fn Blend.mixes(self, mixed: Int, a: Int, b: Int) -> Bool {
  @scale * mixed == @a_parts * a + @b_parts * b
}

spec fn Blend.then(self, next: Reply) -> Blend { Blend { ..self, a: @a + [next], b: @b + [next] } }

spec fn opens_as_much(other: [Reply], replies: [Reply]) -> Bool {
  other.size == replies.size
    and (every reply in other { has_answer_to(replies, reply.question) })
    and every reply in replies {
      if reply.answer is :yes | :no { other.has(reply) }
    }
}

proof fn weight_with_more(guide: Guide, facts: [Reply], more: [Reply], cause: Int) {
  claim exact_weight(guide, facts + more, cause)
    == exact_weight(guide, facts, cause) * joint_likelihood(guide, more, cause)

  if more.size == 0 { return }
  weight_with_more(guide, facts, more[..more.size - 1], cause)
}

// A reply brings in the same signs whenever it's given, so it always has the same effect.
pub spec fn effect(guide: Guide, reply: Reply, cause: Int) -> Int {
  joint_likelihood(guide, [reply] + brought(guide.known, reply), cause)
}

pub proof fn effect_alone(guide: Guide, reply: Reply) {
  require reply.answer is not :yes | :no or not guide.known.waits_on(reply.question)

  claim brought(guide.known, reply).is_empty()
  claim every at in 0..guide.causes.size {
    effect(guide, reply, at) == exact_likelihood(guide, reply, at)
  }
}

pub proof fn weight_after(guide: Guide, replies: [Reply], next: Reply) {
  claim every at in 0..guide.causes.size {
    exact_weight(guide, counted(guide.known, replies + [next]), at)
      == exact_weight(guide, counted(guide.known, replies), at) * effect(guide, next, at)
  } by {
    weight_with_more(guide, counted(guide.known, replies), [next] + brought(guide.known, next), at)
  }
}

proof fn blend_goes_on(guide: Guide, replies: [Reply], blend: Blend, next: Reply) {
  require is_blend(guide, replies, blend)

  claim is_blend(guide, replies + [next], blend.then(next))

  weight_after(guide, replies, next)
  weight_after(guide, blend.a, next)
  weight_after(guide, blend.b, next)
}

proof fn support_is_part(guide: Guide, facts: [Reply], advice: Str) {
  claim 0 <= exact_support(guide, facts, advice) <= exact_total(guide, facts)
}

proof fn blend_adds_up(guide: Guide, facts: [Reply], blend: Blend, advice: Str, count: Int) {
  require weighs_as(guide, facts, blend), 0 <= count <= guide.causes.size

  spec causes = range_list(0, count)

  claim blend.mixes(
    causes.sum(at => exact_weight(guide, facts, at)),
    causes.sum(at => exact_weight(guide, blend.a, at)),
    causes.sum(at => exact_weight(guide, blend.b, at)),
  )

  claim blend.mixes(
    causes.sum(at => if guide.causes[at].advice == advice {
      exact_weight(guide, facts, at)
    } else {
      0
    }),
    causes.sum(at => if guide.causes[at].advice == advice {
      exact_weight(guide, blend.a, at)
    } else {
      0
    }),
    causes.sum(at => if guide.causes[at].advice == advice {
      exact_weight(guide, blend.b, at)
    } else {
      0
    }),
  )

  if count > 0 { blend_adds_up(guide, facts, blend, advice, count - 1) }
}

spec fn surplus(guide: Guide, facts: [Reply], advice: Str) -> Int {
  exact_support(guide, facts, advice) * 10_000
    - exact_total(guide, facts) * guide.policy.required_confidence
}

// A blend can't be past a threshold unless one of its conversations is.
proof fn blend_meets(guide: Guide, facts: [Reply], blend: Blend, goal: Goal) {
  require weighs_as(guide, facts, blend)

  claim if meets(guide, facts, goal) { meets(guide, blend.a, goal) or meets(guide, blend.b, goal) }

  blend_adds_up(guide, facts, blend, goal.advice, guide.causes.size)
  spec total = exact_total(guide, facts)
  (total_a, total_b) = (exact_total(guide, blend.a), exact_total(guide, blend.b))
  prove blend.mixes(total, total_a, total_b)
  prove blend.mixes(
    exact_support(guide, facts, goal.advice),
    exact_support(guide, blend.a, goal.advice),
    exact_support(guide, blend.b, goal.advice),
  )
  prove blend.mixes(
    surplus(guide, facts, goal.advice),
    surplus(guide, blend.a, goal.advice),
    surplus(guide, blend.b, goal.advice),
  )
  support_is_part(guide, blend.a, goal.advice)
  support_is_part(guide, blend.b, goal.advice)
}

proof fn blend_could_meet(
  guide: Guide,
  replies: [Reply],
  blend: Blend,
  goal: Goal,
  allowed: [Reply],
) {
  require is_blend(guide, replies, blend)
  decreases max(guide.policy.question_limit - replies.size, 0)

  claim if could_meet_with(guide, replies, goal, allowed) {
    could_meet_with(guide, blend.a, goal, allowed) or could_meet_with(guide, blend.b, goal, allowed)
  }

  blend_meets(guide, counted(guide.known, replies), blend.with_known(guide), goal)
  if replies.size >= guide.policy.question_limit { return }

  prove every next in allowed {
    if may_ask(guide.to_ask(), replies, next.question) {
      may_ask(guide.to_ask(), blend.a, next.question)
        and may_ask(guide.to_ask(), blend.b, next.question)
    }
  }

  prove every next in allowed {
    if could_meet_with(guide, replies + [next], goal, allowed) {
      could_meet_with(guide, blend.a + [next], goal, allowed)
        or could_meet_with(guide, blend.b + [next], goal, allowed)
    }
  } by {
    blend_goes_on(guide, replies, blend, next)
    blend_could_meet(guide, replies + [next], blend.then(next), goal, allowed)
  }
}

pub spec fn yes_to(question: Str) -> Reply { Reply { question, answer: :yes } }
pub spec fn no_to(question: Str) -> Reply { Reply { question, answer: :no } }

// The answers that the lookahead tries.
pub spec fn is_tried(guide: Guide, reply: Reply) -> Bool {
  reply.answer is :yes | :no
    or (reply.answer != :dont_know and guide.known.waits_on(reply.question))
}

// "Don't know" is a blend of the two hedges, which bring nothing in.
proof fn a_hedge_will_do(
  guide: Guide,
  replies: [Reply],
  next: Reply,
  goal: Goal,
  allowed: [Reply],
) {
  require next.answer == :dont_know

  spec likely = Reply { ..next, answer: :probably }
  spec unlikely = Reply { ..next, answer: :probably_not }

  claim if could_meet_with(guide, replies + [next], goal, allowed) {
    could_meet_with(guide, replies + [likely], goal, allowed)
      or could_meet_with(guide, replies + [unlikely], goal, allowed)
  }

  blend = Blend {
    a: replies + [likely],
    a_parts: 1,
    b: replies + [unlikely],
    b_parts: 1,
    scale: 100_000_000,
  }

  weight_after_alone(guide, replies, next)
  weight_after_alone(guide, replies, likely)
  weight_after_alone(guide, replies, unlikely)
  blend_could_meet(guide, replies + [next], blend, goal, allowed)
}

proof fn weight_after_alone(guide: Guide, replies: [Reply], next: Reply) {
  require next.answer is not :yes | :no or not guide.known.waits_on(next.question)

  claim every at in 0..guide.causes.size {
    exact_weight(guide, counted(guide.known, replies + [next]), at)
      == exact_weight(guide, counted(guide.known, replies), at) * exact_likelihood(guide, next, at)
  }

  effect_alone(guide, next)
}

// Any other answer is a blend of a yes and a no, if those bring nothing in.
pub proof fn yes_or_no_will_do(
  guide: Guide,
  replies: [Reply],
  next: Reply,
  goal: Goal,
  allowed: [Reply],
) {
  require not guide.known.waits_on(next.question)

  spec yes = yes_to(next.question)
  spec no = no_to(next.question)

  claim if could_meet_with(guide, replies + [next], goal, allowed) {
    could_meet_with(guide, replies + [yes], goal, allowed)
      or could_meet_with(guide, replies + [no], goal, allowed)
  }

  if next.answer is :yes | :no { return }

  trust = guide.policy.hedge_confidence
  (a_parts, b_parts, scale) = match next.answer {
    :probably => (trust, 10_000 - trust, 1)
    :probably_not => (10_000 - trust, trust, 1)
    else => (1, 1, 10_000)
  }

  blend = Blend { a: replies + [yes], a_parts, b: replies + [no], b_parts, scale }

  weight_after_alone(guide, replies, next)
  weight_after_alone(guide, replies, yes)
  weight_after_alone(guide, replies, no)
  blend_could_meet(guide, replies + [next], blend, goal, allowed)
}

proof fn swap_replies(
  guide: Guide,
  replies: [Reply],
  one: Reply,
  other: Reply,
  goal: Goal,
  allowed: [Reply],
) {
  spec swapped = replies + [other] + [one]

  claim if could_meet_with(guide, replies + [one] + [other], goal, allowed) {
    could_meet_with(guide, swapped, goal, allowed)
  }

  weight_after(guide, replies, one)
  weight_after(guide, replies + [one], other)
  weight_after(guide, replies, other)
  weight_after(guide, replies + [other], one)

  blend = Blend { a: swapped, a_parts: 1, b: swapped, b_parts: 0, scale: 1 }
  blend_could_meet(guide, replies + [one] + [other], blend, goal, allowed)
}

// A run that uses a reply to an open question may as well begin with it.
pub proof fn first_or_never(
  guide: Guide,
  replies: [Reply],
  first: Reply,
  goal: Goal,
  allowed: [Reply],
  rest: [Reply],
) {
  require may_ask(guide.to_ask(), replies, first.question)
  require every reply in allowed { reply == first or rest.has(reply) }
  decreases max(guide.policy.question_limit - replies.size, 0)

  spec either = could_meet_with(guide, replies, goal, rest)
    or (replies.size < guide.policy.question_limit
      and could_meet_with(guide, replies + [first], goal, rest))

  claim if could_meet_with(guide, replies, goal, allowed) { either }

  if replies.size >= guide.policy.question_limit { return }
  prove every next in allowed {
    if may_ask(guide.to_ask(), replies, next.question)
        and could_meet_with(guide, replies + [next], goal, allowed) {
      either
    }
  } by {
    if next.question == first.question {
      drop_answered(guide, replies + [next], goal, allowed, rest)
    } else {
      first_or_never(guide, replies + [next], first, goal, allowed, rest)
      swap_replies(guide, replies, next, first, goal, rest)
      prove may_ask(guide.to_ask(), replies + [first], next.question)
    }
  }
}

// Every question that's open now is at most so many steps on from those that were open at first.
spec fn is_within(guide: Guide, replies: [Reply], open: [Question], most: Int) -> Bool {
  every one in guide.to_ask() {
    if may_ask(guide.to_ask(), replies, one.id) {
      any steps in 0..=most { follow_ups_at(guide.to_ask(), open, steps).has(one) }
    }
  }
}

proof fn one_step_on(guide: Guide, replies: [Reply], next: Reply, open: [Question], most: Int) {
  require is_within(guide, replies, open, most), may_ask(guide.to_ask(), replies, next.question)

  claim is_within(guide, replies + [next], open, most + 1)

  prove every steps in 0..=most {
    if follow_ups_at(guide.to_ask(), open, steps).any(parent => parent.id == next.question) {
      every one in guide.to_ask() {
        if one.prerequisite == next { follow_ups_at(guide.to_ask(), open, steps + 1).has(one) }
      }
    }
  }
}

pub spec fn has_all_tried(guide: Guide, allowed: [Reply], id: Str) -> Bool {
  every reply: Reply {
    if reply.question == id and is_tried(guide, reply) { allowed.has(reply) }
  }
}

// `taken` is how many of the replies came after the time when `open` were the open questions.
pub proof fn those_in_reach_will_do(
  guide: Guide,
  replies: [Reply],
  goal: Goal,
  allowed: [Reply],
  open: [Question],
  taken: Int,
) {
  require taken >= 0, is_within(guide, replies, open, taken)
  require every steps in 0..taken + guide.policy.question_limit - replies.size {
    every one in follow_ups_at(guide.to_ask(), open, steps) {
      has_all_tried(guide, allowed, one.id)
    }
  }

  decreases max(guide.policy.question_limit - replies.size, 0)

  claim if could_meet(guide, replies, goal) { could_meet_with(guide, replies, goal, allowed) }

  if replies.size >= guide.policy.question_limit { return }
  prove every next: Reply {
    if may_ask(guide.to_ask(), replies, next.question)
        and could_meet(guide, replies + [next], goal) {
      could_meet_with(guide, replies, goal, allowed)
    }
  } by {
    one_step_on(guide, replies, next, open, taken)
    those_in_reach_will_do(guide, replies + [next], goal, allowed, open, taken + 1)
    prove has_all_tried(guide, allowed, next.question)
    if not guide.known.waits_on(next.question) {
      yes_or_no_will_do(guide, replies, next, goal, allowed)
      prove allowed.has(yes_to(next.question)) and allowed.has(no_to(next.question))
    } else if next.answer == :dont_know {
      a_hedge_will_do(guide, replies, next, goal, allowed)
      prove allowed.has(Reply { ..next, answer: :probably })
      prove allowed.has(Reply { ..next, answer: :probably_not })
    }
  }
}

// The question hasn't been answered, and nor has its prerequisite been met.
pub spec fn is_unopened(guide: Guide, replies: [Reply], question: Question) -> Bool {
  guide.to_ask().has(question)
    and not has_answer_to(replies, question.id)
    and question.prerequisite is some(needed)
    and not replies.has(needed)
}

pub proof fn follow_ups_are_unopened(
  guide: Guide,
  replies: [Reply],
  open: [Question],
  askable: [Question],
  count: Int,
) {
  require keeps_the_rules(guide.to_ask(), guide.policy.question_limit, replies)
  require are_the_open(guide.to_ask(), replies, open),
    begins_with_open(guide.to_ask(), open, askable)
  require open.size <= count <= askable.size

  claim every at in open.size..count { is_unopened(guide, replies, askable[at]) }

  if count == open.size { return }
  follow_ups_are_unopened(guide, replies, open, askable, count - 1)

  // So the last one's prerequisite, which is among these, hasn't been met.
  prove every at in 0..count - 1 { not has_answer_to(replies, askable[at].id) }
}
