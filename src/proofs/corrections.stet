// Why replies that came in their turn are still a conversation once the passes are dropped.

part of corrections

// With each pass's record among its known signs, `local` accepts the other replies.
proof fn passes_can_be_dropped(unread: Guide, local: Guide, known: [Reply], replies: [Reply]) {
  require unread.questions == local.questions
  require every sign in unread.known.signs { local.known.signs.has(sign) }
  require keeps_just_the_passed(local.known.signs, known, replies)
  require is_valid_conversation(unread, passes_agreeing(known, replies))
  require not_passed(known, replies).size <= local.policy.question_limit

  claim is_valid_conversation(local, not_passed(known, replies))

  last = replies.last() else return
  earlier = replies[..replies.size - 1]
  (agreeing, answers) = (passes_agreeing(known, earlier), not_passed(known, earlier))
  prove passes_agreeing(known, replies) == agreeing + [if_agreeing(known, last)]
  one_more_is_valid(unread, agreeing, if_agreeing(known, last))
  passes_can_be_dropped(unread, local, known, earlier)
  if is_pass(known, last) { return }

  prove not_passed(known, replies) == answers + [last]
  prove every reply in earlier { agreeing.has(if_agreeing(known, reply)) }
  stays_open(unread, agreeing, local, answers, last.question)
}

spec fn keeps_just_the_passed(standing: [Reply], known: [Reply], replies: [Reply]) -> Bool {
  every reply in replies {
    if is_pass(known, reply) {
      standing.has(if_agreeing(known, reply))
    } else {
      not has_answer_to(standing, reply.question)
    }
  }
}

proof fn passed_records_stand(
  questions: [Question],
  limit: Int,
  farm: Background,
  replies: [Reply],
) {
  require keeps_the_rules(questions, limit, passes_agreeing(farm.known, replies))

  claim keeps_just_the_passed(
    left_out(farm, not_passed(farm.known, replies)).known,
    farm.known,
    replies,
  )

  prove every b in 0..replies.size {
    every a in 0..b { replies[a].question != replies[b].question }
  }
}

proof fn one_more_is_valid(guide: Guide, replies: [Reply], next: Reply) {
  claim is_valid_conversation(guide, replies + [next])
    == (is_valid_conversation(guide, replies)
      and replies.size < guide.policy.question_limit
      and may_ask_next(guide, replies, next.question))
}

// A question stays open when some of the replies become known signs.
proof fn stays_open(guide: Guide, replies: [Reply], local: Guide, fewer: [Reply], id: Str) {
  require guide.questions == local.questions
  require is_valid_conversation(guide, replies), is_valid_conversation(local, fewer)
  require every sign in guide.known.signs { local.known.signs.has(sign) }
  require every reply in replies { fewer.has(reply) or local.known.signs.has(reply) }
  require every reply in fewer { replies.has(reply) }
  require may_ask_next(guide, replies, id), not has_answer_to(local.known.signs, id)

  claim may_ask_next(local, fewer, id)

  (before, after) = (counted(guide.known, replies), counted(local.known, fewer))
  counting.each_counts_once_when_met(guide, replies)
  counting.each_counts_once_when_met(local, fewer)
  still_counts(local, fewer, before, after, before.size)
  prove every sign in after { sign.question != id } by { prove after.has(sign) }
}

proof fn still_counts(local: Guide, replies: [Reply], before: [Reply], after: [Reply], count: Int) {
  require keeps_the_rules(local.questions, before.size, before), 0 <= count <= before.size
  require is_all_that_counts(local.questions, local.known.signs, replies, after)
  require every sign in before { replies.has(sign) or local.known.signs.has(sign) }

  claim every at in 0..count { before[at].answer == :dont_know or after.has(before[at]) }

  if count > 0 { still_counts(local, replies, before, after, count - 1) }
}
