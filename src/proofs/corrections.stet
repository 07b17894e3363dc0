// Why replies that came in their turn are still a conversation, once each "don't know" to a record
// is dropped.

part of corrections

// `as_if_asked` knows none of the records that were read back, and `local` knows those that stand.
proof fn kept_replies_are_valid(
  as_if_asked: Guide,
  local: Guide,
  farm: Background,
  replies: [Reply],
) {
  spec kept = kept_replies(farm.known, replies)

  require as_if_asked.questions == local.questions, kept.size <= local.policy.question_limit
  require as_if_asked.known.signs == left_out(farm, replies).known
  require local.known.signs == left_out(farm, kept).known
  require is_valid_conversation(as_if_asked, as_if_confirmed(farm.known, replies))

  claim is_valid_conversation(local, kept)

  counting.same_conversations_are_valid(as_if_asked, as_if_confirmed(farm.known, replies))
  prove every b in 0..replies.size {
    every a in 0..b { replies[a].question != replies[b].question }
  }

  each_kept_reply_is_open(as_if_asked, local, farm.known, replies)
}

proof fn each_kept_reply_is_open(
  as_if_asked: Guide,
  local: Guide,
  known: [Reply],
  replies: [Reply],
) {
  require as_if_asked.questions == local.questions
  require every sign in as_if_asked.known.signs { local.known.signs.has(sign) }
  require stand_just_after_dont_know(local.known.signs, known, replies)
  require is_valid_conversation(as_if_asked, as_if_confirmed(known, replies))
  require kept_replies(known, replies).size <= local.policy.question_limit

  claim is_valid_conversation(local, kept_replies(known, replies))

  last = replies.last() else return
  earlier = replies[..replies.size - 1]
  (confirmed, kept) = (as_if_confirmed(known, earlier), kept_replies(known, earlier))
  prove as_if_confirmed(known, replies) == confirmed + [reply_or_record(known, last)]
  one_more_is_valid(as_if_asked, confirmed, reply_or_record(known, last))
  each_kept_reply_is_open(as_if_asked, local, known, earlier)
  if is_dont_know_to_record(known, last) { return }

  prove kept_replies(known, replies) == kept + [last]
  prove every reply in earlier { confirmed.has(reply_or_record(known, reply)) }
  stays_open(as_if_asked, confirmed, local, kept, last.question)
}

// Of the records that were read back, just those that got a "don't know" are still standing.
spec fn stand_just_after_dont_know(standing: [Reply], known: [Reply], replies: [Reply]) -> Bool {
  every reply in replies {
    if is_dont_know_to_record(known, reply) {
      standing.has(reply_or_record(known, reply))
    } else {
      not has_answer_to(standing, reply.question)
    }
  }
}

proof fn one_more_is_valid(guide: Guide, replies: [Reply], next: Reply) {
  claim is_valid_conversation(guide, replies + [next])
    == (is_valid_conversation(guide, replies)
      and replies.size < guide.policy.question_limit
      and may_ask_next(guide, replies, next.question))
}

// A question stays open when some of the replies become known signs.
proof fn stays_open(guide: Guide, replies: [Reply], local: Guide, fewer: [Reply], id: Str) {
  require guide.questions == local.questions
  require is_valid_conversation(guide, replies), is_valid_conversation(local, fewer)
  require every sign in guide.known.signs { local.known.signs.has(sign) }
  require every reply in replies { fewer.has(reply) or local.known.signs.has(reply) }
  require every reply in fewer { replies.has(reply) }
  require may_ask_next(guide, replies, id), not has_answer_to(local.known.signs, id)

  claim may_ask_next(local, fewer, id)

  (before, after) = (counted(guide.known, replies), counted(local.known, fewer))
  counting.each_counts_once_when_met(guide, replies)
  counting.each_counts_once_when_met(local, fewer)
  still_counts(local, fewer, before, after, before.size)
  prove every sign in after { sign.question != id } by { prove after.has(sign) }
}

proof fn still_counts(local: Guide, replies: [Reply], before: [Reply], after: [Reply], count: Int) {
  require keeps_the_rules(local.questions, before.size, before), 0 <= count <= before.size
  require is_all_that_counts(local.questions, local.known.signs, replies, after)
  require every sign in before { replies.has(sign) or local.known.signs.has(sign) }

  claim every at in 0..count { before[at].answer == :dont_know or after.has(before[at]) }

  if count > 0 { still_counts(local, replies, before, after, count - 1) }
}
