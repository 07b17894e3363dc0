// Works out when each known sign counts, and what that leaves to ask.
//
// A question has one prerequisite at most. So going up a chain of known signs either comes to its
// top, and they all count from the start, or comes to the one reply that they're all waiting for.

import ./background { are_valid_signs }
import ./catalog { Question, Reply, answers_question, has_distinct_ids, has_firm_prerequisites }
import ./terms { counted, has_answer_to, needs }

// A known sign, and the reply that brings it in. If that's none, it counts from the start.
pub data Arrival { sign: Reply, awaits: Reply? }

pub data Known {
  // In the order that they were given.
  signs: List<Reply> = [],
  // Each comes after its prerequisite. A "don't know" has nothing to count, so it isn't here.
  arrivals: List<Arrival> = [],
}

pub spec fn has_sign(arrivals: [Arrival], sign: Reply) -> Bool {
  any one in arrivals { one.sign == sign }
}

pub spec fn has_no_repeats(arrivals: [Arrival]) -> Bool {
  every b in 0..arrivals.size {
    every a in 0..b { arrivals[a].sign.question != arrivals[b].sign.question }
  }
}

pub spec fn await_firm_answers(arrivals: [Arrival]) -> Bool {
  every one in arrivals {
    if one.awaits is some(reply) { reply.answer is :yes | :no }
  }
}

pub spec fn are_among(signs: [Reply], arrivals: [Arrival]) -> Bool {
  every one in arrivals { signs.has(one.sign) and one.sign.answer != :dont_know }
}

// A sign awaits its prerequisite. But if that's a known sign too, it awaits what that one does.
pub spec fn is_placed(questions: [Question], signs: [Reply], arrivals: [Arrival], at: Int) -> Bool {
  one = arrivals.get(at) else return false
  if needs(questions, one.sign.question) is some(needed) and signs.has(needed) {
    any parent in 0..at {
      arrivals[parent].sign == needed and arrivals[parent].awaits == one.awaits
    }
  } else {
    one.awaits == needs(questions, one.sign.question)
  }
}

// A sign is only left out if it's a "don't know", or follows a known sign that's left out.
pub spec fn Known.is_arranged(self, questions: [Question]) -> Bool {
  opaque

  has_no_repeats(@arrivals)
    and are_among(@signs, @arrivals)
    and (every at in 0..@arrivals.size { is_placed(questions, @signs, @arrivals, at) })
    and every sign in @signs {
      sign.answer == :dont_know
        or has_sign(@arrivals, sign)
        or (needs(questions, sign.question) is some(needed)
          and @signs.has(needed)
          and not has_sign(@arrivals, needed))
    }
}

pub fn Known.new(questions: [Question], signs: [Reply]) -> Known {
  proved require are_valid_signs(questions, signs) and has_firm_prerequisites(questions)

  claim result.signs == signs and result.is_arranged(questions)
  claim are_among(signs, result.arrivals) and await_firm_answers(result.arrivals)

  var unplaced = signs.filter(sign => sign.answer != :dont_know).map(sign => {
    Arrival { sign, awaits: prerequisite_of(questions, sign.question) }
  })

  var arrivals = unplaced.filter(one => not one.awaits_one_of(signs)), done = 0
  unplaced.retain(one => one.awaits_one_of(signs))
  while done < arrivals.size {
    invariant 0 <= done <= arrivals.size
    invariant are_among(signs, arrivals) and are_among(signs, unplaced)
    invariant await_firm_answers(arrivals)
    invariant has_no_repeats(arrivals) and has_no_repeats(unplaced)
    invariant every one in arrivals {
      every other in unplaced { one.sign.question != other.sign.question }
    }

    invariant every at in 0..arrivals.size { is_placed(questions, signs, arrivals, at) }
    invariant every sign in signs {
      sign.answer == :dont_know or has_sign(arrivals, sign) or has_sign(unplaced, sign)
    }

    invariant every one in unplaced {
      one.awaits == needs(questions, one.sign.question)
        and one.awaits is some(needed)
        and signs.has(needed)
        and every at in 0..done { arrivals[at].sign != needed }
    }

    decreases unplaced.size + arrivals.size - done

    parent = arrivals[done]
    follow_ups = unplaced.filter(one => one.awaits == parent.sign)
    proof splits_in_two(unplaced, parent.sign)
    unplaced.retain(one => one.awaits != parent.sign)
    arrivals.append(follow_ups.map(one => Arrival { sign: one.sign, awaits: parent.awaits }))
    done += 1
  }

  Known { signs, arrivals }
}

proof fn splits_in_two(arrivals: [Arrival], sign: Reply) {
  claim arrivals.filter(one => one.awaits == sign).size
      + arrivals.filter(one => one.awaits != sign).size
    == arrivals.size

  if arrivals.size > 0 { splits_in_two(arrivals[..arrivals.size - 1], sign) }
}

fn prerequisite_of(questions: [Question], id: Str) -> Reply? {
  claim result == needs(questions, id)

  (try questions.first_where(one => one.id == id)).prerequisite
}

fn Arrival.awaits_one_of(self, signs: [Reply]) -> Bool {
  @awaits is some(needed) and signs.has(needed)
}

// Whether an answer to this question could bring in a sign.
pub fn Known.waits_on(self, id: Str) -> Bool {
  @arrivals.any(one => one.awaits is some(needed) and needed.question == id)
}

// The signs that begin to count with this reply, or with none, those that count from the start.
pub fn Known.brought_by(self, reply: Reply?) -> List<Reply> {
  @arrivals.filter(one => one.awaits == reply).map(one => one.sign)
}

// The facts: the replies and the known signs that count, in the order that they came to count.
pub fn Known.counted_with(self, replies: [Reply]) -> List<Reply> {
  claim result == counted(self, replies)

  var facts = @brought_by(none)
  for at, reply in replies {
    invariant facts == counted(self, replies[..at])

    facts.push(reply)
    facts.append(@brought_by(reply))
  }

  facts
}

// The signs that don't count yet, in the order that they were given.
pub fn Known.waiting(self, replies: [Reply]) -> List<Reply> {
  counting =
    @arrivals.filter(one => one.awaits is none or replies.any(reply => one.awaits == reply))
  @signs.filter(sign => sign.answer != :dont_know and not counting.any(one => one.sign == sign))
}

pub spec fn Known.stands_for(self, original: Question, left: Question) -> Bool {
  left.id == original.id
    and left.effort == original.effort
    and if original.prerequisite is some(needed) and has_sign(@arrivals, needed) {
      any one in @arrivals { one.sign == needed and one.awaits == left.prerequisite }
    } else {
      left.prerequisite == original.prerequisite
    }
}

pub spec fn Known.leaves(self, questions: [Question], to_ask: [Question]) -> Bool {
  opaque

  (every left in to_ask {
    not has_answer_to(@signs, left.id) and any one in questions { @stands_for(one, left) }
  })
    and every one in questions {
      has_answer_to(@signs, one.id) or any left in to_ask { @stands_for(one, left) }
    }
}

// The questions whose answers aren't known. One that follows a known sign opens when that sign
// counts, so here its prerequisite is whatever the sign awaits.
pub fn Known.left_to_ask(self, questions: [Question]) -> List<Question> {
  proved require has_distinct_ids(questions) and has_firm_prerequisites(questions)
  proved require await_firm_answers(@arrivals)

  claim @leaves(questions, result)
  claim has_distinct_ids(result) and has_firm_prerequisites(result)
  claim every left in result { questions.any(one => one.id == left.id) }

  questions.filter(question => not answers_question(@signs, question.id)).map(question => {
    Question { ..question, prerequisite: @reply_that_meets(question.prerequisite) }
  })
}

fn Known.reply_that_meets(self, prerequisite: Reply?) -> Reply? {
  arrival = @arrivals.first_where(one => prerequisite == one.sign) else return prerequisite
  arrival.awaits
}
