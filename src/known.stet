// Works out when each known sign counts, and what that leaves to ask.
//
// A question has one prerequisite at most. So going up a chain of known signs either comes to its
// top, and they all count from the start, or comes to the one reply that they're all waiting for.

import ./catalog { Question, Reply }

// A known sign, and the reply that brings it in. If that's none, it counts from the start.
pub data Arrival { sign: Reply, awaits: Reply? }

pub data Known {
  // In the order that they were given.
  signs: List<Reply> = [],
  // Each comes after its prerequisite. A "don't know" has nothing to count, so it isn't here.
  arrivals: List<Arrival> = [],
}

pub fn Known.new(questions: [Question], signs: [Reply]) -> Known {
  var unplaced = signs.filter(sign => sign.answer != :dont_know).map(sign => {
    Arrival { sign, awaits: prerequisite_of(questions, sign.question) }
  })

  var arrivals = unplaced.filter(one => not one.awaits_one_of(signs)), done = 0
  unplaced.retain(one => one.awaits_one_of(signs))
  while done < arrivals.size {
    decreases unplaced.size + arrivals.size - done

    parent = arrivals[done]
    follow_ups = unplaced.filter(one => one.awaits == parent.sign)
    unplaced.retain(one => one.awaits != parent.sign)
    arrivals.append(follow_ups.map(one => Arrival { sign: one.sign, awaits: parent.awaits }))
    done += 1
  }

  Known { signs, arrivals }
}

fn prerequisite_of(questions: [Question], id: Str) -> Reply? {
  (try questions.first_where(one => one.id == id)).prerequisite
}

fn Arrival.awaits_one_of(self, signs: [Reply]) -> Bool {
  @awaits is some(needed) and signs.has(needed)
}

pub fn Known.answers(self, id: Str) -> Bool { @signs.any(sign => sign.question == id) }

// Whether an answer to this question could bring in a sign.
pub fn Known.waits_on(self, id: Str) -> Bool {
  @arrivals.any(one => one.awaits is some(needed) and needed.question == id)
}

// The signs that begin to count with this reply, or with none, those that count from the start.
pub fn Known.brought_by(self, reply: Reply?) -> List<Reply> {
  @arrivals.filter(one => one.awaits == reply).map(one => one.sign)
}

// The replies and the known signs that count, in the order that they came to count.
pub fn Known.counted_with(self, replies: [Reply]) -> List<Reply> {
  var signs = @brought_by(none)
  for reply in replies {
    signs.push(reply)
    signs.append(@brought_by(reply))
  }

  signs
}

// The signs that don't count yet, in the order that they were given.
pub fn Known.waiting(self, replies: [Reply]) -> List<Reply> {
  counting =
    @arrivals.filter(one => one.awaits is none or replies.any(reply => one.awaits == reply))
  @signs.filter(sign => sign.answer != :dont_know and not counting.any(one => one.sign == sign))
}

// The questions whose answers aren't known. One that follows a known sign opens when that sign
// counts, so here its prerequisite is whatever the sign awaits.
pub fn Known.left_to_ask(self, questions: [Question]) -> List<Question> {
  questions.filter(question => not @answers(question.id)).map(question => {
    Question { ..question, prerequisite: @reply_that_meets(question.prerequisite) }
  })
}

fn Known.reply_that_meets(self, prerequisite: Reply?) -> Reply? {
  arrival = @arrivals.first_where(one => prerequisite == one.sign) else return prerequisite
  arrival.awaits
}
