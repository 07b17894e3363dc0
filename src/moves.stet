// The answers that the lookahead tries, each weighed with the waiting signs that it would bring in.
//
// Usually only yes and no need trying. Any other answer leaves the belief somewhere between those
// two and opens no follow-up, so it can't cross a threshold that neither of them crosses. But a
// waiting sign may undo the yes or no that brings it in, and then a hedge gets further. "Don't
// know" is always between the two hedges.

import ./belief { Belief, Likelihood, likelihoods, share }
import ./catalog { Answer, Question, Reply, certain }
import ./ceiling { Chances }
import ./guide { Guide }
import ./joint { JointLikelihood }
import ./runs { effect, is_tried }
import ./terms { counted }

pub data Move {
  question: read Question,
  // Where the question is among those that might be asked.
  place: Size,
  reply: Reply,
  factors: Factors,
  // The factors as floats.
  chances: Chances,
}

// What a move multiplies each cause's weight by.
pub type Factors = single(List<Likelihood>) | joint(JointLikelihood)

pub spec fn Move.is_right(self, guide: Guide) -> Bool {
  @reply.question == @question.id
    and @chances.by_cause.size == guide.causes.size
    and @factors.are_for(guide, @reply)
}

pub spec fn Factors.are_for(self, guide: Guide, reply: Reply) -> Bool {
  opaque

  match self {
    :single(factors) => factors.size == guide.causes.size
      and every at in 0..factors.size { factors[at] == effect(guide, reply, at) }
    :joint(joint) => joint.is_for(guide, reply)
  }
}

pub spec fn are_moves_for(guide: Guide, questions: [Question], moves: [Move]) -> Bool {
  every move in moves {
    move.is_right(guide) and move.place < questions.size and move.question == questions[move.place]
  }
}

pub spec fn has_every_move(guide: Guide, questions: [Question], moves: [Move]) -> Bool {
  every reply: Reply {
    if is_tried(guide, reply) and questions.any(one => one.id == reply.question) {
      any move in moves { move.reply == reply }
    }
  }
}

// Each question's moves are together, and in the order of the questions.
pub fn moves_for(guide: Guide, questions: [Question]) -> List<Move> {
  proved require every question in questions { guide.estimates.has(question.id) }

  claim are_moves_for(guide, questions, result) and has_every_move(guide, questions, result)

  var moves = List<Move>()
  for place, question in questions {
    if guide.known.waits_on(question.id) {
      moves.push(Move.joint(guide, question, place, :yes))
      moves.push(Move.joint(guide, question, place, :no))
      moves.push(Move.joint(guide, question, place, :probably))
      moves.push(Move.joint(guide, question, place, :probably_not))
    } else {
      moves.push(Move.single(guide, question, place, :yes))
      moves.push(Move.single(guide, question, place, :no))
    }
  }

  moves
}

fn Move.single(guide: Guide, question: Question, place: Size, answer: Answer) -> Move {
  proved require guide.estimates.has(question.id)
  proved require not guide.known.waits_on(question.id)

  claim result.is_right(guide) and result.reply.answer == answer
  claim result.question == question and result.place == place

  reply = Reply { question: question.id, answer }
  proof runs.effect_alone(guide, reply)  // It brings nothing in, so it weighs just as itself.
  factors = likelihoods(guide, reply)
  chances = Chances { by_cause: factors.map(factor => F64(factor) / F64(certain)) }
  Move { question, place, reply, factors: :single(factors), chances }
}

fn Move.joint(guide: Guide, question: Question, place: Size, answer: Answer) -> Move {
  proved require guide.estimates.has(question.id)

  claim result.is_right(guide) and result.reply.answer == answer
  claim result.question == question and result.place == place

  reply = Reply { question: question.id, answer }
  joint = JointLikelihood(guide, reply)
  chances = rounded_down(joint)
  Move { question, place, reply, factors: :joint(joint), chances }
}

// Enough signs make a chance too small for a float, and the ceiling has to be told of that.
fn rounded_down(joint: JointLikelihood) -> Chances {
  claim result.by_cause.size == joint.factors.size

  total = joint.total()
  var chances = Chances { by_cause: List.filled(joint.factors.size, 0.0) }
  for at, factor in joint.factors {
    if factor.is_zero() { continue }

    chance = share(factor, total)
    if chance >= F64.smallest_normal() {
      chances.by_cause[at] = chance
    } else {
      chances.slack = F64.smallest_normal()
    }
  }

  chances
}

pub fn Move.applied_to(
  self,
  belief: Belief,
  guide: Guide,
  replies: ProofOnly<List<Reply>>,
) -> Belief {
  proved require @is_right(guide) and belief.follows(guide, counted(guide.known, replies))

  claim result.follows(guide, counted(guide.known, replies + [@reply]))

  proof runs.weight_after(guide, replies, @reply)
  match @factors {
    :single(factors) => belief.updated(factors)
    :joint(joint) => belief.times(joint)
  }
}

pub fn chances_by_question(moves: [Move], count: Size) -> List<List<Chances>> {
  proved require every move in moves { move.place < count }

  claim every answers in result {
    every chances in answers {
      moves.any(move => move.chances.by_cause.size == chances.by_cause.size)
    }
  }

  var questions = List.filled(count, List<Chances>())
  for move in moves { questions[move.place].push(move.chances) }
  questions
}
