// The answers that the lookahead tries, each weighed with the waiting signs that it would bring in.
//
// Usually only yes and no need trying. Any other answer leaves the belief somewhere between those
// two and opens no follow-up, so it can't cross a threshold that neither of them crosses. But a
// waiting sign may undo the yes or no that brings it in, and then a hedge gets further. "Don't
// know" is always between the two hedges.

import ./belief { Belief, Likelihood, likelihoods }
import ./catalog { Answer, Question, Reply, certain }
import ./ceiling { Chances }
import ./guide { Guide }
import ./terms { brought, counted, exact_likelihood }

pub data Move {
  question: read Question,
  // Where the question is among those that might be asked.
  place: Size,
  reply: Reply,
  factors: Factors,
  // The factors as floats.
  chances: Chances,
}

// What a move multiplies each cause's weight by. Several signs' product may not fit in an Int.
pub type Factors = single(List<Likelihood>) | joint(Belief)

pub spec fn Move.is_right(self, guide: Guide) -> Bool {
  @reply.question == @question.id
    and @chances.by_cause.size == guide.causes.size
    and match @factors {
      :single(factors) => brought(guide, @reply).is_empty()
        and factors.size == guide.causes.size
        and every at in 0..factors.size { factors[at] == exact_likelihood(guide, @reply, at) }
      :joint(factors) => factors.is_likelihood_of(guide, [@reply] + brought(guide, @reply))
    }
}

// Each question's moves are together, and in the order of the questions.
pub fn moves_for(guide: Guide, questions: [Question]) -> List<Move> {
  proved require every question in questions { guide.estimates.has(question.id) }

  var moves = List<Move>()
  for place, question in questions {
    if guide.known.waits_on(question.id) {
      for answer in [Answer.yes, Answer.no, Answer.probably, Answer.probably_not] {
        moves.push(Move.joint(guide, question, place, answer))
      }
    } else {
      moves.push(Move.single(guide, question, place, :yes))
      moves.push(Move.single(guide, question, place, :no))
    }
  }

  moves
}

fn Move.single(guide: Guide, question: Question, place: Size, answer: Answer) -> Move {
  proved require guide.estimates.has(question.id)

  reply = Reply { question: question.id, answer }
  factors = likelihoods(guide, reply)
  chances = Chances { by_cause: factors.map(factor => F64(factor) / F64(certain)) }
  Move { question, place, reply, factors: :single(factors), chances }
}

fn Move.joint(guide: Guide, question: Question, place: Size, answer: Answer) -> Move {
  proved require guide.estimates.has(question.id)

  reply = Reply { question: question.id, answer }
  factors = Belief.without_priors(guide, [copy reply] + guide.known.brought_by(reply))
  chances = rounded_down(factors)
  Move { question, place, reply, factors: :joint(factors), chances }
}

// Enough signs make a chance too small for a float, and the ceiling has to be told of that.
fn rounded_down(factors: Belief) -> Chances {
  claim result.by_cause.size == factors.weights.size

  var chances = Chances { by_cause: List.filled(factors.weights.size, 0.0) }
  if factors.is_impossible() { return chances }

  for at, share in factors.probabilities() {
    if share >= F64.smallest_normal() {
      chances.by_cause[at] = share
    } else if not factors.weights[at].is_zero() {
      chances.slack = F64.smallest_normal()
    }
  }

  chances
}

pub fn Move.applied_to(self, belief: Belief) -> Belief {
  match @factors {
    :single(factors) => belief.updated(factors)
    :joint(factors) => belief.times(factors)
  }
}

pub fn chances_by_question(moves: [Move], count: Size) -> List<List<Chances>> {
  proved require every move in moves { move.place < count }

  var questions = List.filled(count, List<Chances>())
  for move in moves { questions[move.place].push(move.chances) }
  questions
}
