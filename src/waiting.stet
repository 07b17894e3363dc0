// Decides whether a waiting sign's prerequisite comes before questions with better plans.

import ./belief { Belief }
import ./catalog { Answer, Reply }
import ./guide { Guide }

// It does if some answer, with the signs that it brings in, would change a probability, or if those
// signs would open a question. An answer that would leave no cause doesn't count.
pub fn comes_first(guide: Guide, belief: Belief, question: Str, questions_left: Int) -> Bool {
  proved require guide.estimates.has(question) and belief.weights.size == guide.causes.size

  guide.known.waits_on(question) and Answer.all.any(answer => {
    reply = Reply { question, answer }
    brought = guide.known.brought_by(reply)
    factors = Belief.without_priors(guide, [copy reply] + brought)
    if is_changed_by(belief, factors) { return true }

    questions_left > 1
      and open_a_question(guide, brought)
      and not belief.times(factors).is_impossible()
  })
}

// Probabilities change just when two causes that are still possible have different factors.
fn is_changed_by(belief: Belief, factors: Belief) -> Bool {
  proved require factors.weights.size == belief.weights.size

  first = belief.weights.find_where(weight => not weight.is_zero()) else return false
  for at, weight in belief.weights {
    if not weight.is_zero() and factors.weights[at] != factors.weights[first] { return true }
  }

  false
}

fn open_a_question(guide: Guide, signs: [Reply]) -> Bool {
  guide.questions.any(question => {
    question.prerequisite is some(needed)
      and signs.has(needed)
      and not guide.known.answers(question.id)
  })
}
