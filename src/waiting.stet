// Decides whether a waiting sign's prerequisite comes before questions with better plans.

import ./belief { Belief }
import ./catalog { Answer, Reply, answers_question }
import ./guide { Guide }
import ./joint { JointLikelihood }

pub fn comes_first(guide: Guide, belief: Belief, question: Str, questions_left: Int) -> Bool {
  proved require guide.estimates.has(question) and belief.weights.size == guide.causes.size

  if not guide.known.waits_on(question) { return false }

  for answer in Answer.all {
    if gets_somewhere(guide, belief, Reply { question, answer }, questions_left) { return true }
  }

  false
}

// Whether the reply, with the signs that it brings in, would change a probability, or those signs
// would open a question. A reply that would leave no cause does neither.
fn gets_somewhere(guide: Guide, belief: Belief, reply: Reply, questions_left: Int) -> Bool {
  proved require guide.estimates.has(reply.question) and belief.weights.size == guide.causes.size

  joint = JointLikelihood(guide, reply)
  if is_changed_by(belief, joint) { return true }
  if belief.times(joint).is_impossible() { return false }

  questions_left > 1 and open_a_question(guide, guide.known.brought_by(reply))
}

// Probabilities change just when two causes that are still possible have different factors.
fn is_changed_by(belief: Belief, joint: JointLikelihood) -> Bool {
  proved require joint.factors.size == belief.weights.size

  first = belief.weights.find_where(weight => not weight.is_zero()) else return false
  for at, weight in belief.weights {
    if not weight.is_zero() and joint.factors[at] != joint.factors[first] { return true }
  }

  false
}

fn open_a_question(guide: Guide, signs: [Reply]) -> Bool {
  guide.questions.any(question => {
    question.prerequisite is some(needed)
      and signs.has(needed)
      and not answers_question(guide.known.signs, question.id)
  })
}
