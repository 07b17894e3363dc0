// Orders the open questions by expected information for each unit of effort.

import ./belief { Belief, likelihood }
import ./catalog { Answer, Question, Reply, certain }
import ./conversation { are_the_open, is_open }
import ./guide { Guide }

// The open questions, best first. What counts is information about the advice, since it doesn't
// help a farmer to tell apart two causes that call for the same action. Information about the
// causes breaks ties, because two signs may decide the advice together when neither says anything
// alone. But any question that a known sign is waiting on comes before the others.
pub fn best_first(guide: Guide, replies: [Reply], belief: Belief) -> List<Question> {
  proved require belief.weights.size == guide.causes.size and belief.total_value() != 0

  claim are_the_open(guide.to_ask(), replies, result)

  probabilities = floored_probabilities(belief)
  questions_left = guide.policy.question_limit - replies.size
  by_advice = advice_groups(guide)
  by_cause = List.filled_by(guide.causes.size, at => Size(at))

  open = guide.to_ask().filter(question => is_open(question, replies))
  var rated = open.map(question => Rated {
    question,
    is_awaited: guide.known.waits_on(question.id),
    about_advice: best_rate(guide, by_advice, probabilities, question, questions_left),
    about_causes: best_rate(guide, by_cause, probabilities, question, questions_left),
  })

  rated.sort_by(one => (not one.is_awaited, -score(one.about_advice), -score(one.about_causes)))
  rated.map(one => one.question)
}

type Rated { question: read Question, is_awaited: Bool, about_advice: F64, about_causes: F64 }

// Rates tie if they agree to about 11 significant digits, so that float noise doesn't order them.
fn score(rate: F64) -> F64 { rate.log2().round_to(11) }

// A cause that's still possible counts for at least this, so the questions about it keep a rate.
const least_probability = 1e-200

fn floored_probabilities(belief: Belief) -> List<F64> {
  proved require belief.total_value() != 0

  probabilities = belief.probabilities()
  List.filled_by(probabilities.size, at => {
    if belief.weights[at].is_zero() { 0.0 } else { max(probabilities[at], least_probability) }
  })
}

spec fn are_groups(groups: [Size]) -> Bool {
  every group in groups { group < groups.size }
}

// For each cause, a number that it shares with just the causes that have its advice.
fn advice_groups(guide: Guide) -> List<Size> {
  claim result.size == guide.causes.size and are_groups(result)

  var numbers = Map<Text, Size>()
  var groups = List<Size>()
  for at, cause in guide.causes {
    invariant numbers.size <= at and groups.size == at and are_groups(groups)
    invariant every _, number in numbers { number < at }

    groups.push(numbers.get_or_insert(cause.advice, numbers.size))
  }

  groups
}

// A question and a chain of its follow-ups, which is dropped as soon as a prerequisite isn't met.
type Plan {
  next: read Question,
  // For each cause, the probability that it's the true one and that the chain gets this far.
  masses: List<F64>,
  expected_bits: F64 = 0.0,
  expected_effort: F64 = 0.0,
}

spec fn are_for(guide: Guide, plans: [Plan]) -> Bool {
  every plan in plans {
    guide.estimates.has(plan.next.id) and plan.masses.size == guide.causes.size
  }
}

// The most bits per effort of any plan that begins with this question. So a question that says
// nothing itself, such as "Can you get to the field?", gets credit for those that it opens. A
// plan ends before a known follow-up. It doesn't recurse, since a long chain would overflow the
// caller's stack.
fn best_rate(
  guide: Guide,
  groups: [Size],
  probabilities: [F64],
  first: Question,
  questions_left: Int,
) -> F64 {
  proved require guide.estimates.has(first.id) and are_groups(groups)
  proved require groups.size == guide.causes.size and probabilities.size == guide.causes.size

  claim terminates

  var best = 0.0, plans: List<Plan> = [Plan { next: first, masses: probabilities }]
  for left_after in reverse 0..questions_left {
    invariant are_for(guide, plans)

    var longer = List<Plan>()
    for plan in plans {
      yeses = masses_after(guide, plan.masses, plan.next, :yes)
      noes = masses_after(guide, plan.masses, plan.next, :no)
      expected_bits = plan.expected_bits + information(groups, yeses, noes)
      expected_effort = plan.expected_effort + plan.masses.sum() * F64(plan.next.effort)
      best = max(best, expected_bits / expected_effort)
      if left_after == 0 { continue }

      for follow_up in guide.questions {
        needed = follow_up.prerequisite else continue
        if needed.question != plan.next.id or guide.known.answers(follow_up.id) { continue }

        masses = if needed.answer == :yes { yeses } else { noes }
        longer.push(Plan { next: follow_up, masses, expected_bits, expected_effort })
      }
    }

    if longer.is_empty() { break }
    plans = longer
  }

  best
}

fn masses_after(guide: Guide, masses: [F64], question: Question, answer: Answer) -> List<F64> {
  proved require guide.estimates.has(question.id) and masses.size == guide.causes.size

  chances = guide.estimates[question.id]
  List.filled_by(masses.size, at => {
    masses[at] * F64(likelihood(answer, chances[at], guide.policy.hedge_confidence)) / F64(certain)
  })
}

// The mutual information between the answer and the group, in bits, times the total mass.
fn information(groups: [Size], yeses: [F64], noes: [F64]) -> F64 {
  proved require are_groups(groups) and yeses.size == groups.size and noes.size == groups.size

  var group_yeses = List.filled(groups.size, 0.0), group_noes = List.filled(groups.size, 0.0)
  for at, group in groups {
    group_yeses[group] += yeses[at]
    group_noes[group] += noes[at]
  }

  (all_yeses, all_noes) = (yeses.sum(), noes.sum())
  total = all_yeses + all_noes
  var bits = 0.0
  for group in 0..groups.size {
    mass = group_yeses[group] + group_noes[group]
    if mass == 0.0 { continue }

    bits += mass * divergence(group_yeses[group] / mass, all_yeses / total)
    bits += mass * divergence(group_noes[group] / mass, all_noes / total)
  }

  bits
}

const float_noise = 1e-12

// How far an answer's chance in one group is from its chance overall, as a term of the
// Kullback-Leibler divergence. The `ratio - 1` parts add up to 0 over both answers. They keep every
// term from being negative, so a tiny sum isn't lost between large terms that cancel.
fn divergence(in_group: F64, overall: F64) -> F64 {
  ratio = max(in_group, F64.smallest_normal()) / max(overall, F64.smallest_normal())
  if (ratio - 1.0).abs() < float_noise { return 0.0 }
  (overall * ratio * ratio.ln() - overall * (ratio - 1.0)) / 2.0.ln()
}
