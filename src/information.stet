// Orders the open questions by expected information for each unit of effort.

import ./belief { Belief, likelihood }
import ./catalog { Answer, Question, Reply, certain }
import ./conversation { are_the_open, is_open }
import ./guide { Guide }
import ./plans { Link, Node, Totals, best_rate, has_parents_first }
import ./waiting { comes_first }

// The open questions, best first. What counts is information about the advice, since it doesn't
// help a farmer to tell apart two causes that call for the same action. Information about the
// causes breaks ties, because two signs may decide the advice together when neither says anything
// alone. But a question that a known sign is waiting on may come before the others.
pub fn best_first(guide: Guide, replies: [Reply], belief: Belief) -> List<Question> {
  proved require belief.weights.size == guide.causes.size and belief.total_value() != 0

  claim are_the_open(guide.to_ask(), replies, result)

  probabilities = floored_probabilities(belief)
  questions_left = guide.policy.question_limit - replies.size
  by_advice = advice_groups(guide)
  by_cause = List.filled_by(guide.causes.size, at => Size(at))

  open = guide.to_ask().filter(question => is_open(question, replies))
  var rated = open.map(question => Rated {
    question,
    comes_first: comes_first(guide, belief, question.id, questions_left),
    about_advice: rate_of(guide, by_advice, probabilities, question, questions_left),
    about_causes: rate_of(guide, by_cause, probabilities, question, questions_left),
  })

  rated.sort_by(one => (not one.comes_first, -score(one.about_advice), -score(one.about_causes)))
  rated.map(one => one.question)
}

type Rated { question: read Question, comes_first: Bool, about_advice: F64, about_causes: F64 }

// Rates tie if they agree to about 11 significant digits, so that float noise doesn't order them.
fn score(rate: F64) -> F64 { rate.log2().round_to(11) }

// A cause that's still possible counts for at least this, so the questions about it keep a rate.
const least_probability = 1e-200

fn floored_probabilities(belief: Belief) -> List<F64> {
  proved require belief.total_value() != 0

  probabilities = belief.probabilities()
  List.filled_by(probabilities.size, at => {
    if belief.weights[at].is_zero() { 0.0 } else { max(probabilities[at], least_probability) }
  })
}

spec fn are_groups(groups: [Size]) -> Bool {
  every group in groups { group < groups.size }
}

// For each cause, a number that it shares with just the causes that have its advice.
fn advice_groups(guide: Guide) -> List<Size> {
  claim result.size == guide.causes.size and are_groups(result)

  var numbers = Map<Text, Size>()
  var groups = List<Size>()
  for at, cause in guide.causes {
    invariant numbers.size <= at and groups.size == at and are_groups(groups)
    invariant every _, number in numbers { number < at }

    groups.push(numbers.get_or_insert(cause.advice, numbers.size))
  }

  groups
}

// A question that a plan has come to.
type Reached {
  question: read Question,
  link: Link?,
  // For each cause, the probability that it's the true one and that the plan gets this far.
  masses: List<F64>,
}

spec fn are_for(guide: Guide, level: [Reached], node_count: Int) -> Bool {
  every one in level {
    guide.estimates.has(one.question.id)
      and one.masses.size == guide.causes.size
      and if one.link is some(link) { link.parent < node_count }
  }
}

// The rate of this question's best plan. So a question that says nothing itself, such as "Can you
// get to the field?", gets credit for those that it opens. A plan ends before a known follow-up.
// This doesn't recurse, since a long chain would overflow the caller's stack.
fn rate_of(
  guide: Guide,
  groups: [Size],
  probabilities: [F64],
  first: Question,
  questions_left: Int,
) -> F64 {
  proved require guide.estimates.has(first.id) and are_groups(groups)
  proved require groups.size == guide.causes.size and probabilities.size == guide.causes.size

  claim terminates

  var nodes = List<Node>()
  var level: List<Reached> = [Reached { question: first, link: none, masses: probabilities }]
  for left_after in reverse 0..questions_left {
    invariant has_parents_first(nodes) and are_for(guide, level, nodes.size)

    var next_level = List<Reached>()
    for one in level {
      yeses = masses_after(guide, one.masses, one.question, :yes)
      noes = masses_after(guide, one.masses, one.question, :no)
      effort = one.masses.sum() * F64(one.question.effort)
      parent = nodes.size
      nodes.push(Node {
        link: one.link,
        own: Totals { bits: information(groups, yeses, noes), effort },
      })

      if left_after == 0 { continue }

      for question in guide.questions {
        needed = question.prerequisite else continue
        if needed.question != one.question.id or guide.known.answers(question.id) { continue }

        link = Link { parent, is_on_yes: needed.answer == :yes }
        next_level.push(Reached {
          question,
          link,
          masses: if link.is_on_yes { yeses } else { noes },
        })
      }
    }

    if next_level.is_empty() { break }
    level = next_level
  }

  best_rate(nodes)
}

fn masses_after(guide: Guide, masses: [F64], question: Question, answer: Answer) -> List<F64> {
  proved require guide.estimates.has(question.id) and masses.size == guide.causes.size

  chances = guide.estimates[question.id]
  List.filled_by(masses.size, at => {
    masses[at] * F64(likelihood(answer, chances[at], guide.policy.hedge_confidence)) / F64(certain)
  })
}

// The mutual information between the answer and the group, in bits, times the total mass.
fn information(groups: [Size], yeses: [F64], noes: [F64]) -> F64 {
  proved require are_groups(groups) and yeses.size == groups.size and noes.size == groups.size

  var group_yeses = List.filled(groups.size, 0.0), group_noes = List.filled(groups.size, 0.0)
  for at, group in groups {
    group_yeses[group] += yeses[at]
    group_noes[group] += noes[at]
  }

  (all_yeses, all_noes) = (yeses.sum(), noes.sum())
  total = all_yeses + all_noes
  var bits = 0.0
  for group in 0..groups.size {
    mass = group_yeses[group] + group_noes[group]
    if mass == 0.0 { continue }

    bits += mass * divergence(group_yeses[group] / mass, all_yeses / total)
    bits += mass * divergence(group_noes[group] / mass, all_noes / total)
  }

  bits
}

const float_noise = 1e-12

// How far an answer's chance in one group is from its chance overall, as a term of the
// Kullback-Leibler divergence. The `ratio - 1` parts add up to 0 over both answers. They keep every
// term from being negative, so a tiny sum isn't lost between large terms that cancel.
fn divergence(in_group: F64, overall: F64) -> F64 {
  ratio = max(in_group, F64.smallest_normal()) / max(overall, F64.smallest_normal())
  if (ratio - 1.0).abs() < float_noise { return 0.0 }
  (overall * ratio * ratio.ln() - overall * (ratio - 1.0)) / 2.0.ln()
}
