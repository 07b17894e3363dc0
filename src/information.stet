// Orders the open questions by expected information for each unit of effort.

import ./belief { Belief, likelihoods }
import ./catalog { Answer, Question, Reply, answers_question }
import ./conversation { are_the_open, is_open }
import ./guide { Guide }
import ./outlook { Outlook, are_groups }
import ./plans { Link, Node, best_rate, has_parents_first }
import ./waiting { comes_first }

// The open questions, best first. What counts is information about the advice, since it doesn't
// help a farmer to tell apart two causes that call for the same action. Information about the
// causes breaks ties, because two signs may decide the advice together when neither says anything
// alone. But a question that a known sign is waiting on may come before the others.
pub fn best_first(guide: Guide, replies: [Reply], belief: Belief) -> List<Question> {
  proved require belief.weights.size == guide.causes.size and belief.total_value() != 0

  claim are_the_open(guide.to_ask(), replies, result)

  outlook = Frozen.of(Outlook(belief))
  questions_left = guide.policy.question_limit - replies.size
  by_advice = advice_groups(guide)
  by_cause = List.filled_by(guide.causes.size, at => Size(at))

  open = guide.to_ask().filter(question => is_open(question, replies))
  rates = open.map(one => rates_of(guide, by_advice, by_cause, outlook, one, questions_left))
  advice_tiers = tiers(rates.map(one => one.about_advice))
  cause_tiers = tiers(rates.map(one => one.about_causes))
  var rated = List.filled_by(open.size, at => Rated {
    question: open[at],
    comes_first: comes_first(guide, belief, open[at].id, questions_left),
    advice_tier: advice_tiers[at],
    cause_tier: cause_tiers[at],
  })

  rated.sort_by(one => (not one.comes_first, one.advice_tier, one.cause_tier))
  rated.map(one => one.question)
}

type Rated { question: read Question, comes_first: Bool, advice_tier: Size, cause_tier: Size }

// Each rate's tier, where the highest rates have the lowest tier, and rates that tie share one. A
// tier only ends at a gap, since rounding to a fixed grid would now and then split a tie.
fn tiers(rates: [F64]) -> List<Size> {
  claim result.size == rates.size

  highest_first = List.filled_by(rates.size, at => Size(at)).sorted_by(at => -rates[at])
  var numbers = List.filled(rates.size, Size(0)), tier: Size = 0
  for place, at in highest_first {
    if place > 0 and not is_tie(rates[highest_first[place - 1]], rates[at]) { tier = place }
    numbers[at] = tier
  }

  numbers
}

// Rates tie if they agree to 12 significant digits, or differ by less than a float can hold well.
fn is_tie(higher: F64, lower: F64) -> Bool {
  higher - lower <= higher * 1e-12 + F64.smallest_normal()
}

// For each cause, a number that it shares with just the causes that have its advice.
fn advice_groups(guide: Guide) -> List<Size> {
  claim result.size == guide.causes.size and are_groups(result)

  var numbers = Map<Text, Size>()
  var groups = List<Size>()
  for at, cause in guide.causes {
    invariant numbers.size <= at and groups.size == at and are_groups(groups)
    invariant every _, number in numbers { number < at }

    groups.push(numbers.get_or_insert(cause.advice, numbers.size))
  }

  groups
}

// The questions that a plan may go on with, after one answer.
type Branch { questions: List<Question>, link: Link?, outlook: Frozen<Outlook> }

spec fn are_for(guide: Guide, level: [Branch], node_count: Int) -> Bool {
  every branch in level {
    (every question in branch.questions { guide.estimates.has(question.id) })
      and branch.outlook.masses.size == guide.causes.size
      and if branch.link is some(link) { link.parent < node_count }
  }
}

type Rates { about_advice: F64, about_causes: F64 }

// The rates of this question's best plans. So a question that says nothing itself, such as "Can you
// get to the field?", gets credit for those that it opens. This doesn't recurse, since a long chain
// would overflow the caller's stack.
fn rates_of(
  guide: Guide,
  by_advice: [Size],
  by_cause: [Size],
  start: Frozen<Outlook>,
  first: Question,
  questions_left: Int,
) -> Rates {
  proved require guide.estimates.has(first.id) and start.masses.size == guide.causes.size
  proved require are_groups(by_advice) and by_advice.size == guide.causes.size
  proved require are_groups(by_cause) and by_cause.size == guide.causes.size

  claim terminates

  var for_advice = List<Node>(), for_causes = List<Node>()
  var level: List<Branch> = [Branch { questions: [first], link: none, outlook: start }]
  for left_after in reverse 0..questions_left {
    invariant for_causes.size == for_advice.size and are_for(guide, level, for_advice.size)

    var next_level = List<Branch>()
    for branch in level {
      (link, outlook) = (branch.link, branch.outlook.value)
      for question in branch.questions {
        if left_after > 0 {
          next_level.append(branches_after(guide, outlook, question.id, for_advice.size))
        }

        chances = guide.estimates[question.id]
        effort = outlook.masses.sum() * F64(question.effort)
        for_advice.push(Node { link, bits: outlook.information(by_advice, chances), effort })
        for_causes.push(Node { link, bits: outlook.information(by_cause, chances), effort })
      }
    }

    if next_level.is_empty() { break }
    level = next_level
  }

  Rates { about_advice: best_rate(for_advice), about_causes: best_rate(for_causes) }
}

// A branch for each answer that has follow-ups. A plan ends before one that's known.
fn branches_after(guide: Guide, outlook: Outlook, question: Str, parent: Size) -> List<Branch> {
  proved require guide.estimates.has(question) and outlook.masses.size == guide.causes.size

  claim are_for(guide, result, parent + 1)

  follow_ups = guide.questions.filter(one => {
    one.prerequisite is some(needed)
      and needed.question == question
      and not answers_question(guide.known.signs, one.id)
  })

  var branches = List<Branch>()
  for answer in [Answer.yes, Answer.no] {
    questions = follow_ups.filter(one => one.prerequisite?.answer == answer)
    if questions.is_empty() { continue }

    after = outlook.after(likelihoods(guide, Reply { question, answer }))
    link = Link { parent, is_on_yes: answer == :yes }
    branches.push(Branch { questions, link, outlook: Frozen.of(after) })
  }

  branches
}
