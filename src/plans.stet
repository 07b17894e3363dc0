// Finds the rate of a question's best plan. A plan is the question, with at most one follow-up for
// a yes and at most one for a no, each with a plan of its own.

import ./belief { likelihoods }
import ./catalog { Answer, Question, Reply, answers_question }
import ./guide { Guide }
import ./outlook { Outlook }
import ./topics { ByTopic, Groups, Topic }

// The rate of this question's best plan for each topic. So a question that says nothing itself,
// such as "Can you get to the field?", gets credit for those that it opens.
pub fn rates_of(
  guide: Guide,
  groups: Groups,
  start: Frozen<Outlook>,
  first: Question,
  questions_left: Int,
) -> ByTopic {
  proved require guide.estimates.has(first.id) and start.masses.size == guide.causes.size
  proved require groups.are_for(guide)

  claim terminates

  nodes = tree_of(guide, groups, start, first, questions_left)
  ByTopic(topic => best_rate(nodes, topic))
}

// A question that a plan may include. Its bits and effort allow for how likely it is to be reached.
type Node { link: Link?, bits: ByTopic, effort: F64 }

// A parent is a position in the list of nodes. The plan's first question is at 0, and has no link.
type Link { parent: Size, is_on_yes: Bool }

spec fn has_parents_first(nodes: [Node]) -> Bool {
  every at, node in nodes {
    if node.link is some(link) { link.parent < at }
  }
}

// The questions that a plan may go on with, after one answer.
type Branch { questions: List<Question>, link: Link?, outlook: Frozen<Outlook> }

spec fn are_for(guide: Guide, level: [Branch], node_count: Int) -> Bool {
  every branch in level {
    (every question in branch.questions { guide.estimates.has(question.id) })
      and branch.outlook.masses.size == guide.causes.size
      and if branch.link is some(link) { link.parent < node_count }
  }
}

// A node for each question that some plan includes. This doesn't recurse, since a long chain would
// overflow the caller's stack.
fn tree_of(
  guide: Guide,
  groups: Groups,
  start: Frozen<Outlook>,
  first: Question,
  questions_left: Int,
) -> List<Node> {
  proved require guide.estimates.has(first.id) and start.masses.size == guide.causes.size
  proved require groups.are_for(guide)

  claim has_parents_first(result)

  var nodes = List<Node>()
  var level: List<Branch> = [Branch { questions: [first], link: none, outlook: start }]
  for left_after in reverse 0..questions_left {
    invariant are_for(guide, level, nodes.size)

    var next_level = List<Branch>()
    for branch in level {
      (link, outlook) = (branch.link, branch.outlook.value)
      for question in branch.questions {
        if left_after > 0 {
          next_level.append(branches_after(guide, outlook, question.id, nodes.size))
        }

        chances = guide.estimates[question.id]
        bits = ByTopic(topic => outlook.information(groups.about(topic), chances))
        nodes.push(Node { link, bits, effort: outlook.masses.sum() * F64(question.effort) })
      }
    }

    if next_level.is_empty() { break }
    level = next_level
  }

  nodes
}

// A branch for each answer that has follow-ups. A plan ends before one that's known.
fn branches_after(guide: Guide, outlook: Outlook, question: Str, parent: Size) -> List<Branch> {
  proved require guide.estimates.has(question) and outlook.masses.size == guide.causes.size

  claim are_for(guide, result, parent + 1)

  follow_ups = guide.questions.filter(one => {
    one.prerequisite is some(needed)
      and needed.question == question
      and not answers_question(guide.known.signs, one.id)
  })

  var branches = List<Branch>()
  for answer in [Answer.yes, Answer.no] {
    questions = follow_ups.filter(one => one.prerequisite?.answer == answer)
    if questions.is_empty() { continue }

    after = outlook.after(likelihoods(guide, Reply { question, answer }))
    link = Link { parent, is_on_yes: answer == :yes }
    branches.push(Branch { questions, link, outlook: Frozen.of(after) })
  }

  branches
}

// The most bits for each unit of effort of any plan. There are far too many plans to list, and a
// side's best plan depends on the rest. So this looks for a plan that beats the best rate so far,
// until there's none. That's Dinkelbach's method, which takes only a few rounds.
fn best_rate(nodes: [Node], topic: Topic) -> F64 {
  proved require has_parents_first(nodes)

  claim terminates

  var best = 0.0
  loop {
    decreases u64.max_value() - best.ordered_bits()

    // At exactly `best`, the rounding in a very costly plan could hide a cheap one that's better.
    plan = most_surplus(nodes, topic, best * (1.0 + 1e-14))
    rate = plan.bits / plan.effort
    if not (rate > best) { return best }
    best = rate
  }
}

type Totals { bits: F64 = 0.0, effort: F64 = 0.0 }

// The bits that are left after paying for the effort at this rate.
fn Totals.surplus(self, rate: F64) -> F64 { @bits - rate * @effort }

fn Totals.plus(self, other: Totals) -> Totals {
  Totals { bits: @bits + other.bits, effort: @effort + other.effort }
}

// Unlike rates, surpluses add up, so each side of each question can be chosen by itself.
fn most_surplus(nodes: [Node], topic: Topic, rate: F64) -> Totals {
  proved require has_parents_first(nodes)

  var on_yes = List.filled(nodes.size, Totals {}), on_no = List.filled(nodes.size, Totals {})
  var plan = Totals {}
  for at, node in reverse nodes {
    alone = Totals { bits: node.bits.about(topic), effort: node.effort }
    plan = alone.plus(on_yes[at].plus(on_no[at]))
    link = node.link else continue
    edit side = if link.is_on_yes { on_yes[link.parent] } else { on_no[link.parent] }
    if plan.surplus(rate) > side.surplus(rate) { side = plan }
  }

  plan
}
