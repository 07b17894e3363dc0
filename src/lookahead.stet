// Looks ahead for a run of answers, within the question limit, that would change what the farmer is
// told. One question isn't far enough, since three weak signs may do what none does alone.
//
// Only yes and no need trying. Any other answer leaves the belief somewhere between those two and
// opens no follow-up, so it can't cross a threshold that neither of them crosses.

import ./belief { Belief, Likelihood, likelihoods }
import ./catalog { Answer, Limit, Question, Reply, certain }
import ./ceiling { Ceiling }
import ./conversation { askable_within }
import ./guide { Guide }

// The candidates are all of the open questions, and this is the position of the first that begins
// such a run. The runs grow exponentially, so the policy limits how many are tried. After that, a
// candidate that isn't ruled out is worth asking.
pub fn first_worth_asking(
  guide: Guide,
  replies: [Reply],
  belief: Belief,
  candidates: [Question],
) -> Size? {
  depth = guide.policy.question_limit - replies.size
  moves = firm_moves(guide, askable_within(guide.questions, candidates, depth))
  chances = moves.map(move => move.chances)
  start = Fork.first(belief, moves.size, 2 * candidates.size, depth)

  var first: Size? = none, budget: Limit = guide.policy.lookahead_limit
  for change in possible_changes(guide, belief) {
    ceiling = Ceiling(change.rising, chances, depth)
    if not ceiling.may_pass(change.bar, belief, start.probabilities, depth) { continue }

    search = Search { guide, moves, change, ceiling }
    contenders = first else candidates.size
    first = search.first_to_change(start, contenders, edit budget) else first
    if first == 0 { break }
  }

  first
}

// A firm answer that might be given, with its likelihood under each cause, exactly and as a float.
type Move { question: Question, reply: Reply, factors: List<Likelihood>, chances: List<F64> }

// A yes and then a no for each question.
fn firm_moves(guide: Guide, questions: [Question]) -> List<Move> {
  questions.flat_map(question => [Answer.yes, Answer.no].map(answer => {
    reply = Reply { question: question.id, answer }
    factors = likelihoods(guide, reply)
    Move { question, reply, factors, chances: factors.map(factor => F64(factor) / F64(certain)) }
  }))
}

// An advice gains the required confidence, or loses it.
type Change {
  advice: Text,
  is_gain: Bool,
  // The causes that have to become likelier.
  rising: List<Bool>,
  // A little under the probability that they have to reach. Floats only rule out what falls short
  // of this, and anything closer is decided by exact weights.
  bar: F64,
}

const float_margin = 1e-9

fn Change.new(guide: Guide, advice: Str, is_gain: Bool) -> Change {
  required = guide.policy.required_confidence
  needed = if is_gain { required } else { certain - required }
  rising = guide.causes.map(cause => (cause.advice == advice) == is_gain)
  Change { advice, is_gain, rising, bar: F64(needed) / F64(certain) * (1.0 - float_margin) }
}

// The nearest comes first, since finding one that can happen usually ends the search.
fn possible_changes(guide: Guide, belief: Belief) -> List<Change> {
  if belief.advice_at(guide, guide.policy.required_confidence) is some(advice) {
    return [Change(guide, advice.id, false)]
  }

  var supports = Map<Text, F64>()
  for at, probability in belief.probabilities() {
    supports.get_or_insert(guide.causes[at].advice, 0.0) += probability
  }

  supports.keys().sorted_by(advice => -supports[advice]).map(advice => Change(guide, advice, true))
}

// The rising causes' probability after a move, which says how promising the move is.
fn Change.progress(self, probabilities: [F64], move: Move) -> F64 {
  var part = 0.0, total = 0.0
  for at, probability in probabilities {
    mass = probability * move.chances[at]
    total += mass
    if @rising[at] { part += mass }
  }

  if total == 0.0 { 0.0 } else { part / total }
}

// A point in a supposed conversation, and the moves that haven't been tried from there. The order
// of answers doesn't affect a belief. So once a move has failed at a fork, so has every run that
// makes it later, and the forks that follow can leave it out.
type Fork {
  belief: Belief,
  // The belief as floats, which are far quicker to work with.
  probabilities: List<F64>,
  questions_left: Int,
  // Both lists have positions in the search's moves. The last open one is the next to try.
  open: List<Size>,
  // Their prerequisites haven't been met.
  waiting: List<Size>,
}

// The first `open_count` moves are open, and are to be tried in order.
fn Fork.first(belief: Belief, move_count: Size, open_count: Size, questions_left: Int) -> Fork {
  Fork {
    belief,
    probabilities: belief.probabilities(),
    questions_left,
    open: List.filled_by(open_count, at => Size(open_count - 1 - at)),
    waiting: List.filled_by(move_count - open_count, at => Size(open_count + at)),
  }
}

// A depth-first search for one change.
type Search { guide: read Guide, moves: [Move], change: Change, ceiling: Ceiling }

// Which of the first `count` questions is the first to begin a run that makes the change. The
// budget is how many more runs may be considered.
fn Search.first_to_change(self, take start: Fork, count: Size, edit budget: Limit) -> Size? {
  for at in 0..2 * count {
    move = start.open.pop() else panic("each open question has two moves")
    if @may_change_after(start, move, edit budget) { return at / 2 }
  }

  none
}

// Whether this move makes the change, alone or followed by some of the untried ones. It doesn't
// recurse, since a long run would overflow the caller's stack.
fn Search.may_change_after(self, start: Fork, first: Size, edit budget: Limit) -> Bool {
  var path = List<Fork>(), outcome = @try_move(start, first, edit budget)
  loop {
    match take outcome {
      :may_change => return true
      :dead_end => {}
      :leads_to(fork) => path.push(fork)
    }

    var fork = path.pop() else return false
    outcome = :dead_end
    if fork.open.pop() is some(move) {
      outcome = @try_move(fork, move, edit budget)
      path.push(fork)
    }
  }
}

type Outcome = may_change | dead_end | leads_to(Fork)

// A move may also make the change if the budget is too small to tell.
fn Search.try_move(self, from: Fork, at: Size, edit budget: Limit) -> Outcome {
  move = @moves[at]
  questions_left = from.questions_left - 1
  masses =
    List.filled_by(move.chances.size, cause => from.probabilities[cause] * move.chances[cause])
  if not @ceiling.may_pass(@change.bar, from.belief, masses, questions_left) { return :dead_end }

  belief = from.belief.updated(move.factors)
  if belief.is_impossible() { return :dead_end }

  is_confident = belief.is_confident(@guide, @change.advice, @guide.policy.required_confidence)
  if is_confident == @change.is_gain { return :may_change }
  if questions_left <= 0 { return :dead_end }

  budget = Limit.of(budget - from.open.size - from.waiting.size) else return :may_change
  :leads_to(@fork_after(from, move.reply, belief))
}

// The fork that a reply leads to, given the belief after it.
fn Search.fork_after(self, from: Fork, reply: Reply, take belief: Belief) -> Fork {
  var open = from.open.filter(at => @moves[at].question.id != reply.question)
    + from.waiting.filter(at => @moves[at].question.prerequisite == reply)
  waiting = from.waiting.filter(at => @moves[at].question.prerequisite != reply)

  probabilities = belief.probabilities()
  open.sort_by(at => @change.progress(probabilities, @moves[at]))
  Fork { belief, probabilities, questions_left: from.questions_left - 1, open, waiting }
}
