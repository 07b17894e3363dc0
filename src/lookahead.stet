// Looks ahead for a run of answers, within the question limit, that would change what the farmer is
// told. One question isn't far enough, since three weak signs may do what none does alone.
//
// Only yes and no need trying. Any other answer leaves the belief somewhere between those two and
// opens no follow-up, so it can't cross a threshold that neither of them crosses.

import ./belief { Belief, Likelihood, likelihoods }
import ./catalog { Answer, Question, Reply, certain }
import ./ceiling { Ceiling }
import ./conversation { askable_within, is_open }
import ./guide { Guide }

// The candidates are all of the open questions, and this is the position of the first that begins
// such a run. The runs grow exponentially, so the policy limits how many are tried. After that, a
// candidate that isn't ruled out is worth asking.
pub fn first_worth_asking(
  guide: Guide,
  replies: [Reply],
  belief: Belief,
  candidates: [Question],
) -> Size? {
  depth = guide.policy.question_limit - replies.size
  moves = firm_moves(guide, askable_within(guide.questions, candidates, depth))
  chances = moves.map(move => move.chances)
  start = Position(belief)

  var first: Size? = none, budget = guide.policy.lookahead_limit
  for change in possible_changes(guide, belief) {
    ceiling = Ceiling(change.rising, chances, depth)
    if not ceiling.may_pass(change.bar, belief, start.probabilities, depth) { continue }

    var search = Search { guide, moves, change, ceiling, replies, budget }
    contenders = first else candidates.size
    first = search.first_to_change(start, contenders) else first
    if first == 0 { break }
    budget = search.budget
  }

  first
}

// A belief, along with its probabilities as floats, which are far quicker to work with.
type Position { belief: Belief, probabilities: List<F64> }

fn Position.new(take belief: Belief) -> Position {
  Position { probabilities: belief.probabilities(), belief }
}

// A firm answer that might be given, with its likelihood under each cause, exactly and as a float.
type Move { question: Question, reply: Reply, factors: List<Likelihood>, chances: List<F64> }

// A yes and then a no for each question.
fn firm_moves(guide: Guide, questions: [Question]) -> List<Move> {
  questions.flat_map(question => [Answer.yes, Answer.no].map(answer => {
    reply = Reply { question: question.id, answer }
    factors = likelihoods(guide, reply)
    Move { question, reply, factors, chances: factors.map(factor => F64(factor) / F64(certain)) }
  }))
}

// An advice gains the required confidence, or loses it.
type Change {
  advice: Text,
  is_gain: Bool,
  // The causes that have to become likelier.
  rising: List<Bool>,
  // A little under the probability that they have to reach. Floats only rule out what falls short
  // of this, and anything closer is decided by exact weights.
  bar: F64,
}

const float_margin = 1e-9

fn Change.new(guide: Guide, advice: Str, is_gain: Bool) -> Change {
  required = guide.policy.required_confidence
  needed = if is_gain { required } else { certain - required }
  rising = guide.causes.map(cause => (cause.advice == advice) == is_gain)
  Change { advice, is_gain, rising, bar: F64(needed) / F64(certain) * (1.0 - float_margin) }
}

// The nearest comes first, since finding one that can happen usually ends the search.
fn possible_changes(guide: Guide, belief: Belief) -> List<Change> {
  if belief.advice_at(guide, guide.policy.required_confidence) is some(advice) {
    return [Change(guide, advice.id, false)]
  }

  var supports = Map<Text, F64>()
  for at, probability in belief.probabilities() {
    supports.get_or_insert(guide.causes[at].advice, 0.0) += probability
  }

  supports.keys().sorted_by(advice => -supports[advice]).map(advice => Change(guide, advice, true))
}

// The rising causes' probability after a move, which says how promising the move is.
fn Change.progress(self, probabilities: [F64], move: Move) -> F64 {
  var part = 0.0, total = 0.0
  for at, probability in probabilities {
    mass = probability * move.chances[at]
    total += mass
    if @rising[at] { part += mass }
  }

  if total == 0.0 { 0.0 } else { part / total }
}

// A depth-first search for one change.
type Search {
  guide: read Guide,
  moves: [Move],
  change: Change,
  ceiling: Ceiling,
  // The real replies, and then those that are being supposed.
  replies: List<Reply>,
  // How many more runs may be considered.
  budget: Int,
}

fn Search.questions_left(self) -> Int { @guide.policy.question_limit - @replies.size }

// Which of the first `count` questions is the first to begin a run that makes the change.
fn Search.first_to_change(edit self, start: Position, count: Size) -> Size? {
  all = List.filled_by(@moves.size, at => Size(at))
  for at in 0..2 * count {
    if @may_change_after(start, at, all[at + 1..]) { return at / 2 }
  }

  none
}

// Whether this move makes the change, alone or followed by some of the others.
fn Search.may_change_after(edit self, from: Position, at: Size, others: [Size]) -> Bool {
  move = @moves[at]
  masses =
    List.filled_by(move.chances.size, cause => from.probabilities[cause] * move.chances[cause])
  if not @ceiling.may_pass(@change.bar, from.belief, masses, @questions_left() - 1) { return false }

  belief = from.belief.updated(move.factors)
  if belief.is_impossible() { return false }

  is_confident = belief.is_confident(@guide, @change.advice, @guide.policy.required_confidence)
  if is_confident == @change.is_gain { return true }

  @replies.push(move.reply)

  // allow(may-not-terminate): each level adds a reply, up to the question limit.
  found = @questions_left() > 0 and @may_change(Position(belief), others)
  _ = @replies.pop()
  found
}

type Option { move: Size, is_open: Bool, progress: F64 }

// Whether some of these moves make the change. It's also true if the budget is too small to tell.
fn Search.may_change(edit self, from: Position, moves: [Size]) -> Bool {
  if moves.size > @budget { return true }
  @budget -= moves.size

  var options = moves.map(move => Option {
    move,
    is_open: is_open(@moves[move].question, @replies),
    progress: @change.progress(from.probabilities, @moves[move]),
  })

  options.sort_by(option => (not option.is_open, -option.progress))

  // The order of answers doesn't affect a belief. So once a move has failed here, so has every run
  // that makes it later, and the moves after it can leave it out.
  order = options.map(option => option.move)
  for at, option in options {
    if option.is_open and @may_change_after(from, option.move, order[at + 1..]) { return true }
  }

  false
}
