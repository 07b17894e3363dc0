// Looks ahead for a run of answers, within the question limit, that would change what the farmer is
// told. One question isn't far enough, since three weak signs may do what none does alone.
//
// Only yes and no need trying. Any other answer leaves the belief somewhere between those two and
// opens no follow-up, so it can't cross a threshold that neither of them crosses.

import ./belief { Belief, Likelihood, likelihoods }
import ./catalog { Answer, Limit, Question, Reply, certain }
import ./conversation { askable_within, is_open }
import ./guide { Guide }

// The position of the first candidate that begins such a run. The runs grow exponentially, so the
// policy limits how many are tried. After that, a candidate that isn't ruled out is worth asking.
pub fn first_worth_asking(
  guide: Guide,
  replies: [Reply],
  belief: Belief,
  candidates: [Question],
) -> Size? {
  depth = guide.policy.question_limit - replies.size
  moves = firm_moves(guide, askable_within(guide.questions, candidates, depth))

  var first: Size? = none, budget = guide.policy.lookahead_limit
  for change in possible_changes(guide, belief) {
    var search = Search { guide, moves, change, replies, budget }
    contenders = first else candidates.size
    first = search.first_to_change(belief, contenders) else first
    if first == 0 { break }
    budget = search.budget
  }

  first
}

// A firm answer that might be given, with its likelihood under each cause, exactly and as a float.
type Move { question: Question, reply: Reply, factors: List<Likelihood>, chances: List<F64> }

// A yes and then a no for each question.
fn firm_moves(guide: Guide, questions: [Question]) -> List<Move> {
  questions.flat_map(question => [Answer.yes, Answer.no].map(answer => {
    reply = Reply { question: question.id, answer }
    factors = likelihoods(guide, reply)
    Move { question, reply, factors, chances: factors.map(factor => F64(factor) / F64(certain)) }
  }))
}

// An advice gains the required confidence, or loses it.
type Change {
  advice: Text,
  is_gain: Bool,
  // The causes that have to become likelier.
  rising: List<Bool>,
  // A little under the probability that they have to reach. Floats only rule out what falls short
  // of this, and anything closer is decided by exact weights.
  bar: F64,
}

const float_margin = 1e-9

fn Change.new(guide: Guide, advice: Str, is_gain: Bool) -> Change {
  required = guide.policy.required_confidence
  needed = if is_gain { required } else { certain - required }
  rising = guide.causes.map(cause => (cause.advice == advice) == is_gain)
  Change { advice, is_gain, rising, bar: F64(needed) / F64(certain) * (1.0 - float_margin) }
}

fn possible_changes(guide: Guide, belief: Belief) -> List<Change> {
  if belief.advice_at(guide, guide.policy.required_confidence) is some(advice) {
    return [Change(guide, advice.id, false)]
  }

  Set.of(guide.causes.map(cause => cause.advice)).map(advice => Change(guide, advice, true))
}

// The rising causes' probability after a move. If the move is too unlikely for floats to tell, this
// is 1, so that it isn't ruled out.
fn Change.progress(self, probabilities: [F64], move: Move) -> F64 {
  var part = 0.0, total = 0.0
  for at, probability in probabilities {
    mass = probability * move.chances[at]
    total += mass
    if @rising[at] { part += mass }
  }

  if total * float_margin < F64.smallest_normal() { 1.0 } else { part / total }
}

// A depth-first search for one change.
type Search {
  guide: read Guide,
  moves: [Move],
  change: Change,
  // The real replies, and then those that are being supposed.
  replies: List<Reply>,
  budget: Limit,
}

fn Search.questions_left(self) -> Int { @guide.policy.question_limit - @replies.size }

// Which of the first `count` questions is the first to begin a run that makes the change.
fn Search.first_to_change(edit self, belief: Belief, count: Size) -> Size? {
  all = List.filled_by(@moves.size, at => Size(at))
  for at in 0..2 * count {
    if @may_change_after(belief, at, all[at + 1..]) { return at / 2 }
  }

  none
}

// Whether this move makes the change, alone or followed by some of the others.
fn Search.may_change_after(edit self, before: Belief, move: Size, others: [Size]) -> Bool {
  if @budget == 0 { return true }
  @budget -= 1

  belief = before.updated(@moves[move].factors)
  if belief.is_impossible() { return false }

  is_confident = belief.is_confident(@guide, @change.advice, @guide.policy.required_confidence)
  if is_confident == @change.is_gain { return true }

  @replies.push(@moves[move].reply)

  // allow(may-not-terminate): each level adds a reply, up to the question limit.
  found = @questions_left() > 0 and @may_change(belief, others)
  _ = @replies.pop()
  found
}

type Option { move: Size, is_open: Bool, progress: F64 }

fn Search.may_change(edit self, belief: Belief, moves: [Size]) -> Bool {
  probabilities = belief.probabilities()
  var options = moves.map(move => Option {
    move,
    is_open: is_open(@moves[move].question, @replies),
    progress: @change.progress(probabilities, @moves[move]),
  })

  if @questions_left() == 1 { options.retain(option => option.progress > @change.bar) }
  options.sort_by(option => (not option.is_open, -option.progress))

  // The order of answers doesn't affect a belief. So once a move has failed here, so has every run
  // that makes it later, and the moves after it can leave it out.
  order = options.map(option => option.move)
  for at, option in options {
    if option.is_open and @may_change_after(belief, option.move, order[at + 1..]) { return true }
  }

  false
}
