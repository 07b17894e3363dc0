// Looks ahead for a run of answers, within the question limit, that would change what the farmer is
// told. One question isn't far enough, since three weak signs may do what none does alone.

part proofs/lookahead

import ./belief { Belief }
import ./catalog { Limit, Question, Reply, certain }
import ./ceiling { Ceiling }
import ./conversation { are_the_open, askable_within }
import ./guide { Guide }
import ./moves { Move, are_moves_for, chances_by_question, has_every_move, moves_for }
import ./runs { could_meet_with, is_unopened }
import ./terms {
  Goal, could_matter, could_meet, counted, exact_total, is_settled, keeps_the_rules, may_ask, meets,
}

// Each time that the ceiling ruled a change out, no answers could have made it. The ceiling works
// in floats, so this is tested and not proved, and it's a condition of the claims that rely on it.
pub spec fn ceiling_was_right() -> Bool {
  (every Search.rules_out(search, from) returned is_out {
    if is_out {
      not could_meet(search.guide, from.replies, search.change.goal())
    }
  })
    and every Search.rules_out_after(search, from, move) returned is_out {
      if is_out {
        not could_meet(search.guide, from.replies + [move.reply], search.change.goal())
      }
    }
}

pub spec fn lookahead_ran_out() -> Bool { spend returned false }

// The candidates are all of the open questions, and this is the position of the first that begins
// such a run. The runs grow exponentially, so the policy limits how many are tried. After that, a
// candidate that isn't ruled out is worth asking.
pub fn first_worth_asking(
  guide: Guide,
  replies: [Reply],
  belief: Belief,
  candidates: [Question],
) -> Size? {
  proved require keeps_the_rules(guide.to_ask(), guide.policy.question_limit, replies)
  proved require replies.size < guide.policy.question_limit
  proved require belief.follows(guide, counted(guide.known, replies))
    and exact_total(guide, counted(guide.known, replies)) != 0
  proved require are_the_open(guide.to_ask(), replies, candidates)

  claim if result is none and ceiling_was_right() { is_settled(guide, replies) }
  claim if result is some(at) {
    at < candidates.size
      and (lookahead_ran_out() or could_matter(guide, replies, candidates[at].id))
  }

  depth = guide.policy.question_limit - replies.size
  askable = askable_within(guide.to_ask(), candidates, depth)
  moves = moves_for(guide, askable)
  chances = chances_by_question(moves, askable.size)
  proof belief.agrees_with_terms(guide, counted(guide.known, replies))
  start = Point.first(replies, belief, moves, candidates.size, depth)
  proof start_has_every_run(guide, candidates, askable, moves, start)

  var first: Size? = none, budget: Limit = guide.policy.lookahead_limit
  changes = possible_changes(guide, belief)
  for at, change in changes {
    invariant if first is none and ceiling_was_right() {
      every done in changes[..at] { not could_meet(guide, replies, done.goal()) }
    }

    invariant if first is some(place) {
      place < candidates.size
        and (lookahead_ran_out() or could_matter(guide, replies, candidates[place].id))
    }

    search = Search { guide, moves, change, ceiling: Ceiling(change.rising, chances, depth) }
    if search.rules_out(start) { continue }

    prove search.is_at(start) and start.open.all(open => moves[open].place < candidates.size)
    prove if could_meet(guide, replies, change.goal()) { search.has_run(start) }
    contenders = first else candidates.size
    found = search.first_to_change(start, contenders, edit budget) else continue
    proof search.its_question_matters(start, found, candidates[found].id)
    first = found
    if first == 0 { break }
  }

  first
}

// An advice gains the required confidence, or loses it.
type Change {
  advice: Text,
  is_gain: Bool,
  // The causes that have to become likelier.
  rising: List<Bool>,
  // A little under the odds that they have to reach. Floats only rule out what falls short of
  // this, and anything closer is decided by exact weights.
  bar: F64,
}

const float_margin = 1e-6

fn Change.new(guide: Guide, advice: Str, is_gain: Bool) -> Change {
  required = guide.policy.required_confidence
  needed = if is_gain { required } else { certain - required }
  rising = guide.causes.map(cause => (cause.advice == advice) == is_gain)

  // Certainty has infinite odds, and only those pass the largest float.
  odds = F64(needed) / F64(certain - needed)
  Change { advice, is_gain, rising, bar: min(odds * (1.0 - float_margin), F64.max_value()) }
}

// The nearest comes first, since finding one that can happen usually ends the search.
fn possible_changes(guide: Guide, belief: Belief) -> List<Change> {
  proved require belief.weights.size == guide.causes.size and belief.total_value() != 0
  spec required = guide.policy.required_confidence

  claim every change in result {
    change.is_gain != belief.gives(guide, change.advice, required)
      and change.rising.size == guide.causes.size
      and guide.causes.any(cause => cause.advice == change.advice)
  }

  claim result.any(change => not change.is_gain)
    or every cause in guide.causes { result.any(change => change.advice == cause.advice) }

  if belief.advice_at(guide, guide.policy.required_confidence) is some(advice) {
    return [Change(guide, advice.id, false)]
  }

  var supports = Map<Text, F64>()
  for at, probability in belief.probabilities() {
    invariant every cause in guide.causes[..at] { supports.has(cause.advice) }
    invariant every advice, _ in supports { guide.causes.any(cause => cause.advice == advice) }

    supports.get_or_insert(guide.causes[at].advice, 0.0) += probability
  }

  supports.keys().sorted_by(advice => -supports[advice]).map(advice => Change(guide, advice, true))
}

// The rising causes' probability after a move, which says how promising the move is.
fn Change.progress(self, probabilities: [F64], move: Move) -> F64 {
  proved require move.chances.by_cause.size == probabilities.size
    and @rising.size == probabilities.size

  var part = 0.0, total = 0.0
  for at, probability in probabilities {
    mass = probability * move.chances.by_cause[at]
    total += mass
    if @rising[at] { part += mass }
  }

  if total == 0.0 { 0.0 } else { part / total }
}

// A point in a supposed conversation, and the moves that haven't been tried from there. The order
// of answers doesn't affect a belief. So once a move has failed at a point, so has every run that
// makes it later, and the points that follow can leave it out.
type Point {
  replies: ProofOnly<List<Reply>>,
  belief: Belief,
  // The belief as floats, which are far quicker to work with.
  probabilities: List<F64>,
  questions_left: Int,
  // Both lists have positions in the search's moves. The last open one is the next to try.
  open: List<Size>,
  // The moves of follow-ups whose prerequisites haven't been met.
  unopened: List<Size>,
}

// The moves of the first `open_count` questions are open, and are to be tried in order.
fn Point.first(
  replies: [Reply],
  belief: Belief,
  moves: [Move],
  open_count: Size,
  questions_left: Int,
) -> Point {
  proved require belief.total_value() != 0

  claim result.splits(moves, open_count)

  all = List.filled_by(moves.size, at => Size(at))
  Point {
    replies: proof_only(replies),
    belief,
    probabilities: belief.probabilities(),
    questions_left,
    open: all.filter(at => moves[at].place < open_count).reversed(),
    unopened: all.filter(at => moves[at].place >= open_count),
  }
}

// A depth-first search for one change.
type Search { guide: read Guide, moves: [Move], change: Change, ceiling: Ceiling }

// Whether the ceiling shows that no run from this point can make the change.
fn Search.rules_out(self, from: Point) -> Bool {
  proved require @is_at(from)

  not @ceiling.may_pass(@change.bar, from.belief, from.probabilities, from.questions_left)
}

// The same, for the runs that begin with this move.
fn Search.rules_out_after(self, from: Point, move: Move) -> Bool {
  proved require @is_at(from) and move.is_right(@guide)

  masses = List.filled_by(
    move.chances.by_cause.size,
    cause => from.probabilities[cause] * move.chances.by_cause[cause],
  )
  not @ceiling.may_pass(@change.bar, from.belief, masses, from.questions_left - 1)
}

// Which of the first `count` questions is the first to begin a run that makes the change. The
// budget is how many more runs may be considered.
fn Search.first_to_change(self, start: Point, count: Size, edit budget: Limit) -> Size? {
  proved require @is_at(start)

  claim if result is some(place) { place < count }
  claim if result is some(place) and not lookahead_ran_out() {
    @question_begins_a_run(start, place)
  }

  claim if result is none
      and start.open.all(at => @moves[at].place < count)
      and ceiling_was_right() {
    not @has_run(start)
  }

  var rest = copy start
  while rest.open.last() is some(at) and @moves[at].place < count {
    invariant @is_at(rest) and rest.replies == start.replies and rest.open.is_prefix_of(start.open)
    invariant if @has_run(start) and ceiling_was_right() { @has_run(rest) }
    decreases rest.open.size

    if @next_may_change(edit rest, edit budget) { return @moves[at].place }
  }

  proof @run_needs_an_open_move(rest)
  none
}

// Whether the point's next move makes the change, alone or followed by some of the untried ones. It
// doesn't recurse, since a long run would overflow the caller's stack.
fn Search.next_may_change(self, edit start: Point, edit budget: Limit) -> Bool {
  proved require @is_at(start) and not start.open.is_empty()

  claim @is_at(start) and start.has_moved_on(old start)
  claim if not result and @has_run(old start) and ceiling_was_right() { @has_run(start) }
  claim if result and not lookahead_ran_out() { @move_begins_a_run(old start, 0) }

  var path: List<Point> = match @try_next(edit start, edit budget) {
    :may_change => return true
    :dead_end => return false
    :leads_to(point) => [point]
  }

  loop {
    invariant every point in path { @is_at(point) }
    invariant every point in path {
      if could_meet(@guide, point.replies, @change.goal()) { @move_begins_a_run(old start, 0) }
    }

    invariant if @has_run(old start) and ceiling_was_right() {
      @has_run(start) or any point in path { @has_run(point) }
    }

    decreases (budget + path.sum(point => point.open.size), path.size)

    var point = path.pop() else return false
    proof @run_needs_an_open_move(point)
    if point.open.is_empty() { continue }

    prove if @move_begins_a_run(point, 0) { could_meet(@guide, point.replies, @change.goal()) }
    outcome = @try_next(edit point, edit budget)
    path.push(point)
    match take outcome {
      :may_change => return true
      :dead_end => {}
      :leads_to(next) => path.push(next)
    }
  }
}

type Outcome = may_change | dead_end | leads_to(Point)

// Takes the point's next move. That also "may change" if the budget is too small to tell.
fn Search.try_next(self, edit from: Point, edit budget: Limit) -> Outcome {
  proved require @is_at(from) and not from.open.is_empty()

  claim @is_at(from) and from.has_moved_on(old from)
  claim if result is :leads_to(next) { @is_at(next) }
  claim if @has_run(old from) and not @has_run(from) and ceiling_was_right() {
    result is :may_change or (result is :leads_to(next) and @has_run(next))
  }

  claim if result is :may_change and not lookahead_ran_out() { @move_begins_a_run(old from, 0) }
  claim if result is :leads_to(next) and could_meet(@guide, next.replies, @change.goal()) {
    @move_begins_a_run(old from, 0)
  }

  claim budget + (if result is :leads_to(next) { next.open.size } else { 0 }) <= old budget

  spec before = from
  move = @moves[from.open.pop() else panic("a move is open")]
  proof @run_begins_with_it_or_skips_it(before, from, move.reply)
  if @rules_out_after(from, move) { return :dead_end }

  belief = move.applied_to(from.belief, @guide, from.replies)
  proof belief.agrees_with_terms(@guide, counted(@guide.known, from.replies + [move.reply]))
  if belief.is_impossible() { return :dead_end }

  is_confident = belief.is_confident(@guide, @change.advice, @guide.policy.required_confidence)
  if is_confident == @change.is_gain { return :may_change }
  if from.questions_left <= 1 { return :dead_end }
  if not spend(edit budget, from.open.size + from.unopened.size) { return :may_change }

  :leads_to(@point_after(from, move.reply, belief))
}

fn spend(edit budget: Limit, cost: Size) -> Bool {
  if cost > budget { return false }
  budget -= cost
  true
}

// The point that a reply leads to, given the belief after it.
fn Search.point_after(self, from: Point, reply: Reply, take belief: Belief) -> Point {
  spec longer = from.replies + [reply]

  proved require @is_at(from) and from.questions_left > 1
  proved require may_ask(@guide.to_ask(), from.replies, reply.question)
  proved require belief.follows(@guide, counted(@guide.known, longer)) and belief.total_value() != 0

  claim result.replies == longer and result.is_right(@guide, @moves)
  claim result.open.size <= from.open.size + from.unopened.size
  claim if could_meet_with(@guide, longer, @change.goal(), from.untried(@moves)) {
    @has_run(result)
  }

  var open = from.open.filter(at => @moves[at].question.id != reply.question)
    + from.unopened.filter(at => @moves[at].question.prerequisite == reply)
  unopened = from.unopened.filter(at => @moves[at].question.prerequisite != reply)

  prove every at in open {
    at < @moves.size and may_ask(@guide.to_ask(), longer, @moves[at].question.id)
  }

  probabilities = belief.probabilities()
  open.sort_by(at => @change.progress(probabilities, @moves[at]))

  questions_left = from.questions_left - 1
  next = Point {
    replies: proof_only(longer),
    belief,
    probabilities,
    questions_left,
    open,
    unopened,
  }

  prove every at in from.open + from.unopened {
    (next.open + next.unopened).has(at) or @moves[at].reply.question == reply.question
  }

  proof runs.drop_answered(
    @guide,
    longer,
    @change.goal(),
    from.untried(@moves),
    next.untried(@moves),
  )
  next
}
