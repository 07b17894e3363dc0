import random
import ./background { Background }
import ./catalog { Answer, Policy }
import ./conversation { is_open }
import ./helpers {
  Sign, cause, fine_sign, guide_of, look_like_bare_percentages, pick, said, sign, usual_policy,
  worm_or_drought,
}

// The first open question, in the catalog's order, that's worth asking.
fn chosen(guide: Guide, replies: [Reply] = []) -> Text? {
  open = guide.to_ask().filter(question => is_open(question, replies))
  belief = Belief(guide, guide.known.counted_with(replies))
  open[try first_worth_asking(guide, replies, belief, open)].id
}

fn limited_to(question_limit: Limit) -> Policy { Policy { ..usual_policy, question_limit } }

fn alike(count: Size, percents: [Int]) -> List<Sign> {
  List.filled_by(count, at => sign("q{at}", percents))
}

test "weak signs are worth asking only if enough of them fit in the limit" {
  // Each yes multiplies the odds by 1.5, and they have to reach 4.
  expect chosen(guide_of(worm_or_drought, alike(5, [60, 40]), limited_to(4))) == "q0"
  expect chosen(guide_of(worm_or_drought, alike(5, [60, 40]), limited_to(3))) is none
}

test "the last question isn't spent on one that can't decide anything" {
  signs = [sign("weak", [60, 40]), sign("strong", [90, 10])]
  expect chosen(guide_of(worm_or_drought, signs, limited_to(1))) == "strong"
  expect chosen(guide_of(worm_or_drought, signs, limited_to(2))) == "weak"
}

test "landing exactly on the required confidence gains an advice, and doesn't lose one" {
  expect chosen(guide_of(worm_or_drought, alike(2, [20, 10]))) == "q0"

  likely_worm = [cause("worm", "spray", 16), cause("drought", "mulch")]
  expect chosen(guide_of(likely_worm, alike(2, [10, 20]))) is none
  expect chosen(guide_of(likely_worm, alike(3, [10, 20]))) == "q0"
}

test "a chain of follow-ups counts only while it's open and fits in the limit" {
  signs = [
    sign("at_field", [50, 50]),
    sign("too_wet", [50, 50], needs: said("at_field", :yes)),
    sign("dig", [99, 1], needs: said("too_wet", :no)),
  ]

  guide = guide_of(worm_or_drought, signs)
  expect chosen(guide) == "at_field"
  expect chosen(guide, [said("at_field", each(:no, :probably, :dont_know))]) is none
  expect chosen(guide_of(worm_or_drought, signs, limited_to(2))) is none
}

test "an answer that no cause allows isn't a reason to ask" {
  expect chosen(guide_of(worm_or_drought, alike(2, [100, 0])), [said("q0", :yes)]) is none
}

test "a cause that's too unlikely for a float is still looked for" {
  dig = sign("dig", [50, 0], needs: said("at_field", :yes))
  signs = alike(200, [99, 1]) + [sign("at_field", [50, 50]), dig]
  replies = List.filled_by(200, at => said("q{at}", :no))
  expect chosen(guide_of(worm_or_drought, signs, limited_to(202)), replies) == "at_field"
}

test "when the lookahead runs out, it asks and doesn't give up" {
  policy = Policy { ..usual_policy, lookahead_limit: each(0..3) }
  expect chosen(guide_of(worm_or_drought, alike(3, [65, 35]), policy)) == "q0"
}

test "a large catalog of weak signs is ruled out without trying its runs" {
  policy = Policy { ..limited_to(6), lookahead_limit: 0 }
  expect chosen(guide_of(worm_or_drought, alike(100, [55, 45]), policy)) is none

  likely_worm = [cause("worm", "spray", 20), cause("drought", "mulch")]
  expect chosen(guide_of(likely_worm, alike(100, [55, 45]), policy)) is none
}

test "between two causes, it takes no lookahead to see that advice is out of reach" {
  required_confidence = each(5_001, 8_000, 9_900, 9_999, 10_000)
  policy = Policy { question_limit: each(1..10), required_confidence, lookahead_limit: 0 }
  signs = alike(10, [each(50, 51, 80, 99, 100), each(0, 1, 20, 50)])
  guide = guide_of(worm_or_drought, signs, policy)

  // The signs are all alike, so no run gets further than one that repeats an answer.
  is_in_reach = [Answer.yes, Answer.no].any(answer => {
    replies = signs[..policy.question_limit].map(one => said(one.question.id, answer))
    Belief(guide, replies).advice_at(guide, required_confidence) is not none
  })

  expect (chosen(guide) is not none) == is_in_reach
}

test "with signs waiting, it still takes no lookahead to see that advice is out of reach" {
  // Each yes and its follow-up multiply the odds by 2.25, and 2.25^11 is just under 7,500.
  openers = alike(11, [60, 40])
  follow_ups =
    openers.map(one => sign("{one.question.id}+", [60, 40], needs: said(one.question.id, :yes)))
  farm = Background { known: follow_ups.map(one => said(one.question.id, :yes)) }

  (required_confidence, is_in_reach) = each((9_998, true), (9_999, false))
  policy = Policy { question_limit: 30, required_confidence, lookahead_limit: 0 }
  guide = guide_of(worm_or_drought, openers + follow_ups, policy).for_farm(farm)
  expect (chosen(guide) is not none) == is_in_reach
}

// The tests from here on are of `ceiling_was_right`, which the proofs take as a condition.

// Its numbers are round, which lands them on thresholds, or extreme, which strains a float. The
// questions after the first four are all alike, so that answering them can round a cause to 0.
// They may be made follow-ups to the first four.
fn random_guide(edit rng: random.Rng, rest_follow: Bool = false) -> Guide {
  is_extreme = rng.below(2) == 0
  priors: List<Int> = if is_extreme { [1, 9_999, Int.max_value()] } else { [1, 2, 3] }
  chances: List<Int> = if is_extreme {
    [0, 1, 5_000, 9_999, 10_000]
  } else {
    [0, 1_000, 2_000, 3_000, 6_000, 9_000]
  }

  causes = List.filled_by(
    2 + rng.below(4),
    at => cause("{at}", "advice{rng.below(3)}", pick(edit rng, priors)),
  )
  rows = List.filled_by(5, _ => causes.map(_ => pick(edit rng, chances)))
  rest = pick(edit rng, [0, 1, 78, 82]) * if rest_follow { 3 } else { 1 }
  signs = List.filled_by(4 + rest, at => {
    var needs: Reply? = none
    if 0 < at < 4 and rng.below(3) == 0 { needs = said("{rng.below(at)}", :yes) }
    if at >= 4 and rest_follow { needs = said("{at % 3}", :yes) }
    fine_sign("{at}", rows[min(at, 4)], 1, needs)
  })

  if look_like_bare_percentages(signs) { return random_guide(edit rng, rest_follow) }

  policy = Policy {
    question_limit: (if rest_follow { 4 } else { signs.size }) - rng.below(4),
    required_confidence: pick(edit rng, [5_001, 6_000, 7_500, 8_000, 9_000, 9_999, 10_000]),
  }

  guide_of(causes, signs, policy)
}

// Tries every run in every order, in exact numbers, and returns whether one makes the change.
fn Search.check_ceiling(self, replies: [Reply], belief: Belief) -> Bool {
  if belief.is_impossible() { return false }

  is_confident = belief.is_confident(@guide, @change.advice, @guide.policy.required_confidence)
  if is_confident == @change.is_gain { return true }
  if replies.size == @guide.policy.question_limit { return false }

  point = Point.first(replies, belief, [], 0, @guide.policy.question_limit - replies.size)
  var is_possible = false
  for move in @moves {
    if not is_open(move.question, replies) { continue }
    if @check_ceiling(
      replies + [move.reply],
      move.applied_to(belief, @guide, proof_only(replies)),
    ) {
      expect not @rules_out(point) and not @rules_out_after(point, move)
      is_possible = true
    }
  }

  is_possible
}

fn check_ceilings(guide: Guide, replies: [Reply]) {
  moves = moves_for(guide, guide.questions[..4])
  depth = guide.policy.question_limit - replies.size
  for is_gain in [true, false] {
    change = Change(guide, guide.causes[0].advice, is_gain)
    ceiling = Ceiling(change.rising, chances_by_question(moves, guide.to_ask().size), depth)
    _ = Search { guide, moves, change, ceiling }.check_ceiling(replies, Belief(guide, replies))
  }
}

test "the ceiling never rules out a change that some run makes" (seed: u64) {
  var rng = random.new(seed)
  for _ in 0..5 {
    guide = random_guide(edit rng)
    check_ceilings(guide, guide.questions[4..].map(question => said(question.id, :yes)))
  }
}

test "the ceiling never rules out a change that waiting signs help to make" (seed: u64) {
  var rng = random.new(seed)
  guide = random_guide(edit rng, rest_follow: true)
  known = guide.questions[4..].map(question => said(question.id, :yes))
  check_ceilings(guide.for_farm(Background { known }), [])
}

test "waiting signs that make two causes too unlikely for a float can still decide between them" {
  // The signs leave "c" far ahead, and "a" at exactly 4 to 1 on "b". Then "last" rules "c" out.
  causes = [cause("a", "x"), cause("b", "y"), cause("c", "y", 1_000)]
  opener = said("first", :yes)
  waiting = [sign("telling", [80, 20, 80], needs: opener)]
    + List.filled_by(each(150..170), at => sign("q{at}", [1, 1, 99], needs: opener))

  signs = [sign("first", [50, 50, 50]), sign("last", [50, 50, 0], needs: opener)] + waiting
  farm = Background { known: waiting.map(one => said(one.question.id, :yes)) }
  guide = guide_of(causes, signs, limited_to(2)).for_farm(farm)
  moves = moves_for(guide, guide.to_ask())
  change = Change(guide, "x", true)
  ceiling = Ceiling(change.rising, chances_by_question(moves, guide.to_ask().size), 2)
  expect Search { guide, moves, change, ceiling }.check_ceiling([], Belief(guide, []))
}

test "rounding never hides a long run that lands exactly on the required confidence" {
  // Each yes moves the odds by a factor of 3, and floats run out from 3^-645 to 3^-678.
  behind = each(1, 30, 300, 644, 660, 677, 700)
  against = List.filled_by(behind, at => sign("dry{at}", [10, 30]))
  policy = Policy { question_limit: 2 * behind + 1, required_confidence: 7_500 }
  guide = guide_of(worm_or_drought, against + alike(behind + 1, [30, 10]), policy)
  var replies = against.map(one => said(one.question.id, :yes))
  expect chosen(guide, replies) == "q0"

  moves = moves_for(guide, guide.questions[behind..])
  change = Change(guide, "spray", true)
  ceiling = Ceiling(change.rising, chances_by_question(moves, guide.to_ask().size), behind + 1)
  search = Search { guide, moves, change, ceiling }

  var belief = Belief(guide, replies)
  for move in moves.filter(move => move.reply.answer == :yes) {
    point = Point.first(replies, belief, [], 0, policy.question_limit - replies.size)
    expect not search.rules_out(point) and not search.rules_out_after(point, move)
    replies.push(move.reply)
    belief = move.applied_to(belief, guide, proof_only(replies))
  }

  expect belief.probabilities() == [0.75, 0.25]
}
