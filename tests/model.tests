// Plays random conversations, and compares each step with a slow model that's written from the
// spec. The model tries every order of questions and all five answers.

import random
import /cropquestion { Assessment, Step, assess, assess_with }
import /src/background { Background, LocalPrior }
import /src/belief { Belief }
import /src/catalog { Answer, Cause, Policy, Reply, default_lookahead_limit }
import /src/choice { best_first }
import /src/guide { Guide }
import /src/helpers { Sign, cause, guide_of, look_like_bare_percentages, pick, said, sign }
import /src/ranking { RankedCause }

type World {
  causes: List<Cause>,
  signs: List<Sign>,
  limit: Int,
  required_percent: Int,
  hedge_percent: Int,
  ample_percent: Int?,
  farm: Background = Background {},
}

// The numbers are few and round, so that ties and impossible answers are common.
fn random_world(edit rng: random.Rng, follow_ups_in_three: Int = 1, most_signs: Int = 5) -> World {
  causes = List.filled_by(2 + rng.below(3), at => {
    cause("c{at}", "advice{rng.below(4)}", 1 + rng.below(4))
  })

  var signs = List.filled_by(1 + rng.below(most_signs), at => {
    var needs: Reply? = none
    if at > 0 and rng.below(3) < follow_ups_in_three {
      needs = said("q{rng.below(at)}", if rng.below(2) == 0 { :yes } else { :no })
    }

    percents = causes.map(_ => pick(edit rng, [0, 20, 40, 40, 50, 50, 60, 60, 80, 100]))
    sign("q{at}", percents, 1 + rng.below(3), needs)
  })

  if look_like_bare_percentages(signs) {
    return random_world(edit rng, follow_ups_in_three, most_signs)
  }

  rng.shuffle(edit signs)  // A follow-up may be listed before its prerequisite.

  required_percent = pick(edit rng, [51, 60, 75, 80, 100])
  ample_percent = max(required_percent, pick(edit rng, [51, 75, 80, 90, 100]))
  World {
    causes,
    signs,
    limit: rng.below(5),
    required_percent,
    hedge_percent: pick(edit rng, [55, 75, 75, 90, 100]),
    ample_percent: if rng.below(3) == 0 { ample_percent } else { none },
  }
}

// Most of its questions are follow-ups, and most known answers are firm, so that chains form.
fn random_farm(edit rng: random.Rng, most_signs: Int = 5) -> World {
  var world = random_world(edit rng, 2, most_signs)
  answers: List<Answer> = [:yes, :yes, :yes, :no, :no, :no, :probably, :dont_know, :probably_not]
  for one in world.signs {
    if rng.below(5) >= 2 { continue }
    world.farm.known.push(said(one.question.id, answers[rng.below(answers.size)]))
  }

  for one in world.causes {
    if rng.below(3) == 0 {
      world.farm.priors.push(LocalPrior { cause: one.id, prior: 1 + rng.below(9) })
    }
  }

  rng.shuffle(edit world.farm.known)
  rng.shuffle(edit world.farm.priors)
  world
}

fn World.guide(self, lookahead_limit: Int) -> Guide {
  guide_of(@causes, @signs, Policy {
    question_limit: @limit,
    required_confidence: @required_percent * 100,
    hedge_confidence: @hedge_percent * 100,
    ample_confidence: if @ample_percent is some(percent) { percent * 100 } else { none },
    lookahead_limit,
  })
}

fn World.call(self, guide: Guide, replies: [Reply]) -> Assessment {
  if @farm == Background {} { assess(guide, replies) } else { assess_with(guide, @farm, replies) }
}

fn World.is_known(self, id: Str) -> Bool { @farm.known.any(known => known.question == id) }

// The known signs that no reply has replaced. A "don't know" replaces nothing.
fn World.standing(self, replies: [Reply]) -> List<Reply> {
  @farm.known.filter(known => {
    replies.all(given => given.question != known.question or given.answer == :dont_know)
  })
}

// Whether the question has no prerequisite, or a reply or a known sign that counts has met it.
fn World.is_met(self, replies: [Reply], id: Str) -> Bool {
  needed = @opening(id).last() else return true
  replies.has(needed) or (@standing(replies).has(needed) and @is_met(replies, needed.question))
}

fn World.counting(self, replies: [Reply]) -> List<Reply> {
  @standing(replies).filter(known => @is_met(replies, known.question))
}

fn World.waiting(self, replies: [Reply]) -> List<Reply> {
  @standing(replies)
    .filter(known => known.answer != :dont_know and not @is_met(replies, known.question))
}

// A known sign that counts weighs as that reply would. It's first, so that `weight` finds it and
// not a "don't know" to it.
fn World.facts(self, replies: [Reply]) -> List<Reply> { @counting(replies) + replies }

// Out of 20 parts, "probably" has `sure` parts of yes, and the rest of no. Chances are in tenths,
// so that a float can hold any weight exactly.
fn World.weight(self, at: Int, replies: [Reply]) -> Int {
  (sure, unsure) = (@hedge_percent / 5, 20 - @hedge_percent / 5)
  local = @farm.priors.first_where(one => one.cause == @causes[at].id)
  var weight: Int = local?.prior else @causes[at].prior
  for one in @signs {
    reply = replies.first_where(given => given.question == one.question.id) else continue
    (yes, no) = (one.chances[at] / 1_000, 10 - one.chances[at] / 1_000)
    weight *= match reply.answer {
      :yes => yes
      :probably => sure * yes + unsure * no
      :dont_know => yes + no
      :probably_not => unsure * yes + sure * no
      :no => no
    }
  }

  weight
}

fn World.total(self, replies: [Reply], advice: Str? = none) -> Int {
  var sum = 0
  for at, one in @causes {
    if (advice else one.advice) == one.advice { sum += @weight(at, replies) }
  }

  sum
}

fn World.advice_with(self, replies: [Reply], percent: Int) -> Text? {
  facts = @facts(replies)
  total = @total(facts)
  if total == 0 { return none }
  @causes.first_where(one => @total(facts, one.advice) * 100 >= total * percent)?.advice
}

// What the farmer would be told if the questions stopped here. None is a referral.
fn World.outcome(self, replies: [Reply]) -> Text? { @advice_with(replies, @required_percent) }

// A known sign may be read back too, until some reply rests on it.
fn World.may_answer(self, replies: [Reply]) -> List<Text> {
  var ids = List<Text>()
  for one in @signs {
    if replies.size >= @limit or replies.any(given => given.question == one.question.id) {
      continue
    }

    if not @is_met(replies, one.question.id) { continue }
    if replies.any(given => @rests_on(given, one.question.id)) { continue }
    ids.push(one.question.id)
  }

  ids
}

fn World.rests_on(self, reply: Reply, id: Str) -> Bool {
  @opening(reply.question).any(needed => needed.question == id)
}

fn World.may_ask(self, replies: [Reply]) -> List<Text> {
  @may_answer(replies).filter(id => not @is_known(id))
}

fn World.could_change(self, outcome: Text?, replies: [Reply], id: Str) -> Bool {
  Answer.all.any(answer => {
    longer = replies + [said(id, answer)]
    if @total(@facts(longer)) == 0 { return false }
    @outcome(longer) != outcome
      or @may_ask(longer).any(next => @could_change(outcome, longer, next))
  })
}

fn World.worthwhile(self, replies: [Reply]) -> List<Text> {
  if @ample_percent is some(ample) and @advice_with(replies, ample) is not none { return [] }
  @may_ask(replies).filter(id => @could_change(@outcome(replies), replies, id))
}

fn World.chance_of(self, replies: [Reply], reply: Reply) -> F64 {
  F64(@total(replies + [reply])) / F64(10 * @total(replies))
}

// How many bits of doubt are left about the advice.
fn World.doubt(self, replies: [Reply]) -> F64 {
  Set.of(@causes.map(one => one.advice)).keys().sum(advice => {
    if @total(replies, advice) == 0 { return 0.0 }
    share = F64(@total(replies, advice)) / F64(@total(replies))
    -share * share.log2()
  })
}

// The expected bits and effort of every plan for this question. A plan has at most one follow-up
// for a yes and at most one for a no, each with a plan of its own.
fn World.plans(self, facts: [Reply], id: Str, left: Int) -> List<(F64, F64)> {
  asked = @signs.first_where(one => one.question.id == id) else panic("the question exists")
  effort = F64(asked.question.effort)
  bits = @doubt(facts) - [said(id, :yes), said(id, :no)].sum(reply => {
    @chance_of(facts, reply) * @doubt(facts + [reply])
  })

  on_no = @sequels(facts, said(id, :no), left - 1)
  @sequels(facts, said(id, :yes), left - 1).flat_map(yes => {
    on_no.map(no => (bits + yes.0 + no.0, effort + yes.1 + no.1))
  })
}

// What each way of going on after this reply adds to a plan. The first is to stop.
fn World.sequels(self, facts: [Reply], reply: Reply, left: Int) -> List<(F64, F64)> {
  var sequels: List<(F64, F64)> = [(0.0, 0.0)]
  reach = @chance_of(facts, reply)
  if left == 0 or reach == 0.0 { return sequels }

  for one in @signs {
    if one.question.prerequisite != reply or @is_known(one.question.id) { continue }
    for (bits, effort) in @plans(facts + [reply], one.question.id, left) {
      sequels.push((reach * bits, reach * effort))
    }
  }

  sequels
}

fn World.rate(self, replies: [Reply], id: Str) -> F64 {
  plans = @plans(@facts(replies), id, @limit - replies.size)
  plans.map(((bits, effort)) => bits / effort).max() else panic("there's a plan")
}

fn World.is_awaited(self, replies: [Reply], id: Str) -> Bool {
  @waiting(replies).any(known => @opening(known.question).last()?.question == id)
}

// Whether the reply changes a probability, or brings in a sign that opens a question.
fn World.gets_somewhere(self, replies: [Reply], reply: Reply) -> Bool {
  longer = replies + [reply]
  (before, after) = (@facts(replies), @facts(longer))
  if @total(after) == 0 { return false }

  for at in 0..@causes.size {
    (was, now) = (i128(@weight(at, before)), i128(@weight(at, after)))
    if now * @total(before) != was * @total(after) { return true }
  }

  brought = @counting(longer).filter(known => not before.has(known))
  @may_ask(longer).any(id => @opening(id).last() is some(needed) and brought.has(needed))
}

fn World.comes_first(self, replies: [Reply], id: Str) -> Bool {
  @is_awaited(replies, id) and Answer.all.any(answer => @gets_somewhere(replies, said(id, answer)))
}

fn World.comes_before(self, replies: [Reply], id: Str, other: Str) -> Bool {
  if @comes_first(replies, id) != @comes_first(replies, other) { return @comes_first(replies, id) }
  not (@rate(replies, id) <= @rate(replies, other) + 1e-11)
}

// The shortest conversation after which this question may be asked.
fn World.opening(self, id: Str) -> List<Reply> {
  asked = @signs.first_where(one => one.question.id == id) else panic("the question exists")
  needed = asked.question.prerequisite else return []
  @opening(needed.question) + [needed]
}

fn World.favors(self, reply: Reply, at: Int) -> Bool {
  before = @opening(reply.question)
  after = before + [reply]
  @weight(at, after) * @total(before) > @weight(at, before) * @total(after)
}

fn World.check_ranking(self, replies: [Reply], ranking: [RankedCause]) {
  facts = @facts(replies)
  total = @total(facts)
  possible = List.filled_by(@causes.size, at => at).filter(at => @weight(at, facts) > 0)
  expect ranking == possible.sorted_by(at => -@weight(at, facts)).map(at => RankedCause {
    id: @causes[at].id,
    advice: @causes[at].advice,
    probability: F64(@weight(at, facts)) / F64(total),
    favored_by: replies.filter(reply => @favors(reply, at)),
    favored_by_known: @counting(replies).filter(known => @favors(known, at)),
  })
}

// This much holds however soon the lookahead runs out.
fn World.check_step(self, replies: [Reply], worthwhile: [Text], step: Step) {
  (outcome, facts) = (@outcome(replies), @facts(replies))
  match step {
    :ask(id) => {
      expect @may_ask(replies).has(id)
      if @ample_percent is some(ample) { expect @advice_with(replies, ample) is none }
      expect not worthwhile.any(other => @comes_before(replies, other, id))
    }
    :advise(advice) => {
      expect worthwhile.is_empty() and outcome == advice.id
      expect advice.confidence == F64(@total(facts, advice.id)) / F64(@total(facts))
    }
    :refer(reason) => {
      expect worthwhile.is_empty() and outcome is none
      expect (reason == :no_cause_fits) == (@total(facts) == 0)
      expect (reason == :limit_reached) == (@total(facts) > 0 and replies.size == @limit)
    }
  }
}

// One more reply is accepted just when its question may be asked or read back.
fn World.check_refusals(self, guide: Guide, replies: [Reply], answer: Answer) {
  accepted = @signs.map(one => one.question.id).filter(id => {
    _ = @call(guide, replies + [said(id, answer)]) catch _ { return false }
    true
  })

  expect accepted == @may_answer(replies)
}

// Returns how many needless questions were asked for want of lookahead.
fn play(world: World, edit rng: random.Rng, reads_back: Bool = false) -> Int {
  guide = world.guide(default_lookahead_limit)
  hurried_guide = world.guide(pick(edit rng, [0, 1, 3, 6, 10, 20, 40]))
  follows_the_library = rng.below(2) == 0

  var replies = List<Reply>(), needless = 0
  loop {
    worthwhile = world.worthwhile(replies)
    assessment = world.call(guide, replies)
    expect assessment.waiting == world.waiting(replies)
    world.check_refusals(guide, replies, :yes)
    if reads_back { world.check_refusals(guide, replies, :dont_know) }
    world.check_ranking(replies, assessment.ranking)
    world.check_step(replies, worthwhile, assessment.step)
    if assessment.step is :ask(id) { expect worthwhile.has(id) }

    hurried = world.call(hurried_guide, replies)
    expect hurried.ranking == assessment.ranking
    world.check_step(replies, worthwhile, hurried.step)
    if hurried.step is :ask(id) and not worthwhile.has(id) { needless += 1 }

    // A service may ask any open question, and may go on after the library would have stopped.
    var next = world.may_ask(replies)
    if follows_the_library { next.retain(id => assessment.step == :ask(id)) }
    if reads_back {
      next.append(world.may_answer(replies).filter(id => world.is_known(id)))
    }

    id = rng.choice(next) else return needless
    replies.push(said(id, Answer.all[rng.below(5)]))
  }
}

test "every step of a conversation agrees with the model" (seed: u64) {
  var rng = random.new(seed)
  for _ in 0..40 { _ = play(random_world(edit rng), edit rng) }
}

test "every step with a background agrees with the model" (seed: u64) {
  var rng = random.new(seed)
  for _ in 0..40 { _ = play(random_farm(edit rng), edit rng) }
}

test "every step agrees with the model when the service reads records back" (seed: u64) {
  var rng = random.new(seed)
  for _ in 0..40 { _ = play(random_farm(edit rng), edit rng, reads_back: true) }
}

// A conversation only shows the first question that's worth asking. This looks at them all, and
// needs no lookahead, so its catalogs can be large enough for forks within forks.
fn World.check_order(self) {
  if @limit == 0 or @total(@facts([])) == 0 { return }

  guide = @guide(default_lookahead_limit).for_farm(@farm)
  ids = best_first(guide, [], Belief(guide, @facts([]))).map(question => question.id)
  for at, id in ids {
    expect not ids[at + 1..].any(later => @comes_before([], later, id))
  }
}

test "the open questions are in the order of their best plans" (seed: u64) {
  var rng = random.new(seed)
  for _ in 0..20 {
    random_world(edit rng, 2, most_signs: 24).check_order()
    random_farm(edit rng, most_signs: 12).check_order()
  }
}

test "any corrections are answered or refused as if their signs had been left out" (seed: u64) {
  var rng = random.new(seed)
  answers: List<Answer> = [:yes, :yes, :no, :no, :probably, :probably_not]
  for _ in 0..40 {
    world = random_farm(edit rng)
    guide = world.guide(default_lookahead_limit)
    replies = List.filled_by(rng.below(4), _ => {
      said("q{rng.below(world.signs.size)}", answers[rng.below(answers.size)])
    })

    left_out = Background { ..world.farm, known: world.standing(replies) }
    expected = assess_with(guide, left_out, replies) catch refusal {
      expect assess_with(guide, world.farm, replies) fails same and same == refusal
      continue
    }

    expect assess_with(guide, world.farm, replies) == expected
  }
}

test "the small lookahead limits really do run out" {
  var rng = random.new(1), needless = 0
  for _ in 0..2_000 { needless += play(random_world(edit rng), edit rng) }
  expect needless >= 20
}
