// Plays random conversations, and compares each step with a slow model that's written from the
// spec. The model tries every order of questions and all five answers.

import random
import /cropquestion { Step, assess }
import /src/catalog { Answer, Cause, Policy, Reply }
import /src/helpers { Sign, cause, guide_of, said, sign }
import /src/ranking { RankedCause }

type World { causes: List<Cause>, signs: List<Sign>, limit: Int, required_percent: Int }

fn pick(edit rng: random.Rng, choices: [Int]) -> Int { choices[rng.below(choices.size)] }

// The numbers are few and round, so that ties and impossible answers are common.
fn random_world(edit rng: random.Rng) -> World {
  causes = List.filled_by(2 + rng.below(3), at => {
    cause("c{at}", "advice{rng.below(4)}", 1 + rng.below(4))
  })

  signs = List.filled_by(1 + rng.below(5), at => {
    var needs: Reply? = none
    if at > 0 and rng.below(3) == 0 {
      needs = said("q{rng.below(at)}", if rng.below(2) == 0 { :yes } else { :no })
    }

    percents = causes.map(_ => pick(edit rng, [0, 20, 40, 40, 50, 50, 60, 60, 80, 100]))
    sign("q{at}", percents, 1 + rng.below(3), needs)
  })

  World { causes, signs, limit: rng.below(5), required_percent: pick(edit rng, [60, 75, 80, 100]) }
}

// "Probably" is three parts yes to one part no.
fn World.weight(self, at: Int, replies: [Reply]) -> Int {
  var weight: Int = @causes[at].prior
  for one in @signs {
    reply = replies.first_where(given => given.question == one.question.id) else continue
    (yes, no) = (one.percents[at], 100 - one.percents[at])
    weight *= match reply.answer {
      :yes => yes
      :probably => 3 * yes + no
      :dont_know => yes + no
      :probably_not => yes + 3 * no
      :no => no
    }
  }

  weight
}

fn World.total(self, replies: [Reply], advice: Str? = none) -> Int {
  var sum = 0
  for at, one in @causes {
    if (advice else one.advice) == one.advice { sum += @weight(at, replies) }
  }

  sum
}

// What the farmer would be told if the questions stopped here. None is a referral.
fn World.outcome(self, replies: [Reply]) -> Text? {
  total = @total(replies)
  if total == 0 { return none }
  @causes.first_where(one => @total(replies, one.advice) * 100 >= total * @required_percent)?.advice
}

fn World.may_ask(self, replies: [Reply]) -> List<Text> {
  var ids = List<Text>()
  for one in @signs {
    if replies.size >= @limit or replies.any(given => given.question == one.question.id) {
      continue
    }

    if one.question.prerequisite is some(needed) and not replies.has(needed) { continue }
    ids.push(one.question.id)
  }

  ids
}

fn World.could_change(self, outcome: Text?, replies: [Reply], id: Str) -> Bool {
  Answer.all.any(answer => {
    longer = replies + [said(id, answer)]
    if @total(longer) == 0 { return false }
    @outcome(longer) != outcome
      or @may_ask(longer).any(next => @could_change(outcome, longer, next))
  })
}

fn World.chance_of(self, replies: [Reply], reply: Reply) -> F64 {
  F64(@total(replies + [reply])) / F64(100 * @total(replies))
}

// How many bits of doubt are left about the advice.
fn World.doubt(self, replies: [Reply]) -> F64 {
  Set.of(@causes.map(one => one.advice)).keys().sum(advice => {
    if @total(replies, advice) == 0 { return 0.0 }
    share = F64(@total(replies, advice)) / F64(@total(replies))
    -share * share.log2()
  })
}

// The expected bits and effort of this question alone, and with each chain of its follow-ups.
fn World.plans(self, replies: [Reply], id: Str) -> List<(F64, F64)> {
  asked = @signs.first_where(one => one.question.id == id) else panic("the question exists")
  effort = F64(asked.question.effort)
  bits = @doubt(replies) - [said(id, :yes), said(id, :no)].sum(reply => {
    @chance_of(replies, reply) * @doubt(replies + [reply])
  })

  var plans: List<(F64, F64)> = [(bits, effort)]
  for one in @signs {
    needed = one.question.prerequisite else continue
    if needed.question != id or replies.size + 2 > @limit { continue }

    reach = @chance_of(replies, needed)
    if reach == 0.0 { continue }
    for (more_bits, more_effort) in @plans(replies + [needed], one.question.id) {
      plans.push((bits + reach * more_bits, effort + reach * more_effort))
    }
  }

  plans
}

fn World.rate(self, replies: [Reply], id: Str) -> F64 {
  @plans(replies, id).map(((bits, effort)) => bits / effort).max() else panic("there's a plan")
}

fn World.check_ranking(self, replies: [Reply], ranking: [RankedCause]) {
  total = @total(replies)
  possible = List.filled_by(@causes.size, at => at).filter(at => @weight(at, replies) > 0)
  expect ranking == possible.sorted_by(at => -@weight(at, replies)).map(at => RankedCause {
    id: @causes[at].id,
    advice: @causes[at].advice,
    probability: F64(@weight(at, replies)) / F64(total),
    favored_by: replies.filter(reply => {
      @weight(at, [reply]) * @total([]) > @weight(at, []) * @total([reply])
    }),
  })
}

fn World.check_step(self, replies: [Reply], step: Step) {
  outcome = @outcome(replies)
  worthwhile = @may_ask(replies).filter(id => @could_change(outcome, replies, id))
  match step {
    :ask(id) => {
      expect worthwhile.has(id)
      expect worthwhile.all(other => @rate(replies, other) <= @rate(replies, id) + 1e-11)
    }
    :advise(advice) => {
      expect worthwhile.is_empty() and outcome == advice.id
      expect advice.confidence == F64(@total(replies, advice.id)) / F64(@total(replies))
    }
    :refer(reason) => {
      expect worthwhile.is_empty() and outcome is none
      expect (reason == :no_cause_fits) == (@total(replies) == 0)
      expect (reason == :limit_reached) == (@total(replies) > 0 and replies.size == @limit)
    }
  }
}

fn play(edit rng: random.Rng) {
  world = random_world(edit rng)
  policy = Policy { question_limit: world.limit, required_confidence: world.required_percent * 100 }
  guide = guide_of(world.causes, world.signs, policy)

  var replies = List<Reply>()
  loop {
    assessment = assess(guide, replies)
    world.check_ranking(replies, assessment.ranking)
    world.check_step(replies, assessment.step)

    :ask(id) = assessment.step else return
    replies.push(said(id, Answer.all[rng.below(5)]))
  }
}

test "every step of a conversation agrees with the model" (seed: u64) {
  var rng = random.new(seed)
  for _ in 0..20 { play(edit rng) }
}
