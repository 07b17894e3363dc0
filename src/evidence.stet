// Finds the replies and the known signs that favor each cause.
//
// A follow-up's estimates are only about farmers who met its prerequisite. So it's judged from the
// belief that its chain of prerequisites gives, and any other sign is judged from the priors.

import ./belief { Belief, likelihoods }
import ./catalog { Question, Reply }
import ./guide { Guide }
import ./terms { evidence_for, exact_total, exact_weight, has_estimates, lead_up, makes_likelier }

// The facts, and for each of them, whether it favors each of the guide's causes.
pub type Evidence { facts: [Reply], favored: List<List<Bool>> }

pub spec fn Evidence.is_about(self, guide: Guide, facts: [Reply]) -> Bool {
  @facts == facts and @favored.size == facts.size and are_judged(guide, facts, @favored)
}

spec fn are_judged(guide: Guide, facts: [Reply], favored: [List<Bool>]) -> Bool {
  favored.size <= facts.size and every at, causes in favored {
    causes.size == guide.causes.size and every cause, went_up in causes {
      went_up == makes_likelier(
        guide,
        lead_up(guide.questions, facts[..at], facts[at].question),
        facts[at],
        cause,
      )
    }
  }
}

pub fn Evidence.new(guide: Guide, facts: [Reply]) -> Evidence {
  proved require has_estimates(guide, facts)

  claim terminates
  claim result.is_about(guide, facts)

  priors = Belief(guide, [])
  var favored = List<List<Bool>>(), chain_ends = List<Belief>()
  for at, fact in facts {
    invariant favored.size == at and chain_ends.size == at and are_judged(guide, facts, favored)
    invariant every end, belief in chain_ends { belief.follows(guide, chain_to(guide, facts, end)) }

    parent = find_prerequisite(guide.questions, facts[..at], fact.question)
    before = if parent is some(end) { chain_ends[end] } else { priors }
    spec needed = lead_up(guide.questions, facts[..at], fact.question)
    prove before.follows(guide, needed)

    (after, is_favored) = weigh(guide, proof_only(needed), before, fact)
    favored.push(is_favored)
    chain_ends.push(after)
  }

  Evidence { facts, favored }
}

// For each of the guide's causes, those of these signs that count and favor it, in the same order.
pub fn Evidence.among(self, guide: Guide, signs: [Reply]) -> List<List<Reply>> {
  proved require @is_about(guide, @facts)

  claim result.size == guide.causes.size
  claim every cause, found in result { found == evidence_for(guide, @facts, signs, cause) }

  var in_favor = List.filled(guide.causes.size, List<Reply>())
  for at, sign in signs {
    invariant in_favor.size == guide.causes.size
    invariant every cause, found in in_favor {
      found == evidence_for(guide, @facts, signs[..at], cause)
    }

    place = @facts.find(sign) else continue
    for cause, edit found in in_favor {
      if @favored[place][cause] { found.push(sign) }
    }
  }

  in_favor
}

// The belief after the fact, and for each cause, whether its probability went up.
fn weigh(
  guide: Guide,
  needed: ProofOnly<List<Reply>>,
  before: Belief,
  fact: Reply,
) -> (Belief, List<Bool>) {
  proved require before.follows(guide, needed) and guide.estimates.has(fact.question)

  claim result.0.follows(guide, needed + [fact]) and result.1.size == guide.causes.size
  claim every cause, went_up in result.1 { went_up == makes_likelier(guide, needed, fact, cause) }

  factors = likelihoods(guide, fact)
  after = before.updated(factors)
  proof after.agrees_with_terms(guide, needed + [fact])

  // A cause that's still possible gains if the fact is likelier under it than on average.
  (total_before, total_after) = (before.total(), after.total())
  went_up = List.filled_by(factors.size, cause => {
    not before.weights[cause].is_zero()
      and total_before.mul_int(factors[cause]).compare(total_after) > 0
  })

  prove every cause, is_up in went_up { is_up == makes_likelier(guide, needed, fact, cause) } by {
    share_grows(
      exact_weight(guide, needed, cause),
      factors[cause],
      exact_total(guide, needed),
      exact_total(guide, needed + [fact]),
    )
  }

  (after, went_up)
}

proof fn share_grows(weight: Int, factor: Int, total_before: Int, total_after: Int) {
  require weight >= 0

  claim (weight * factor * total_before > weight * total_after)
    == (weight != 0 and total_before * factor > total_after)
}

// The fact at this position, and before it those that its question needed.
spec fn chain_to(guide: Guide, facts: [Reply], at: Int) -> [Reply] {
  fact = facts.get(at) else return []
  lead_up(guide.questions, facts[..at], fact.question) + [fact]
}

// Where the question's prerequisite was met, if it has one.
fn find_prerequisite(questions: [Question], earlier: [Reply], id: Str) -> Size? {
  question = try questions.first_where(one => one.id == id)
  earlier.find(try question.prerequisite)
}
