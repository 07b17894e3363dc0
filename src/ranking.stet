// Puts the causes in order, and explains each by the replies and the known signs that favor it.

import ./belief { Belief }
import ./catalog { Policy, Reply }
import ./evidence { Evidence }
import ./guide { Guide }
import ./terms {
  counted, evidence_for, exact_total, exact_weight, has_estimates, is_fraction, outranks, place_of,
}

pub data RankedCause {
  id: Text,
  advice: Text,
  // From 0 to 1. The order of a ranking comes from exact weights, and not from this rounding.
  probability: F64,
  // The replies that would each make this cause likelier, alone or after just their prerequisites.
  favored_by: List<Reply>,
  // The known signs that count, and would do the same.
  favored_by_known: List<Reply>,
}

// The entry has this cause's id, advice and probability, and just the signs that favor it.
pub spec fn RankedCause.describes(self, guide: Guide, replies: [Reply], at: Int) -> Bool {
  cause = guide.causes.get(at) else return false
  facts = counted(guide.known, replies)
  @id == cause.id
    and @advice == cause.advice
    and is_fraction(@probability, exact_weight(guide, facts, at), exact_total(guide, facts))
    and @favored_by == evidence_for(guide, facts, replies, at)
    and @favored_by_known == evidence_for(guide, facts, guide.known.signs, at)
}

// The causes that are still possible, likeliest first. Those that tie stay in the catalog's order.
// No cause outranks itself, so none is listed twice.
pub spec fn is_ranking(guide: Guide, replies: [Reply], ranking: [RankedCause]) -> Bool {
  (places, facts) = (places_of(guide, ranking), counted(guide.known, replies))
  (every at, ranked in ranking { ranked.describes(guide, replies, places[at]) })
    and (every cause in 0..guide.causes.size {
      places.has(cause) == (exact_weight(guide, facts, cause) > 0)
    })
    and every later in 0..places.size {
      every earlier in 0..later { outranks(guide, facts, places[earlier], places[later]) }
    }
}

spec fn places_of(guide: Guide, ranking: [RankedCause]) -> [Int] {
  ranking.map(ranked => place_of(guide, ranked.id))
}

// The facts and the belief follow from the replies, but the caller has them already.
pub fn rank(guide: Guide, replies: [Reply], facts: [Reply], belief: Belief) -> List<RankedCause> {
  proved require facts == counted(guide.known, replies)
  proved require has_estimates(guide, facts) and belief.follows(guide, facts)

  claim terminates
  claim is_ranking(guide, replies, result)

  order = standings(belief)

  prove every at in 0..guide.causes.size {
    order.any(one => one.cause == at) == (exact_weight(guide, facts, at) > 0)
  }

  evidence = Evidence(guide, facts)
  (replied, known) = (evidence.among(guide, replies), evidence.among(guide, guide.known.signs))
  ranking = order.map(standing => RankedCause {
    id: guide.causes[standing.cause].id,
    advice: guide.causes[standing.cause].advice,
    probability: standing.probability,
    favored_by: replied[standing.cause],
    favored_by_known: known[standing.cause],
  })

  prove every at, one in order { ranking[at].describes(guide, replies, one.cause) }
  prove every at, one in order { places_of(guide, ranking)[at] == one.cause }
  ranking
}

type Standing { cause: Size, probability: F64 }

spec fn is_ahead(belief: Belief, cause: Int, other: Int) -> Bool {
  belief.weights.get(cause) is some(a)
    and belief.weights.get(other) is some(b)
    and (a.value() > b.value() or (a.value() == b.value() and cause < other))
}

fn standings(belief: Belief) -> List<Standing> {
  claim every one in result {
    one.cause < belief.weights.size
      and is_fraction(one.probability, belief.weights[one.cause].value(), belief.total_value())
  }

  claim every at, weight in belief.weights {
    result.any(one => one.cause == at) == (weight.value() != 0 and belief.total_value() != 0)
  }

  claim every later in 0..result.size {
    every earlier in 0..later { is_ahead(belief, result[earlier].cause, result[later].cause) }
  }

  if belief.is_impossible() { return [] }

  var order = List.filled_by(belief.weights.size, at => Size(at))
  order.retain(at => not belief.weights[at].is_zero())
  order.sort_with((a, b) => belief.weights[a].compare(belief.weights[b]) > 0)

  probabilities = belief.probabilities()
  order.map(cause => Standing { cause, probability: probabilities[cause] })
}

// `is_ranking` leaves nothing to choose.
pub proof fn one_ranking_at_most(
  guide: Guide,
  replies: [Reply],
  one: [RankedCause],
  other: [RankedCause],
) {
  require is_ranking(guide, replies, one), is_ranking(guide, replies, other)

  claim identical(one, other)

  (places, others) = (places_of(guide, one), places_of(guide, other))
  facts = counted(guide.known, replies)
  same_members_sorted(places, others, (a, b) => outranks(guide, facts, a, b))
  prove every at in 0..one.size { identical(one[at].probability, other[at].probability) } by {
    terms.one_fraction_at_most(
      one[at].probability,
      other[at].probability,
      exact_weight(guide, facts, places[at]),
      exact_total(guide, facts),
    )
  }
}

pub spec fn differ_only_in_limit(guide: Guide, other: Guide) -> Bool {
  guide.causes == other.causes
    and guide.questions == other.questions
    and guide.known == other.known
    and guide.policy == Policy { ..other.policy, question_limit: guide.policy.question_limit }
    and identical(guide.estimates, other.estimates)
}

// The question limit plays no part in the ranking.
pub proof fn limit_is_ignored(
  guide: Guide,
  other: Guide,
  replies: [Reply],
  ranking: [RankedCause],
) {
  require differ_only_in_limit(guide, other), is_ranking(guide, replies, ranking)

  claim is_ranking(other, replies, ranking)

  // A ranking goes by weights, and all that those take from the policy is the hedge.
  same_weights(guide, other, counted(guide.known, replies))
}

proof fn same_weights(guide: Guide, other: Guide, facts: [Reply]) {
  require differ_only_in_limit(guide, other)

  claim every at in 0..guide.causes.size {
    exact_weight(guide, facts, at) == exact_weight(other, facts, at)
  }

  claim exact_total(guide, facts) == exact_total(other, facts)

  if facts.size > 0 { same_weights(guide, other, facts[..facts.size - 1]) }
}
