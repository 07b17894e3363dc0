// Puts the causes in order, and explains each by the replies that favor it.

import ./belief { Belief, dont_know_keeps_belief, likelihoods }
import ./catalog { Reply }
import ./guide { Guide }
import ./terms {
  exact_likelihood, exact_total, exact_weight, is_evidence_for, is_fraction, outranks, place_of,
}

pub data RankedCause {
  id: Text,
  advice: Text,
  // From 0 to 1. The order of a ranking comes from exact weights, and not from this rounding.
  probability: F64,
  // The replies that would each, alone, make this cause likelier than it was before any question.
  favored_by: List<Reply>,
}

// The entry has this cause's id, advice and probability, and just the replies that favor it.
pub spec fn RankedCause.describes(self, guide: Guide, replies: [Reply], at: Int) -> Bool {
  cause = guide.causes.get(at) else return false
  @id == cause.id
    and @advice == cause.advice
    and is_fraction(@probability, exact_weight(guide, replies, at), exact_total(guide, replies))
    and @favored_by == replies.filter(reply => is_evidence_for(guide, reply, at))
}

// The causes that are still possible, likeliest first. Those that tie stay in the catalog's order.
pub fn rank(guide: Guide, replies: [Reply]) -> List<RankedCause> {
  claim every ranked in result {
    any at in 0..guide.causes.size { ranked.describes(guide, replies, at) }
  }

  // A cause is left out just if it's ruled out.
  claim every at, cause in guide.causes {
    result.any(ranked => ranked.id == cause.id) == (exact_weight(guide, replies, at) > 0)
  }

  // No cause outranks itself, so none is listed twice.
  claim every later in 0..result.size {
    every earlier in 0..later {
      outranks(
        guide,
        replies,
        place_of(guide, result[earlier].id),
        place_of(guide, result[later].id),
      )
    }
  }

  prove every at, cause in guide.causes { place_of(guide, cause.id) == at }

  standings(Belief(guide, replies)).map(standing => RankedCause {
    id: guide.causes[standing.cause].id,
    advice: guide.causes[standing.cause].advice,
    probability: standing.probability,
    favored_by: replies.filter(reply => favors(guide, reply, standing.cause)),
  })
}

type Standing { cause: Size, probability: F64 }

spec fn is_ahead(belief: Belief, cause: Int, other: Int) -> Bool {
  belief.weights.get(cause) is some(a)
    and belief.weights.get(other) is some(b)
    and (a.value() > b.value() or (a.value() == b.value() and cause < other))
}

fn standings(belief: Belief) -> List<Standing> {
  claim every one in result {
    one.cause < belief.weights.size
      and is_fraction(one.probability, belief.weights[one.cause].value(), belief.total_value())
  }

  claim every at, weight in belief.weights {
    result.any(one => one.cause == at) == (weight.value() != 0 and belief.total_value() != 0)
  }

  claim every later in 0..result.size {
    every earlier in 0..later { is_ahead(belief, result[earlier].cause, result[later].cause) }
  }

  if belief.is_impossible() { return [] }

  var order = List.filled_by(belief.weights.size, at => Size(at))
  order.retain(at => not belief.weights[at].is_zero())
  order.sort_with((a, b) => belief.weights[a].compare(belief.weights[b]) > 0)

  probabilities = belief.probabilities()
  order.map(cause => Standing { cause, probability: probabilities[cause] })
}

// Whether the reply is likelier under this cause than it is on average over all of them.
fn favors(guide: Guide, reply: Reply, cause: Size) -> Bool {
  claim result == is_evidence_for(guide, reply, cause)
  claim if reply.answer == :dont_know { not result }

  factors = likelihoods(guide, reply)
  var lead: i128 = 0
  for at, other in guide.causes {
    invariant lead
      == exact_likelihood(guide, reply, cause) * range_list(0, at).sum(i => guide.causes[i].prior)
        - range_list(0, at).sum(i => guide.causes[i].prior * exact_likelihood(guide, reply, i))

    lead += i128(other.prior) * (factors[cause] - factors[at])
  }

  lead > 0
}

// The causes, their order, their probabilities and the replies that favor them all stay the same.
pub fn dont_know_changes_nothing(guide: Guide, replies: [Reply], question: Str) -> ProofOnly<Bool> {
  claim result

  reply = Reply { question, answer: :dont_know }
  longer = replies + [copy reply]
  (earlier, later) = (Belief(guide, replies), Belief(guide, longer))
  proof dont_know_keeps_belief(guide, replies, reply, earlier, later)

  (before, after) = (rank(guide, replies), rank(guide, longer))
  prove after.size == before.size
  prove every at in 0..before.size { after[at].favored_by == before[at].favored_by }
  prove every at in 0..before.size { identical(after[at], before[at]) }
  proof_only(identical(after, before))
}
