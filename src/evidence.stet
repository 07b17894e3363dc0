// Finds the replies that favor each cause.
//
// A follow-up's estimates are only about farmers who met its prerequisite. So it's judged from the
// belief that its chain of prerequisites gives, and any other reply is judged from the priors.

import ./belief { Belief, likelihoods }
import ./catalog { Question, Reply }
import ./guide { Guide }
import ./terms { evidence_for, exact_total, exact_weight, has_estimates, lead_up, makes_likelier }

// For each of the guide's causes, the replies that favor it, in the order that they were given.
pub fn replies_in_favor(guide: Guide, replies: [Reply]) -> List<List<Reply>> {
  proved require has_estimates(guide, replies)

  claim terminates
  claim result.size == guide.causes.size
  claim every cause, found in result { found == evidence_for(guide, replies, cause) }

  priors = Belief(guide, [])
  var in_favor = List.filled(guide.causes.size, List<Reply>()), chain_ends = List<Belief>()
  for at, reply in replies {
    invariant in_favor.size == guide.causes.size and chain_ends.size == at
    invariant every cause, found in in_favor { found == evidence_for(guide, replies[..at], cause) }
    invariant every end, belief in chain_ends {
      belief.follows(guide, chain_to(guide, replies, end))
    }

    parent = find_prerequisite(guide.questions, replies[..at], reply.question)
    before = if parent is some(end) { chain_ends[end] } else { priors }
    spec needed = lead_up(guide.questions, replies[..at], reply.question)
    prove before.follows(guide, needed)

    (after, is_favored) = weigh(guide, proof_only(needed), before, reply)
    for cause, edit found in in_favor {
      if is_favored[cause] { found.push(reply) }
    }

    chain_ends.push(after)
  }

  in_favor
}

// The belief after the reply, and for each cause, whether its probability went up.
fn weigh(
  guide: Guide,
  needed: ProofOnly<List<Reply>>,
  before: Belief,
  reply: Reply,
) -> (Belief, List<Bool>) {
  proved require before.follows(guide, needed) and guide.estimates.has(reply.question)

  claim result.0.follows(guide, needed + [reply]) and result.1.size == guide.causes.size
  claim every cause, went_up in result.1 { went_up == makes_likelier(guide, needed, reply, cause) }

  factors = likelihoods(guide, reply)
  after = before.updated(factors)
  proof after.agrees_with_terms(guide, needed + [reply])

  // A cause that's still possible gains if the reply is likelier under it than on average.
  (total_before, total_after) = (before.total(), after.total())
  went_up = List.filled_by(factors.size, cause => {
    not before.weights[cause].is_zero()
      and total_before.mul_int(factors[cause]).compare(total_after) > 0
  })

  prove every cause, is_up in went_up { is_up == makes_likelier(guide, needed, reply, cause) } by {
    share_grows(
      exact_weight(guide, needed, cause),
      factors[cause],
      exact_total(guide, needed),
      exact_total(guide, needed + [reply]),
    )
  }

  (after, went_up)
}

proof fn share_grows(weight: Int, factor: Int, total_before: Int, total_after: Int) {
  require weight >= 0

  claim (weight * factor * total_before > weight * total_after)
    == (weight != 0 and total_before * factor > total_after)
}

// The reply at this position, and before it those that its question needed.
spec fn chain_to(guide: Guide, replies: [Reply], at: Int) -> [Reply] {
  reply = replies.get(at) else return []
  lead_up(guide.questions, replies[..at], reply.question) + [reply]
}

// Where the question's prerequisite was met, if it has one.
fn find_prerequisite(questions: [Question], earlier: [Reply], id: Str) -> Size? {
  question = try questions.first_where(one => one.id == id)
  earlier.find(try question.prerequisite)
}
