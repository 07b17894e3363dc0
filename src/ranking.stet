// Puts the causes in order, and explains each by the replies that favor it.

import ./belief { Belief, likelihoods }
import ./catalog { Reply }
import ./guide { Guide }

pub data RankedCause {
  id: Text,
  advice: Text,
  // From 0 to 1. The order of a ranking comes from exact weights, and not from this rounding.
  probability: F64,
  // The replies that would each, alone, make this cause likelier than it was before any question.
  favored_by: List<Reply>,
}

// The causes that are still possible, likeliest first. Those that tie stay in the catalog's order.
pub fn rank(guide: Guide, replies: [Reply]) -> List<RankedCause> {
  belief = Belief(guide, replies)
  if belief.is_impossible() { return [] }

  var order = List.filled_by(guide.causes.size, at => at)
  order.retain(at => not belief.weights[at].is_zero())
  order.sort_with((a, b) => belief.weights[a].compare(belief.weights[b]) > 0)

  probabilities = belief.probabilities()
  order.map(at => RankedCause {
    id: guide.causes[at].id,
    advice: guide.causes[at].advice,
    probability: probabilities[at],
    favored_by: replies.filter(reply => favors(guide, reply, at)),
  })
}

// Whether the reply is likelier under this cause than it is on average over all of them.
fn favors(guide: Guide, reply: Reply, cause: Size) -> Bool {
  factors = likelihoods(guide, reply)
  var lead: i128 = 0
  for at, other in guide.causes { lead += i128(other.prior) * (factors[cause] - factors[at]) }
  lead > 0
}
