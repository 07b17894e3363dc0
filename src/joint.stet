// The likelihood of a reply together with the waiting signs that it brings in.

import big { Integer }
import ./belief { likelihoods }
import ./catalog { Reply }
import ./guide { Guide }
import ./terms { brought, joint_likelihood }

// What each cause's weight is multiplied by. Several signs' product may not fit in an Int.
pub type JointLikelihood { pub readonly factors: List<Integer> }
  claim every factor in @factors { factor.value() >= 0 }

pub spec fn JointLikelihood.is_for(self, guide: Guide, reply: Reply) -> Bool {
  are_factors_of(guide, [reply] + brought(guide.known, reply), @factors)
}

spec fn are_factors_of(guide: Guide, signs: [Reply], factors: [Integer]) -> Bool {
  factors.size == guide.causes.size
    and every at in 0..factors.size { factors[at].value() == joint_likelihood(guide, signs, at) }
}

pub fn JointLikelihood.new(guide: Guide, reply: Reply) -> JointLikelihood {
  proved require guide.estimates.has(reply.question)

  claim result.is_for(guide, reply)

  signs = [copy reply] + guide.known.brought_by(reply)
  var factors = guide.causes.map(_ => Integer.from_int(1))
  for at, sign in signs {
    invariant are_factors_of(guide, signs[..at], factors)

    alone = likelihoods(guide, sign)
    factors = List.filled_by(factors.size, cause => factors[cause].mul_int(alone[cause]))
  }

  JointLikelihood { factors }
}

pub fn JointLikelihood.total(self) -> Integer {
  claim every factor in @factors { factor.value() <= result.value() }

  var sum = Integer.from_int(0)
  for factor in @factors { sum = sum.add(factor) }
  sum
}
