// Bayes' rule, in whole numbers.
//
// Agronomists give round estimates, so an advice often lands exactly on the required confidence.
// With floats, rounding would then decide between advice and a referral.

import big { Integer }
import ./catalog { Answer, Chance, Confidence, Reply, certain }
import ./guide { Guide }

pub type Likelihood = Int where 0 <= it <= certain * certain

// How likely an answer is, under a cause that gives a yes with this chance. Each answer has a scale
// of its own, which cancels out because it's the same for every cause.
pub fn likelihood(answer: Answer, chance: Chance, hedge: Confidence) -> Likelihood {
  match answer {
    :yes => chance
    :probably => hedge * chance + (certain - hedge) * (certain - chance)
    :dont_know => 1
    :probably_not => hedge * (certain - chance) + (certain - hedge) * chance
    :no => certain - chance
  }
}

// The reply's likelihood under each of the guide's causes.
pub fn likelihoods(guide: Guide, reply: Reply) -> List<Likelihood> {
  chances = guide.estimates[reply.question]
  chances.map(chance => likelihood(reply.answer, chance, guide.policy.hedge_confidence))
}

// A weight for each of a guide's causes. A cause's probability is its share of the total.
pub type Belief { pub readonly weights: List<Integer> }

// Each cause's prior, times the likelihood of every reply.
pub fn Belief.new(guide: Guide, replies: [Reply]) -> Belief {
  var belief = Belief { weights: guide.causes.map(cause => Integer.from_int(cause.prior)) }
  for reply in replies { belief = belief.updated(likelihoods(guide, reply)) }
  belief
}

pub fn Belief.updated(self, factors: [Likelihood]) -> Belief {
  Belief { weights: List.filled_by(@weights.size, at => @weights[at].mul_int(factors[at])) }
}

// The total weight of the causes whose positions are chosen.
pub fn Belief.weight_where(self, is_chosen: fn(Size) -> Bool) -> Integer {
  var sum = Integer.from_int(0)
  for at, weight in @weights {
    if is_chosen(at) { sum = sum.add(weight) }
  }

  sum
}

pub fn Belief.total(self) -> Integer { @weight_where(_ => true) }

// Estimates of 0% and 100% let the replies rule out every cause.
pub fn Belief.is_impossible(self) -> Bool { @total().is_zero() }

// Each cause's probability, rounded to a float. The belief must be possible.
pub fn Belief.probabilities(self) -> List<F64> {
  total = @total()
  @weights.map(weight => share(weight, total))
}

fn share(part: Integer, total: Integer) -> F64 {
  part.divide_to_float(total) else panic("some cause is still possible")
}

pub data Advice {
  id: Text,
  // The total probability of the causes that call for it, from 0 to 1.
  confidence: F64,
}

fn Belief.support(self, guide: Guide, advice: Str) -> Integer {
  @weight_where(at => guide.causes[at].advice == advice)
}

fn is_enough(support: Integer, total: Integer, needed: Confidence) -> Bool {
  not total.is_zero() and support.mul_int(certain).compare(total.mul_int(needed)) >= 0
}

pub fn Belief.is_confident(self, guide: Guide, advice: Str, needed: Confidence) -> Bool {
  is_enough(@support(guide, advice), @total(), needed)
}

// Returns the advice that has at least this confidence. That's over 50%, so there's at most one.
pub fn Belief.advice_at(self, guide: Guide, needed: Confidence) -> Advice? {
  total = @total()
  for cause in guide.causes {
    support = @support(guide, cause.advice)
    if is_enough(support, total, needed) {
      return Advice { id: cause.advice, confidence: share(support, total) }
    }
  }

  none
}
