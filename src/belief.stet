// Bayes' rule, in whole numbers.
//
// Agronomists give round estimates, so an advice often lands exactly on the required confidence.
// With floats, rounding would then decide between advice and a referral.

import big { Integer }
import ./catalog { Answer, Chance, Confidence, Reply, certain }
import ./guide { Guide }
import ./joint { JointLikelihood }
import ./terms {
  exact_likelihood, exact_support, exact_total, exact_weight, has_estimates, is_fraction,
}

pub type Likelihood = Int where 0 <= it <= certain * certain

// How likely an answer is, under a cause that gives a yes with this chance. Each answer has a scale
// of its own, which cancels out because it's the same for every cause.
pub fn likelihood(answer: Answer, chance: Chance, hedge: Confidence) -> Likelihood {
  match answer {
    :yes => chance
    :probably => hedge * chance + (certain - hedge) * (certain - chance)
    :dont_know => 1
    :probably_not => hedge * (certain - chance) + (certain - hedge) * chance
    :no => certain - chance
  }
}

// The reply's likelihood under each of the guide's causes.
pub fn likelihoods(guide: Guide, reply: Reply) -> List<Likelihood> {
  proved require guide.estimates.has(reply.question)

  claim result.size == guide.causes.size
  claim every at in 0..result.size { result[at] == exact_likelihood(guide, reply, at) }

  chances = guide.estimates[reply.question]
  chances.map(chance => likelihood(reply.answer, chance, guide.policy.hedge_confidence))
}

// A weight for each of a guide's causes. A cause's probability is its share of the total.
pub type Belief { pub readonly weights: List<Integer> }
  claim every weight in @weights { weight.value() >= 0 }

pub spec fn Belief.follows(self, guide: Guide, facts: [Reply]) -> Bool {
  @weights.size == guide.causes.size
    and every at in 0..@weights.size { @weights[at].value() == exact_weight(guide, facts, at) }
}

// Each cause's prior, times the likelihood of every fact. The facts are the replies and the known
// signs that count, as `Known.counted_with` gives them.
pub fn Belief.new(guide: Guide, facts: [Reply]) -> Belief {
  proved require has_estimates(guide, facts)

  claim result.follows(guide, facts)
  claim result.total_value() == exact_total(guide, facts)
  claim every cause in guide.causes {
    result.support_value(guide, cause.advice) == exact_support(guide, facts, cause.advice)
  }

  var belief = Belief { weights: guide.causes.map(cause => Integer.from_int(cause.prior)) }
  for reply in facts { belief = belief.updated(likelihoods(guide, reply)) }

  belief
}

pub fn Belief.updated(self, factors: [Likelihood]) -> Belief {
  proved require factors.size == @weights.size

  claim result.weights.size == @weights.size
  claim every at in 0..@weights.size {
    result.weights[at].value() == @weights[at].value() * factors[at]
  }

  Belief { weights: List.filled_by(@weights.size, at => @weights[at].mul_int(factors[at])) }
}

// The same, for a reply together with the signs that it brings in.
pub fn Belief.times(self, joint: JointLikelihood) -> Belief {
  proved require joint.factors.size == @weights.size

  claim result.weights.size == @weights.size
  claim every at in 0..@weights.size {
    result.weights[at].value() == @weights[at].value() * joint.factors[at].value()
  }

  Belief { weights: List.filled_by(@weights.size, at => @weights[at].mul(joint.factors[at])) }
}

// Raises each cause that's still possible to at least this weight.
pub fn Belief.with_least_weight(self, least: Integer) -> Belief {
  claim result.weights.size == @weights.size and result.total_value() >= @total_value()

  weights = @weights.map(weight => {
    if weight.is_zero() or weight.compare(least) >= 0 { weight } else { least }
  })

  Belief { weights }
}

pub spec fn Belief.total_value(self) -> Int {
  range_list(0, @weights.size).sum(at => @weights[at].value())
}

pub spec fn Belief.support_value(self, guide: Guide, advice: Str) -> Int {
  range_list(0, guide.causes.size).sum(at => {
    if guide.causes[at].advice == advice and at < @weights.size { @weights[at].value() } else { 0 }
  })
}

pub spec fn Belief.gives(self, guide: Guide, advice: Str, needed: Int) -> Bool {
  @total_value() != 0 and @support_value(guide, advice) * 10_000 >= @total_value() * needed
}

pub fn Belief.total(self) -> Integer {
  claim result.value() == @total_value()

  var sum = Integer.from_int(0)
  for weight in @weights { sum = sum.add(weight) }
  sum
}

// Estimates of 0% and 100% let the facts rule out every cause.
pub fn Belief.is_impossible(self) -> Bool { @total().is_zero() }

// Each cause's probability, rounded to a float.
pub fn Belief.probabilities(self) -> List<F64> {
  proved require @total_value() != 0

  claim result.size == @weights.size
  claim every at in 0..result.size {
    is_fraction(result[at], @weights[at].value(), @total_value())
  }

  total = @total()
  var shares = List<F64>()
  for weight in @weights { shares.push(share(weight, total)) }
  shares
}

// `big` documents, but doesn't claim, that it has a float for any such fraction.
pub fn share(part: Integer, total: Integer) -> F64 {
  proved require total.value() != 0 and 0 <= part.value() <= total.value()

  claim is_fraction(result, part.value(), total.value())

  part.divide_to_float(total) else panic("some cause is still possible")
}

pub data Advice {
  id: Text,
  // The total probability of the causes that call for it, from 0 to 1.
  confidence: F64,
}

fn Belief.support(self, guide: Guide, advice: Str) -> Integer {
  proved require @weights.size == guide.causes.size

  claim result.value() == @support_value(guide, advice)

  var sum = Integer.from_int(0)
  for at, cause in guide.causes {
    if cause.advice == advice { sum = sum.add(@weights[at]) }
  }

  sum
}

fn is_enough(support: Integer, total: Integer, needed: Confidence) -> Bool {
  not total.is_zero() and support.mul_int(certain).compare(total.mul_int(needed)) >= 0
}

pub fn Belief.is_confident(self, guide: Guide, advice: Str, needed: Confidence) -> Bool {
  proved require @weights.size == guide.causes.size

  is_enough(@support(guide, advice), @total(), needed)
}

// Returns the advice that has at least this confidence. That's over 50%, so there's at most one.
pub fn Belief.advice_at(self, guide: Guide, needed: Confidence) -> Advice? {
  proved require @weights.size == guide.causes.size

  claim match result {
    some(advice) =>
      @gives(guide, advice.id, needed) and guide.causes.any(cause => cause.advice == advice.id)
    none => every cause in guide.causes { not @gives(guide, cause.advice, needed) }
  }

  claim if result is some(advice) {
    is_fraction(advice.confidence, @support_value(guide, advice.id), @total_value())
  }

  total = @total()
  for cause in guide.causes {
    support = @support(guide, cause.advice)
    if is_enough(support, total, needed) {
      return Advice { id: cause.advice, confidence: share(support, total) }
    }
  }

  none
}

// The belief's weights are Bayes' rule's, so the two agree on what's confident.
pub proof fn Belief.agrees_with_terms(self, guide: Guide, facts: [Reply]) {
  require @follows(guide, facts)

  claim @total_value() == exact_total(guide, facts)
  claim every advice: Text {
    @support_value(guide, advice) == exact_support(guide, facts, advice)
  }
}
