// An upper bound on how likely some causes can become within a few answers. It lets each of them
// pick its best answers against each rival separately, so it may be too high, but never too low.

import ./belief { Belief }

pub type Ceiling { climbers: List<Climber> }

type Climber { cause: Size, rivals: List<Rival> }

// `setbacks[n]` is the least that n answers can multiply the rival's odds against the climber by.
// The list ends where more answers would do no more.
type Rival { cause: Size, setbacks: List<F64> }

// It's for a guide with this many causes.
pub spec fn Ceiling.fits(self, count: Int) -> Bool {
  every climber in @climbers {
    climber.cause < count
      and every rival in climber.rivals { rival.cause < count and rival.setbacks.size > 0 }
  }
}

// In proportion to an answer's chance under each cause, and from 0 to 1. The true number may be
// higher by as much as the slack.
pub data Chances { by_cause: List<F64>, slack: F64 = 0.0 }

pub spec fn have_chances_for(questions: [List<Chances>], count: Int) -> Bool {
  every answers in questions {
    every chances in answers { chances.by_cause.size >= count }
  }
}

// `questions` has each answer that might be given to each question.
pub fn Ceiling.new(rising: [Bool], questions: [List<Chances>], depth: Int) -> Ceiling {
  proved require depth >= 0 and have_chances_for(questions, rising.size)

  claim result.fits(rising.size)

  var climbers = List<Climber>()
  for cause, is_rising in rising {
    if not is_rising { continue }

    var rivals = List<Rival>()
    for other, is_ally in rising {
      if not is_ally { rivals.push(Rival(other, cause, questions, depth)) }
    }

    climbers.push(Climber { cause, rivals })
  }

  Ceiling { climbers }
}

fn Rival.new(cause: Size, climber: Size, questions: [List<Chances>], depth: Int) -> Rival {
  proved require depth >= 0 and have_chances_for(questions, max(cause, climber) + 1)

  claim result.cause == cause and result.setbacks.size > 0

  // The `depth` smallest ratios, in order. A question is only answered once, so it gives just one.
  var ratios = List<F64>(), cutoff = 1.0
  for answers in questions {
    var ratio = cutoff
    for chances in answers {
      // If neither cause allows the answer, this is NaN, which isn't less than anything.
      setback = chances.by_cause[cause] / (chances.by_cause[climber] + chances.slack)
      if setback < ratio { ratio = setback }
    }

    if ratio == cutoff { continue }

    ratios.insert(ratios.partition_point(other => other <= ratio), ratio)
    if ratios.size > depth { cutoff = ratios.remove(depth) }
  }

  var setbacks: List<F64> = [1.0]
  for at, ratio in ratios { setbacks.push(setbacks[at] * ratio) }
  Rival { cause, setbacks }
}

// Returns false only if no `count` answers can take the rising causes' odds over `bar`. The
// masses are in proportion to the causes' probabilities, and the belief says which are ruled out.
// The count can't be more than the ceiling's depth.
pub fn Ceiling.may_pass(self, bar: F64, belief: Belief, masses: [F64], count: Int) -> Bool {
  proved require count >= 0 and @fits(masses.size) and belief.weights.size == masses.size

  var odds = 0.0
  for climber in @climbers {
    if belief.weights[climber.cause].is_zero() { continue }

    against = climber.rivals.sum(rival => {
      masses[rival.cause] * rival.setbacks[min(count, rival.setbacks.size - 1)]
    })

    // A cause that's still possible may have been rounded to 0.
    odds += max(masses[climber.cause], F64.smallest_normal()) / against
  }

  odds > bar
}
