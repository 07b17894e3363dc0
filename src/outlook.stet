// Measures what one question's answer would tell.
//
// Exact ties can only be told if rounding is small beside the result, however tiny that is. So
// nothing here relies on the difference of two rounded numbers that are nearly equal.

import big { Integer }
import ./belief { Belief, Likelihood, share }
import ./catalog { Chance, certain }

// What's believed at some point in a plan.
pub type Outlook {
  belief: Belief,
  // For each cause, the probability that it's the true one and that the plan gets this far.
  pub readonly masses: List<F64>,
}
  claim @masses.size == @belief.weights.size

// A cause that's still possible counts for at least 2^-664, or about 1e-200, so that the questions
// about it keep a rate.
const most_halvings = 664

pub fn Outlook.new(belief: Belief) -> Outlook {
  proved require belief.total_value() != 0

  claim result.masses.size == belief.weights.size

  floored = belief.with_least_weight(belief.total().shr(most_halvings))
  Outlook { masses: floored.probabilities(), belief: floored }
}

// The factors are those of a firm yes or no.
pub fn Outlook.after(self, factors: [Likelihood]) -> Outlook {
  proved require factors.size == @masses.size

  claim result.masses.size == @masses.size

  masses = List.filled_by(factors.size, at => @masses[at] * F64(factors[at]) / F64(certain))
  Outlook { belief: @belief.updated(factors), masses }
}

// Each cause has the number of its group.
pub spec fn are_groups(groups: [Size]) -> Bool {
  every group in groups { group < groups.size }
}

// The mutual information between the answer and the group, in bits, times the total mass.
pub fn Outlook.information(self, groups: [Size], chances: [Chance]) -> F64 {
  proved require are_groups(groups) and groups.size == @masses.size and chances.size == @masses.size

  total = @masses.sum()
  if total == 0.0 { return 0.0 }

  var yeses = 0.0, noes = 0.0
  for at, mass in @masses {
    yeses += mass * F64(chances[at])
    noes += mass * F64(certain - chances[at])
  }

  (yes, no) = (yeses / total, noes / total)
  gaps = @gaps(groups, chances)
  mean_gap = gaps.sum(gap => gap.mass * gap.size) / total
  sum = gaps.sum(gap => {
    gap.mass * (divergence(yes, gap.size - mean_gap) + divergence(no, mean_gap - gap.size))
  })

  sum / (F64(certain) * 2.0.ln())
}

// How far a group's chance of a yes is above that of the likeliest cause's group.
type Gap { mass: F64, size: F64 }

// Sums over a group, of each estimate's offset from the likeliest cause's, weighted by mass.
type Tally { mass: F64 = 0.0, offset: F64 = 0.0, unsigned_offset: F64 = 0.0 }

// A float is trusted if it keeps this much of the terms that went into it.
const least_kept = 1.0 / 64.0

// The gap of each group that has any mass.
fn Outlook.gaps(self, groups: [Size], chances: [Chance]) -> List<Gap> {
  proved require are_groups(groups) and groups.size == @masses.size and chances.size == @masses.size

  likeliest = @masses.find_max_by(mass => mass) else return []
  var tallies = List.filled(groups.size, Tally {})
  for at, group in groups {
    offset = @masses[at] * F64(chances[at] - chances[likeliest])
    tallies[group].mass += @masses[at]
    tallies[group].offset += offset
    tallies[group].unsigned_offset += offset.abs()
  }

  base_group = groups[likeliest]
  base = tallies[base_group]
  var gaps = List<Gap>()
  gaps.reserve(tallies.size)
  for group, tally in tallies {
    if tally.mass == 0.0 { continue }

    var size = tally.offset / tally.mass - base.offset / base.mass
    terms = tally.unsigned_offset / tally.mass + base.unsigned_offset / base.mass
    if group != base_group and size.abs() < terms * least_kept {
      size = exact_gap(@split(groups, chances, group), @split(groups, chances, base_group))
    }

    gaps.push(Gap { mass: tally.mass, size })
  }

  gaps
}

// A group's exact weight after each answer.
type Split { yes: Integer, no: Integer }
  claim @yes.value() >= 0 and @no.value() >= 0

fn Outlook.split(self, groups: [Size], chances: [Chance], group: Int) -> Split {
  proved require groups.size == @masses.size and chances.size == @masses.size

  var yes = Integer.from_int(0), no = Integer.from_int(0)
  for at, weight in @belief.weights {
    if groups[at] != group { continue }
    yes = yes.add(weight.mul_int(chances[at]))
    no = no.add(weight.mul_int(certain - chances[at]))
  }

  Split { yes, no }
}

fn exact_gap(one: Split, base: Split) -> F64 {
  lead = one.yes.mul(base.no).sub(one.no.mul(base.yes))
  if lead.is_zero() { return 0.0 }

  whole = one.yes.add(one.no).mul(base.yes.add(base.no))
  F64(lead.sign() * certain) * share(lead.abs(), whole)
}

// A term of the Kullback-Leibler divergence, for an answer whose chance in one group is `excess`
// above its chance overall. Taking `excess` off adds up to nothing over both answers. It keeps
// every term from being negative, so a tiny sum isn't lost between large terms that cancel.
fn divergence(overall: F64, excess: F64) -> F64 {
  if overall < F64.smallest_normal() * F64(certain) { return 0.0 }

  rise = excess / overall
  if rise <= -1.0 { return overall }
  if rise.abs() >= least_kept { return (overall + excess) * rise.log1p() - excess }

  // The same, as a power series.
  var series = 0.0
  for power in reverse 2..10 { series = 1.0 / F64(power * (power - 1)) - rise * series }
  excess * rise * series
}
