// Finds which rates tie. They're floats, so those that are equal in exact numbers may not quite be.

// Each rate's tier, where the highest rates have the lowest tier, and rates that tie share one. A
// tier only ends at a gap, since rounding to a fixed grid would now and then split a tie.
pub fn tiers(rates: [F64]) -> List<Size> {
  claim result.size == rates.size

  highest_first = List.filled_by(rates.size, at => Size(at)).sorted_by(at => -rates[at])
  var numbers = List.filled(rates.size, Size(0)), tier: Size = 0
  for place, at in highest_first {
    if place > 0 and not is_tie(rates[highest_first[place - 1]], rates[at]) { tier = place }
    numbers[at] = tier
  }

  numbers
}

// Rates tie if they agree to 12 significant digits, or differ by less than a float can hold well.
fn is_tie(higher: F64, lower: F64) -> Bool {
  higher - lower <= higher * 1e-12 + F64.smallest_normal()
}
