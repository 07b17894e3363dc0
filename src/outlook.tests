import ./helpers { cause, guide_of }

fn bits(priors: [Int], groups: [Size], chances: [Chance]) -> F64 {
  causes = List.filled_by(priors.size, at => cause("{at}", "any", priors[at]))
  Outlook(Belief(guide_of(causes, []), [])).information(groups, chances)
}

test "information is measured in bits" {
  expect bits([1, 1], [0, 1], [10_000, 0]) == 1.0
  expect bits([1, 1], [0, 0], [10_000, 0]) == 0.0
  expect bits([1, 1], [0, 1], [9_000, 1_000]).is_near(0.531004406, 1e-9)
}

// The expected values were worked out from the textbook formula, with 120 digits.
test "information is right to 13 digits, however little there is" {
  huge = 1_000_000_000_000_000_000
  (measured, expected) = each(
    (bits([13, 6], [0, 1], [5_100, 5_000]), 6.235255590899207e-5),
    (bits([13, 6], [0, 1], [5_001, 5_000]), 6.234360930971669e-9),
    (bits([huge, 1], [0, 1], [0, 2_000]), 1.1989937673862407e-17),
    (bits([huge, 1], [0, 1], [4_500, 2_000]), 1.984697048016997e-19),
    (bits([huge, 1, huge], [0, 0, 1], [4_500, 9_000, 4_500]), 1.4754835645455308e-37),
    (bits([huge, huge + 1, huge], [0, 0, 1], [9_000, 1_000, 5_000]), 2.5647911838026015e-38),
  )

  expect (measured / expected).is_near(1.0, 1e-13)
}
