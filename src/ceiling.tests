import ./helpers { guide_of, worm_or_drought }

test "with two causes, the ceiling is what the best answers reach" {
  belief = Belief(guide_of(worm_or_drought, []), [])
  answers: List<List<F64>> = [[0.4, 0.2], [0.6, 0.8], [0.3, 0.2], [0.9, 0.3], [0.0, 0.0]]
  ceiling = Ceiling([true, false], answers, 2)

  (count, best) = each((0, 1.0), (1, 3.0), (2, 6.0))
  expect ceiling.may_pass(best - 0.001, belief, [0.5, 0.5], count)
  expect not ceiling.may_pass(best + 0.001, belief, [0.5, 0.5], count)
}

test "an answer that rules out every rival can pass any bar" {
  belief = Belief(guide_of(worm_or_drought, []), [])
  answers: List<List<F64>> = [[0.1, 0.0]]
  expect Ceiling([true, false], answers, 1).may_pass(F64.max_value(), belief, [0.5, 0.5], 1)
}
