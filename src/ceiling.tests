import ./helpers { guide_of, worm_or_drought }

// Each answer is to a question of its own.
fn apart(answers: [List<F64>]) -> List<List<Chances>> {
  answers.map(by_cause => List.filled(1, Chances { by_cause }))
}

test "with two causes, the ceiling is what the best answers reach" {
  belief = Belief(guide_of(worm_or_drought, []), [])
  answers: List<List<F64>> = [[0.4, 0.2], [0.6, 0.8], [0.3, 0.2], [0.9, 0.3], [0.0, 0.0]]
  ceiling = Ceiling([true, false], apart(answers), 2)

  (count, best) = each((0, 1.0), (1, 3.0), (2, 6.0))
  expect ceiling.may_pass(best - 0.001, belief, [0.5, 0.5], count)
  expect not ceiling.may_pass(best + 0.001, belief, [0.5, 0.5], count)
}

test "an answer that rules out every rival can pass any bar" {
  belief = Belief(guide_of(worm_or_drought, []), [])
  answers: List<List<F64>> = [[0.1, 0.0]]
  expect Ceiling([true, false], apart(answers), 1).may_pass(F64.max_value(), belief, [0.5, 0.5], 1)
}

test "only the best answer to a question counts" {
  belief = Belief(guide_of(worm_or_drought, []), [])
  answers: List<Chances> = [Chances { by_cause: [0.4, 0.2] }, Chances { by_cause: [0.9, 0.3] }]
  ceiling = Ceiling([true, false], [answers], 2)
  expect ceiling.may_pass(2.999, belief, [0.5, 0.5], 2)
  expect not ceiling.may_pass(3.001, belief, [0.5, 0.5], 2)
}
