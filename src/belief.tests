import ./catalog { Policy }
import ./helpers { guide_of, pests_or_drought, said, sign, usual_policy, worm_or_drought }

fn worm_chance_after(answer: Answer, hedge_confidence: Confidence) -> F64 {
  policy = Policy { ..usual_policy, hedge_confidence }
  guide = guide_of(worm_or_drought, [sign("holes", [90, 10])], policy)
  Belief(guide, [said("holes", answer)]).probabilities()[0]
}

test "a hedge moves the probability less than a firm answer, unless it is fully trusted" {
  expect worm_chance_after(:yes, 7_500) == 0.9
  expect worm_chance_after(:probably, 7_500) == 0.7
  expect worm_chance_after(:dont_know, 7_500) == 0.5
  expect worm_chance_after(:probably_not, 7_500) == 0.3
  expect worm_chance_after(:no, 7_500) == 0.1
  expect worm_chance_after(:probably, 10_000) == 0.9
  expect worm_chance_after(:probably_not, 10_000) == 0.1
}

test "with no replies, the probabilities are the priors' shares" {
  expect Belief(guide_of(pests_or_drought, []), []).probabilities() == [0.25, 0.25, 0.5]
}

test "causes that share an advice add up, and exactly the needed confidence is enough" {
  guide = guide_of(pests_or_drought, [sign("holes", [70, 10, 10])])
  belief = Belief(guide, [said("holes", :yes)])

  // In floats, 0.7 + 0.1 is less than 0.8.
  expect belief.advice_at(guide, 8_000) == Advice { id: "spray", confidence: 0.8 }
  expect belief.advice_at(guide, 8_001) is none
}

test "there's no advice once every cause is ruled out" {
  guide = guide_of(worm_or_drought, [sign("holes", [0, 0]), sign("dry", [20, 80])])
  belief = Belief(guide, [said("holes", :yes)])
  expect belief.is_impossible() and belief.advice_at(guide, 5_001) is none
}

test "a cause that's too unlikely for a float can still come back" {
  signs = List.filled_by(400, at => sign("q{at}", [99, 1]))
  replies = List.filled_by(400, at => said("q{at}", if at < 200 { :no } else { :yes }))
  guide = guide_of(worm_or_drought, signs)
  expect Belief(guide, replies[..200]).probabilities() == [0.0, 1.0]
  expect Belief(guide, replies[..200]).advice_at(guide, 10_000) is none
  expect Belief(guide, replies).probabilities() == [0.5, 0.5]
}
