import ./src/catalog { Policy }
import ./src/helpers { cause, guide_of, said, sign, usual_policy, worm_or_drought }

const spray = Step.advise(Advice { id: "spray", confidence: 0.9 })

fn two_signs(policy: Policy) -> Guide {
  guide_of(worm_or_drought, [sign("wilting", [20, 80]), sign("holes", [90, 10])], policy)
}

test "the best question is asked, and a confident answer ends in advice with its reasons" {
  guide = two_signs(Policy { ..usual_policy, question_limit: 1 })
  expect assess(guide, []).step == :ask("holes")

  Assessment { step, ranking, waiting: _ } = assess(guide, [said("holes", :yes)])
  expect step == spray
  expect ranking[0].id == "worm" and ranking[0].favored_by == [said("holes", :yes)]
}

test "without the required confidence at the limit, the farmer is referred" {
  guide = two_signs(Policy { ..usual_policy, question_limit: 1 })
  reply = said("holes", each(:probably, :dont_know, :probably_not))
  expect assess(guide, [reply]).step == :refer(:limit_reached)
}

test "a limit of zero allows no question" {
  guide = two_signs(Policy { ..usual_policy, question_limit: 0 })
  expect assess(guide, []).step == :refer(:limit_reached)
}

test "the largest question limit works as no limit" {
  guide = two_signs(Policy { ..usual_policy, question_limit: Int.max_value() })
  expect assess(guide, []).step == :ask("holes")
}

test "a farmer who knows nothing is asked each question once, and then referred" {
  guide = two_signs(usual_policy)
  replies = [said("holes", :dont_know), said("wilting", :dont_know)]
  expect assess(guide, replies[..1]).step == :ask("wilting")
  expect assess(guide, replies).step == :refer(:nothing_worth_asking)
}

test "advice that could still change is held back, unless its confidence is ample" {
  replies = [said("holes", :yes)]
  careful = Policy { ..usual_policy, ample_confidence: each(none, some(9_001)) }
  expect assess(two_signs(careful), replies).step == :ask("wilting")

  brisk = Policy { ..usual_policy, ample_confidence: 9_000 }
  expect assess(two_signs(brisk), replies).step == spray
}

test "the questions stop early once no answer could change the advice" {
  guide = guide_of(worm_or_drought, [sign("holes", [90, 10]), sign("wilting", [45, 55])])
  expect assess(guide, [said("holes", :yes)]).step == spray
}

test "a farmer is referred at once if no answers could lead to advice" {
  guide = guide_of(worm_or_drought, [sign("holes", [55, 45]), sign("wilting", [45, 55])])
  expect assess(guide, []).step == :refer(:nothing_worth_asking)
}

test "answers that fit no cause lead to a referral" {
  guide = guide_of(worm_or_drought, [sign("holes", [100, 0]), sign("wilting", [0, 100])])
  assessment = assess(guide, [said("holes", :yes), said("wilting", :yes)])
  expect assessment == Assessment { step: :refer(:no_cause_fits), ranking: [] }
}

test "a reply that's delivered twice is refused" {
  reply = said("holes", :probably)
  expect assess(two_signs(usual_policy), [reply, reply]) fails :repeated_question("holes")
}

test "a question that says nothing isn't asked, even when little doubt is left" {
  telling = List.filled_by(16, at => sign("q{at}", [99, 1]))
  policy = Policy { ..usual_policy, question_limit: 16 }
  guide = guide_of(worm_or_drought, [sign("dig", [50, 50], 100)] + telling, policy)

  // Drought is down to one chance in 10^14, but nine noes would still bring it back.
  replies = List.filled_by(7, at => said("q{at}", :yes))
  expect assess(guide, replies).step == :ask("q7")
}

test "a farmer is referred at once if certainty is required, and no answer rules a cause out" {
  signs = List.filled_by(40, at => sign("q{at}", [99, 1]))
  policy = Policy { question_limit: 6, required_confidence: 10_000 }
  expect assess(guide_of(worm_or_drought, signs, policy), []).step == :refer(:nothing_worth_asking)
}

test "priors alone can bring advice, to a farmer who knows nothing" {
  causes = [cause("worm", "spray", 4), cause("drought", "mulch")]
  signs = [sign("holes", [90, 10]), sign("dry", [20, 80])]
  guide = guide_of(causes, signs, Policy { ..usual_policy, question_limit: 2 })
  replies = [said("holes", :dont_know), said("dry", :dont_know)]
  expect assess(guide, []).step == :ask("holes")
  expect assess(guide, replies[..1]).step == :ask("dry")

  end = assess(guide, replies)
  expect end.step == :advise(Advice { id: "spray", confidence: 0.8 })
  expect end.ranking.map(one => one.favored_by.size + one.favored_by_known.size) == [0, 0]
}

fn after_holes(borer_advice: Str) -> Assessment {
  causes = [cause("worm", "spray"), cause("borer", borer_advice), cause("drought", "mulch")]
  policy = Policy { ..usual_policy, question_limit: 1 }
  assess(guide_of(causes, [sign("holes", [90, 90, 10])], policy), [said("holes", :yes)])
}

test "a stray space splits an advice" {
  expect after_holes("spray").step == :advise(Advice { id: "spray", confidence: 18.0 / 19.0 })

  split = after_holes("spray ")
  expect split.step == :refer(:limit_reached)
  expect split.ranking.map(one => one.id) == ["worm", "borer", "drought"]
  expect split.ranking.map(one => one.probability) == [9.0 / 19.0, 9.0 / 19.0, 1.0 / 19.0]
}
