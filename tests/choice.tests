// Which question is asked, on catalogs that can be worked out by hand.

import /cropquestion { Step, assess, assess_with }
import /src/background { Background }
import /src/belief { Advice }
import /src/catalog { Policy, Reply }
import /src/guide { Guide }
import /src/helpers { Sign, guide_of, said, sign, usual_policy, worm_or_drought }

fn maize(signs: [Sign], question_limit: Int = 2) -> Guide {
  guide_of(worm_or_drought, signs, Policy { ..usual_policy, question_limit })
}

fn first_step(guide: Guide, known: [Reply] = []) -> Step {
  assess_with(guide, Background { known }, []).step
}

const young = sign("young", [50, 50])
const funnel = sign("funnel", [95, 5], needs: said("young", :yes))
const cob = sign("cob", [95, 5], needs: said("young", :no))
const moths = sign("moths", [55, 2])

test "a fork gets credit for a follow-up on each side" {
  (guide, is_grown) = (maize([young, funnel, cob, moths]), said("young", :no))
  expect assess(guide, []).step == :ask("young")
  expect assess(guide, [is_grown]).step == :ask("cob")
  expect assess(guide, [is_grown, said("cob", :no)]).step
    == :advise(Advice { id: "mulch", confidence: 0.95 })
}

test "a fork gets no credit for a side that's known, or is past the limit" {
  signs = [young, funnel, cob, moths]
  expect first_step(maize(signs, 1)) == :ask("moths")
  expect first_step(maize(signs), [said("cob", :dont_know)]) == :ask("moths")
}

test "a plan may leave out a side that isn't worth its effort" {
  hard_cob = sign("cob", [95, 5], 20, said("young", :no))
  expect first_step(maize([young, funnel, hard_cob, sign("moths", [40, 2])])) == :ask("young")
}

test "forks within forks all count" {
  tree = List.filled_by(1_023, at => {
    if at == 0 { return sign("q0", [50, 50]) }
    needs = said("q{(at - 1) / 2}", if at % 2 == 1 { :yes } else { :no })
    sign("q{at}", if at < 511 { [50, 50] } else { [95, 5] }, 1, needs)
  })

  (percent, best) = each((15, "q0"), (25, "moths"))
  expect first_step(maize(tree + [sign("moths", [percent, 2])], 10)) == :ask(best)
}

test "two follow-ups to the same answer are never credited together" {
  signs = [
    sign("moths", [6, 0]),
    sign("dig", [100, 100], 10),
    sign("grubs", [80, 20], needs: said("dig", :yes)),
    sign("roots", [80, 20], needs: said("dig", :yes)),
  ]

  policy = Policy { question_limit: 3, required_confidence: 9_000 }
  expect first_step(guide_of(worm_or_drought, signs, policy)) == :ask("moths")
}
