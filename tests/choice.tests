// Which question is asked, on catalogs that can be worked out by hand.

import /cropquestion { Step, assess, assess_with }
import /src/background { Background }
import /src/belief { Advice }
import /src/catalog { Policy, Reply }
import /src/guide { Guide }
import /src/helpers {
  Sign, cause, guide_of, maize, pests_or_drought, said, sign, usual_policy, worm_or_drought,
}

fn first_step(guide: Guide, known: [Reply] = []) -> Step {
  assess_with(guide, Background { known }, []).step
}

const young = sign("young", [50, 50])
const funnel = sign("funnel", [95, 5], needs: said("young", :yes))
const cob = sign("cob", [95, 5], needs: said("young", :no))
const moths = sign("moths", [55, 2])

test "a fork gets credit for a follow-up on each side" {
  (guide, is_grown) = (maize(2, [young, funnel, cob, moths]), said("young", :no))
  expect assess(guide, []).step == :ask("young")
  expect assess(guide, [is_grown]).step == :ask("cob")
  expect assess(guide, [is_grown, said("cob", :no)]).step
    == :advise(Advice { id: "mulch", confidence: 0.95 })
}

test "a fork gets no credit for a side that's known, or is past the limit" {
  signs = [young, funnel, cob, moths]
  expect first_step(maize(1, signs)) == :ask("moths")
  expect first_step(maize(2, signs), [said("cob", :dont_know)]) == :ask("moths")
}

test "a plan may leave out a side that isn't worth its effort" {
  hard_cob = sign("cob", [95, 5], 20, said("young", :no))
  expect first_step(maize(2, [young, funnel, hard_cob, sign("moths", [40, 2])])) == :ask("young")
}

test "forks within forks all count" {
  tree = List.filled_by(1_023, at => {
    if at == 0 { return sign("q0", [50, 50]) }
    needs = said("q{(at - 1) / 2}", if at % 2 == 1 { :yes } else { :no })
    sign("q{at}", if at < 511 { [50, 50] } else { [95, 5] }, 1, needs)
  })

  (percent, best) = each((15, "q0"), (25, "moths"))
  expect first_step(maize(10, tree + [sign("moths", [percent, 2])])) == :ask(best)
}

test "two follow-ups to the same answer are never credited together" {
  signs = [
    sign("moths", [6, 0]),
    sign("dig", [100, 100], 10),
    sign("grubs", [80, 20], needs: said("dig", :yes)),
    sign("roots", [80, 20], needs: said("dig", :yes)),
  ]

  policy = Policy { question_limit: 3, required_confidence: 9_000 }
  expect first_step(guide_of(worm_or_drought, signs, policy)) == :ask("moths")
}

const saw_roots = said("roots", :yes)
const holes = sign("holes", [90, 10])
const grubs = sign("grubs", [90, 10], needs: saw_roots)

fn dig(percents: [Int] = [50, 50]) -> Sign { sign("dig", percents, 100) }
fn roots(percents: [Int] = [50, 50]) -> Sign { sign("roots", percents, needs: said("dig", :yes)) }

test "a waiting sign that tells nothing doesn't make the farmer dig" {
  guide = maize(2, [holes, dig(), roots()])
  expect first_step(guide, [saw_roots]) == :ask("holes")

  end = assess_with(guide, Background { known: [saw_roots] }, [said("holes", :yes)])
  expect end.step == :advise(Advice { id: "spray", confidence: 0.9 }) and end.waiting == [saw_roots]
}

test "a waiting sign's prerequisite comes first if either of them tells something" {
  expect first_step(maize(2, [holes, dig(), roots([60, 40])]), [saw_roots]) == :ask("dig")
  expect first_step(maize(2, [holes, dig([60, 40]), roots()]), [saw_roots]) == :ask("dig")
}

test "a waiting sign's prerequisite comes first if the sign leads to a question or a telling sign" {
  guide = maize(2, [holes, dig(), roots(), grubs])
  expect first_step(guide, [saw_roots]) == :ask("dig")
  expect first_step(guide, [saw_roots, said("grubs", :yes)]) == :ask("dig")
  expect first_step(guide, [saw_roots, said("grubs", :dont_know)]) == :ask("holes")
  expect first_step(guide, [said("roots", each(:no, :probably))]) == :ask("holes")
}

test "a prerequisite doesn't come first for a question that it opens itself" {
  larva = sign("larva", [90, 10], needs: said("dig", :yes))
  expect first_step(maize(2, [holes, dig(), roots(), larva]), [saw_roots]) == :ask("holes")
}

test "a prerequisite doesn't come first for an answer that would leave no cause" {
  expect first_step(maize(2, [holes, dig(), roots([0, 0]), grubs]), [saw_roots]) == :ask("holes")
}

test "a prerequisite comes first even if only an unsure answer tells something" {
  // The waiting signs undo both a yes and a no.
  cracks = sign("cracks", [60, 40], needs: said("dig", :no))
  guide = maize(2, [holes, dig([60, 40]), roots([40, 60]), cracks])
  expect first_step(guide, [saw_roots, said("cracks", :yes)]) == :ask("dig")
}

test "two prerequisites that both come first go by their plans" {
  (saw_tunnels, cut) = (said("tunnels", :yes), sign("cut", [60, 40], 5))
  tunnels = sign("tunnels", [60, 40], needs: said("cut", :yes))
  guide = maize(3, [holes, dig([60, 40]), roots([60, 40]), cut, tunnels])
  expect first_step(guide) == :ask("holes")

  farm = Background { known: [saw_roots, saw_tunnels] }
  replies = [said("cut", :no), said("dig", :yes), said("holes", :yes)]
  for at, reply in replies {
    expect assess_with(guide, farm, replies[..at]).step == :ask(reply.question)
  }

  end = assess_with(guide, farm, replies)
  expect end.step == :advise(Advice { id: "spray", confidence: 27.0 / 29.0 })
  expect end.waiting == [saw_tunnels]
}

test "of two questions that tie exactly, the one that's listed first is asked" {
  causes = [cause("worm", "spray", 13), cause("drought", "mulch", 6)]
  var signs: List<Sign> = [sign("holes", [45, 20]), sign("dry", [55, 80])]
  if each(false, true) { signs.reverse() }
  expect first_step(guide_of(causes, signs)) == :ask(signs[0].question.id)
}

test "an exact tie about the advice goes to the question that says more about the causes" {
  causes = [
    cause("worm", "spray", 3),
    cause("borer", "spray", 3),
    cause("drought", "mulch", 3),
    cause("striga", "weed", 2),
  ]

  var signs: List<Sign> = [sign("holes", [95, 85, 45, 95]), sign("stunted", [90, 90, 45, 95])]
  if each(false, true) { signs.reverse() }
  policy = Policy { ..usual_policy, question_limit: 2 }
  expect first_step(guide_of(causes, signs, policy)) == :ask("holes")
}

test "a tie goes by the best plan for the causes, which needn't be the best for the advice" {
  signs = [
    sign("holes", [90, 90, 10]),
    sign("frass", [90, 90, 10]),
    sign("tunnels", [0, 100, 50], needs: said("frass", :yes)),
  ]

  (question_limit, best) = each((2, "frass"), (1, "holes"))
  guide = guide_of(pests_or_drought, signs, Policy { ..usual_policy, question_limit })
  expect first_step(guide) == :ask(best)
}
