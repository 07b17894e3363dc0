// Calls with a background, on a catalog that's small enough to work out by hand.

import /cropquestion { Assessment, Step, assess, assess_with }
import /src/background { Background, LocalPrior }
import /src/belief { Advice }
import /src/catalog { Answer, Policy, Reply }
import /src/guide { Guide }
import /src/helpers { Sign, cause, guide_of, maize, said, sign, usual_policy, worm_or_drought }
import /src/ranking { RankedCause }

const saw_holes = said("holes", :yes)
const saw_droppings = said("droppings", :yes)
const is_dry = said("dry", :yes)

const holes = sign("holes", [90, 10])
const droppings = sign("droppings", [90, 10], 2, saw_holes)
const dry = sign("dry", [20, 80])
const larva = sign("larva", [90, 10], 1, saw_droppings)
const three_signs: List<Sign> = [holes, droppings, dry]

fn local(id: Str, prior: Int) -> LocalPrior { LocalPrior { cause: id, prior } }
fn advise(id: Str, confidence: F64) -> Step { :advise(Advice { id, confidence }) }

fn knowing(guide: Guide, known: [Reply], replies: [Reply] = []) -> Assessment {
  assess_with(guide, Background { known }, replies)
}

fn ranked(assessment: Assessment, id: Str) -> RankedCause {
  assessment.ranking.first_where(one => one.id == id) else panic("the cause is still possible")
}

fn lists_no_known_sign(assessment: Assessment) -> Bool {
  assessment.ranking.all(one => one.favored_by_known.is_empty())
}

test "a local prior lasts for one call" {
  guide = maize(1, three_signs)
  background = Background { priors: [local("drought", 99)] }
  expect assess_with(guide, background, []).step == advise("mulch", 0.99)

  next = assess(guide, [])
  expect next.step == :ask("holes") and next.ranking.map(one => one.probability) == [0.5, 0.5]
}

test "reasons are judged from the local priors" {
  guide =
    guide_of([cause("a", "x"), cause("b", "y"), cause("c", "z")], [sign("holes", [90, 50, 10])])
  (common, is_favored) = each(("a", false), ("c", true))
  ranking = assess_with(guide, Background { priors: [local(common, 20)] }, [saw_holes]).ranking
  expect ranking.any(one => one.id == "b" and one.favored_by == [saw_holes]) == is_favored
}

test "a local prior for an unknown cause, a second one or one under 1 is refused" {
  guide = maize(3, three_signs)
  expect assess_with(guide, Background { priors: [local("rust", 2)] }, []) fails :unknown_cause(
    "rust"
  )

  twice = Background { priors: [local("worm", 2), local("drought", 1), local("worm", each(2, 3))] }
  expect assess_with(guide, twice, []) fails :repeated_prior("worm")

  zero = Background { priors: [local("drought", 0)] }
  expect assess_with(guide, zero, []) fails :low_prior("drought", 0)
}

test "known signs are free, and are listed apart from the replies" {
  (guide, known) = (maize(1, three_signs), [saw_holes, is_dry])
  start = knowing(guide, known)
  expect start.step == :ask("droppings") and ranked(start, "worm").probability == 9.0 / 13.0

  yes = knowing(guide, known, [saw_droppings])
  (worm, drought) = (ranked(yes, "worm"), ranked(yes, "drought"))
  expect yes.step == advise("spray", 81.0 / 85.0)
  expect worm.favored_by_known == [saw_holes] and worm.favored_by == [saw_droppings]
  expect drought.favored_by_known == [is_dry] and drought.favored_by.is_empty()

  expect knowing(guide, known, [said("droppings", :no)]).step == advise("mulch", 0.8)
  expect knowing(guide, known, [said("droppings", :dont_know)])
    == Assessment { step: :refer(:limit_reached), ranking: start.ranking }
}

test "a known sign may be given before the one that meets its prerequisite" {
  both = knowing(maize(0, three_signs), [saw_droppings, saw_holes])
  expect both.step == advise("spray", 81.0 / 82.0) and both.waiting.is_empty()
  expect ranked(both, "worm").favored_by_known == [saw_droppings, saw_holes]

  unsure = knowing(maize(0, three_signs), [saw_droppings, said("holes", :probably)])
  expect unsure.step == :refer(:limit_reached) and unsure.waiting == [saw_droppings]
  expect ranked(unsure, "worm").probability == 0.7
}

test "a waiting sign changes nothing until a reply meets its prerequisite" {
  (guide, known) = (maize(1, three_signs), [saw_droppings])
  start = knowing(guide, known)
  expect start.ranking == assess(guide, []).ranking and start.waiting == known

  yes = knowing(guide, known, [saw_holes])
  expect yes.step == advise("spray", 81.0 / 82.0) and yes.waiting.is_empty()

  no = knowing(guide, known, [said("holes", :no)])
  expect no.step == advise("mulch", 0.9) and no.waiting == known
}

test "a known don't know only keeps its question from being asked" {
  (guide, known) =
    (maize(3, three_signs), [said("holes", :dont_know), said("droppings", :dont_know)])
  expect knowing(guide, known)
    == Assessment { step: :ask("dry"), ranking: assess(guide, []).ranking }
  expect knowing(guide, known, [is_dry]).step == advise("mulch", 0.8)
}

test "known signs that fit no cause bring a referral before any question" {
  guide = maize(3, [sign("holes", [0, 0]), dry])
  expect knowing(guide, [saw_holes]) == Assessment { step: :refer(:no_cause_fits), ranking: [] }
}

test "a sign that's unknown or is known twice is refused" {
  guide = maize(3, three_signs)
  expect knowing(guide, [said("wilt", :yes)]) fails :unknown_sign("wilt")
  expect knowing(guide, [is_dry, said("dry", each(:yes, :dont_know))]) fails :repeated_sign("dry")
}

test "an unsure known sign doesn't meet a reply's prerequisite" {
  known = [said("holes", :probably)]
  expect knowing(maize(3, three_signs), known, [saw_droppings]) fails :unmet_prerequisite(
    "droppings"
  )
}

test "the prerequisite of a waiting sign is asked before a better question" {
  guide = maize(1, [sign("holes", [90, 10], 5), droppings, dry])
  expect assess(guide, []).step == :ask("dry")
  expect knowing(guide, [saw_droppings]).step == :ask("holes")
  expect knowing(guide, [said("droppings", :dont_know)]).step == :ask("dry")
}

test "only the direct prerequisite comes first" {
  guide = maize(3, [sign("holes", [90, 10], 5), droppings, larva, dry])
  known = [said("larva", :no)]
  expect knowing(guide, known).step == :ask("dry")
  expect knowing(guide, known, [saw_holes]).step == :ask("droppings")
}

test "a question gets no credit for a known follow-up, or for what lies beyond one" {
  at_field = said("at_field", :yes)
  guide = maize(5, [
    sign("at_field", [50, 50]),
    sign("holes", [50, 50], needs: at_field),
    sign("droppings", [each(50, 99), 50], needs: saw_holes),
    sign("larva", [99, 1], needs: saw_droppings),
    sign("weak", [55, 45]),
  ])

  expect assess(guide, []).step == :ask("at_field")
  expect knowing(guide, [saw_droppings]).step == :ask("weak")
}

test "stopping allows for a waiting sign, and for the questions that it opens" {
  policy = Policy { question_limit: 2, required_confidence: 9_900 }
  guide = guide_of(worm_or_drought, [holes, droppings, larva], policy)
  expect assess(guide, []).step == :refer(:nothing_worth_asking)

  (known, saw_larva) = ([saw_droppings], said("larva", :yes))
  expect knowing(guide, known).step == :ask("holes")
  expect knowing(guide, known, [saw_holes]).step == :ask("larva")
  expect knowing(guide, known, [saw_holes, saw_larva]).step == advise("spray", 729.0 / 730.0)
  expect knowing(guide, known, [saw_larva, saw_holes]) fails :unmet_prerequisite("larva")
}

test "a question is asked even if only an unsure answer leads to advice" {
  guide = maize(1, [holes, droppings])
  farm = Background { known: [said("droppings", :no)], priors: [local("worm", 3)] }
  start = assess_with(guide, farm, [])
  expect start.step == :ask("holes") and ranked(start, "worm").probability == 0.75

  (answer, probability) = each((Answer.yes, 0.75), (Answer.no, 0.25))
  firm = assess_with(guide, farm, [said("holes", answer)])
  expect firm.step == :refer(:limit_reached) and ranked(firm, "worm").probability == probability
  expect assess_with(guide, farm, [said("holes", :probably)]).step == advise("spray", 0.875)
}

test "a reply takes the place of a known sign, for that call" {
  (guide, known, it_rained) = (maize(3, three_signs), [is_dry], said("dry", :no))
  corrected = knowing(guide, known, [it_rained])
  (worm, drought) = (ranked(corrected, "worm"), ranked(corrected, "drought"))
  expect corrected.step == :ask("holes")
  expect worm.probability == 0.8 and worm.favored_by == [it_rained]
  expect drought.favored_by.is_empty() and lists_no_known_sign(corrected)
  expect knowing(guide, known, [it_rained, saw_holes]).step == advise("spray", 36.0 / 37.0)

  next = ranked(knowing(guide, known), "drought")
  expect next.probability == 0.8 and next.favored_by_known == known
}

test "a reply that agrees with the record counts once, and uses up a question" {
  (guide, known) = (maize(1, three_signs), [is_dry])
  agreed = knowing(guide, known, [is_dry])
  expect agreed.step == advise("mulch", 0.8)
  expect ranked(agreed, "drought").favored_by == [is_dry] and lists_no_known_sign(agreed)
  expect knowing(guide, known, [is_dry, said("holes", :no)]) fails :too_many_replies
}

test "a correction sends a known follow-up back to waiting" {
  (guide, known) = (maize(1, three_signs), [saw_holes, saw_droppings])
  expect knowing(guide, known).step == advise("spray", 81.0 / 82.0)

  no = knowing(guide, known, [said("holes", :no)])
  expect no.step == advise("mulch", 0.9)
  expect no.waiting == [saw_droppings] and lists_no_known_sign(no)

  unsure = knowing(guide, known, [said("holes", :probably)])
  expect unsure.step == :refer(:limit_reached) and ranked(unsure, "worm").probability == 0.7
  expect unsure.waiting == [saw_droppings] and lists_no_known_sign(unsure)
}

test "a correction brings in a waiting sign" {
  (guide, known) = (maize(3, three_signs), [said("holes", :no), saw_droppings])
  start = knowing(guide, known)
  expect start.step == :ask("dry") and start.waiting == [saw_droppings]

  yes = knowing(guide, known, [saw_holes])
  worm = ranked(yes, "worm")
  expect yes.step == advise("spray", 81.0 / 82.0) and yes.waiting.is_empty()
  expect worm.favored_by == [saw_holes] and worm.favored_by_known == [saw_droppings]
}

test "a waiting sign is only corrected once its prerequisite is met" {
  (guide, known, no_droppings) = (maize(3, three_signs), [saw_droppings], said("droppings", :no))
  expect knowing(guide, known, [no_droppings]) fails :unmet_prerequisite("droppings")

  even = knowing(guide, known, [saw_holes, no_droppings])
  expect even.step == :ask("dry") and even.ranking.map(one => one.probability) == [0.5, 0.5]
  expect even.waiting.is_empty() and lists_no_known_sign(even)
}

test "a correction has to come before its follow-ups" {
  (guide, known) = (maize(3, three_signs), [saw_holes])
  in_order = knowing(guide, known, [saw_holes, saw_droppings])
  expect in_order.step == advise("spray", 81.0 / 82.0)
  expect ranked(in_order, "worm").favored_by == [saw_holes, saw_droppings]

  late = said("holes", each(:yes, :no))
  expect knowing(guide, known, [saw_droppings, late]) fails :unmet_prerequisite("droppings")
}

test "a correction has to come before a reply that rests on it through another known sign" {
  (guide, known) = (maize(3, [holes, droppings, larva]), [saw_holes, saw_droppings])
  expect knowing(guide, known, [said("larva", :yes), saw_holes]) fails :unmet_prerequisite("larva")
}

test "a reply takes the place of a known don't know" {
  guide = maize(3, three_signs)
  expect knowing(guide, [said("dry", :dont_know)], [is_dry]) == assess(guide, [is_dry])
}

test "a replaced sign is refused if it's known twice or answered twice" {
  (guide, it_rained) = (maize(3, three_signs), said("dry", :no))
  expect knowing(guide, [is_dry, is_dry], [it_rained]) fails :repeated_sign("dry")
  expect knowing(guide, [is_dry], [it_rained, it_rained]) fails :repeated_question("dry")
}

test "a don't know leaves the record standing, and the ranking as it was" {
  (guide, known) = (maize(3, three_signs), [said("holes", each(Answer.all)), saw_droppings, is_dry])
  before = knowing(guide, known)
  after = knowing(guide, known, [said(each("holes", "dry"), :dont_know)])
  expect after.ranking == before.ranking and after.waiting == before.waiting
}

test "a don't know to a record uses up a question" {
  (guide, known, dont_know) = (maize(1, three_signs), [saw_holes, is_dry], said("dry", :dont_know))
  expect knowing(guide, known).step == :ask("droppings")
  expect knowing(guide, known, [dont_know]).step == :refer(:limit_reached)
  expect knowing(guide, known, [dont_know, saw_droppings]) fails :too_many_replies
}

test "after a don't know, follow-ups go by the record" {
  (guide, dont_know) = (maize(2, [holes, droppings]), said("holes", :dont_know))
  replies = [dont_know, saw_droppings]
  expect knowing(guide, [saw_holes], [dont_know]).step == :ask("droppings")
  expect knowing(guide, [saw_holes], replies).step == advise("spray", 81.0 / 82.0)
  expect knowing(guide, [said("holes", :no)], replies) fails :unmet_prerequisite("droppings")
}

test "a don't know to a record has to come in its turn, and only once" {
  (guide, dont_know, early) =
    (maize(3, three_signs), said("holes", :dont_know), said("droppings", :dont_know))
  expect knowing(guide, [saw_droppings], [early]) fails :unmet_prerequisite("droppings")
  expect knowing(guide, [saw_holes], [saw_droppings, dont_know]) fails :unmet_prerequisite(
    "droppings"
  )

  (first, second) = each((dont_know, dont_know), (dont_know, saw_holes), (saw_holes, dont_know))
  expect knowing(guide, [saw_holes], [first, second]) fails :repeated_question("holes")
}

test "a don't know to each of two records uses up two questions" {
  (signs, known) = ([holes, sign("droppings", [90, 10], 1, saw_holes), dry], [saw_holes, is_dry])
  replies = [said("holes", :dont_know), said("dry", :dont_know), saw_droppings]
  next = knowing(maize(3, signs), known, replies[..2])
  expect next.step == :ask("droppings") and ranked(next, "worm").probability == 9.0 / 13.0
  expect knowing(maize(3, signs), known, replies).step == advise("spray", 81.0 / 85.0)

  end = knowing(maize(2, signs), known, replies[..2])
  expect end.step == :refer(:limit_reached) and ranked(end, "worm").probability == 9.0 / 13.0
}

test "a correction can take ample confidence away" {
  policy = Policy { ..usual_policy, ample_confidence: 9_000 }
  guide = guide_of(worm_or_drought, [holes, dry], policy)
  expect knowing(guide, [saw_holes]).step == advise("spray", 0.9)

  unsure = knowing(guide, [saw_holes], [said("holes", :probably)])
  expect unsure.step == :ask("dry") and ranked(unsure, "worm").probability == 0.7
}
