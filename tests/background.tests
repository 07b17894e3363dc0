// Calls with a background, on a catalog that's small enough to work out by hand.

import /cropquestion { Step, assess, assess_with }
import /src/background { Background, LocalPrior }
import /src/belief { Advice }
import /src/catalog { Policy }
import /src/guide { Guide }
import /src/helpers { Sign, cause, guide_of, said, sign, usual_policy, worm_or_drought }

const saw_holes = said("holes", :yes)

const holes = sign("holes", [90, 10])
const droppings = sign("droppings", [90, 10], 2, saw_holes)
const dry = sign("dry", [20, 80])

fn maize(question_limit: Int, signs: [Sign] = [holes, droppings, dry]) -> Guide {
  guide_of(worm_or_drought, signs, Policy { ..usual_policy, question_limit })
}

fn local(id: Str, prior: Int) -> LocalPrior { LocalPrior { cause: id, prior } }
fn advise(id: Str, confidence: F64) -> Step { :advise(Advice { id, confidence }) }

test "a local prior lasts for one call" {
  guide = maize(1)
  background = Background { priors: [local("drought", 99)] }
  expect assess_with(guide, background, []).step == advise("mulch", 0.99)

  next = assess(guide, [])
  expect next.step == :ask("holes") and next.ranking.map(one => one.probability) == [0.5, 0.5]
}

test "reasons are judged from the local priors" {
  guide =
    guide_of([cause("a", "x"), cause("b", "y"), cause("c", "z")], [sign("holes", [90, 50, 10])])
  (common, is_favored) = each(("a", false), ("c", true))
  ranking = assess_with(guide, Background { priors: [local(common, 20)] }, [saw_holes]).ranking
  expect ranking.any(one => one.id == "b" and one.favored_by == [saw_holes]) == is_favored
}

test "a local prior for an unknown cause, a second one or one under 1 is refused" {
  guide = maize(3)
  expect assess_with(guide, Background { priors: [local("rust", 2)] }, []) fails :unknown_cause(
    "rust"
  )

  twice = Background { priors: [local("worm", 2), local("drought", 1), local("worm", each(2, 3))] }
  expect assess_with(guide, twice, []) fails :repeated_prior("worm")

  zero = Background { priors: [local("drought", 0)] }
  expect assess_with(guide, zero, []) fails :low_prior("drought", 0)
}
