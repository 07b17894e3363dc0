import random
import ./catalog { Answer, Policy }
import ./helpers {
  cause, guide_of, pests_or_drought, pick, said, sign, usual_policy, worm_or_drought,
}

fn order(guide: Guide, replies: [Reply] = []) -> List<Text> {
  best_first(guide, replies, Belief(guide, replies)).map(question => question.id)
}

test "at equal effort, the more telling question is first, and ties keep the catalog's order" {
  signs = [sign("weak", [60, 40]), sign("strong", [90, 10]), sign("mirror", [10, 90])]
  expect order(guide_of(worm_or_drought, signs)) == ["strong", "mirror", "weak"]
}

test "a question that says under twice as much isn't worth twice the effort" {
  signs = [sign("dig", [100, 0], 2), sign("look", [90, 10]), sign("glance", [80, 20])]
  expect order(guide_of(worm_or_drought, signs)) == ["look", "dig", "glance"]
}

test "telling apart causes with the same advice counts for nothing" {
  signs = [sign("which_pest", [100, 0, 50]), sign("wilting", [40, 40, 60])]
  expect order(guide_of(pests_or_drought, signs)) == ["wilting", "which_pest"]
}

test "signs that only decide the advice together come before one that says nothing" {
  causes = [cause("a", "x"), cause("b", "x"), cause("c", "y"), cause("d", "y")]
  signs = [
    sign("weeds", [37, 37, 37, 37]),
    sign("spots", [99, 1, 99, 1]),
    sign("curl", [99, 1, 1, 99]),
  ]

  expect order(guide_of(causes, signs)) == ["spots", "curl", "weeds"]
}

test "a question gets credit for its follow-up, but only if there's time to ask that" {
  opener = said("at_field", each(Answer.yes, Answer.no))
  signs = [sign("weak", [60, 40]), sign("at_field", [50, 50]), sign("dig", [99, 1], needs: opener)]
  guide = guide_of(worm_or_drought, signs)
  expect order(guide) == ["at_field", "weak"]
  expect order(guide, [opener]) == ["dig", "weak"]

  hurried = guide_of(worm_or_drought, signs, Policy { ..usual_policy, question_limit: 1 })
  expect order(hurried) == ["weak", "at_field"]
}

test "a follow-up that's seldom reached earns little credit" {
  dig = sign("dig", [99, 1], needs: said("at_field", :yes))
  guide = guide_of(worm_or_drought, [sign("at_field", [1, 1]), dig, sign("weak", [60, 40])])
  expect order(guide) == ["weak", "at_field"]
}

test "however little doubt is left, a question beats any harder or vaguer copy of it" (seed: u64) {
  var rng = random.new(seed)
  causes = List.filled_by(2 + rng.below(3), at => {
    cause("c{at}", "advice{rng.below(3)}", pick(edit rng, [1, 2, Int.max_value()]))
  })

  // The first cause has an estimate of its own, so the question always says something.
  sharp = [60] + causes[1..].map(_ => pick(edit rng, [0, 2, 50, 58, 98, 100]))
  worse = [
    sign("flat", List.filled(causes.size, pick(edit rng, [0, 37, 100]))),
    sign("vague", sharp.map(percent => (percent + 50) / 2)),
    sign("hard", sharp, 2),
  ]

  // Enough of these make a cause too unlikely for a float, but they never rule it out.
  percents = causes.map(_ => pick(edit rng, [1, 50, 99]))
  earlier = List.filled_by(pick(edit rng, [0, 3, 7, 20, 158, 200]), at => sign("q{at}", percents))
  policy = Policy { ..usual_policy, question_limit: earlier.size + 1 }
  guide = guide_of(causes, earlier + worse + [sign("sharp", sharp)], policy)

  ids = order(guide, earlier.map(one => said(one.question.id, :yes)))
  expect ids.first() == "sharp" and ids.last() == "flat"
}
