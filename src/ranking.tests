import ./helpers { cause, guide_of, pests_or_drought, said, sign }

fn field() -> Guide {
  guide_of(pests_or_drought, [
    sign("holes", [60, 90, 5]),
    sign("wilting", [10, 40, 90]),
    sign("frass", [80, 20, 0]),
    sign("weeds", [30, 30, 30]),
    sign("snow", [0, 0, 0]),
  ])
}

fn ranking_of(guide: Guide, replies: [Reply]) -> List<RankedCause> {
  facts = guide.known.counted_with(replies)
  rank(guide, replies, facts, Belief(guide, facts))
}

fn ids(ranking: [RankedCause]) -> List<Text> { ranking.map(ranked => ranked.id) }

test "the likeliest cause is first, and ties keep the catalog's order" {
  expect ids(ranking_of(field(), [])) == ["drought", "worm", "borer"]

  ranking = ranking_of(field(), [said("holes", :yes)])
  expect ids(ranking) == ["borer", "worm", "drought"]
  expect ranking.map(ranked => ranked.advice) == ["spray", "spray", "mulch"]
  expect ranking.map(ranked => ranked.probability) == [0.5625, 0.375, 0.0625]
}

test "each cause lists just the replies that favor it" {
  (holes, no_wilting) = (said("holes", :probably), said("wilting", :no))
  ranking = ranking_of(field(), [holes, said("weeds", :yes), no_wilting, said("frass", :no)])
  expect ids(ranking) == ["borer", "worm", "drought"]
  expect ranking[0].favored_by == [holes, no_wilting, said("frass", :no)]
  expect ranking[1].favored_by == [holes, no_wilting]
  expect ranking[2].favored_by == [said("frass", :no)]
}

test "a cause that's ruled out isn't listed" {
  expect ids(ranking_of(field(), [said("frass", :yes)])) == ["worm", "borer"]
  expect ranking_of(field(), [said("snow", :yes)]).is_empty()
}

test "a don't know changes nothing, wherever it comes" {
  known: List<Reply> = [said("holes", :probably), said("wilting", :no)]
  var replies = copy known
  replies.insert(each(0..3), said(each("frass", "snow"), :dont_know))
  expect ranking_of(field(), replies) == ranking_of(field(), known)
}

test "the largest priors don't overflow, and a lead too small for a float still counts" {
  causes = [cause("a", "x", Int.max_value() - 1), cause("b", "y", Int.max_value())]
  guide = guide_of(causes, [sign("spots", [100, 0])])
  expect ids(ranking_of(guide, [])) == ["b", "a"]
  expect ranking_of(guide, [said("spots", :probably)]).map(ranked => ranked.favored_by.size)
    == [1, 0]
}

test "a follow-up favors the cause that it makes likelier, and not the one that it sets back" {
  (holes, frass) = (said("holes", :yes), said("frass", :yes))

  // Drought never leaves holes, so its estimate for their follow-up is about nobody.
  signs = [sign("holes", [90, 90, 0]), sign("frass", [80, 40, each(0, 100)], needs: holes)]
  guide = guide_of(pests_or_drought, signs)
  expect ranking_of(guide, [holes]).map(ranked => ranked.probability) == [0.5, 0.5]

  ranking = ranking_of(guide, [holes, frass])
  expect ids(ranking) == ["worm", "borer"]
  expect ranking.map(ranked => ranked.probability) == [2.0 / 3.0, 1.0 / 3.0]
  expect ranking[0].favored_by == [holes, frass]
  expect ranking[1].favored_by == [holes]
}

test "any other reply is judged alone, so it may favor a rival more among the causes that are left" {
  (holes, frass) = (said("holes", :yes), said("frass", :yes))
  guide = guide_of(pests_or_drought, [sign("holes", [90, 90, 0]), sign("frass", [80, 40, 0])])

  borer = ranking_of(guide, [holes, frass])[1]
  expect borer.id == "borer" and borer.probability == 1.0 / 3.0  // It was a half before the frass.
  expect borer.favored_by == [holes, frass]
}
