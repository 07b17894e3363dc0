import ./catalog { Limit, Policy }
import ./conversation { is_open }
import ./helpers { Sign, cause, guide_of, said, sign, usual_policy, worm_or_drought }

// The first open question, in the catalog's order, that's worth asking.
fn chosen(guide: Guide, replies: [Reply] = []) -> Text? {
  open = guide.questions.filter(question => is_open(question, replies))
  open[try first_worth_asking(guide, replies, Belief(guide, replies), open)].id
}

fn limited_to(question_limit: Limit) -> Policy { Policy { ..usual_policy, question_limit } }

fn alike(count: Size, percents: [Int]) -> List<Sign> {
  List.filled_by(count, at => sign("q{at}", percents))
}

test "weak signs are worth asking only if enough of them fit in the limit" {
  // Each yes multiplies the odds by 1.5, and they have to reach 4.
  expect chosen(guide_of(worm_or_drought, alike(5, [60, 40]), limited_to(4))) == "q0"
  expect chosen(guide_of(worm_or_drought, alike(5, [60, 40]), limited_to(3))) is none
}

test "the last question isn't spent on one that can't decide anything" {
  signs = [sign("weak", [60, 40]), sign("strong", [90, 10])]
  expect chosen(guide_of(worm_or_drought, signs, limited_to(1))) == "strong"
  expect chosen(guide_of(worm_or_drought, signs, limited_to(2))) == "weak"
}

test "landing exactly on the required confidence gains an advice, and doesn't lose one" {
  expect chosen(guide_of(worm_or_drought, alike(2, [20, 10]))) == "q0"

  likely_worm = [cause("worm", "spray", 16), cause("drought", "mulch")]
  expect chosen(guide_of(likely_worm, alike(2, [10, 20]))) is none
  expect chosen(guide_of(likely_worm, alike(3, [10, 20]))) == "q0"
}

test "a chain of follow-ups counts only while it's open and fits in the limit" {
  signs = [
    sign("at_field", [50, 50]),
    sign("too_wet", [50, 50], needs: said("at_field", :yes)),
    sign("dig", [99, 1], needs: said("too_wet", :no)),
  ]

  guide = guide_of(worm_or_drought, signs)
  expect chosen(guide) == "at_field"
  expect chosen(guide, [said("at_field", each(:no, :probably, :dont_know))]) is none
  expect chosen(guide_of(worm_or_drought, signs, limited_to(2))) is none
}

test "an answer that no cause allows isn't a reason to ask" {
  expect chosen(guide_of(worm_or_drought, alike(2, [100, 0])), [said("q0", :yes)]) is none
}

test "a cause that's too unlikely for a float is still looked for" {
  dig = sign("dig", [50, 0], needs: said("at_field", :yes))
  signs = alike(200, [99, 1]) + [sign("at_field", [50, 50]), dig]
  replies = List.filled_by(200, at => said("q{at}", :no))
  expect chosen(guide_of(worm_or_drought, signs, limited_to(202)), replies) == "at_field"
}

test "when the lookahead runs out, it asks and doesn't give up" {
  policy = Policy { ..usual_policy, lookahead_limit: each(0..3) }
  expect chosen(guide_of(worm_or_drought, alike(3, [65, 35]), policy)) == "q0"
}

test "a large catalog of weak signs is ruled out without trying its runs" {
  policy = Policy { ..limited_to(6), lookahead_limit: 0 }
  expect chosen(guide_of(worm_or_drought, alike(100, [55, 45]), policy)) is none

  likely_worm = [cause("worm", "spray", 20), cause("drought", "mulch")]
  expect chosen(guide_of(likely_worm, alike(100, [55, 45]), policy)) is none
}
