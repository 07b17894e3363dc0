// Builds questions that tie exactly, though their rates are worked out from different numbers. So
// the right order is known without any floats.

import random
import /src/belief { Belief }
import /src/catalog { Cause, Policy, Reply, certain }
import /src/choice { best_first }
import /src/helpers { Sign, cause, fine_sign, guide_of, pick, said, usual_policy }

// Three ways to learn one sign for the same effort: as it is, with yes and no swapped, and on both
// sides of a fork that says nothing.
fn disguises(edit rng: random.Rng, id: Str, chances: [Int], effort: Int) -> List<Sign> {
  mirrored = chances.map(chance => certain - chance)
  fork = "{id} fork"
  [
    fine_sign(id, chances, effort),
    fine_sign("{id} mirrored", mirrored, effort),
    fine_sign(fork, List.filled(chances.size, rng.below(certain + 1))),
    fine_sign("{id} on yes", chances, effort - 1, said(fork, :yes)),
    fine_sign("{id} on no", mirrored, effort - 1, said(fork, :no)),
  ]
}

fn order(causes: [Cause], signs: [Sign], replies: [Reply]) -> List<Text> {
  policy = Policy { ..usual_policy, question_limit: replies.size + 2 }
  guide = guide_of(causes, signs, policy)
  best_first(guide, replies, Belief(guide, replies)).map(question => question.id)
}

fn check_ties(edit rng: random.Rng) {
  // The first two causes are a pair, with one advice. No other is much likelier than they are.
  (first, second) = (1 + rng.below(9), 1 + rng.below(9))
  scale = pick(edit rng, [1, 1_000_003, 1_000_000_000_000_000_003])
  var causes: List<Cause> = [cause("0", "0", first * scale), cause("1", "0", second * scale)]
  for at in 2..3 + rng.below(4) {
    causes.push(cause("{at}", "{rng.below(3)}", (1 + rng.below(9)) * pick(edit rng, [1, scale])))
  }

  // Signs that are very weak, or that only concern an unlikely cause, strain a float the most.
  (common, range) = (1_000 + rng.below(8_001), pick(edit rng, [1, 10, 100, 1_000]))
  even = List.filled_by(causes.size, at => {
    if at < 2 or rng.below(3) == 0 { common } else { common - range + rng.below(2 * range + 1) }
  })

  // This says just as much about the advice, and also tells the pair apart.
  var split = copy even
  step = pick(edit rng, [1, 100])
  split[0] += step * second
  split[1] -= step * first

  effort = pick(edit rng, [2, 3, 7, 10_000_000_000])
  var signs =
    disguises(edit rng, "1 split", split, effort) + disguises(edit rng, "2 even", even, effort)
  rng.shuffle(edit signs)
  open = signs.filter(one => one.question.prerequisite is none).map(one => one.question.id)

  // Earlier answers may leave very little doubt about the advice.
  chances =
    List.filled_by(causes.size, at => if at < 2 { 9_900 } else { pick(edit rng, [100, 9_900]) })
  earlier =
    List.filled_by(pick(edit rng, [0, 0, 1, 3, 6, 20, 79, 120]), at => fine_sign("q{at}", chances))
  replies = earlier.map(one => said(one.question.id, :yes))
  expect order(causes, signs + earlier, replies) == open.sorted_by(id => id.bytes[0])
}

test "exact ties go by information about the causes, and then by the catalog's order" (seed: u64) {
  var rng = random.new(seed)
  for _ in 0..10 { check_ties(edit rng) }
}
