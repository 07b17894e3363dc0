// Short ways to write guides and conversations in tests.

import random
import ./catalog { Answer, Cause, Policy, Question, Reply }
import ./guide { Guide }

// A question, and the chance of a yes under each cause, in hundredths of a percent.
pub data Sign { question: Question, chances: List<Int> }

pub fn fine_sign(id: Str, chances: [Int], effort: Int = 1, needs: Reply? = none) -> Sign {
  Sign { question: Question { id, effort, prerequisite: needs }, chances }
}

pub fn sign(id: Str, percents: [Int], effort: Int = 1, needs: Reply? = none) -> Sign {
  fine_sign(id, percents.map(percent => percent * 100), effort, needs)
}

pub fn cause(id: Str, advice: Str, prior: Int = 1) -> Cause { Cause { id, advice, prior } }
pub fn said(question: Str, answer: Answer) -> Reply { Reply { question, answer } }

pub const usual_policy = Policy { question_limit: 3, required_confidence: 8_000 }
pub const worm_or_drought: List<Cause> = [cause("worm", "spray"), cause("drought", "mulch")]

// Two of these three share their advice.
pub const pests_or_drought: List<Cause> = [
  cause("worm", "spray"),
  cause("borer", "spray"),
  cause("drought", "mulch", 2),
]

pub fn guide_of(causes: [Cause], signs: [Sign], policy: Policy = usual_policy) -> Guide {
  Guide.load(causes, signs.map(one => one.question), policy, (question_id, cause_id) => {
    row = try signs.first_where(one => one.question.id == question_id)
    row.chances[try causes.find_where(one => one.id == cause_id)]
  })
}

// The usual two causes and the usual policy, but for its limit.
pub fn maize(question_limit: Int, signs: [Sign]) -> Guide {
  guide_of(worm_or_drought, signs, Policy { ..usual_policy, question_limit })
}

pub fn pick<T: Copy>(edit rng: random.Rng, choices: [T]) -> T { choices[rng.below(choices.size)] }

// If no estimate is over 1%, loading takes them for a slip, such as 90 for 90%, and refuses the
// catalog. There's then no guide to test, so a generator has to draw again.
pub fn look_like_bare_percentages(signs: [Sign]) -> Bool {
  signs.all(one => one.chances.all(chance => chance <= 100))
}
