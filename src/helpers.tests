// Short ways to write guides and conversations in tests.

import ./catalog { Answer, Cause, Policy, Question, Reply }
import ./guide { Guide }

// A question, and the percentage of yeses under each cause.
pub data Sign { question: Question, percents: List<Int> }

pub fn sign(id: Str, percents: [Int], effort: Int = 1, needs: Reply? = none) -> Sign {
  Sign { question: Question { id, effort, prerequisite: needs }, percents }
}

pub fn cause(id: Str, advice: Str, prior: Int = 1) -> Cause { Cause { id, advice, prior } }
pub fn said(question: Str, answer: Answer) -> Reply { Reply { question, answer } }

pub const usual_policy = Policy { question_limit: 3, required_confidence: 8_000 }
pub const worm_or_drought: List<Cause> = [cause("worm", "spray"), cause("drought", "mulch")]

// Two of these three share their advice.
pub const pests_or_drought: List<Cause> = [
  cause("worm", "spray"),
  cause("borer", "spray"),
  cause("drought", "mulch", 2),
]

pub fn guide_of(causes: [Cause], signs: [Sign], policy: Policy = usual_policy) -> Guide {
  Guide.load(causes, signs.map(one => one.question), policy, (question_id, cause_id) => {
    row = try signs.first_where(one => one.question.id == question_id)
    row.percents[try causes.find_where(one => one.id == cause_id)] * 100
  })
}
