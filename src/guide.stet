// A checked catalog, along with the agronomists' estimates for it.

import ./catalog { BadCatalog, Cause, Chance, Policy, Question, check_catalog, has_distinct_ids }

// It never changes once it's loaded, so any number of conversations can share one.
pub type Guide {
  pub readonly causes: List<Cause>,
  pub readonly questions: List<Question>,
  pub readonly policy: Policy,
  // For each question's id, the chance of a yes under each cause, in the order of `causes`.
  pub readonly estimates: Map<Text, List<Chance>>,
}
  claim every _, chances in @estimates { chances.size == @causes.size }
  claim has_distinct_ids(@questions)

pub data BadEstimate { question: Text, cause: Text }

export fn BadEstimate.message(self) -> Text {
  "there's no estimate from 0% to 100% for {@question} under {@cause}"
}

// Checks the catalog, and then requests `estimate(question, cause)` once for each pair of ids. That
// is the chance of a yes, in hundredths of a percent. Stops at the first that's missing or invalid.
export fn Guide.load(
  causes: [Cause],
  questions: [Question],
  policy: Policy,
  estimate: fn(Str, Str) -> Int?,
) -> Guide fails BadCatalog | BadEstimate {
  claim if succeeds {
    result.causes == causes and result.questions == questions and result.policy == policy
  }

  check_catalog(causes, questions)

  var estimates = Map<Text, List<Chance>>()
  for question in questions {
    estimates[question.id] = causes.map(cause => {
      as_chance(estimate(question.id, cause.id))
        else fail BadEstimate { question: question.id, cause: cause.id }
    })
  }

  Guide { causes, questions, policy, estimates }
}

fn as_chance(estimate: Int?) -> Chance? { Chance.of(try estimate) }
