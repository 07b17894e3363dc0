// A checked catalog, along with the agronomists' estimates for it.

import ./background {
  Background, are_valid_priors, are_valid_signs, check_priors, check_signs, has_local_priors,
  with_local_priors,
}
import ./catalog {
  BadCatalog, Cause, Chance, Policy, Question, check_catalog, has_distinct_causes, has_distinct_ids,
  has_firm_prerequisites,
}
import ./conversation { BadConversation }
import ./fields { first_bad_field, has_no_blanks, is_in_range }
import ./known { Known, await_firm_answers }

// It never changes once it's loaded, so any number of conversations can share one.
pub type Guide {
  pub readonly causes: List<Cause>,
  pub readonly questions: List<Question>,
  pub readonly policy: Policy,
  // For each question's id, the chance of a yes under each cause, in the order of `causes`.
  pub readonly estimates: Map<Text, List<Chance>>,
  // Nothing is known, except in a copy that `for_farm` has made.
  pub readonly known: Known,
  // What `to_ask` returns in such a copy. A loaded guide needs no second list.
  left_to_ask: List<Question>?,
}
  claim every _, chances in @estimates { chances.size == @causes.size }
  claim every question in @questions { @estimates.has(question.id) }
  claim has_distinct_causes(@causes) and has_distinct_ids(@questions)
  claim has_firm_prerequisites(@questions)
  claim has_no_blanks(@causes, @questions)
  claim is_in_range(@causes, @questions, @policy)
  claim @questions.is_empty() or has_one_over_one_percent(@questions, @estimates)
  claim @known.is_arranged(@questions) and @known.leaves(@questions, @to_ask())
  claim await_firm_answers(@known.arrivals)
  claim every one in @known.arrivals {
    @questions.any(question => question.id == one.sign.question)
  }
  claim has_distinct_ids(@to_ask()) and has_firm_prerequisites(@to_ask())
  claim every question in @to_ask() { @estimates.has(question.id) and question.id != "" }

spec fn has_one_over_one_percent(
  questions: [Question],
  estimates: Map<Text, List<Chance>>,
) -> Bool {
  any question in questions {
    estimates.get(question.id) is some(chances) and any chance in chances { chance > 100 }
  }
}

// The questions that aren't known, each with the reply that opens it as its prerequisite.
pub fn Guide.to_ask(self) -> [Question] {
  if @left_to_ask is some(left) { left } else { @questions }
}

const one_percent = 100

pub type BadEstimate =
  // The ids of its question and its cause.
  | missing_or_out_of_range(Text, Text)
  // They're almost surely bare percentages, and would leave the priors to decide the advice.
  | none_over_one_percent

export fn BadEstimate.message(self) -> Text {
  match self {
    :missing_or_out_of_range(question, cause) =>
      "there's no estimate from 0% to 100% for {question} under {cause}"
    :none_over_one_percent => "no estimate is over 1%; write 90% as 90 * Percent, not as 90"
  }
}

// Checks the catalog, and then requests `estimate(question, cause)` once for each pair of ids. That
// is the chance of a yes, in hundredths of a percent. Stops at the first that's missing or invalid.
export fn Guide.load(
  causes: [Cause],
  questions: [Question],
  policy: Policy,
  estimate: fn(Str, Str) -> Int?,
) -> Guide fails BadCatalog | BadEstimate {
  claim if succeeds {
    result.causes == causes and result.questions == questions and result.policy == policy
  }

  claim if succeeds {
    result.known.signs.is_empty() and result.to_ask() == questions
  }

  // Each estimate that's kept is what the service gave for that question and that cause.
  claim if succeeds {
    every question in questions {
      were_given(question.id, causes, result.estimates[question.id])
    }
  }

  // A field is named just when some field is wrong, and it's one of those.
  claim (fails BadCatalog.bad_field(_))
    == not (has_no_blanks(causes, questions) and is_in_range(causes, questions, policy))
  claim if fails BadCatalog.bad_field(field) { field.is_true_of(causes, questions, policy) }

  claim if fails BadCatalog(_) { request never called }

  // It only says that no estimate is over 1% if there are some, and all of them are from 0% to 1%.
  claim if fails BadEstimate.none_over_one_percent {
    not questions.is_empty() and every question in questions {
      any chances: List<Chance> {
        were_given(question.id, causes, chances) and every chance in chances { chance <= 100 }
      }
    }
  }

  if first_bad_field(causes, questions, policy) is some(field) { fail BadCatalog.bad_field(field) }
  check_catalog(causes, questions)

  var estimates = Map<Text, List<Chance>>()
  for question in questions {
    estimates[question.id] = request_all(question.id, causes, estimate)
  }

  prove every question in questions { were_given(question.id, causes, estimates[question.id]) }
  is_any_over =
    questions.any(question => estimates[question.id].any(chance => chance > one_percent))
  if not questions.is_empty() and not is_any_over { fail BadEstimate.none_over_one_percent }

  Guide { causes, questions, policy, estimates, known: Known {}, left_to_ask: none }
}

// A copy of the guide for one call, with what's known about that farm.
pub fn Guide.for_farm(self, farm: Background) -> Guide fails BadConversation {
  claim succeeds
    == (are_valid_signs(@questions, farm.known) and are_valid_priors(@causes, farm.priors))
  claim if succeeds { has_local_priors(@causes, farm.priors, result.causes) }
  claim if succeeds {
    result.known.signs == farm.known
      and result.questions == @questions
      and result.policy == @policy
      and identical(result.estimates, @estimates)
  }

  claim terminates
  claim never panics

  check_signs(@questions, farm.known)
  check_priors(@causes, farm.priors)

  known = Known(@questions, farm.known)
  causes = with_local_priors(@causes, farm.priors)
  Guide { ..self, causes, known, left_to_ask: known.left_to_ask(@questions) }
}

// `assess` counts the questions that are used by the replies that it's given. A "don't know" to a
// record uses one too, but is kept from `assess`, so it comes off the limit instead.
pub fn Guide.with_limit_lowered_by(take self, count: Size) -> Guide {
  proved require count <= @policy.question_limit

  policy = Policy { ..@policy, question_limit: @policy.question_limit - count }
  Guide { ..self, policy }
}

fn request_all(question: Str, causes: [Cause], estimate: fn(Str, Str) -> Int?) -> List<Chance> {
  claim if succeeds { were_given(question, causes, result) }

  var chances = List<Chance>()
  for cause in causes {
    given = request(question, cause.id, estimate)
    chances.push(as_chance(given) else fail BadEstimate.missing_or_out_of_range(question, cause.id))
  }

  chances
}

spec fn were_given(question: Str, causes: [Cause], chances: [Chance]) -> Bool {
  chances.size == causes.size and every at in 0..causes.size {
    any request(asked, under, _) returned given {
      asked == question
        and under == causes[at].id
        and given is some(chance)
        and chance == chances[at]
    }
  }
}

// Every request goes through here, since a claim can't name the calls of a callback.
fn request(question: Str, cause: Str, estimate: fn(Str, Str) -> Int?) -> Int? {
  estimate(question, cause)
}

fn as_chance(estimate: Int?) -> Chance? { Chance.of(try estimate) }
