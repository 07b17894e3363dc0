// What the service knows about a farm without asking. It lasts for one call.

import ./catalog { Cause, Question, Reply, first_repeat }
import ./conversation { BadConversation }

pub data LocalPrior { cause: Text, prior: Int }
pub data Background { known: List<Reply> = [], priors: List<LocalPrior> = [] }

pub spec fn are_valid_signs(questions: [Question], signs: [Reply]) -> Bool {
  every at, sign in signs {
    (any question in questions { question.id == sign.question })
      and every earlier in 0..at { signs[earlier].question != sign.question }
  }
}

pub fn check_signs(questions: [Question], signs: [Reply]) fails BadConversation {
  claim succeeds == are_valid_signs(questions, signs)

  for sign in signs {
    if not questions.any(one => one.id == sign.question) { fail :unknown_sign(sign.question) }
  }

  if first_repeat(signs.map(sign => sign.question)) is some(id) { fail :repeated_sign(id) }
}

pub spec fn are_valid_priors(causes: [Cause], priors: [LocalPrior]) -> Bool {
  every at, local in priors {
    local.prior >= 1
      and (any cause in causes { cause.id == local.cause })
      and every earlier in 0..at { priors[earlier].cause != local.cause }
  }
}

pub fn check_priors(causes: [Cause], priors: [LocalPrior]) fails BadConversation {
  claim succeeds == are_valid_priors(causes, priors)

  for local in priors {
    if not causes.any(cause => cause.id == local.cause) { fail :unknown_cause(local.cause) }
    if local.prior < 1 { fail :low_prior(local.cause, local.prior) }
  }

  if first_repeat(priors.map(local => local.cause)) is some(id) { fail :repeated_prior(id) }
}

// Each cause has its local prior if there is one, and is otherwise as it was.
pub spec fn has_local_priors(causes: [Cause], priors: [LocalPrior], changed: [Cause]) -> Bool {
  changed.size == causes.size and every at, cause in causes {
    changed[at].id == cause.id
      and changed[at].advice == cause.advice
      and if priors.any(local => local.cause == cause.id) {
        any local in priors { local.cause == cause.id and local.prior == changed[at].prior }
      } else {
        changed[at].prior == cause.prior
      }
  }
}

pub fn with_local_priors(causes: [Cause], priors: [LocalPrior]) -> List<Cause> {
  claim has_local_priors(causes, priors, result)

  causes.map(cause => {
    prior = priors.first_where(local => local.cause == cause.id)?.prior else cause.prior
    Cause { ..cause, prior }
  })
}
