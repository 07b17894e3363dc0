const causes: List<Cause> = [
  Cause { id: "rust", advice: "spray", prior: 1 },
  Cause { id: "drought", advice: "mulch", prior: 3 },
]

const questions: List<Question> = [Question { id: "spots" }, Question { id: "wilting" }]
const policy = Policy { question_limit: 2, required_confidence: 8_000 }

test "each estimate is requested once, and kept under its question and cause" {
  var requests = List<Text>()
  guide = Guide.load(causes, questions, policy, (question, cause) => {
    requests.push("{question}/{cause}")
    requests.size
  })

  expect requests == ["spots/rust", "spots/drought", "wilting/rust", "wilting/drought"]
  expect guide.estimates["spots"] == [1, 2] and guide.estimates["wilting"] == [3, 4]
}

test "an estimate may be 0% or 100%" {
  chance = each(0, 10_000)
  expect Guide.load(causes, questions, policy, (_, _) => chance).estimates["spots"][0] == chance
}

test "a missing or impossible estimate is named, and never guessed" {
  bad: Int? = each(none, some(-1), some(10_001))
  expect Guide.load(causes, questions, policy, (_, cause) => if cause == "rust" {
    5
  } else {
    bad
  }) fails BadEstimate { question: "spots", cause: "drought" }
}

test "nothing is requested for a bad catalog" {
  expect Guide.load(
    causes + causes,
    questions,
    policy,
    (_, _) => panic("requested"),
  ) fails BadCatalog.duplicate_cause("rust")
}
