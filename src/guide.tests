const causes: List<Cause> = [
  Cause { id: "rust", advice: "spray", prior: 1 },
  Cause { id: "drought", advice: "mulch", prior: 3 },
]

const questions: List<Question> = [Question { id: "spots" }, Question { id: "wilting" }]
const policy = Policy { question_limit: 2, required_confidence: 8_000 }

test "each estimate is requested once, and kept under its question and cause" {
  var requests = List<Text>()
  guide = Guide.load(causes, questions, policy, (question, cause) => {
    requests.push("{question}/{cause}")
    100 * requests.size
  })

  expect requests == ["spots/rust", "spots/drought", "wilting/rust", "wilting/drought"]
  expect guide.estimates["spots"] == [100, 200] and guide.estimates["wilting"] == [300, 400]
}

test "an estimate may be 0% or 100%" {
  guide =
    Guide.load(causes, questions, policy, (_, cause) => if cause == "rust" { 0 } else { 10_000 })
  expect guide.estimates["spots"] == [0, 10_000]
}

test "some estimate has to be over 1%, and any one will do" {
  (place, highest) = (each(1..=4), each(0, 100, 101))
  var count = 0
  _ = Guide.load(causes, questions, policy, (_, _) => {
    count += 1
    if count == place { highest } else { 0 }
  }) catch BadEstimate.none_over_one_percent {
    expect highest <= 100
    return
  }

  expect highest > 100
}

test "a missing or impossible estimate is named, and never guessed" {
  bad: Int? = each(none, some(-1), some(10_001))
  expect Guide.load(causes, questions, policy, (_, cause) => if cause == "rust" {
    5
  } else {
    bad
  }) fails BadEstimate.missing_or_out_of_range("spots", "drought")
}

test "nothing is requested for a bad catalog" {
  expect Guide.load(
    causes + causes,
    questions,
    policy,
    (_, _) => panic("requested"),
  ) fails BadCatalog.duplicate_cause("rust")
}
