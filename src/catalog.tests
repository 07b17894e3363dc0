const rust = Cause { id: "rust", advice: "spray", prior: 1 }

fn follow_up(id: Str, parent: Str, answer: Answer = :yes) -> Question {
  Question { id, prerequisite: Reply { question: parent, answer } }
}

test "a catalog needs a cause, but no questions" {
  expect check_catalog([], []) fails :no_causes
  check_catalog([rust], [])
}

test "an id can't be listed twice" {
  spots = Question { id: "spots" }
  expect check_catalog([rust, rust], []) fails :duplicate_cause("rust")
  expect check_catalog([rust], [spots, spots]) fails :duplicate_question("spots")
}

test "a follow-up may be listed before its prerequisite" {
  check_catalog([rust], [follow_up("c", "b", :no), follow_up("b", "a"), Question { id: "a" }])
}

test "a prerequisite is a firm answer to a known question" {
  expect check_catalog([rust], [follow_up("b", "a")]) fails :unknown_prerequisite("b")

  unsure = follow_up("b", "a", each(:probably, :dont_know, :probably_not))
  expect check_catalog([rust], [Question { id: "a" }, unsure]) fails :unsure_prerequisite("b")
}

test "prerequisites can't go round in a circle" {
  expect check_catalog([rust], [follow_up("a", "a")]) fails :circular_prerequisite("a")

  questions = [follow_up("a", "b"), follow_up("b", "c"), follow_up("c", "b")]
  expect check_catalog([rust], questions) fails :circular_prerequisite("a")
}

test "a catalog is accepted just when every question could come to be asked" {
  // Each needs nothing, one of the four, or a question that isn't there.
  var questions = List<Question>()
  for at in 0..4 {
    parent = each(-1..5)
    questions.push(
      if parent < 0 { Question { id: "q{at}" } } else { follow_up("q{at}", "q{parent}") }
    )
  }

  var reached = Set<Text>()
  for _ in questions {
    for question in questions {
      if question.prerequisite is some(needed) and not reached.has(needed.question) { continue }
      reached.add(question.id)
    }
  }

  if reached.size == questions.size {
    check_catalog([rust], questions)
  } else if questions.any(question => question.prerequisite?.question == "q4") {
    expect check_catalog([rust], questions) fails :unknown_prerequisite(_)
  } else {
    expect check_catalog([rust], questions) fails :circular_prerequisite(_)
  }
}
