const rust = Cause { id: "rust", advice: "spray", prior: 1 }

fn follow_up(id: Str, parent: Str, answer: Answer = :yes) -> Question {
  Question { id, prerequisite: Reply { question: parent, answer } }
}

test "a catalog needs a cause, but no questions" {
  expect check_catalog([], []) fails :no_causes
  check_catalog([rust], [])
}

test "an id can't be listed twice" {
  spots = Question { id: "spots" }
  expect check_catalog([rust, rust], []) fails :duplicate_cause("rust")
  expect check_catalog([rust], [spots, spots]) fails :duplicate_question("spots")
}

test "a follow-up may be listed before its prerequisite" {
  check_catalog([rust], [follow_up("c", "b", :no), follow_up("b", "a"), Question { id: "a" }])
}

test "a prerequisite is a firm answer to a known question" {
  expect check_catalog([rust], [follow_up("b", "a")]) fails :unknown_prerequisite("b")

  unsure = follow_up("b", "a", each(:probably, :dont_know, :probably_not))
  expect check_catalog([rust], [Question { id: "a" }, unsure]) fails :unsure_prerequisite("b")
}

test "prerequisites can't go round in a circle" {
  expect check_catalog([rust], [follow_up("a", "a")]) fails :circular_prerequisite("a")

  questions = [follow_up("a", "b"), follow_up("b", "c"), follow_up("c", "b")]
  expect check_catalog([rust], questions) fails :circular_prerequisite("a")
}
