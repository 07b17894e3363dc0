import ./catalog { Answer }

const saw_holes = Reply { question: "holes", answer: :yes }
const saw_frass = Reply { question: "frass", answer: :yes }
const holes = Question { id: "holes" }
const frass = Question { id: "frass", prerequisite: saw_holes }

test "any answer closes a question, even a don't know" {
  answer = each(Answer.all)
  expect is_open(holes, [])
  expect not is_open(holes, [Reply { question: "holes", answer }])
}

test "only the firm answer that it names opens a follow-up" {
  answer = each(Answer.all)
  expect not is_open(frass, [])
  expect is_open(frass, [Reply { question: "holes", answer }]) == (answer == :yes)
}

test "a conversation that keeps the rules is accepted" {
  check_replies([holes, frass], 0, [])
  check_replies([holes, frass], 2, [saw_holes, saw_frass])
}

test "a conversation that breaks a rule is refused" {
  expect check_replies([holes, frass], 1, [saw_holes, saw_frass]) fails :too_many_replies
  expect check_replies([holes], 2, [saw_holes, saw_frass]) fails :unknown_question("frass")
  expect check_replies([holes], 2, [saw_holes, saw_holes]) fails :repeated_question("holes")
  expect check_replies([holes, frass], 2, [saw_frass, saw_holes]) fails :unmet_prerequisite("frass")
}
