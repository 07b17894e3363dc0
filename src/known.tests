import ./catalog { Answer }
import ./helpers { said }

const holes = said("holes", :yes)
const frass = said("frass", :yes)
const larva = said("larva", :no)
const eggs = said("eggs", :probably)

const chain: List<Question> = [
  Question { id: "holes" },
  Question { id: "frass", prerequisite: holes },
  Question { id: "larva", prerequisite: frass },
  Question { id: "eggs", prerequisite: larva },
]

test "a chain of known signs counts from the start, in whatever order it's given" {
  var signs: List<Reply> = [holes, frass, larva, eggs]
  for at in 1..4 { signs.swap(at, each(0..=at)) }
  expect Known(chain, signs).counted_with([]) == [holes, frass, larva, eggs]
}

test "only the reply that a chain awaits brings it in" {
  known = Known(chain, [larva, frass])
  expect known.counted_with([]).is_empty() and known.waiting([]) == [larva, frass]
  expect known.counted_with([holes, eggs]) == [holes, frass, larva, eggs]

  other = said("holes", each(:probably, :dont_know, :probably_not, :no))
  expect known.counted_with([other]) == [other]
}

test "a sign waits for good if its prerequisite is known to have another answer" {
  known = Known(chain, [frass, said("holes", each(:probably, :dont_know, :probably_not, :no))])
  expect known.waiting([]) == [frass]
}

test "a known don't know neither counts nor waits" {
  known = Known(chain, [said("frass", :dont_know)])
  expect known.counted_with([holes]) == [holes] and known.waiting([]).is_empty()
}

test "a known question isn't left to ask, whatever its answer" {
  left = Known(chain, [said("frass", each(Answer.all))]).left_to_ask(chain)
  expect left.map(question => question.id) == ["holes", "larva", "eggs"]
}

test "the follow-up to a known sign opens when that sign counts" {
  expect Known(chain, [frass]).left_to_ask(chain)[1]
    == Question { id: "larva", prerequisite: holes }
  expect Known(chain, [frass, holes]).left_to_ask(chain) == [Question { id: "larva" }, chain[3]]
}
