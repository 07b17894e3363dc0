package cropquestion

import (
	"fmt"
	"math"
	"math/rand/v2"
)

var sawHoles, sawDroppings, isDry = Reply{"holes", Yes}, Reply{"droppings", Yes}, Reply{"dry", Yes}

// A sign is a question, with its estimates under the two causes of maize.
type sign struct {
	question      Question
	worm, drought Chance
}

var (
	holes     = sign{Question{"holes", 1, nil}, 90 * Percent, 10 * Percent}
	droppings = sign{Question{"droppings", 2, &sawHoles}, 90 * Percent, 10 * Percent}
	frass     = sign{Question{"frass", 1, &sawHoles}, 60 * Percent, 0}
	dry       = sign{Question{"dry", 1, nil}, 20 * Percent, 80 * Percent}
)

func (s sign) withEstimates(worm, drought Chance) sign { return sign{s.question, worm, drought} }

// maize makes a catalog of these signs, in which a worm and drought are equally common. It shares
// nothing with any other, so a test may spoil it.
func maize(limit int, signs ...sign) setup {
	s := setup{
		causes: []Cause{{"worm", "spray", 1}, {"drought", "mulch", 1}},
		policy: Policy{QuestionLimit: limit, RequiredConfidence: 80 * Percent},
	}

	chances := map[string]map[string]Chance{}
	for _, one := range signs {
		if needed := one.question.Prerequisite; needed != nil {
			one.question.Prerequisite = &Reply{needed.Question, needed.Answer}
		}
		s.questions = append(s.questions, one.question)
		chances[one.question.ID] = map[string]Chance{"worm": one.worm, "drought": one.drought}
	}

	s.estimates = func(question, cause string) (Chance, error) { return chances[question][cause], nil }
	return s
}

// alike makes a catalog of questions that all have the same estimates, with no question limit.
func alike(count int, worm, drought Chance) setup {
	s := maize(math.MaxInt)
	for i := range count {
		s.questions = append(s.questions, Question{ID: fmt.Sprint("q", i), Effort: 1})
	}

	chances := map[string]Chance{"worm": worm, "drought": drought}
	s.estimates = func(_, cause string) (Chance, error) { return chances[cause], nil }
	return s
}

// chain makes each question need a yes to the one before. Only one of them says anything.
func chain(count int, telling string) setup {
	s := alike(count, 90*Percent, 10*Percent)
	for i := 1; i < count; i++ {
		s.questions[i].Prerequisite = &Reply{s.questions[i-1].ID, Yes}
	}

	tell := s.estimates
	s.estimates = func(question, cause string) (Chance, error) {
		if question == telling {
			return tell(question, cause)
		}
		return 50 * Percent, nil
	}
	return s
}

// randomSetup makes a catalog in which about a sixth of the causes show each sign, and a quarter of
// the questions are follow-ups.
func randomSetup(random *rand.Rand, causes, questions, limit int) setup {
	s := setup{policy: Policy{QuestionLimit: limit, RequiredConfidence: 80 * Percent}}
	for i := range causes {
		s.causes = append(s.causes, Cause{fmt.Sprint("cause", i), fmt.Sprint("advice", i*2/3), 1 + random.IntN(9)})
	}

	chances := map[[2]string]Chance{}
	for i := range questions {
		question := Question{ID: fmt.Sprint("sign", i), Effort: 1 + random.IntN(3)}
		if i%4 == 3 {
			question.Prerequisite = &Reply{s.questions[random.IntN(i)].ID, Yes}
		}
		s.questions = append(s.questions, question)

		for _, cause := range s.causes {
			percent := 2 + random.IntN(15)
			if random.IntN(6) == 0 {
				percent = 60 + random.IntN(36)
			}
			chances[[2]string{question.ID, cause.ID}] = Chance(percent) * Percent
		}
	}

	s.estimates = func(question, cause string) (Chance, error) { return chances[[2]string{question, cause}], nil }
	return s
}
