package cropquestion

import (
	"fmt"
	"math/rand/v2"
	"testing"
	"time"
)

// randomSetup makes a catalog in which about a sixth of the causes show each sign, and a quarter of
// the questions are follow-ups.
func randomSetup(random *rand.Rand, causes, questions, limit int) setup {
	s := setup{policy: Policy{QuestionLimit: limit, RequiredConfidence: 80 * Percent}}
	for i := range causes {
		s.causes = append(s.causes, Cause{fmt.Sprint("cause", i), fmt.Sprint("advice", i*2/3), 1 + random.IntN(9)})
	}

	chances := map[[2]string]Chance{}
	for i := range questions {
		question := Question{ID: fmt.Sprint("sign", i), Effort: 1 + random.IntN(3)}
		if i%4 == 3 {
			question.Prerequisite = &Reply{s.questions[random.IntN(i)].ID, Yes}
		}
		s.questions = append(s.questions, question)

		for _, cause := range s.causes {
			percent := 2 + random.IntN(15)
			if random.IntN(6) == 0 {
				percent = 60 + random.IntN(36)
			}
			chances[[2]string{question.ID, cause.ID}] = Chance(percent) * Percent
		}
	}

	s.estimates = func(question, cause string) (Chance, error) { return chances[[2]string{question, cause}], nil }
	return s
}

// converse plays a farmer whose crop has this cause, and who doesn't know one answer in ten.
func converse(t *testing.T, random *rand.Rand, s setup, guide *Guide, cause Cause) (end Step, slowest time.Duration) {
	var replies []Reply
	for {
		start := time.Now()
		step := assess(t, guide, replies...).Step
		slowest = max(slowest, time.Since(start))

		ask, isAsk := step.(Ask)
		if !isAsk {
			return step, slowest
		}

		answer := No
		if chance, _ := s.estimates(ask.Question, cause.ID); random.IntN(10_000) < int(chance) {
			answer = Yes
		}
		if random.IntN(10) == 0 {
			answer = DontKnow
		}
		replies = append(replies, Reply{ask.Question, answer})
	}
}

// Run this with -v to see how long a call takes at each size.
func TestAdviceIsRightAsOftenAsRequired(t *testing.T) {
	for _, size := range []struct{ causes, questions, limit, farmers int }{
		{10, 20, 5, 300},
		{30, 60, 6, 100},
		{200, 500, 12, 10},
	} {
		random := rand.New(rand.NewPCG(1, 2))
		s := randomSetup(random, size.causes, size.questions, size.limit)
		guide := s.mustLoad(t)

		var fields []Cause
		for _, cause := range s.causes {
			for range cause.Prior {
				fields = append(fields, cause)
			}
		}

		var advised, right int
		var slowest time.Duration
		for range size.farmers {
			cause := fields[random.IntN(len(fields))]
			end, took := converse(t, random, s, guide, cause)
			slowest = max(slowest, took)
			if advice, isAdvice := end.(Advise); isAdvice {
				advised++
				if advice.Advice == cause.Advice {
					right++
				}
			}
		}

		t.Logf("%+v: %d advised, %d rightly, slowest call %v", size, advised, right, slowest)
		if advised == 0 || right*100 < advised*80 {
			t.Errorf("%+v: the advice was right for %d of %d", size, right, advised)
		}
	}
}
