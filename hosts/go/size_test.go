package cropquestion

import (
	"math/rand/v2"
	"testing"
	"time"
)

// converse plays a farmer whose crop has this cause, and who doesn't know one answer in ten.
func converse(t *testing.T, random *rand.Rand, s setup, guide *Guide, cause Cause) (end Step, slowest time.Duration) {
	var replies []Reply
	for {
		start := time.Now()
		step := assess(t, guide, replies...).Step
		slowest = max(slowest, time.Since(start))

		ask, isAsk := step.(Ask)
		if !isAsk {
			return step, slowest
		}

		answer := No
		if chance, _ := s.estimates(ask.Question, cause.ID); random.IntN(10_000) < int(chance) {
			answer = Yes
		}
		if random.IntN(10) == 0 {
			answer = DontKnow
		}
		replies = append(replies, Reply{ask.Question, answer})
	}
}

// Run this with -v to see how long a call takes at each size.
func TestAdviceIsRightAsOftenAsRequired(t *testing.T) {
	for _, size := range []struct{ causes, questions, limit, farmers int }{
		{10, 20, 5, 300},
		{30, 60, 6, 100},
		{200, 500, 12, 10},
	} {
		random := rand.New(rand.NewPCG(1, 2))
		s := randomSetup(random, size.causes, size.questions, size.limit)
		guide := s.mustLoad(t)

		var fields []Cause
		for _, cause := range s.causes {
			for range cause.Prior {
				fields = append(fields, cause)
			}
		}

		var advised, right int
		var slowest time.Duration
		for range size.farmers {
			cause := fields[random.IntN(len(fields))]
			end, took := converse(t, random, s, guide, cause)
			slowest = max(slowest, took)
			if advice, isAdvice := end.(Advise); isAdvice {
				advised++
				if advice.Advice == cause.Advice {
					right++
				}
			}
		}

		t.Logf("%+v: %d advised, %d rightly, slowest call %v", size, advised, right, slowest)
		if advised == 0 || right*100 < advised*80 {
			t.Errorf("%+v: the advice was right for %d of %d", size, right, advised)
		}
	}
}
