package cropquestion

import (
	"runtime"
	"sync"
	"testing"
)

func TestConversationEndsInAdviceWithReasons(t *testing.T) {
	guide := maize(3, dry, holes, frass).mustLoad(t)
	replies := []Reply{{"holes", Yes}, {"frass", Yes}}
	expectEqual(t, assess(t, guide).Step, Ask{"holes"})
	expectEqual(t, assess(t, guide, replies[0]).Step, Ask{"frass"})
	expectEqual(t, assess(t, guide, replies...), Assessment{
		Step:    Advise{"spray", 1},
		Ranking: []RankedCause{{"worm", "spray", 1, replies}},
	})
}

func TestEachAnswerAtTheLimit(t *testing.T) {
	s := maize(1, dry, holes, frass)
	guide := s.mustLoad(t)
	expectEqual(t, assess(t, guide, Reply{"holes", Probably}).Step, Refer{LimitReached})

	s.policy.HedgeConfidence = 90 * Percent
	trusting := s.mustLoad(t)
	for answer, want := range map[Answer]Step{
		Yes:         Advise{"spray", 0.9},
		Probably:    Advise{"spray", 0.82},
		DontKnow:    Refer{LimitReached},
		ProbablyNot: Advise{"mulch", 0.82},
		No:          Advise{"mulch", 0.9},
	} {
		expectEqual(t, assess(t, trusting, Reply{"holes", answer}).Step, want)
	}
}

func TestDontKnowLeavesTheRanking(t *testing.T) {
	guide := maize(3, dry, holes, frass).mustLoad(t)
	before := assess(t, guide, Reply{"holes", Yes})
	after := assess(t, guide, Reply{"holes", Yes}, Reply{"frass", DontKnow})
	expectEqual(t, after, Assessment{Ask{"dry"}, before.Ranking})
}

func TestAmpleConfidenceStopsSooner(t *testing.T) {
	s := maize(3, dry, holes, frass)
	s.policy.AmpleConfidence = 90 * Percent
	expectEqual(t, assess(t, s.mustLoad(t), Reply{"holes", Yes}).Step, Advise{"spray", 0.9})
}

func TestSpentLookaheadAsksWhereTheDefaultRefers(t *testing.T) {
	// Four yeses would be enough, but the last two questions can't both be asked.
	s := alike(4, 60*Percent, 40*Percent)
	s.questions[2].Prerequisite = &Reply{"q0", Yes}
	s.questions[3].Prerequisite = &Reply{"q0", No}
	expectEqual(t, assess(t, s.mustLoad(t)).Step, Refer{NothingWorthAsking})

	s.policy.LookaheadLimit = 1
	expectEqual(t, assess(t, s.mustLoad(t)).Step, Ask{"q0"})
}

func TestIDsAreKeptByteForByte(t *testing.T) {
	ids := []string{" ", "\x00", "maji", "Maji", "maji ", "maji\x00", "m\u0169ti", "mu\u0303ti"}
	s := alike(len(ids), 90*Percent, 10*Percent)
	for i, id := range ids {
		s.questions[i].ID = id
	}

	guide := s.mustLoad(t)
	for i, id := range ids {
		expectEqual(t, assess(t, guide, answerAll(s.questions[:i], DontKnow)...).Step, Ask{id})
	}
}

func TestEarlyReferrals(t *testing.T) {
	s := maize(3, dry, holes, frass)
	chances := map[string]Chance{"dry": 50 * Percent, "holes": 0, "frass": 0}
	s.estimates = func(question, _ string) (Chance, error) { return chances[question], nil }
	guide := s.mustLoad(t)
	expectEqual(t, assess(t, guide).Step, Refer{NothingWorthAsking})
	expectEqual(t, assess(t, guide, Reply{"holes", Yes}), Assessment{Step: Refer{NoCauseFits}})
}

func TestBadConversationIsRefusedAndLeavesTheGuideUsable(t *testing.T) {
	guide := maize(3, dry, holes, frass).mustLoad(t)
	for _, test := range []struct {
		kind    error
		words   string
		replies []Reply
	}{
		{ErrConversation, "snow isn't a known question", []Reply{{"snow", Yes}}},
		{ErrConversation, "holes was answered twice", []Reply{sawHoles, sawHoles}},
		{ErrConversation, "frass was answered before", []Reply{{"frass", Yes}, sawHoles}},
		{ErrConversation, "more replies than", []Reply{sawHoles, sawHoles, sawHoles, sawHoles}},
		{ErrConversation, `"" isn't an answer to holes`, []Reply{{Question: "holes"}}},
		{ErrStopped, "isn't of its type", []Reply{{"\xff", Yes}}},
	} {
		_, err := guide.Assess(test.replies)
		expectError(t, err, test.kind, test.words)
		expectEqual(t, assess(t, guide).Step, Ask{"holes"})
	}
}

func TestZeroGuideIsRefused(t *testing.T) {
	_, err := new(Guide).Assess(nil)
	expectError(t, err, ErrCatalog, "has to come from Load")
}

func TestFarmersShareAGuideWhileOthersAreLoadedAndFreed(t *testing.T) {
	shared := maize(3, dry, holes, frass).mustLoad(t)
	var farmers sync.WaitGroup
	for _, answer := range answers {
		reply := Reply{"holes", answer}
		want := assess(t, shared, reply)
		farmers.Add(1)
		go func() {
			defer farmers.Done()
			for range 100 {
				expectEqual(t, assess(t, shared, reply), want)
				_, err := shared.Assess([]Reply{{"\xff", Yes}})
				expectError(t, err, ErrStopped, "isn't of its type")

				fresh, err := maize(3, dry, holes, frass).load()
				if err != nil {
					t.Error(err)
					return
				}
				expectEqual(t, assess(t, fresh, reply), want)
				runtime.GC()
			}
		}()
	}
	farmers.Wait()
}
