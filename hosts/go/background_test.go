package cropquestion

import (
	"math"
	"slices"
	"sync"
	"testing"
)

func knowing(signs ...Reply) Background       { return Background{Known: signs} }
func locally(priors ...LocalPrior) Background { return Background{Priors: priors} }

func TestKnownSignsAreFreeAndListedApart(t *testing.T) {
	guide, farm := maize(1, holes, droppings, dry).mustLoad(t), knowing(sawHoles, isDry)
	expectEqual(t, assessWith(t, guide, farm).Step, Ask{"droppings"})
	expectEqual(t, assessWith(t, guide, farm, sawDroppings), FarmAssessment{
		Step: Advise{"spray", 81.0 / 85},
		Ranking: []FarmCause{
			{RankedCause{"worm", "spray", 81.0 / 85, []Reply{sawDroppings}}, []Reply{sawHoles}},
			{RankedCause{"drought", "mulch", 4.0 / 85, nil}, []Reply{isDry}},
		},
	})
}

func TestWaitingSignIsListedAndChangesNothing(t *testing.T) {
	guide := maize(1, holes, droppings, dry).mustLoad(t)
	plain := assess(t, guide)
	want := FarmAssessment{Step: plain.Step, Ranking: []FarmCause{{plain.Ranking[0], nil}, {plain.Ranking[1], nil}}}
	expectEqual(t, assessWith(t, guide, Background{}), want)

	want.Waiting = []Reply{sawDroppings}
	expectEqual(t, assessWith(t, guide, knowing(sawDroppings)), want)
}

func TestBadBackgroundIsRefusedAndLeavesTheGuideUsable(t *testing.T) {
	guide := maize(3, holes, droppings, dry).mustLoad(t)
	before := assess(t, guide)
	for _, test := range []struct {
		kind    error
		words   string
		farm    Background
		replies []Reply
	}{
		{ErrConversation, "wilt is a known sign, but isn't a question", knowing(Reply{"wilt", Yes}), nil},
		{ErrConversation, "dry is a known sign twice", knowing(isDry, isDry), nil},
		{ErrConversation, `known signs, "maybe" isn't an answer to dry`, knowing(Reply{"dry", "maybe"}), nil},
		{ErrConversation, "dry is a known sign twice", knowing(isDry, isDry), []Reply{isDry}},
		{ErrConversation, `known signs, "maybe" isn't an answer to dry`, knowing(Reply{"dry", "maybe"}), []Reply{isDry}},
		{ErrConversation, "rust has a local prior, but isn't a cause", locally(LocalPrior{"rust", 2}), nil},
		{ErrConversation, "worm is given a local prior twice", locally(LocalPrior{"worm", 2}, LocalPrior{"worm", 2}), nil},
		{ErrConversation, "of drought is 0, but must be at least 1", locally(LocalPrior{"drought", 0}), nil},
		{ErrConversation, "of drought is -9223372036854775808,", locally(LocalPrior{"drought", math.MinInt}), nil},
		{ErrConversation, "droppings was answered before", knowing(Reply{"holes", Probably}), []Reply{sawDroppings}},
		{ErrStopped, "isn't of its type", knowing(Reply{"\xff", Yes}), nil},
		{ErrStopped, "isn't of its type", locally(LocalPrior{"\xff", 1}), nil},
	} {
		_, err := guide.AssessWith(test.farm, test.replies)
		expectError(t, err, test.kind, test.words)
		expectEqual(t, assess(t, guide), before)
	}
}

func TestFirstFaultOfACallIsNamed(t *testing.T) {
	guide := maize(3, holes, dry).mustLoad(t)
	farm := Background{Known: []Reply{{"wilt", Yes}}, Priors: []LocalPrior{{"drought", 0}}}
	replies := []Reply{{"snow", "maybe"}}
	for _, fault := range []struct {
		words string
		mend  func()
	}{
		{`"maybe" isn't an answer to snow`, func() { replies[0].Answer = Yes }},
		{"wilt is a known sign, but isn't a question", func() { farm.Known = nil }},
		{"the local prior of drought is 0", func() { farm.Priors = nil }},
		{"snow isn't a known question", func() { replies = nil }},
	} {
		_, err := guide.AssessWith(farm, replies)
		expectError(t, err, ErrConversation, fault.words)
		fault.mend()
	}
	expectEqual(t, assessWith(t, guide, farm, replies...).Step, Ask{"holes"})
}

func TestCountiesShareAGuideAtTheSameTime(t *testing.T) {
	shared := maize(0, holes, droppings, dry).mustLoad(t)
	plain := assess(t, shared)
	var counties sync.WaitGroup
	for _, prior := range []int{1, 2, 9, 99, 999} {
		farm := Background{Known: []Reply{isDry}, Priors: []LocalPrior{{"drought", prior}}}
		want := Advise{"mulch", float64(4*prior) / float64(4*prior+1)}
		counties.Add(1)
		go func() {
			defer counties.Done()
			for range 500 {
				expectEqual(t, assessWith(t, shared, farm).Step, want)
				expectEqual(t, assess(t, shared), plain)
			}
		}()
	}
	counties.Wait()
}

func TestOneReplyBringsInALongChainOfKnownSigns(t *testing.T) {
	s := chain(3000, "q2999")
	s.policy.QuestionLimit = 2
	guide := s.mustLoad(t)

	farm := locally(LocalPrior{"worm", math.MaxInt}, LocalPrior{"drought", math.MaxInt})
	farm.Known = answerAll(s.questions[1:2999], Yes)
	slices.Reverse(farm.Known)

	start := assessWith(t, guide, farm)
	expectEqual(t, start.Step, Ask{"q0"})
	expectEqual(t, start.Waiting, farm.Known)
	expectEqual(t, assessWith(t, guide, farm, Reply{"q0", Yes}).Step, Ask{"q2999"})
	expectEqual(t, assessWith(t, guide, farm, Reply{"q0", Yes}, Reply{"q2999", Yes}).Step, Advise{"spray", 0.9})
}

func TestCorrectionLastsForOneCallWhileOthersShareTheRecord(t *testing.T) {
	guide, county, itRained := maize(3, holes, droppings, dry).mustLoad(t), knowing(isDry), Reply{"dry", No}
	recorded := FarmAssessment{Step: Ask{"holes"}, Ranking: []FarmCause{
		{RankedCause{"drought", "mulch", 0.8, nil}, []Reply{isDry}},
		{RankedCause{"worm", "spray", 0.2, nil}, nil},
	}}
	corrected := FarmAssessment{Step: Ask{"holes"}, Ranking: []FarmCause{
		{RankedCause{"worm", "spray", 0.8, []Reply{itRained}}, nil},
		{RankedCause{"drought", "mulch", 0.2, nil}, nil},
	}}

	var farmers sync.WaitGroup
	for range 4 {
		farmers.Add(1)
		go func() {
			defer farmers.Done()
			for range 200 {
				expectEqual(t, assessWith(t, guide, county, itRained), corrected)
				expectEqual(t, assessWith(t, guide, county, Reply{"dry", DontKnow}), recorded)
				expectEqual(t, assessWith(t, guide, county), recorded)
			}
		}()
	}
	farmers.Wait()
}

func TestOneCorrectionShutsALongChainOfKnownSigns(t *testing.T) {
	s := chain(3000, "q2999")
	guide, farm := s.mustLoad(t), knowing(answerAll(s.questions, Yes)...)
	expectEqual(t, assessWith(t, guide, farm, Reply{"q1000", DontKnow}).Step, Advise{"spray", 0.9})

	shut := assessWith(t, guide, farm, Reply{"q1000", No})
	expectEqual(t, shut.Step, Refer{NothingWorthAsking})
	expectEqual(t, shut.Waiting, farm.Known[1001:])
}
