package cropquestion

import (
	"errors"
	"slices"
	"strings"
	"testing"
)

// A setup is Load's arguments, for a test to change.
type setup struct {
	causes    []Cause
	questions []Question
	policy    Policy
	estimates Estimates
}

func wormOrDrought() setup {
	percents := map[string]map[string]Chance{
		"holes":   {"worm": 90, "drought": 10},
		"wilting": {"worm": 20, "drought": 80},
		"frass":   {"worm": 60, "drought": 0},
	}
	return setup{
		causes:    []Cause{{"worm", "spray", 1}, {"drought", "mulch", 1}},
		questions: []Question{{"wilting", 1, nil}, {"holes", 1, nil}, {"frass", 1, &Reply{"holes", Yes}}},
		policy:    Policy{QuestionLimit: 3, RequiredConfidence: 80 * Percent},
		estimates: func(question, cause string) (Chance, error) {
			return percents[question][cause] * Percent, nil
		},
	}
}

func (s setup) load() (*Guide, error) { return Load(s.causes, s.questions, s.policy, s.estimates) }

func always(chance Chance) Estimates {
	return func(_, _ string) (Chance, error) { return chance, nil }
}

func expectError(t *testing.T, err, kind error, words string) {
	t.Helper()
	if !errors.Is(err, kind) || !strings.Contains(err.Error(), words) {
		t.Errorf("got error %v, want %v with %q", err, kind, words)
	}
}

func TestLoadRefusesBadInput(t *testing.T) {
	for _, test := range []struct {
		kind  error
		words string
		spoil func(*setup)
	}{
		{ErrCatalog, "there are no causes", func(s *setup) { s.causes = nil }},
		{ErrCatalog, "cause worm is listed twice", func(s *setup) { s.causes[1].ID = "worm" }},
		{ErrCatalog, "question holes is listed twice", func(s *setup) { s.questions[0].ID = "holes" }},
		{ErrCatalog, "of frass isn't a known question", func(s *setup) { s.questions[1].ID = "spots" }},
		{ErrCatalog, "a yes or a no", func(s *setup) { s.questions[2].Prerequisite.Answer = Probably }},
		{ErrCatalog, "isn't an answer", func(s *setup) { s.questions[2].Prerequisite.Answer = "" }},
		{ErrCatalog, "in a circle", func(s *setup) { s.questions[1].Prerequisite = &Reply{"frass", No} }},
		{ErrEstimate, "wilting under worm", func(s *setup) { s.estimates = always(100*Percent + 1) }},
		{ErrEstimate, "wilting under worm", func(s *setup) { s.estimates = always(-1) }},
		{ErrEstimate, "panic", func(s *setup) { s.estimates = nil }},
		{ErrCatalog, "Prior of cause worm is 0", func(s *setup) { s.causes[0].Prior = 0 }},
		{ErrCatalog, "Effort of question wilting is 0", func(s *setup) { s.questions[0].Effort = 0 }},
		{ErrCatalog, "QuestionLimit is -1", func(s *setup) { s.policy.QuestionLimit = -1 }},
		{ErrCatalog, "LookaheadLimit is -1", func(s *setup) { s.policy.LookaheadLimit = -1 }},
		{ErrCatalog, "RequiredConfidence is 50%", func(s *setup) { s.policy.RequiredConfidence = 50 * Percent }},
		{ErrCatalog, "HedgeConfidence is 101%", func(s *setup) { s.policy.HedgeConfidence = 101 * Percent }},
		{ErrCatalog, "AmpleConfidence is 79%", func(s *setup) { s.policy.AmpleConfidence = 79 * Percent }},
		{ErrStopped, "isn't of its type", func(s *setup) { s.causes[0].ID = "\xff" }},
	} {
		spoiled := wormOrDrought()
		test.spoil(&spoiled)
		_, err := spoiled.load()
		expectError(t, err, test.kind, test.words)
	}
}

func TestFirstFaultOfACatalogIsNamed(t *testing.T) {
	s := mostlyWorm([2]Chance{90, 10})
	s.questions = []Question{{"holes", 0, nil}, {"holes", 1, nil}}
	s.causes[0].Prior, s.causes[1].Prior, s.policy.QuestionLimit = 1, 0, -1
	for _, fault := range []struct {
		words string
		mend  func()
	}{
		{"the Prior of cause drought is 0", func() { s.causes[1].Prior = 1 }},
		{"the Effort of question holes is 0", func() { s.questions[0].Effort = 1 }},
		{"QuestionLimit is -1", func() { s.policy.QuestionLimit = 3 }},
		{"question holes is listed twice", func() { s.questions = s.questions[:1] }},
	} {
		_, err := s.load()
		expectError(t, err, ErrCatalog, fault.words)
		fault.mend()
	}

	_, err := s.load()
	expectError(t, err, ErrEstimate, "no estimate is over 1%")
}

func TestLoadRequestsEstimatesUntilOneFails(t *testing.T) {
	down := errors.New("the database is down")
	var requests []string
	s := wormOrDrought()
	s.estimates = func(question, cause string) (Chance, error) {
		requests = append(requests, question+"/"+cause)
		if question == "holes" {
			return 0, down
		}
		return 50 * Percent, nil
	}

	_, err := s.load()
	expectError(t, err, down, "holes under worm")
	if want := []string{"wilting/worm", "wilting/drought", "holes/worm"}; !slices.Equal(requests, want) {
		t.Errorf("requested %v, want %v", requests, want)
	}
}

// mostlyWorm has a question for each pair of estimates, which are for the worm and for drought.
func mostlyWorm(pairs ...[2]Chance) setup {
	s := wormOrDrought()
	s.causes[0].Prior, s.policy.QuestionLimit = 5, 2
	ids := []string{"holes", "dry"}[:len(pairs)]
	s.questions = nil
	for _, id := range ids {
		s.questions = append(s.questions, Question{ID: id, Effort: 1})
	}

	s.estimates = func(question, cause string) (Chance, error) {
		return pairs[slices.Index(ids, question)][slices.Index([]string{"worm", "drought"}, cause)], nil
	}
	return s
}

func TestBarePercentagesAreRefused(t *testing.T) {
	for _, holes := range [][2]Chance{{90, 10}, {1 * Percent, 0}, {0, 0}} {
		guide, err := mostlyWorm(holes).load()
		expectError(t, err, ErrEstimate, "no estimate is over 1%")
		expectError(t, err, ErrEstimate, "90% as 90 * Percent")
		expectEqual(t, guide, (*Guide)(nil))
	}

	_, err := mostlyWorm([2]Chance{90, 10}, [2]Chance{20, -1}).load()
	expectError(t, err, ErrEstimate, "for dry under drought")
}

func TestCatalogLoadsWithOneEstimateOverOnePercentOrWithNone(t *testing.T) {
	spray := Advise{"spray", 5.0 / 6}
	expectEqual(t, assess(t, mostlyWorm([2]Chance{101, 10}).mustLoad(t)).Step, spray)
	expectEqual(t, assess(t, mostlyWorm().mustLoad(t)).Step, spray)

	mixed := mostlyWorm([2]Chance{90, 10}, [2]Chance{20 * Percent, 80 * Percent})
	expectEqual(t, assess(t, mixed.mustLoad(t)).Step, Ask{"dry"})
}
