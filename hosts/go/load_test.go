package cropquestion

import (
	"errors"
	"slices"
	"testing"
)

func always(chance Chance) Estimates {
	return func(_, _ string) (Chance, error) { return chance, nil }
}

func TestLoadRefusesBadInput(t *testing.T) {
	for _, test := range []struct {
		kind  error
		words string
		spoil func(*setup)
	}{
		{ErrCatalog, "there are no causes", func(s *setup) { s.causes = nil }},
		{ErrCatalog, "cause worm is listed twice", func(s *setup) { s.causes[1].ID = "worm" }},
		{ErrCatalog, "question holes is listed twice", func(s *setup) { s.questions[0].ID = "holes" }},
		{ErrCatalog, "of frass isn't a known question", func(s *setup) { s.questions[1].ID = "spots" }},
		{ErrCatalog, "a yes or a no", func(s *setup) { s.questions[2].Prerequisite.Answer = Probably }},
		{ErrCatalog, "isn't an answer", func(s *setup) { s.questions[2].Prerequisite.Answer = "" }},
		{ErrCatalog, "in a circle", func(s *setup) { s.questions[1].Prerequisite = &Reply{"frass", No} }},
		{ErrEstimate, "dry under worm", func(s *setup) { s.estimates = always(100*Percent + 1) }},
		{ErrEstimate, "dry under worm", func(s *setup) { s.estimates = always(-1) }},
		{ErrEstimate, "panic", func(s *setup) { s.estimates = nil }},
		{ErrCatalog, "Prior of cause worm is 0", func(s *setup) { s.causes[0].Prior = 0 }},
		{ErrCatalog, "Effort of question dry is 0", func(s *setup) { s.questions[0].Effort = 0 }},
		{ErrCatalog, "QuestionLimit is -1", func(s *setup) { s.policy.QuestionLimit = -1 }},
		{ErrCatalog, "LookaheadLimit is -1", func(s *setup) { s.policy.LookaheadLimit = -1 }},
		{ErrCatalog, "RequiredConfidence is 50%", func(s *setup) { s.policy.RequiredConfidence = 50 * Percent }},
		{ErrCatalog, "HedgeConfidence is 101%", func(s *setup) { s.policy.HedgeConfidence = 101 * Percent }},
		{ErrCatalog, "AmpleConfidence is 79%", func(s *setup) { s.policy.AmpleConfidence = 79 * Percent }},
		{ErrStopped, "isn't of its type", func(s *setup) { s.causes[0].ID = "\xff" }},
	} {
		spoiled := maize(3, dry, holes, frass)
		test.spoil(&spoiled)
		_, err := spoiled.load()
		expectError(t, err, test.kind, test.words)
	}
}

func TestFirstFaultOfACatalogIsNamed(t *testing.T) {
	bare := holes.withEstimates(90, 10)
	s := maize(-1, bare, bare)
	s.causes[1].Prior, s.questions[0].Effort = 0, 0
	for _, fault := range []struct {
		words string
		mend  func()
	}{
		{"the Prior of cause drought is 0", func() { s.causes[1].Prior = 1 }},
		{"the Effort of question holes is 0", func() { s.questions[0].Effort = 1 }},
		{"QuestionLimit is -1", func() { s.policy.QuestionLimit = 3 }},
		{"question holes is listed twice", func() { s.questions = s.questions[:1] }},
	} {
		_, err := s.load()
		expectError(t, err, ErrCatalog, fault.words)
		fault.mend()
	}

	_, err := s.load()
	expectError(t, err, ErrEstimate, "no estimate is over 1%")
}

func TestLoadRequestsEstimatesUntilOneFails(t *testing.T) {
	down := errors.New("the database is down")
	var requests []string
	s := maize(3, dry, holes, frass)
	s.estimates = func(question, cause string) (Chance, error) {
		requests = append(requests, question+"/"+cause)
		if question == "holes" {
			return 0, down
		}
		return 50 * Percent, nil
	}

	_, err := s.load()
	expectError(t, err, down, "holes under worm")
	if want := []string{"dry/worm", "dry/drought", "holes/worm"}; !slices.Equal(requests, want) {
		t.Errorf("requested %v, want %v", requests, want)
	}
}

func TestBarePercentagesAreRefused(t *testing.T) {
	for _, pair := range [][2]Chance{{90, 10}, {1 * Percent, 0}, {0, 0}} {
		guide, err := maize(2, holes.withEstimates(pair[0], pair[1])).load()
		expectError(t, err, ErrEstimate, "no estimate is over 1%")
		expectError(t, err, ErrEstimate, "90% as 90 * Percent")
		expectEqual(t, guide, (*Guide)(nil))
	}

	_, err := maize(2, holes.withEstimates(90, 10), dry.withEstimates(20, -1)).load()
	expectError(t, err, ErrEstimate, "for dry under drought")
}

func TestCatalogLoadsWithOneEstimateOverOnePercentOrWithNone(t *testing.T) {
	firstStep := func(signs ...sign) Step {
		s := maize(2, signs...)
		s.causes[0].Prior = 5
		return assess(t, s.mustLoad(t)).Step
	}

	spray := Advise{"spray", 5.0 / 6}
	expectEqual(t, firstStep(holes.withEstimates(101, 10)), spray)
	expectEqual(t, firstStep(), spray)
	expectEqual(t, firstStep(holes.withEstimates(90, 10), dry), Ask{"dry"})
}
