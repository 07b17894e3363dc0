package cropquestion

import "testing"

// A mistake is a change to a good catalog, and the reason that Load should give for refusing it.
type mistake struct {
	reason string
	spoil  func(*setup)
}

func expectEachRefused(t *testing.T, mistakes []mistake) {
	for _, mistake := range mistakes {
		t.Run(mistake.reason, func(t *testing.T) {
			s := maize(3, holes, droppings)
			mistake.spoil(&s)
			expectEqual(t, s.refusal(t), mistake.reason)
		})
	}
}

func TestBlankIsRefusedAndNamed(t *testing.T) {
	expectEachRefused(t, []mistake{
		{"the Advice of cause drought is empty", func(s *setup) { s.causes[1].Advice = "" }},
		{"the Advice of cause worm is empty", func(s *setup) { s.causes[0].Advice, s.causes[1].Advice = "", "" }},
		{"the ID of the cause at index 1 is empty", func(s *setup) { s.causes[1].ID = "" }},
		{"the ID of the question at index 2 is empty", func(s *setup) {
			s.questions = append(s.questions, Question{Effort: 1})
		}},
		{
			`the Prerequisite.Answer of question "droppings" at index 1 must be a yes or a no: "" isn't an answer to holes`,
			func(s *setup) { s.questions[1].Prerequisite.Answer = "" },
		},

		// The blank is named, and not the repeated id or the lost prerequisite that follows from it.
		{"the ID of the cause at index 0 is empty", func(s *setup) { s.causes[0].ID, s.causes[1].ID = "", "" }},
		{"the ID of the question at index 0 is empty", func(s *setup) { s.questions[0].ID = "" }},
	})
}

func TestSpaceIsNotBlank(t *testing.T) {
	s := maize(3, holes, droppings)
	s.causes[1].Advice = " "
	expectEqual(t, assess(t, s.mustLoad(t), Reply{"holes", No}).Step, Advise{" ", 0.9})
}

func TestBadNumberIsRefusedAndNamed(t *testing.T) {
	const confidence = ", but must be over 50% and at most 100%"
	const ample = ", but must be at least the RequiredConfidence of 80% and at most 100%"
	expectEachRefused(t, []mistake{
		{"the Prior of cause drought is 0, but must be at least 1", func(s *setup) { s.causes[1].Prior = 0 }},
		{"the Effort of question droppings is -3, but must be at least 1", func(s *setup) { s.questions[1].Effort = -3 }},
		{"QuestionLimit is -1, but must be at least 0", func(s *setup) { s.policy.QuestionLimit = -1 }},
		{"LookaheadLimit is -1, but must be at least 0", func(s *setup) { s.policy.LookaheadLimit = -1 }},
		{"RequiredConfidence is 0.8%" + confidence, func(s *setup) { s.policy.RequiredConfidence = 80 }},
		{"RequiredConfidence is 0%" + confidence, func(s *setup) { s.policy.RequiredConfidence = 0 }},
		{"RequiredConfidence is 100.01%" + confidence, func(s *setup) { s.policy.RequiredConfidence = 10001 }},
		{"HedgeConfidence is 50%" + confidence, func(s *setup) { s.policy.HedgeConfidence = 50 * Percent }},
		{"AmpleConfidence is 79%" + ample, func(s *setup) { s.policy.AmpleConfidence = 79 * Percent }},
		{"AmpleConfidence is -0.05%" + ample, func(s *setup) { s.policy.AmpleConfidence = -5 }},
		{"AmpleConfidence is 101%, but must be at least 80% and at most 100%", func(s *setup) {
			s.policy.AmpleConfidence = 101 * Percent
		}},
	})
}

func TestEdgesOfTheRangesLoad(t *testing.T) {
	s := maize(3, holes, droppings)
	s.policy.RequiredConfidence, s.policy.AmpleConfidence = 5001, 5001
	s.policy.HedgeConfidence, s.policy.LookaheadLimit = 100*Percent, 1
	guide := s.mustLoad(t)
	expectEqual(t, assess(t, guide).Step, Ask{"holes"})
	expectEqual(t, assess(t, guide, Reply{"holes", Yes}).Step, Advise{"spray", 0.9})

	s = maize(0, holes, droppings)
	expectEqual(t, assess(t, s.mustLoad(t)).Step, Refer{LimitReached})
}
