package cropquestion

import (
	"fmt"
	"math"
	"math/big"
	"math/rand/v2"
	"slices"
	"strings"
	"testing"
)

// sometimes replaces a field with one of the choices, one time in eight.
func sometimes[T any](random *rand.Rand, field *T, choices ...T) {
	if random.IntN(8) == 0 {
		*field = pick(random, choices...)
	}
}

// carelessSetup may leave out any field, or put any number on either side of an end of its range.
func carelessSetup(random *rand.Rand) setup {
	counts := []int{math.MinInt, -1, 0, 1, math.MaxInt}
	chances := []Chance{math.MinInt, -1, 0, 80, 5000, 5001, 7999, 8000, 10_000, 10_001, math.MaxInt}

	s := randomSetup(random, 1+random.IntN(3), random.IntN(5), 3)
	for i := range s.causes {
		sometimes(random, &s.causes[i].ID, "")
		sometimes(random, &s.causes[i].Advice, "", " ")
		sometimes(random, &s.causes[i].Prior, counts...)
	}
	for i := range s.questions {
		sometimes(random, &s.questions[i].ID, "")
		sometimes(random, &s.questions[i].Effort, counts...)
		if needed := s.questions[i].Prerequisite; needed != nil {
			sometimes(random, &needed.Question, "")
			sometimes(random, &needed.Answer, "")
		}
	}

	sometimes(random, &s.policy.QuestionLimit, counts...)
	sometimes(random, &s.policy.LookaheadLimit, counts...)
	sometimes(random, &s.policy.RequiredConfidence, chances...)
	sometimes(random, &s.policy.AmpleConfidence, chances...)
	sometimes(random, &s.policy.HedgeConfidence, chances...)
	return s
}

func percentage(chance Chance) string {
	digits := big.NewRat(int64(chance), int64(Percent)).FloatString(2)
	return strings.TrimSuffix(strings.TrimRight(digits, "0"), ".") + "%"
}

// faults has, for each field that's wrong, the words that say which it is, where, and what it holds.
func (s setup) faults() (faults []string) {
	note := func(isWrong bool, format string, values ...any) {
		if isWrong {
			faults = append(faults, fmt.Sprintf(format, values...))
		}
	}

	// An id can't say where a field is if it's blank itself.
	for i, cause := range s.causes {
		note(cause.ID == "", "ID of the cause at index %d ", i)
		note(cause.ID != "" && cause.Advice == "", "Advice of cause %s ", cause.ID)
		note(cause.ID != "" && cause.Prior < 1, "Prior of cause %s is %d,", cause.ID, cause.Prior)
	}
	for i, question := range s.questions {
		note(question.ID == "", "ID of the question at index %d ", i)
		note(question.ID != "" && question.Effort < 1, "Effort of question %s is %d,", question.ID, question.Effort)
		if needed := question.Prerequisite; needed != nil {
			note(question.ID != "" && needed.Question == "", "prerequisite of %s isn't a known", question.ID)
			note(needed.Answer == "", "Prerequisite.Answer of question %q at index %d ", question.ID, i)
		}
	}

	required, ample, hedge := s.policy.RequiredConfidence, s.policy.AmpleConfidence, s.policy.HedgeConfidence
	note(s.policy.QuestionLimit < 0, "QuestionLimit is %d,", s.policy.QuestionLimit)
	note(s.policy.LookaheadLimit < 0, "LookaheadLimit is %d,", s.policy.LookaheadLimit)
	note(required <= 50*Percent || required > 100*Percent, "RequiredConfidence is %s,", percentage(required))
	note(ample != 0 && (ample < required || ample > 100*Percent), "AmpleConfidence is %s,", percentage(ample))
	note(hedge != 0 && (hedge <= 50*Percent || hedge > 100*Percent), "HedgeConfidence is %s,", percentage(hedge))
	return faults
}

func TestCatalogLoadsOrOneOfItsFaultsIsNamed(t *testing.T) {
	for seed := range uint64(20_000) {
		s := carelessSetup(rand.New(rand.NewPCG(seed, 0)))
		faults := s.faults()
		if len(faults) == 0 {
			assess(t, s.mustLoad(t))
			continue
		}

		reason := s.refusal(t)
		if !slices.ContainsFunc(faults, func(fault string) bool { return strings.Contains(reason, fault) }) {
			t.Fatalf("seed %d: got %q, want one of %q", seed, reason, faults)
		}
		expectEqual(t, s.refusal(t), reason)
	}
}
