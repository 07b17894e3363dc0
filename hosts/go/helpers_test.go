package cropquestion

import (
	"errors"
	"math/rand/v2"
	"reflect"
	"strings"
	"testing"
)

// A setup is Load's arguments, for a test to change.
type setup struct {
	causes    []Cause
	questions []Question
	policy    Policy
	estimates Estimates
}

func (s setup) load() (*Guide, error) { return Load(s.causes, s.questions, s.policy, s.estimates) }

func (s setup) mustLoad(t testing.TB) *Guide {
	t.Helper()
	guide, err := s.load()
	if err != nil {
		t.Fatal(err)
	}
	return guide
}

// refusal expects ErrCatalog, with no guide and no estimate requested, and returns the reason given.
func (s setup) refusal(t *testing.T) string {
	t.Helper()
	requests := 0
	s.estimates = func(_, _ string) (Chance, error) {
		requests++
		return 50 * Percent, nil
	}

	guide, err := s.load()
	if !errors.Is(err, ErrCatalog) || errors.Is(err, ErrStopped) || guide != nil || requests > 0 {
		t.Fatalf("got guide %v and error %v after %d requests, want just ErrCatalog", guide, err, requests)
	}
	return strings.TrimPrefix(err.Error(), ErrCatalog.Error()+": ")
}

func assess(t testing.TB, guide *Guide, replies ...Reply) Assessment {
	t.Helper()
	assessment, err := guide.Assess(replies)
	if err != nil {
		t.Error(err)
	}
	return assessment
}

func assessWith(t testing.TB, guide *Guide, background Background, replies ...Reply) FarmAssessment {
	t.Helper()
	assessment, err := guide.AssessWith(background, replies)
	if err != nil {
		t.Error(err)
	}
	return assessment
}

func expectEqual(t *testing.T, got, want any) {
	t.Helper()
	if !reflect.DeepEqual(got, want) {
		t.Errorf("got %+v, want %+v", got, want)
	}
}

func expectError(t *testing.T, err, kind error, words string) {
	t.Helper()
	if !errors.Is(err, kind) || !strings.Contains(err.Error(), words) {
		t.Errorf("got error %v, want %v with %q", err, kind, words)
	}
}

func answerAll(questions []Question, answer Answer) []Reply {
	var replies []Reply
	for _, question := range questions {
		replies = append(replies, Reply{question.ID, answer})
	}
	return replies
}

func pick[T any](random *rand.Rand, choices ...T) T { return choices[random.IntN(len(choices))] }
