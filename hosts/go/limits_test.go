package cropquestion

import (
	"maps"
	"math"
	"math/big"
	"math/rand/v2"
	"slices"
	"testing"
)

func TestLongChainIsRated(t *testing.T) {
	expectEqual(t, assess(t, chain(3000, "q0").mustLoad(t)).Step, Ask{"q0"})
	expectEqual(t, assess(t, chain(3000, "none").mustLoad(t)).Step, Refer{NothingWorthAsking})
}

func TestLongChainIsFollowedToItsEnd(t *testing.T) {
	s := chain(2000, "q1999")
	s.causes[0].Prior, s.causes[1].Prior = math.MaxInt, math.MaxInt
	for i := range s.questions {
		s.questions[i].Effort = math.MaxInt
	}

	replies := answerAll(s.questions, Yes)
	for _, limit := range []int{0, 1, math.MaxInt} {
		s.policy.LookaheadLimit = limit
		guide := s.mustLoad(t)
		expectEqual(t, assess(t, guide).Step, Ask{"q0"})
		expectEqual(t, assess(t, guide, replies[:1999]...).Step, Ask{"q1999"})
		expectEqual(t, assess(t, guide, replies...).Step, Advise{"spray", 0.9})
	}
}

func TestLongConversationStaysExact(t *testing.T) {
	s := alike(2001, 9999, 1)
	s.causes[0].Prior, s.causes[1].Prior = math.MaxInt, math.MaxInt
	s.policy.HedgeConfidence = 9999
	guide := s.mustLoad(t)

	// The worm becomes far too unlikely for a float, and the rest of the answers bring it back.
	against, favoring := answerAll(s.questions[:1000], ProbablyNot), answerAll(s.questions[1000:2000], Probably)
	expectEqual(t, assess(t, guide, against...), Assessment{
		Step:    Ask{"q1000"},
		Ranking: []RankedCause{{"drought", "mulch", 1, against}, {"worm", "spray", 0, nil}},
	})

	even := append(against, favoring...)
	expectEqual(t, assess(t, guide, even...), Assessment{
		Step:    Ask{"q2000"},
		Ranking: []RankedCause{{"worm", "spray", 0.5, favoring}, {"drought", "mulch", 0.5, against}},
	})
	expectEqual(t, assess(t, guide, append(even, Reply{"q2000", Yes})...).Step, Advise{"spray", 0.9999})
}

// extremeSetup takes each of its numbers from the ends of its range.
func extremeSetup(random *rand.Rand) setup {
	s := randomSetup(random, 1+random.IntN(5), random.IntN(9), pick(random, 0, 1, 4, math.MaxInt-1, math.MaxInt))
	s.policy.RequiredConfidence = pick[Chance](random, 5001, 9999, 10_000)
	s.policy.AmpleConfidence = pick(random, 0, s.policy.RequiredConfidence, 10_000)
	s.policy.HedgeConfidence = pick[Chance](random, 5001, 9999, 10_000)
	s.policy.LookaheadLimit = pick(random, 1, math.MaxInt)
	for i := range s.causes {
		s.causes[i].Prior = pick(random, 1, math.MaxInt-1, math.MaxInt)
	}

	chances := map[[2]string]Chance{}
	for i, question := range s.questions {
		s.questions[i].Effort = pick(random, 1, math.MaxInt)
		for _, cause := range s.causes {
			chances[[2]string{question.ID, cause.ID}] = pick[Chance](random, 0, 1, 1, 9999, 9999, 10_000)
		}
	}

	// If no estimate is over 1%, Load takes them for a slip, such as 90 for 90%, and refuses the
	// catalog. There would be no guide to test, so draw again.
	if len(chances) > 0 && slices.Max(slices.Collect(maps.Values(chances))) <= Percent {
		return extremeSetup(random)
	}

	s.estimates = func(question, cause string) (Chance, error) { return chances[[2]string{question, cause}], nil }
	return s
}

func TestExtremeNumbersAlwaysGetAnAnswer(t *testing.T) {
	for seed := range uint64(3000) {
		random := rand.New(rand.NewPCG(seed, 0))
		guide := extremeSetup(random).mustLoad(t)

		var replies []Reply
		for {
			assessment, err := guide.Assess(replies)
			if err != nil {
				t.Fatalf("seed %d, after %v: %v", seed, replies, err)
			}

			total := 0.0
			for _, cause := range assessment.Ranking {
				total += cause.Probability
			}
			addsUp := math.Abs(total-1) < 1e-12
			if addsUp == (assessment.Step == Refer{NoCauseFits}) {
				t.Fatalf("seed %d, after %v: got %+v", seed, replies, assessment)
			}

			ask, isAsk := assessment.Step.(Ask)
			if !isAsk {
				break
			}
			replies = append(replies, Reply{ask.Question, pick(random, answers...)})
		}
	}
}

// The proofs stop at an exact fraction, so its rounding is compared with math/big's.
func TestProbabilitiesAreTheNearestFloats(t *testing.T) {
	for seed := range uint64(500) {
		random := rand.New(rand.NewPCG(seed, 0))
		count := random.IntN(200)
		chances := []Chance{Chance(1 + random.IntN(10_000)), Chance(1 + random.IntN(pick(random, 100, 10_000)))}
		s := alike(count, chances[0], chances[1])

		weights, total := map[string]*big.Int{}, new(big.Int)
		for i, chance := range chances {
			s.causes[i].Prior = 1 + random.IntN(math.MaxInt)
			weight := new(big.Int).Exp(big.NewInt(int64(chance)), big.NewInt(int64(count)), nil)
			weights[s.causes[i].ID] = weight.Mul(weight, big.NewInt(int64(s.causes[i].Prior)))
			total.Add(total, weight)
		}

		ranking := assess(t, s.mustLoad(t), answerAll(s.questions, Yes)...).Ranking
		expectEqual(t, len(ranking), 2)
		for _, cause := range ranking {
			if want, _ := new(big.Rat).SetFrac(weights[cause.ID], total).Float64(); cause.Probability != want {
				t.Fatalf("seed %d: got %v for %s, want %v", seed, cause.Probability, cause.ID, want)
			}
		}
	}
}
