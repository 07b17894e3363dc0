package cropquestion

// #include "lib/cropquestion.h"
import "C"

import (
	"fmt"
	"runtime"
	"unsafe"
)

// Assess says what to do next, given all of a farmer's replies so far, in order. It remembers
// nothing between calls, so any process with the same guide can pick a conversation up.
func (guide *Guide) Assess(replies []Reply) (Assessment, error) {
	return callAssess(guide, Background{}, replies, goAssessment)
}

// AssessWith is like [Guide.Assess], but starts from what's already known about the farm. The
// background isn't remembered, so pass it on each call.
//
// The service may read a known sign back to the farmer. The reply takes that sign's place, unless
// it's a DontKnow, which leaves the sign standing. Either way it counts toward the question limit,
// needs its prerequisite met, and has to come before any reply that rests on it.
func (guide *Guide) AssessWith(background Background, replies []Reply) (FarmAssessment, error) {
	return callAssess(guide, background, replies, goFarmAssessment)
}

// callAssess has convert copy the library's answer, before its heap is freed.
func callAssess[Result any](
	guide *Guide, background Background, replies []Reply, convert func(*C.cropquestion_Assessment) Result,
) (Result, error) {
	var nothing Result
	if guide.handle == nil {
		return nothing, fmt.Errorf("%w: a Guide has to come from Load", ErrCatalog)
	}
	defer runtime.KeepAlive(guide.handle)

	var pins runtime.Pinner
	defer pins.Unpin()
	farm, err := lendBackground(&pins, background)
	if err != nil {
		return nothing, fmt.Errorf("%w: %w", ErrConversation, err)
	}
	lent, err := lendReplies(&pins, replies)
	if err != nil {
		return nothing, fmt.Errorf("%w: %w", ErrConversation, err)
	}

	// A call that stops loses its heap, so each has its own and only reads the guide's.
	heap := newHeap()
	defer freeHeap(heap)

	var result C.cropquestion_AssessmentOrBadConversation
	err = try(func() C.cropquestion_TryStatus {
		if farm == nil {
			return C.cropquestion_try_assess(heap, guide.handle, lent, &result)
		}
		return C.cropquestion_try_assess_with(heap, guide.handle, farm, lent, &result)
	})
	if err != nil {
		return nothing, err
	}

	if result.kind != C.cropquestion_AssessmentOrBadConversation_ok {
		reason := member[C.cropquestion_BadConversation](&result.anon0)
		return nothing, failure(ErrConversation, func(message *C.cropquestion_Text) C.cropquestion_TryStatus {
			return C.cropquestion_try_BadConversation_message(heap, reason, message)
		})
	}

	return convert(member[C.cropquestion_Assessment](&result.anon0)), nil
}

// lendBackground returns nil for an empty background, which needs no copy of the guide.
func lendBackground(pins *runtime.Pinner, background Background) (*C.cropquestion_Background, error) {
	if len(background.Known) == 0 && len(background.Priors) == 0 {
		return nil, nil
	}

	known, err := lendReplies(pins, background.Known)
	if err != nil {
		return nil, fmt.Errorf("among the known signs, %w", err)
	}

	priors := make([]C.cropquestion_LocalPrior, len(background.Priors))
	for i, local := range background.Priors {
		priors[i].cause = lendText(pins, local.Cause)
		priors[i].prior = C.int64_t(local.Prior)
	}

	pins.Pin(unsafe.SliceData(priors))
	return &C.cropquestion_Background{
		known:  C.cropquestion_ReplyList{data: known.data, size: known.size},
		priors: C.cropquestion_LocalPriorList{data: unsafe.SliceData(priors), size: C.size_t(len(priors))},
	}, nil
}

func lendReplies(pins *runtime.Pinner, replies []Reply) (C.cropquestion_ReplySlice, error) {
	lent := make([]C.cropquestion_Reply, len(replies))
	for i, reply := range replies {
		var err error
		if lent[i], err = lendReply(pins, reply); err != nil {
			return C.cropquestion_ReplySlice{}, err
		}
	}

	pins.Pin(unsafe.SliceData(lent))
	return C.cropquestion_ReplySlice{data: unsafe.SliceData(lent), size: C.size_t(len(lent))}, nil
}

var reasons = []Reason{
	C.cropquestion_Referral_limit_reached:        LimitReached,
	C.cropquestion_Referral_nothing_worth_asking: NothingWorthAsking,
	C.cropquestion_Referral_no_cause_fits:        NoCauseFits,
}

func goStep(step *C.cropquestion_Step) Step {
	switch step.kind {
	case C.cropquestion_Step_ask:
		return Ask{goText(*member[C.cropquestion_Text](&step.anon0))}
	case C.cropquestion_Step_advise:
		advice := member[C.cropquestion_Advice](&step.anon0)
		return Advise{goText(advice.id), float64(advice.confidence)}
	case C.cropquestion_Step_refer:
		return Refer{reasons[*member[C.cropquestion_Referral](&step.anon0)]}
	}
	panic("cropquestion: the library returned an unknown kind of step")
}

func goAssessment(assessment *C.cropquestion_Assessment) Assessment {
	return Assessment{goStep(&assessment.step), goRanking(assessment.ranking, goCause)}
}

func goFarmAssessment(assessment *C.cropquestion_Assessment) FarmAssessment {
	return FarmAssessment{
		Step:    goStep(&assessment.step),
		Ranking: goRanking(assessment.ranking, goFarmCause),
		Waiting: goReplies(assessment.waiting),
	}
}

func goRanking[Entry any](list C.cropquestion_RankedCauseList, convert func(C.cropquestion_RankedCause) Entry) []Entry {
	var ranking []Entry
	for _, cause := range unsafe.Slice(list.data, list.size) {
		ranking = append(ranking, convert(cause))
	}
	return ranking
}

func goCause(cause C.cropquestion_RankedCause) RankedCause {
	return RankedCause{
		ID:          goText(cause.id),
		Advice:      goText(cause.advice),
		Probability: float64(cause.probability),
		FavoredBy:   goReplies(cause.favored_by),
	}
}

func goFarmCause(cause C.cropquestion_RankedCause) FarmCause {
	return FarmCause{goCause(cause), goReplies(cause.favored_by_known)}
}

func goReplies(list C.cropquestion_ReplyList) []Reply {
	var replies []Reply
	for _, reply := range unsafe.Slice(list.data, list.size) {
		replies = append(replies, Reply{goText(reply.question), answers[reply.answer]})
	}
	return replies
}
