package cropquestion

// #include "lib/cropquestion.h"
import "C"

import (
	"fmt"
	"runtime"
	"unsafe"
)

// Assess says what to do next, given all of a farmer's replies so far, in order. It remembers
// nothing between calls, so any process with the same guide can pick a conversation up.
func (guide *Guide) Assess(replies []Reply) (Assessment, error) {
	if guide.handle == nil {
		return Assessment{}, fmt.Errorf("%w: a Guide has to come from Load", ErrCatalog)
	}
	defer runtime.KeepAlive(guide.handle)

	var pins runtime.Pinner
	defer pins.Unpin()
	lent, err := lendReplies(&pins, replies)
	if err != nil {
		return Assessment{}, fmt.Errorf("%w: %w", ErrConversation, err)
	}

	// A call that stops loses its heap, so each has its own and only reads the guide's.
	heap := newHeap()
	defer freeHeap(heap)

	var result C.cropquestion_AssessmentOrBadConversation
	err = try(func() C.cropquestion_TryStatus {
		return C.cropquestion_try_assess(heap, guide.handle, lent, &result)
	})
	if err != nil {
		return Assessment{}, err
	}

	if result.kind != C.cropquestion_AssessmentOrBadConversation_ok {
		reason := member[C.cropquestion_BadConversation](&result.anon0)
		return Assessment{}, failure(ErrConversation, func(message *C.cropquestion_Text) C.cropquestion_TryStatus {
			return C.cropquestion_try_BadConversation_message(heap, reason, message)
		})
	}

	assessment := member[C.cropquestion_Assessment](&result.anon0)
	return Assessment{goStep(&assessment.step), goRanking(assessment.ranking)}, nil
}

func lendReplies(pins *runtime.Pinner, replies []Reply) (C.cropquestion_ReplySlice, error) {
	lent := make([]C.cropquestion_Reply, len(replies))
	for i, reply := range replies {
		var err error
		if lent[i], err = lendReply(pins, reply); err != nil {
			return C.cropquestion_ReplySlice{}, err
		}
	}

	pins.Pin(unsafe.SliceData(lent))
	return C.cropquestion_ReplySlice{data: unsafe.SliceData(lent), size: C.size_t(len(lent))}, nil
}

var reasons = []Reason{
	C.cropquestion_Referral_limit_reached:        LimitReached,
	C.cropquestion_Referral_nothing_worth_asking: NothingWorthAsking,
	C.cropquestion_Referral_no_cause_fits:        NoCauseFits,
}

func goStep(step *C.cropquestion_Step) Step {
	switch step.kind {
	case C.cropquestion_Step_ask:
		return Ask{goText(*member[C.cropquestion_Text](&step.anon0))}
	case C.cropquestion_Step_advise:
		advice := member[C.cropquestion_Advice](&step.anon0)
		return Advise{goText(advice.id), float64(advice.confidence)}
	case C.cropquestion_Step_refer:
		return Refer{reasons[*member[C.cropquestion_Referral](&step.anon0)]}
	}
	panic("cropquestion: the library returned an unknown kind of step")
}

func goRanking(list C.cropquestion_RankedCauseList) []RankedCause {
	var ranking []RankedCause
	for _, cause := range unsafe.Slice(list.data, list.size) {
		ranking = append(ranking, RankedCause{
			ID:          goText(cause.id),
			Advice:      goText(cause.advice),
			Probability: float64(cause.probability),
			FavoredBy:   goReplies(cause.favored_by),
		})
	}
	return ranking
}

func goReplies(list C.cropquestion_ReplyList) []Reply {
	var replies []Reply
	for _, reply := range unsafe.Slice(list.data, list.size) {
		replies = append(replies, Reply{goText(reply.question), answers[reply.answer]})
	}
	return replies
}
