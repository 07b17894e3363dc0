package cropquestion

// #include "lib/cropquestion.h"
// extern cropquestion_IntOrNone cropquestionEstimate(void *, cropquestion_Str, cropquestion_Str);
import "C"

import (
	"cmp"
	"fmt"
	"runtime"
	"runtime/cgo"
	"unsafe"
)

// A Guide is a catalog with its estimates. It never changes, so any number of goroutines may use it
// at once. The garbage collector frees it.
type Guide struct {
	handle *C.cropquestion_Guide
}

// Load checks a catalog, and calls estimates once for each question and cause before it returns. If
// that fails or panics, Load stops there and returns the error.
//
// An empty ID or Advice, or a number that's out of range in the catalog or the policy, gives an
// [ErrCatalog] that says what to correct, before any estimate is requested. If there are estimates
// and none is over 1%, as when 90 is written for 90 * Percent, it gives an [ErrEstimate].
func Load(causes []Cause, questions []Question, policy Policy, estimates Estimates) (*Guide, error) {
	heap := newHeap()
	handle, err := load(heap, causes, questions, policy, estimates)
	if err != nil {
		freeHeap(heap)
		return nil, err
	}

	// The cleanup is on the handle, so that a copy of the Guide keeps the heap alive too.
	runtime.AddCleanup(handle, freeHeap, heap)
	return &Guide{handle}, nil
}

func load(
	heap *C.cropquestion_Heap, causes []Cause, questions []Question, policy Policy, estimates Estimates,
) (*C.cropquestion_Guide, error) {
	var pins runtime.Pinner
	defer pins.Unpin()

	lentQuestions, err := lendQuestions(&pins, questions)
	if err != nil {
		return nil, fmt.Errorf("%w: %w", ErrCatalog, err)
	}

	source := &estimateSource{estimates: estimates}
	context := cgo.NewHandle(source)
	defer context.Delete()

	var result C.cropquestion_GuideOrBadCatalogOrBadEstimate
	err = try(func() C.cropquestion_TryStatus {
		return C.cropquestion_try_Guide_load(
			heap, lendCauses(&pins, causes), lentQuestions, lendPolicy(policy),
			C.cropquestion_Guide_load_estimate(C.cropquestionEstimate), unsafe.Pointer(&context), &result)
	})

	switch {
	case err != nil:
		return nil, err
	case source.err != nil:
		return nil, source.err
	case result.kind != C.cropquestion_GuideOrBadCatalogOrBadEstimate_ok:
		return nil, loadFailure(heap, member[C.cropquestion_BadCatalogOrBadEstimate](&result.anon0))
	}
	return member[C.cropquestion_Guide](&result.anon0), nil
}

func loadFailure(heap *C.cropquestion_Heap, failed *C.cropquestion_BadCatalogOrBadEstimate) error {
	if failed.kind == C.cropquestion_BadCatalogOrBadEstimate_BadCatalog {
		reason := member[C.cropquestion_BadCatalog](&failed.anon0)
		return failure(ErrCatalog, func(message *C.cropquestion_Text) C.cropquestion_TryStatus {
			return C.cropquestion_try_BadCatalog_message(heap, reason, message)
		})
	}

	reason := member[C.cropquestion_BadEstimate](&failed.anon0)
	return failure(ErrEstimate, func(message *C.cropquestion_Text) C.cropquestion_TryStatus {
		return C.cropquestion_try_BadEstimate_message(heap, reason, message)
	})
}

// An estimateSource holds the service's error until the library has returned.
type estimateSource struct {
	estimates Estimates
	err       error
}

// request turns a panic into an error, since a panic mustn't unwind through the library.
func (source *estimateSource) request(question, cause string) (chance Chance, err error) {
	defer func() {
		if value := recover(); value != nil {
			err = fmt.Errorf("panic: %v", value)
		}
	}()
	return source.estimates(question, cause)
}

//export cropquestionEstimate
func cropquestionEstimate(context unsafe.Pointer, question, cause C.cropquestion_Str) C.cropquestion_IntOrNone {
	source := (*cgo.Handle)(context).Value().(*estimateSource)
	questionID, causeID := goString(question.data, question.size), goString(cause.data, cause.size)

	chance, err := source.request(questionID, causeID)
	if err != nil {
		source.err = fmt.Errorf("%w: %s under %s: %w", ErrEstimate, questionID, causeID, err)
		return C.cropquestion_IntOrNone{}
	}
	return C.cropquestion_IntOrNone{is_some: true, value: C.int64_t(chance)}
}

func lendCauses(pins *runtime.Pinner, causes []Cause) C.cropquestion_CauseSlice {
	lent := make([]C.cropquestion_Cause, len(causes))
	for i, cause := range causes {
		lent[i].id = lendText(pins, cause.ID)
		lent[i].advice = lendText(pins, cause.Advice)
		lent[i].prior = C.int64_t(cause.Prior)
	}

	pins.Pin(unsafe.SliceData(lent))
	return C.cropquestion_CauseSlice{data: unsafe.SliceData(lent), size: C.size_t(len(lent))}
}

func lendQuestions(pins *runtime.Pinner, questions []Question) (C.cropquestion_QuestionSlice, error) {
	lent := make([]C.cropquestion_Question, len(questions))
	for i, question := range questions {
		lent[i].id = lendText(pins, question.ID)
		lent[i].effort = C.int64_t(question.Effort)
		if question.Prerequisite != nil {
			needed, err := lendReply(pins, *question.Prerequisite)
			if err != nil {
				return C.cropquestion_QuestionSlice{}, fmt.Errorf(
					"the Prerequisite.Answer of question %q at index %d must be a yes or a no: %w", question.ID, i, err)
			}
			lent[i].prerequisite = C.cropquestion_ReplyOrNone{is_some: true, value: needed}
		}
	}

	pins.Pin(unsafe.SliceData(lent))
	return C.cropquestion_QuestionSlice{data: unsafe.SliceData(lent), size: C.size_t(len(lent))}, nil
}

func lendPolicy(policy Policy) *C.cropquestion_Policy {
	return &C.cropquestion_Policy{
		question_limit:      C.int64_t(policy.QuestionLimit),
		required_confidence: C.int64_t(policy.RequiredConfidence),
		hedge_confidence:    C.int64_t(cmp.Or(policy.HedgeConfidence, C.cropquestion_default_hedge_confidence)),
		lookahead_limit:     C.int64_t(cmp.Or(policy.LookaheadLimit, C.cropquestion_default_lookahead_limit)),
		ample_confidence: C.cropquestion_IntOrNone{
			is_some: policy.AmpleConfidence != 0,
			value:   C.int64_t(policy.AmpleConfidence),
		},
	}
}
