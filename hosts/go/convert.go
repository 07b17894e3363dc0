package cropquestion

// #cgo LDFLAGS: ${SRCDIR}/lib/libcropquestion.a
// #include <stdlib.h>
// #include "lib/cropquestion.h"
import "C"

import (
	"embed"
	"fmt"
	"runtime"
	"slices"
	"unsafe"
)

// Go's tools don't follow an #include or LDFLAGS. So this is what makes "go mod vendor" copy the
// library, and the cache notice a new build. The linker leaves it out of the program.
//
//go:embed lib
var _ embed.FS

// A heap owns all that its calls return. The library points to it, so it's in C's memory.
func newHeap() *C.cropquestion_Heap {
	heap := (*C.cropquestion_Heap)(C.calloc(1, C.sizeof_cropquestion_Heap))
	if heap == nil {
		panic("cropquestion: out of memory")
	}
	return heap
}

func freeHeap(heap *C.cropquestion_Heap) {
	C.cropquestion_free_heap(heap)
	C.free(unsafe.Pointer(heap))
}

// try makes one call of the library. Why a call stopped is kept by its thread, so it stays on one.
func try(call func() C.cropquestion_TryStatus) error {
	runtime.LockOSThread()
	defer runtime.UnlockOSThread()

	if call() != C.cropquestion_RETURNED {
		return fmt.Errorf("%w: %s", ErrStopped, C.GoString(C.cropquestion_stopped()))
	}
	return nil
}

// failure returns an error of this kind, in the library's own words.
func failure(kind error, describe func(*C.cropquestion_Text) C.cropquestion_TryStatus) error {
	var message C.cropquestion_Text
	if err := try(func() C.cropquestion_TryStatus { return describe(&message) }); err != nil {
		return err
	}
	return fmt.Errorf("%w: %s", kind, goText(message))
}

// member reads a C union, which cgo shows as bytes, as one of its members.
func member[Member, Union any](union *Union) *Member { return (*Member)(unsafe.Pointer(union)) }

// lendText lets the library read a string in place, for as long as it's pinned.
func lendText(pins *runtime.Pinner, text string) C.cropquestion_Text {
	if text == "" {
		return C.cropquestion_Text{}
	}
	data := unsafe.StringData(text)
	pins.Pin(data)
	return C.cropquestion_Text{data: (*C.char)(unsafe.Pointer(data)), size: C.size_t(len(text))}
}

func goString(data *C.char, size C.size_t) string {
	return string(unsafe.Slice((*byte)(unsafe.Pointer(data)), size))
}

func goText(text C.cropquestion_Text) string { return goString(text.data, text.size) }

var answers = []Answer{
	C.cropquestion_Answer_yes:          Yes,
	C.cropquestion_Answer_probably:     Probably,
	C.cropquestion_Answer_dont_know:    DontKnow,
	C.cropquestion_Answer_probably_not: ProbablyNot,
	C.cropquestion_Answer_no:           No,
}

func lendReply(pins *runtime.Pinner, reply Reply) (C.cropquestion_Reply, error) {
	tag := slices.Index(answers, reply.Answer)
	if tag < 0 {
		return C.cropquestion_Reply{}, fmt.Errorf("%q isn't an answer to %s", reply.Answer, reply.Question)
	}
	question := lendText(pins, reply.Question)
	return C.cropquestion_Reply{question: question, answer: C.cropquestion_Answer(tag)}, nil
}
