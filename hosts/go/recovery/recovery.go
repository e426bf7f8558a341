// Package recovery finds onward journeys for the passengers of a late flight. It only proposes:
// bookings and announcements stay with the caller.
//
// The planning is done by the Stet library, which has to be built into lib/ first (see README.md).
package recovery

// #cgo LDFLAGS: ${SRCDIR}/lib/librecovery.a
// #include <stdlib.h>
// #include "lib/recovery.h"
import "C"

import (
	_ "embed"
	"encoding/json"
	"errors"
	"fmt"
	"reflect"
	"runtime"
	"unicode/utf8"
	"unsafe"
)

// Go's build cache ignores an archive in LDFLAGS, so this is what makes it notice a new one.
//
//go:embed lib/librecovery.a
var _ string

// ErrBadRequest is wrapped by the error for a request that's malformed or ambiguous.
var ErrBadRequest = errors.New("recovery: bad request")

// Plan returns a proposal for each party, in the order that they were given.
//
// It keeps nothing between calls, so any number of goroutines may call it. For the same reason,
// parties that compete for the same seats belong in one request.
func Plan(request Request) ([]Proposal, error) {
	if text, found := findInvalidText(reflect.ValueOf(request)); found {
		return nil, fmt.Errorf("%w: %q isn't UTF-8", ErrBadRequest, text)
	}
	question, err := json.Marshal(request)
	if err != nil {
		return nil, fmt.Errorf("%w: %w", ErrBadRequest, err)
	}
	return PlanJSON(question)
}

// findInvalidText looks through a value for a string that isn't UTF-8. Go's JSON would replace its
// bad bytes without a word, which changes an ID and can make two terminals one.
func findInvalidText(value reflect.Value) (text string, found bool) {
	switch value.Kind() {
	case reflect.String:
		return value.String(), !utf8.ValidString(value.String())
	case reflect.Slice:
		for index := 0; index < value.Len() && !found; index++ {
			text, found = findInvalidText(value.Index(index))
		}
	case reflect.Struct:
		for index := 0; index < value.NumField() && !found; index++ {
			text, found = findInvalidText(value.Field(index))
		}
	}
	return text, found
}

// PlanJSON is Plan for a request that's in JSON, with the names in Request's tags. It refuses a
// field that's missing or repeated, which json.Unmarshal would take for zero or merge.
func PlanJSON(request []byte) ([]Proposal, error) {
	answer, err := callLibrary(request)
	if err != nil {
		return nil, err
	}
	var proposals []Proposal
	if err := json.Unmarshal(answer, &proposals); err != nil {
		return nil, fmt.Errorf("recovery: can't read the plan: %w", err)
	}
	return proposals, nil
}

func callLibrary(question []byte) ([]byte, error) {
	// The reason that a call stopped is kept for each thread.
	runtime.LockOSThread()
	defer runtime.UnlockOSThread()

	// The library points into its heap, so Go can't own it. Freeing it frees the result too.
	heap := (*C.recovery_Heap)(C.calloc(1, C.sizeof_recovery_Heap))
	if heap == nil {
		return nil, errors.New("recovery: out of memory")
	}
	defer C.free(unsafe.Pointer(heap))
	defer C.recovery_free_heap(heap)

	input := C.recovery_Bytes{data: (*C.uint8_t)(unsafe.SliceData(question)), size: C.size_t(len(question))}
	var result C.recovery_TextOrRefusal
	if C.recovery_try_plan_json(heap, input, &result) != C.recovery_RETURNED {
		return nil, fmt.Errorf("recovery: the planner stopped: %s", C.GoString(C.recovery_stopped()))
	}

	// To cgo, the union of the two cases is just bytes.
	contents := unsafe.Pointer(&result.anon0)
	if result.kind != C.recovery_TextOrRefusal_ok {
		return nil, fmt.Errorf("%w: %s", ErrBadRequest, copyText((*C.recovery_Refusal)(contents).message))
	}
	return copyText(*(*C.recovery_Text)(contents)), nil
}

func copyText(text C.recovery_Text) []byte {
	return append([]byte(nil), unsafe.Slice((*byte)(unsafe.Pointer(text.data)), text.size)...)
}
