// Package captions turns rolling WebVTT meeting captions into steady ones, divided by speaker.
//
// It only converts values to and from the Stet library, which has to be built into lib/ first.
package captions

// #cgo LDFLAGS: ${SRCDIR}/lib/libcaptions.a
// #include <stdlib.h>
// #include "lib/captions.h"
import "C"

import (
	_ "embed"
	"errors"
	"fmt"
	"runtime"
	"time"
	"unsafe"
)

// Embedding the archive makes Go's build cache notice when it changes.
//
//go:embed lib/libcaptions.a
var _ string

// Options control a cleanup. Start from DefaultOptions, since the zero value is refused.
type Options struct {
	MaxLineLength     int           // in the characters that a person sees
	MaxLines          int           // in one cue
	MaxCharsPerSecond int           // a faster cue is listed
	MaxGap            time.Duration // cues that are further apart don't adjoin
	MaxRevisedWords   int           // that one revision may withdraw, up to 10, or 0 to follow no corrections
	ShowNames         bool          // begin each turn's captions with its speaker's name
	MaxMemory         uint64        // the bytes that one call may use, or 0 for no limit
}

// Result is a meeting that has been cleaned up.
type Result struct {
	VTT          string
	Turns        []Turn
	FastPassages []Passage
	Revisions    []Revision
	DroppedWords int
	BackwardCues int // these ended before they started, so their words' times are a guess
}

// Turn is all that one person said before another spoke.
type Turn struct {
	Speaker        string // empty if the file named nobody
	StartMs, EndMs int64
	Text           string
}

// Passage is a run of one speaker's cues that are too fast to read.
type Passage struct {
	Speaker           string
	FirstCue, LastCue int // numbered as in the written file
	StartMs, EndMs    int64
	CharsPerSecond    float64
	Text              string
}

// Revision is a cue that took back the last words of its speaker's cue before.
type Revision struct {
	Speaker     string
	StartMs     int64  // of the later cue
	Withdrawn   string // as the earlier cue shows them
	Replacement string // the speaker's words after the match, as the later cue shows them, if any
}

// ReadError says why a file was refused.
type ReadError struct {
	Line   int // counted from 1
	Reason string
}

func (e *ReadError) Error() string { return fmt.Sprintf("line %d: %s", e.Line, e.Reason) }

// ErrBadOptions is wrapped by the error for an option that's out of range.
var ErrBadOptions = errors.New("bad options")

// ErrTooLarge means that a call ran out of memory.
var ErrTooLarge = errors.New("the file needs more memory than MaxMemory or the machine allows")

// DefaultOptions returns two lines of 42 characters, 20 characters a second, a gap of half a
// second, no corrections, no labels, and no limit on memory.
func DefaultOptions() Options {
	defaults := C.captions_default_options()
	return Options{
		MaxLineLength:     int(defaults.max_line_length),
		MaxLines:          int(defaults.max_lines),
		MaxCharsPerSecond: int(defaults.max_chars_per_second),
		MaxGap:            time.Duration(defaults.max_gap_ms) * time.Millisecond,
		MaxRevisedWords:   int(defaults.max_revised_words),
		ShowNames:         bool(defaults.show_names),
	}
}

// Clean cleans up a whole WebVTT file. Any number of goroutines may call it at once.
func Clean(file []byte, options Options) (*Result, error) {
	// The reason that a call stopped is kept by its thread.
	runtime.LockOSThread()
	defer runtime.UnlockOSThread()

	// Freeing the heap frees all that the library returned, so nothing may point into it afterward.
	heap := (*C.captions_Heap)(C.calloc(1, C.sizeof_captions_Heap))
	defer C.free(unsafe.Pointer(heap))
	defer C.captions_free_heap(heap)
	heap.limit = C.size_t(options.MaxMemory)

	input := C.captions_Bytes{data: (*C.uint8_t)(unsafe.SliceData(file)), size: C.size_t(len(file))}
	limits := C.captions_Options{
		max_line_length:      C.int64_t(options.MaxLineLength),
		max_lines:            C.int64_t(options.MaxLines),
		max_chars_per_second: C.int64_t(options.MaxCharsPerSecond),
		max_gap_ms:           C.int64_t(options.MaxGap.Milliseconds()),
		max_revised_words:    C.int64_t(options.MaxRevisedWords),
		show_names:           C.bool(options.ShowNames),
	}
	if err := checkOptions(heap, &limits); err != nil {
		return nil, err
	}

	var outcome C.captions_CleanedOrReadError
	if err := statusError(C.captions_try_clean(heap, input, &limits, &outcome)); err != nil {
		return nil, err
	}

	union := unsafe.Pointer(&outcome.anon0)
	if outcome.kind == C.captions_CleanedOrReadError_failed {
		return nil, readError(heap, (*C.captions_ReadError)(union))
	}
	return copyResult((*C.captions_Cleaned)(union)), nil
}

func statusError(status C.captions_TryStatus) error {
	switch status {
	case C.captions_RETURNED:
		return nil
	case C.captions_OUT_OF_MEMORY:
		return ErrTooLarge
	default:
		return errors.New(C.GoString(C.captions_stopped()))
	}
}

func checkOptions(heap *C.captions_Heap, options *C.captions_Options) error {
	var problem C.captions_TextOrNone
	if err := statusError(C.captions_try_Options_problem(heap, options, &problem)); err != nil {
		return err
	}
	if problem.is_some {
		return fmt.Errorf("%w: %s", ErrBadOptions, copyText(problem.value))
	}
	return nil
}

func readError(heap *C.captions_Heap, failure *C.captions_ReadError) error {
	var reason C.captions_Text
	if err := statusError(C.captions_try_fault_message(heap, failure.fault, &reason)); err != nil {
		return err
	}
	return &ReadError{Line: int(failure.line), Reason: copyText(reason)}
}

func copyResult(cleaned *C.captions_Cleaned) *Result {
	result := &Result{
		VTT:          copyText(cleaned.vtt),
		DroppedWords: int(cleaned.dropped_words),
		BackwardCues: int(cleaned.backward_cues),
	}
	for _, turn := range unsafe.Slice(cleaned.turns.data, cleaned.turns.size) {
		result.Turns = append(result.Turns, Turn{
			Speaker: copyText(turn.speaker),
			StartMs: int64(turn.start_ms),
			EndMs:   int64(turn.end_ms),
			Text:    copyText(turn.text),
		})
	}
	for _, passage := range unsafe.Slice(cleaned.fast_passages.data, cleaned.fast_passages.size) {
		result.FastPassages = append(result.FastPassages, Passage{
			Speaker:        copyText(passage.speaker),
			FirstCue:       int(passage.first_cue),
			LastCue:        int(passage.last_cue),
			StartMs:        int64(passage.start_ms),
			EndMs:          int64(passage.end_ms),
			CharsPerSecond: float64(passage.chars_per_second),
			Text:           copyText(passage.text),
		})
	}
	for _, revision := range unsafe.Slice(cleaned.revisions.data, cleaned.revisions.size) {
		result.Revisions = append(result.Revisions, Revision{
			Speaker:     copyText(revision.speaker),
			StartMs:     int64(revision.start_ms),
			Withdrawn:   copyText(revision.withdrawn),
			Replacement: copyText(revision.replacement),
		})
	}
	return result
}

func copyText(text C.captions_Text) string {
	return string(unsafe.Slice((*byte)(unsafe.Pointer(text.data)), text.size))
}
