// Package cutsnap moves subtitles as little as possible to meet shot changes, reading speeds, and
// rules on how long subtitles and the blanks between them last. The work is done by a Stet library,
// which has to be built into lib/ first.
package cutsnap

// #cgo LDFLAGS: ${SRCDIR}/lib/libcutsnap.a
// #include "lib/cutsnap.h"
import "C"

import (
	"cmp"
	"embed"
	"errors"
	"fmt"
	"slices"
	"unsafe"
)

// Go's build cache and `go mod vendor` both ignore lib/ unless it's embedded. The linker leaves this
// copy out of the program.
//
//go:embed lib
var _ embed.FS

// A Track has one item in each slice for each subtitle, in the order of their starts.
// Snap rewrites Starts and Ends, so neither may share memory with another slice or with the cuts.
type Track struct {
	Starts []uint32 // The first frame with the subtitle.
	Ends   []uint32 // The first frame without it.
	Chars  []uint32 // How many characters there are to read.
}

// A Rate is so many frames or characters in so many seconds, such as 24000 frames in 1001.
type Rate struct{ Count, Seconds uint32 }

// Rules are the house rules. Their distances are in frames.
type Rules struct {
	FrameRate    Rate
	ReadingSpeed Rate   // The most characters that a viewer is asked to read.
	MinGap       uint32 // The fewest blank frames between a subtitle and the next.
	MaxShift     uint32 // The farthest that a start or an end may move, either way.
	BeforeCut    uint32 // A start flickers if it's this far before a cut, or nearer.
	AfterCut     uint32 // An end flickers if it's this far after a cut, or nearer.

	// Each of these is off at 0.
	MinDuration uint32 // A subtitle lasts at least this long, as well as long enough to read.
	MaxDuration uint32 // It lasts at most this long. One whose text needs longer is listed.
	MinPause    uint32 // A blank blinks if it's longer than MinGap and shorter than this.
	VideoEnd    uint32 // The first frame after the video. Only a listed subtitle ends later.

	// MaxMemory is the most bytes that the library may use in a call. 0 means DefaultMaxMemory.
	MaxMemory uint
}

// DefaultMaxMemory keeps absurd input, with a very large MaxShift, from exhausting the process.
const DefaultMaxMemory = 1 << 30

// A Run is a stretch of subtitles that can't be mended: those from First up to, but not including,
// End.
type Run struct {
	First, End int

	// StuckAt is the first that's too brief or too long, ends after VideoEnd, flickers, is too soon
	// after another, or has a blink before it.
	StuckAt int
}

// The reasons that Snap gives for changing nothing. Test for them with errors.Is.
var (
	ErrZeroRate        = errors.New("the frame rate and the reading speed can't have a zero")
	ErrMaxBelowMin     = errors.New("MaxDuration is less than MinDuration")
	ErrSizesDiffer     = errors.New("Starts, Ends and Chars differ in length")
	ErrSharedMemory    = errors.New("Starts or Ends shares memory with another slice")
	ErrEndsBeforeStart = errors.New("ends before it starts")
	ErrOutOfOrder      = errors.New("starts before the previous subtitle does")
	ErrOutOfMemory     = errors.New("needs more memory than MaxMemory or the machine allows")
)

// A SubtitleError wraps ErrEndsBeforeStart or ErrOutOfOrder, and names the first subtitle at fault.
type SubtitleError struct {
	Index int
	Err   error
}

func (e *SubtitleError) Error() string { return fmt.Sprintf("subtitle %d %v", e.Index, e.Err) }
func (e *SubtitleError) Unwrap() error { return e.Err }

// Snap rewrites the track's Starts and Ends to meet the rules, and lists as few subtitles as it
// can, in order. Those keep their times, and the others keep their gap from them without a blink.
// One that starts at or after VideoEnd is always listed, and the blank before it never blinks.
// The whole track keeps its times if there's an error. Each of the cuts is the first frame of a
// shot, and they may be in any order.
//
// Any number of goroutines may call Snap at once, each with a track of its own. A call's memory goes
// back to the system when it returns, apart from a few MiB for each thread.
func Snap(track Track, cuts []uint32, rules Rules) ([]Run, error) {
	// The library only sees copies of Starts and Ends, so it can't tell.
	if overlapsAny(track.Starts, track.Ends, track.Chars, cuts) ||
		overlapsAny(track.Ends, track.Chars, cuts) {
		return nil, ErrSharedMemory
	}

	memory, ok := takeCallMemory(track, cmp.Or(rules.MaxMemory, DefaultMaxMemory))
	if !ok {
		return nil, ErrOutOfMemory
	}
	defer memory.release()

	var result C.cutsnap_RunListOrRefusal
	status := C.cutsnap_try_snap(memory.heap, toEdit(memory.starts), toEdit(memory.ends),
		toRead(track.Chars), toRead(cuts), rules.toC(), &result)

	switch {
	case status == C.cutsnap_OUT_OF_MEMORY:
		return nil, ErrOutOfMemory
	case status != C.cutsnap_RETURNED:
		return nil, fmt.Errorf("the library stopped: %s", C.GoString(C.cutsnap_stopped()))
	case result.kind == C.cutsnap_RunListOrRefusal_failed:
		return nil, toError((*C.cutsnap_Refusal)(unsafe.Pointer(&result.anon0)))
	}

	copy(track.Starts, memory.starts)
	copy(track.Ends, memory.ends)
	return toRuns((*C.cutsnap_RunList)(unsafe.Pointer(&result.anon0))), nil
}

// overlapsAny reports whether writing an item of edited could change an item of the others.
func overlapsAny(edited []uint32, others ...[]uint32) bool {
	return len(edited) > 0 && slices.ContainsFunc(others, func(other []uint32) bool {
		return len(other) > 0 &&
			uintptr(unsafe.Pointer(&edited[0])) <= uintptr(unsafe.Pointer(&other[len(other)-1])) &&
			uintptr(unsafe.Pointer(&other[0])) <= uintptr(unsafe.Pointer(&edited[len(edited)-1]))
	})
}

func toRead(numbers []uint32) C.cutsnap_U32Slice {
	data := (*C.uint32_t)(unsafe.SliceData(numbers))
	return C.cutsnap_U32Slice{data: data, size: C.size_t(len(numbers))}
}

func toEdit(numbers []uint32) C.cutsnap_MutableU32Slice {
	data := (*C.uint32_t)(unsafe.SliceData(numbers))
	return C.cutsnap_MutableU32Slice{data: data, size: C.size_t(len(numbers))}
}

func (r Rate) toC() C.cutsnap_Rate {
	return C.cutsnap_Rate{count: C.uint32_t(r.Count), seconds: C.uint32_t(r.Seconds)}
}

func (r Rules) toC() *C.cutsnap_Rules {
	return &C.cutsnap_Rules{
		frame_rate:    r.FrameRate.toC(),
		reading_speed: r.ReadingSpeed.toC(),
		min_gap:       C.uint32_t(r.MinGap),
		max_shift:     C.uint32_t(r.MaxShift),
		before_cut:    C.uint32_t(r.BeforeCut),
		after_cut:     C.uint32_t(r.AfterCut),
		min_duration:  C.uint32_t(r.MinDuration),
		max_duration:  C.uint32_t(r.MaxDuration),
		min_pause:     C.uint32_t(r.MinPause),
		video_end:     C.uint32_t(r.VideoEnd),
	}
}

func toRuns(list *C.cutsnap_RunList) []Run {
	runs := slices.Grow([]Run(nil), int(list.size))
	for _, run := range unsafe.Slice(list.data, list.size) {
		runs = append(runs, Run{First: int(run.first), End: int(run.end), StuckAt: int(run.stuck_at)})
	}
	return runs
}

func toError(refusal *C.cutsnap_Refusal) error {
	index := (*C.int64_t)(unsafe.Pointer(&refusal.anon0))
	switch refusal.kind {
	case C.cutsnap_Refusal_zero_rate:
		return ErrZeroRate
	case C.cutsnap_Refusal_max_below_min:
		return ErrMaxBelowMin
	case C.cutsnap_Refusal_sizes_differ:
		return ErrSizesDiffer
	case C.cutsnap_Refusal_ends_before_start:
		return &SubtitleError{Index: int(*index), Err: ErrEndsBeforeStart}
	case C.cutsnap_Refusal_out_of_order:
		return &SubtitleError{Index: int(*index), Err: ErrOutOfOrder}
	}
	panic(fmt.Sprintf("cutsnap: unknown refusal %d", refusal.kind))
}
