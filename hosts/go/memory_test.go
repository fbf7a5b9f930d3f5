package cutsnap

import (
	"errors"
	"math"
	"runtime"
	"testing"

	"cutsnap/internal/malloc"
)

// checkNothingLeaks fails if C's memory grows with the number of calls.
func checkNothingLeaks(t *testing.T, call func()) {
	t.Helper()
	if _, ok := malloc.InUse(); !ok {
		t.Skip("this C library doesn't say how much memory is in use")
	}

	// malloc keeps some freed blocks for each thread, so stay on one and fill its cache first.
	runtime.LockOSThread()
	defer runtime.UnlockOSThread()
	for range 100 {
		call()
	}

	const calls = 5000
	before, _ := malloc.InUse()
	for range calls {
		call()
	}
	after, _ := malloc.InUse()

	// This is half of malloc's smallest block for each call. It leaves room for a thread that Go
	// starts meanwhile.
	if after-before > 8*calls {
		t.Errorf("%d calls left %d bytes in use", calls, after-before)
	}
}

func TestACallFreesAllItsMemoryHoweverItEnds(t *testing.T) {
	starved := house
	starved.MaxShift, starved.MaxMemory = math.MaxUint32, 1<<17
	type frames = []uint32
	for _, c := range []struct {
		name  string
		track Track
		rules Rules
		runs  int
		want  error
	}{
		{"adjusted", Track{frames{99}, frames{150}, frames{5}}, house, 0, nil},
		{"listed", Track{frames{99}, frames{150}, frames{500}}, house, 1, nil},
		{"refused", Track{frames{99}, frames{98}, frames{5}}, house, 0, ErrEndsBeforeStart},
		{"out of memory", Track{frames{2e9}, frames{2e9}, frames{1e9}}, starved, 0, ErrOutOfMemory},
	} {
		t.Run(c.name, func(t *testing.T) {
			checkNothingLeaks(t, func() {
				runs, err := Snap(c.track.clone(), frames{100}, c.rules)
				if len(runs) != c.runs || !errors.Is(err, c.want) {
					t.Fatalf("got %v, %v", runs, err)
				}
			})
		})
	}
}
