package cutsnap

import (
	"errors"
	"reflect"
	"runtime"
	"testing"

	"cutsnap/internal/malloc"
)

// checkMallocIsFreed fails if the memory that's taken from malloc grows with the number of calls.
// That's all that a small call uses. It can't see what callmem.c maps for a larger one, which is
// left to resident_test.go.
func checkMallocIsFreed(t *testing.T, call func()) {
	t.Helper()
	if _, ok := malloc.InUse(); !ok {
		t.Skip("this C library doesn't say how much memory is in use")
	}

	// malloc keeps some freed blocks for each thread, so stay on one and fill its cache first.
	runtime.LockOSThread()
	defer runtime.UnlockOSThread()
	for range 100 {
		call()
	}

	const calls = 5000
	before, _ := malloc.InUse()
	for range calls {
		call()
	}
	after, _ := malloc.InUse()

	// This is half of malloc's smallest block for each call. It leaves room for a thread that Go
	// starts meanwhile.
	if after-before > 8*calls {
		t.Errorf("%d calls left %d bytes in use", calls, after-before)
	}
}

func TestASmallCallFreesAllItsMemoryHoweverItEnds(t *testing.T) {
	starved := house.withShift(anyShift)
	starved.MaxMemory = 1 << 17
	type frames = []uint32
	for _, c := range []struct {
		name  string
		track Track
		rules Rules
		runs  int
		want  error
	}{
		{"adjusted", Track{frames{99}, frames{150}, frames{5}}, house, 0, nil},
		{"listed", Track{frames{99}, frames{150}, frames{500}}, house, 1, nil},
		{"refused", Track{frames{99}, frames{98}, frames{5}}, house, 0, ErrEndsBeforeStart},
		{"out of memory", Track{frames{2e9}, frames{2e9}, frames{1e9}}, starved, 0, ErrOutOfMemory},
	} {
		t.Run(c.name, func(t *testing.T) {
			checkMallocIsFreed(t, func() {
				runs, err := Snap(c.track.clone(), frames{100}, c.rules)
				if len(runs) != c.runs || !errors.Is(err, c.want) {
					t.Fatalf("got %v, %v", runs, err)
				}
			})
		})
	}
}

// README.md promises 1 GiB, so this spells the number out. Neither track needs much more than that,
// so a lost cap fails the test and doesn't exhaust the machine.
func TestMemoryIsCappedAtAGibibyteUnlessItsSet(t *testing.T) {
	const gib = 1 << 30
	if DefaultMaxMemory != gib {
		t.Errorf("DefaultMaxMemory is %d", DefaultMaxMemory)
	}

	// These subtitles are far apart, and each has to grow by some 60 frames. With no limit on the
	// shift they're one group, so the memory that they need is in proportion to their number. If the
	// library's use of memory changes, the cases that set MaxMemory say to resize these.
	under, over := makeSteady(265_000, 1000, 0, 44), makeSteady(295_000, 1000, 0, 44)
	for _, c := range []struct {
		track     Track
		maxMemory uint
		want      error
	}{
		{under, gib - gib/10, ErrOutOfMemory},
		{under, 0, nil},
		{over, 0, ErrOutOfMemory},
		{over, gib + gib/10, nil},
	} {
		rules, track := house.withShift(anyShift), c.track.clone()
		rules.MaxMemory = c.maxMemory
		runs, err := Snap(track, nil, rules)
		if err != c.want || runs != nil || reflect.DeepEqual(track, c.track) != (err != nil) {
			t.Errorf("%d subtitles with a MaxMemory of %d: wanted %v, got %d runs and %v",
				len(track.Starts), c.maxMemory, c.want, len(runs), err)
		}
	}
}
