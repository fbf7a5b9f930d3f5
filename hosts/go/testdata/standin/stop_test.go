package cutsnap

import (
	"errors"
	"reflect"
	"strings"
	"sync"
	"testing"
)

// checkStops fails unless the call gives the library's reason for stopping, and changes nothing.
func checkStops(t *testing.T, cuts []uint32, reason string) {
	t.Helper()
	before := Track{[]uint32{99, 200}, []uint32{150, 250}, []uint32{5, 5}}
	track := before.clone()
	runs, err := Snap(track, cuts, house)
	if err == nil || errors.Is(err, ErrOutOfMemory) || !strings.Contains(err.Error(), reason) {
		t.Fatalf("wanted %q, got %v", reason, err)
	}
	if runs != nil || !reflect.DeepEqual(track, before) {
		t.Fatalf("%q left %v, %v", err, track, runs)
	}
}

func stopAtPanic(t *testing.T) { checkStops(t, nil, "the stand-in gave up") }
func stopAtIndex(t *testing.T) { checkStops(t, []uint32{100}, "Index") }

func TestStopIsAnErrorAndChangesNothing(t *testing.T) {
	stopAtPanic(t)
	stopAtIndex(t)

	// The next call is none the worse for those.
	track := Track{[]uint32{99}, []uint32{150}, []uint32{5}}
	runs, err := Snap(track, []uint32{7}, house)
	if err != nil || !reflect.DeepEqual(runs, []Run{{0, 1, 7}}) || track.Ends[0] != 0 {
		t.Errorf("got %v, %v, %v", track, runs, err)
	}
}

func TestStopFreesAllItsMemory(t *testing.T) {
	checkMallocIsFreed(t, func() { stopAtIndex(t) })
}

func TestStopsAtOnceEachGetTheirOwnReason(t *testing.T) {
	var group sync.WaitGroup
	for range 8 {
		for _, stop := range []func(*testing.T){stopAtPanic, stopAtIndex} {
			group.Add(1)
			go func() {
				defer group.Done()
				t.Run("", func(t *testing.T) {
					for range 2000 {
						stop(t)
					}
				})
			}()
		}
	}
	group.Wait()
}
