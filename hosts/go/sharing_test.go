package cutsnap

import (
	"slices"
	"testing"
)

// Each subtitle ends where the next one starts, so one list has all the times. It can't hold gaps.
func TestStartsAndEndsFromOneListAreRefused(t *testing.T) {
	times := []uint32{100, 150, 200, 250}
	runs, err := Snap(Track{times[:3], times[1:], []uint32{10, 10, 10}}, nil, house)
	if err == nil || runs != nil || !slices.Equal(times, []uint32{100, 150, 200, 250}) {
		t.Fatalf("got %v, %v, %v", times, runs, err)
	}
}
