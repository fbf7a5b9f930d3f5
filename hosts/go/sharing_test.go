package cutsnap

import (
	"reflect"
	"slices"
	"testing"
)

// Each subtitle ends where the next one starts, so one list has all the times. It can't hold gaps.
func TestStartsAndEndsFromOneListAreRefused(t *testing.T) {
	times := []uint32{100, 150, 200, 250}
	runs, err := Snap(Track{times[:3], times[1:], []uint32{10, 10, 10}}, nil, house)
	if err != ErrSharedMemory || runs != nil || !slices.Equal(times, []uint32{100, 150, 200, 250}) {
		t.Fatalf("got %v, %v, %v", times, runs, err)
	}
}

func TestSharedMemoryIsRefusedBeforeTheRulesAre(t *testing.T) {
	times := []uint32{100}
	if runs, err := Snap(Track{times, times, []uint32{10}}, nil, Rules{}); err != ErrSharedMemory || runs != nil {
		t.Fatalf("got %v, %v", runs, err)
	}
}

// However the slices lie in memory, the caller has to be left with the answer that separate slices
// would get, and with their own Chars and cuts. A call that can't promise that has to be refused.
func TestEveryWayOfSharingMemory(t *testing.T) {
	original := []uint32{20, 22, 24, 26, 28, 30, 32, 34, 36}
	rules := house.withShift(100)

	type span struct{ first, end int }
	meet := func(a, b span) bool { return max(a.first, b.first) < min(a.end, b.end) }
	spans := func(sizes ...int) (all []span) {
		for _, size := range sizes {
			for first := range len(original) - size + 1 {
				all = append(all, span{first, first + size})
			}
		}
		return all
	}

	check := func(starts, ends, chars, cuts span) {
		memory, want := slices.Clone(original), slices.Clone(original)
		at := func(s span) []uint32 { return memory[s.first:s.end] }
		track := Track{at(starts), at(ends), at(chars)}

		apart := track.clone()
		wantRuns, wantErr := Snap(apart, slices.Clone(at(cuts)), rules)
		if meet(starts, ends) || meet(starts, chars) || meet(starts, cuts) ||
			meet(ends, chars) || meet(ends, cuts) {
			wantRuns, wantErr = nil, ErrSharedMemory
		} else {
			copy(want[starts.first:], apart.Starts)
			copy(want[ends.first:], apart.Ends)
		}

		runs, err := Snap(track, at(cuts), rules)
		if !reflect.DeepEqual(err, wantErr) || !slices.Equal(runs, wantRuns) ||
			!slices.Equal(memory, want) {
			t.Fatalf("starts %v, ends %v, chars %v, cuts %v: wanted %v and %v, got %v and %v",
				starts, ends, chars, cuts, want, wantErr, memory, err)
		}
	}

	for size := range 4 {
		for _, starts := range spans(size) {
			for _, ends := range spans(size) {
				for _, chars := range spans(size) {
					for _, cuts := range spans(0, 1, 4) {
						check(starts, ends, chars, cuts)
					}
				}
			}
		}
	}
}
