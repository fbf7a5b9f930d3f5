package cutsnap

import (
	"errors"
	"reflect"
	"slices"
	"testing"
)

func TestRewritesTimesAndListsRuns(t *testing.T) {
	track := Track{
		Starts: []uint32{91, 300, 332, 500, 541, 700},
		Ends:   []uint32{206, 330, 400, 540, 560, 750},
		Chars:  []uint32{20, 35, 20, 10, 80, 10},
	}
	want := Track{
		Starts: []uint32{89, 288, 339, 500, 541, 700},
		Ends:   []uint32{207, 336, 400, 538, 560, 750},
		Chars:  slices.Clone(track.Chars),
	}
	runs, err := Snap(track, []uint32{200, 100}, house)
	if err != nil || !reflect.DeepEqual(track, want) || !slices.Equal(runs, []Run{{4, 5, 4}}) {
		t.Fatalf("got %v, %v, %v", track, runs, err)
	}
}

func TestTheDurationsAndThePauseArrive(t *testing.T) {
	track := Track{
		Starts: []uint32{100, 200, 400, 460},
		Ends:   []uint32{115, 370, 450, 500},
		Chars:  []uint32{5, 5, 5, 5},
	}
	want := Track{
		Starts: []uint32{100, 200, 400, 462},
		Ends:   []uint32{120, 368, 450, 500},
		Chars:  slices.Clone(track.Chars),
	}
	if runs, err := Snap(track, nil, paced); err != nil || runs != nil || !reflect.DeepEqual(track, want) {
		t.Fatalf("got %v, %v, %v", track, runs, err)
	}
}

func TestTheVideoEndArrives(t *testing.T) {
	for _, c := range []struct {
		videoEnd, start, end uint32
		runs                 []Run
	}{
		{0, 960, 1008, nil},
		{1000, 952, 1000, nil},
		{990, 960, 1005, []Run{{0, 1, 0}}},
	} {
		rules, track := paced, Track{[]uint32{960}, []uint32{1005}, []uint32{35}}
		rules.VideoEnd = c.videoEnd
		runs, err := Snap(track, nil, rules)
		if err != nil || track.Starts[0] != c.start || track.Ends[0] != c.end || !slices.Equal(runs, c.runs) {
			t.Errorf("with an end at %d, got %v, %v, %v", c.videoEnd, track, runs, err)
		}
	}
}

func TestEachRunArrivesOnceAndInOrder(t *testing.T) {
	before := Track{
		Starts: []uint32{100, 130, 160, 300, 400, 500, 530},
		Ends:   []uint32{125, 155, 185, 325, 425, 560, 555},
		Chars:  []uint32{5, 99, 5, 5, 99, 5, 99},
	}
	track := before.clone()
	runs, err := Snap(track, nil, house)
	want := []Run{{1, 2, 1}, {4, 5, 4}, {5, 7, 6}}
	if err != nil || !reflect.DeepEqual(track, before) || !slices.Equal(runs, want) {
		t.Fatalf("got %v, %v, %v", track, runs, err)
	}
}

func TestEmptyTrack(t *testing.T) {
	if runs, err := Snap(Track{}, nil, house); runs != nil || err != nil {
		t.Fatalf("got %v, %v", runs, err)
	}
}

func TestAnErrorChangesNothing(t *testing.T) {
	unlimited := house.withShift(anyShift)
	unlimited.MaxMemory = 1 << 20
	crossed := house
	crossed.MinDuration, crossed.MaxDuration = 21, 20
	allOn := round
	allOn.VideoEnd = 1000
	type frames = []uint32
	for _, c := range []struct {
		track Track
		rules Rules
		want  error
		index int // -1 if the error names no subtitle
	}{
		{Track{frames{99}, frames{150}, frames{5}}, Rules{}, ErrZeroRate, -1},
		{Track{frames{99}, frames{150}, frames{5}}, crossed, ErrMaxBelowMin, -1},
		{Track{frames{99}, frames{150}, nil}, crossed, ErrMaxBelowMin, -1},
		{Track{frames{99}, frames{150}, nil}, house, ErrSizesDiffer, -1},
		{Track{frames{99, 200}, frames{150, 199}, frames{5, 5}}, house, ErrEndsBeforeStart, 1},
		// This subtitle is out of order too.
		{Track{frames{200, 100}, frames{250, 90}, frames{10, 10}}, allOn, ErrEndsBeforeStart, 1},
		{Track{frames{99, 200, 160}, frames{150, 250, 190}, frames{5, 5, 5}}, house, ErrOutOfOrder, 2},
		{Track{frames{99, 2e9}, frames{150, 2e9}, frames{5, 1e9}}, unlimited, ErrOutOfMemory, -1},
	} {
		track := c.track.clone()
		runs, err := Snap(track, frames{100}, c.rules)
		index := -1
		if fault := (*SubtitleError)(nil); errors.As(err, &fault) {
			index = fault.Index
		}
		if !errors.Is(err, c.want) || index != c.index || runs != nil {
			t.Errorf("wanted %q at %d, got %v, %v", c.want, c.index, runs, err)
		}
		if !reflect.DeepEqual(track, c.track) {
			t.Errorf("%q left %v", c.want, track)
		}
	}
}
