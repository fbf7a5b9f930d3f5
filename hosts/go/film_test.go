package cutsnap

import (
	"fmt"
	"math"
	"math/rand"
	"reflect"
	"slices"
	"sync"
	"testing"
)

// makeFilm returns bursts of dialogue, some of it too quick, with a cut every few seconds.
func makeFilm(seed int64, subtitles int) (track Track, cuts []uint32) {
	rng := rand.New(rand.NewSource(seed))
	frame := 0
	for range subtitles {
		length := 20 + rng.Intn(100)
		track.Starts = append(track.Starts, uint32(frame))
		track.Ends = append(track.Ends, uint32(frame+length))
		track.Chars = append(track.Chars, uint32(length*(30+rng.Intn(55))/100))
		frame += length + rng.Intn(8) - 1
		if rng.Intn(4) == 0 {
			frame += rng.Intn(200)
		}
	}
	for cut := 0; cut < frame; cut += 5 + rng.Intn(180) {
		cuts = append(cuts, uint32(cut))
	}
	return track, cuts
}

// checkRules fails unless each listed subtitle kept its times and each other one meets the rules.
// It returns how many were listed.
func checkRules(t *testing.T, before, after Track, cuts []uint32, rules Rules, runs []Run) int {
	t.Helper()
	listed := map[int]bool{}
	for _, run := range runs {
		for i := run.First; i < run.End; i++ {
			listed[i] = true
		}
	}
	hasCut := func(low, high int64) bool {
		at, _ := slices.BinarySearch(cuts, uint32(max(low, 0)))
		return at < len(cuts) && int64(cuts[at]) <= high
	}

	var latestEnd int64
	for i, chars := range before.Chars {
		start, end := int64(after.Starts[i]), int64(after.Ends[i])
		oldStart, oldEnd := int64(before.Starts[i]), int64(before.Ends[i])
		shift := max(start-oldStart, oldStart-start, end-oldEnd, oldEnd-end)
		fps, cps := rules.FrameRate, rules.ReadingSpeed
		blank, blankHasRules := start-latestEnd, i > 0 && !(listed[i-1] && listed[i])
		trimmed := rules.VideoEnd != 0 && before.Starts[i] >= rules.VideoEnd
		switch {
		case trimmed && !listed[i]:
			t.Fatalf("%d is trimmed, but isn't listed", i)
		case listed[i] && shift != 0:
			t.Fatalf("%d is listed, but moved", i)
		case blankHasRules && blank < int64(rules.MinGap):
			t.Fatalf("%d is too soon after an earlier one", i)
		case blankHasRules && !trimmed && int64(rules.MinGap) < blank && blank < int64(rules.MinPause):
			t.Fatalf("%d has a blink before it", i)
		case listed[i]:
		case shift > int64(rules.MaxShift):
			t.Fatalf("%d moved by %d", i, shift)
		case (end-start)*int64(fps.Seconds*cps.Count) < int64(chars)*int64(fps.Count*cps.Seconds):
			t.Fatalf("%d is too quick to read", i)
		case end-start < int64(rules.MinDuration),
			rules.MaxDuration != 0 && end-start > int64(rules.MaxDuration):
			t.Fatalf("%d lasts %d frames", i, end-start)
		case rules.VideoEnd != 0 && end > int64(rules.VideoEnd):
			t.Fatalf("%d ends after the video", i)
		case i+1 < len(after.Starts) && int64(after.Starts[i+1])-end < int64(rules.MinGap):
			t.Fatalf("%d lacks its gap", i)
		case !hasCut(start, start) && hasCut(start, start+int64(rules.BeforeCut)),
			!hasCut(end, end) && hasCut(end-int64(rules.AfterCut), end):
			t.Fatalf("%d flickers", i)
		}
		latestEnd = max(latestEnd, end)
	}
	return len(listed)
}

// A million subtitles is some 500 films. With no limit on the shift, they're all one group.
func TestAMillionSubtitles(t *testing.T) {
	const count = 1_000_000
	before, cuts := makeFilm(1, count)
	for shift, mostListed := range map[uint32]int{12: count / 10, math.MaxUint32: 0} {
		rules, track := house, before.clone()
		rules.MaxShift = shift
		runs, err := Snap(track, cuts, rules)
		if err != nil {
			t.Fatal(err)
		}
		if listed := checkRules(t, before, track, cuts, rules, runs); listed > mostListed {
			t.Errorf("with a shift of %d, %d were listed", shift, listed)
		}
	}
}

func TestTheStricterRulesAtFullSize(t *testing.T) {
	for _, c := range []struct {
		count, mostListed int
		shift             uint32
	}{{1_000_000, 100_000, 12}, {2000, 0, 120}, {2000, 0, math.MaxUint32}} {
		before, cuts := makeFilm(1, c.count)
		rules, track := strict, before.clone()
		rules.MaxShift = c.shift
		runs, err := Snap(track, cuts, rules)
		if err != nil {
			t.Fatal(err)
		}
		if listed := checkRules(t, before, track, cuts, rules, runs); listed > c.mostListed {
			t.Errorf("with a shift of %d, %d were listed", c.shift, listed)
		}
	}
}

func TestATrimmedVideoAtFullSize(t *testing.T) {
	for _, c := range []struct {
		count, trimmed, mostListed int
		shift                      uint32
		rules                      Rules
	}{
		{1_000_000, 500_000, 550_000, 12, house},
		{1_000_000, 2, 2, math.MaxUint32, house},
		{2000, 2, 2, math.MaxUint32, strict},
		{2000, 500, 500, math.MaxUint32, strict},
	} {
		before, cuts := makeFilm(1, c.count)
		rules, track := c.rules, before.clone()
		rules.MaxShift, rules.VideoEnd = c.shift, before.Starts[c.count-c.trimmed]
		runs, err := Snap(track, cuts, rules)
		if err != nil {
			t.Fatal(err)
		}
		if listed := checkRules(t, before, track, cuts, rules, runs); listed > c.mostListed {
			t.Errorf("with a shift of %d, %d were listed", c.shift, listed)
		}
	}
}

// With a wide shift, the impossible subtitles are all in one group with the rest.
func TestOnlyTheImpossibleAreListedAmongAMillion(t *testing.T) {
	const count = 1_000_000
	before, cuts := makeFilm(1, count)
	var want []Run
	for i := 500; i < count; i += 1000 {
		before.Chars[i] = math.MaxUint32
		want = append(want, Run{i, i + 1, i})
	}
	rules, track := house, before.clone()
	rules.MaxShift = 1200
	runs, err := Snap(track, cuts, rules)
	if err != nil || !slices.Equal(runs, want) {
		t.Fatalf("got %d runs and %v", len(runs), err)
	}
	checkRules(t, before, track, cuts, rules, runs)
}

func TestCallsAtOnceAgreeWithOneAlone(t *testing.T) {
	before, cuts := makeFilm(2, 2000)
	want := before.clone()
	wantRuns, err := Snap(want, cuts, house)
	if err != nil {
		t.Fatal(err)
	}

	starved := house
	starved.MaxMemory = 1000
	var group sync.WaitGroup
	for range 16 {
		group.Add(1)
		go func() {
			defer group.Done()
			for range 20 {
				track := before.clone()
				if _, err := Snap(track, cuts, starved); err != ErrOutOfMemory {
					t.Errorf("with no memory, got %v", err)
				}
				runs, err := Snap(track, cuts, house)
				if err != nil || !reflect.DeepEqual(track, want) || !slices.Equal(runs, wantRuns) {
					t.Errorf("the answer differs, with error %v", err)
				}
			}
		}()
	}
	group.Wait()
}

func BenchmarkFilm(b *testing.B) {
	before, cuts := makeFilm(3, 2000)
	for range b.N {
		if _, err := Snap(before.clone(), cuts, house); err != nil {
			b.Fatal(err)
		}
	}
}

func BenchmarkStrictFilm(b *testing.B) {
	before, cuts := makeFilm(3, 2000)
	for _, shift := range []uint32{12, 24, 120, math.MaxUint32} {
		rules := strict
		rules.MaxShift = shift
		b.Run(fmt.Sprint(shift), func(b *testing.B) {
			for range b.N {
				if _, err := Snap(before.clone(), cuts, rules); err != nil {
					b.Fatal(err)
				}
			}
		})
	}
}
