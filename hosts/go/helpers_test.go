package cutsnap

import (
	"math"
	"math/rand"
	"slices"
	"testing"
)

// house has only the rules that are always on. Every field differs, so that a mix-up on the way to
// the library shows.
var house = Rules{
	FrameRate:    Rate{24000, 1001},
	ReadingSpeed: Rate{35, 2},
	MinGap:       3,
	MaxShift:     12,
	BeforeCut:    10,
	AfterCut:     6,
}

// paced also limits how long subtitles and the blanks between them last. It has no VideoEnd.
var paced = house.withPacing()

// round is like paced, but its rates are whole, so that a character takes two frames to read.
var round = Rules{
	FrameRate: Rate{24, 1}, ReadingSpeed: Rate{12, 1},
	MinGap: 2, MaxShift: 12, BeforeCut: 11, AfterCut: 11,
}.withPacing()

const (
	anyShift = math.MaxUint32
	mib      = 1 << 20
)

func (r Rules) withPacing() Rules {
	r.MinDuration, r.MaxDuration, r.MinPause = 20, 168, 12
	return r
}

func (r Rules) withShift(shift uint32) Rules {
	r.MaxShift = shift
	return r
}

func (t Track) clone() Track {
	return Track{slices.Clone(t.Starts), slices.Clone(t.Ends), slices.Clone(t.Chars)}
}

// makeFilm returns bursts of dialogue, some of it too quick, with a cut every few seconds.
func makeFilm(seed int64, subtitles int) (track Track, cuts []uint32) {
	rng := rand.New(rand.NewSource(seed))
	frame := 0
	for range subtitles {
		length := 20 + rng.Intn(100)
		track.Starts = append(track.Starts, uint32(frame))
		track.Ends = append(track.Ends, uint32(frame+length))
		track.Chars = append(track.Chars, uint32(length*(30+rng.Intn(55))/100))
		frame += length + rng.Intn(8) - 1
		if rng.Intn(4) == 0 {
			frame += rng.Intn(200)
		}
	}
	for cut := 0; cut < frame; cut += 5 + rng.Intn(180) {
		cuts = append(cuts, uint32(cut))
	}
	return track, cuts
}

// makeSteady returns subtitles that are all alike, one of which starts every so many frames.
func makeSteady(count int, every, length, chars uint32) Track {
	track := Track{make([]uint32, count), make([]uint32, count), make([]uint32, count)}
	for i := range uint32(count) {
		track.Starts[i], track.Ends[i], track.Chars[i] = i*every, i*every+length, chars
	}
	return track
}

// checkRules fails unless each listed subtitle kept its times and each other one meets the rules.
// It returns how many were listed.
func checkRules(t *testing.T, before, after Track, cuts []uint32, rules Rules, runs []Run) int {
	t.Helper()
	listed := map[int]bool{}
	for _, run := range runs {
		for i := run.First; i < run.End; i++ {
			listed[i] = true
		}
	}
	hasCut := func(low, high int64) bool {
		at, _ := slices.BinarySearch(cuts, uint32(max(low, 0)))
		return at < len(cuts) && int64(cuts[at]) <= high
	}

	var latestEnd int64
	for i, chars := range before.Chars {
		start, end := int64(after.Starts[i]), int64(after.Ends[i])
		oldStart, oldEnd := int64(before.Starts[i]), int64(before.Ends[i])
		shift := max(start-oldStart, oldStart-start, end-oldEnd, oldEnd-end)
		fps, cps := rules.FrameRate, rules.ReadingSpeed
		blank, blankHasRules := start-latestEnd, i > 0 && !(listed[i-1] && listed[i])
		trimmed := rules.VideoEnd != 0 && before.Starts[i] >= rules.VideoEnd
		switch {
		case trimmed && !listed[i]:
			t.Fatalf("%d is trimmed, but isn't listed", i)
		case listed[i] && shift != 0:
			t.Fatalf("%d is listed, but moved", i)
		case blankHasRules && blank < int64(rules.MinGap):
			t.Fatalf("%d is too soon after an earlier one", i)
		case blankHasRules && !trimmed && int64(rules.MinGap) < blank && blank < int64(rules.MinPause):
			t.Fatalf("%d has a blink before it", i)
		case listed[i]:
		case shift > int64(rules.MaxShift):
			t.Fatalf("%d moved by %d", i, shift)
		case (end-start)*int64(fps.Seconds*cps.Count) < int64(chars)*int64(fps.Count*cps.Seconds):
			t.Fatalf("%d is too quick to read", i)
		case end-start < int64(rules.MinDuration),
			rules.MaxDuration != 0 && end-start > int64(rules.MaxDuration):
			t.Fatalf("%d lasts %d frames", i, end-start)
		case rules.VideoEnd != 0 && end > int64(rules.VideoEnd):
			t.Fatalf("%d ends after the video", i)
		case i+1 < len(after.Starts) && int64(after.Starts[i+1])-end < int64(rules.MinGap):
			t.Fatalf("%d lacks its gap", i)
		case !hasCut(start, start) && hasCut(start, start+int64(rules.BeforeCut)),
			!hasCut(end, end) && hasCut(end-int64(rules.AfterCut), end):
			t.Fatalf("%d flickers", i)
		}
		latestEnd = max(latestEnd, end)
	}
	return len(listed)
}
