package cutsnap

import (
	"fmt"
	"math"
	"reflect"
	"slices"
	"sort"
	"sync"
	"testing"
)

// A million subtitles is some 500 films. With no limit on the shift, they're all one group.
func TestFilmsAtFullSize(t *testing.T) {
	for _, c := range []struct {
		name                       string
		rules                      Rules
		count, trimmed, mostListed int
	}{
		{"a million", house, 1_000_000, 0, 100_000},
		{"a million with any shift", house.withShift(anyShift), 1_000_000, 0, 0},
		{"a million paced", paced, 1_000_000, 0, 100_000},
		{"paced with a wide shift", paced.withShift(120), 2000, 0, 0},
		{"paced with any shift", paced.withShift(anyShift), 2000, 0, 0},
		{"half of a million trimmed", house, 1_000_000, 500_000, 550_000},
		{"two of a million trimmed", house.withShift(anyShift), 1_000_000, 2, 2},
		{"paced with two trimmed", paced.withShift(anyShift), 2000, 2, 2},
		{"paced with a quarter trimmed", paced.withShift(anyShift), 2000, 500, 500},
	} {
		t.Run(c.name, func(t *testing.T) {
			before, cuts := makeFilm(1, c.count)
			rules, track := c.rules, before.clone()
			if c.trimmed > 0 {
				rules.VideoEnd = before.Starts[c.count-c.trimmed]
			}
			runs, err := Snap(track, cuts, rules)
			if err != nil {
				t.Fatal(err)
			}
			if listed := checkRules(t, before, track, cuts, rules, runs); listed > c.mostListed {
				t.Errorf("%d were listed", listed)
			}
		})
	}
}

// With a wide shift, the impossible subtitles are all in one group with the rest.
func TestOnlyTheImpossibleAreListedAmongAMillion(t *testing.T) {
	const count = 1_000_000
	before, cuts := makeFilm(1, count)
	var want []Run
	for i := 500; i < count; i += 1000 {
		before.Chars[i] = math.MaxUint32
		want = append(want, Run{i, i + 1, i})
	}
	rules, track := house.withShift(1200), before.clone()
	runs, err := Snap(track, cuts, rules)
	if err != nil || !slices.Equal(runs, want) {
		t.Fatalf("got %d runs and %v", len(runs), err)
	}
	checkRules(t, before, track, cuts, rules, runs)
}

func TestCallsAtOnceAgreeWithOneAlone(t *testing.T) {
	before, cuts := makeFilm(2, 2000)
	want := before.clone()
	wantRuns, err := Snap(want, cuts, house)
	if err != nil {
		t.Fatal(err)
	}

	starved := house
	starved.MaxMemory = 1000
	var group sync.WaitGroup
	for range 16 {
		group.Add(1)
		go func() {
			defer group.Done()
			for range 20 {
				track := before.clone()
				if _, err := Snap(track, cuts, starved); err != ErrOutOfMemory {
					t.Errorf("with no memory, got %v", err)
				}
				runs, err := Snap(track, cuts, house)
				if err != nil || !reflect.DeepEqual(track, want) || !slices.Equal(runs, wantRuns) {
					t.Errorf("the answer differs, with error %v", err)
				}
			}
		}()
	}
	group.Wait()
}

// BenchmarkFilm gives the figures in README.md.
func BenchmarkFilm(b *testing.B) {
	ordinary, cuts := makeFilm(3, 2000)
	for _, c := range []struct {
		name  string
		track Track
		rules Rules
	}{
		{"ordinary", ordinary, house},
		{"ordinary, paced", ordinary, paced},
		{"overlapping, paced", makeSteady(2000, 50, 200, 30), paced},
	} {
		for _, shift := range []uint32{12, 24, 120, 1000, anyShift} {
			b.Run(fmt.Sprint(c.name, "/", shift), func(b *testing.B) {
				benchmarkSnap(b, c.track, cuts, c.rules.withShift(shift))
			})
		}
	}
}

// benchmarkSnap times a call, and reports the least MaxMemory that it needs, in whole MiB.
func benchmarkSnap(b *testing.B, track Track, cuts []uint32, rules Rules) {
	fits := func(mibs int) bool {
		rules.MaxMemory = uint(mibs) * mib
		_, err := Snap(track.clone(), cuts, rules)
		return err == nil
	}
	const most = DefaultMaxMemory / mib
	if !fits(most) {
		b.Skip("it needs more than DefaultMaxMemory")
	}
	least := 1 + sort.Search(most-1, func(i int) bool { return fits(i + 1) })

	b.ResetTimer()
	for range b.N {
		if !fits(least) {
			b.Fatal("it no longer fits")
		}
	}
	b.ReportMetric(float64(least), "MiB")
}
