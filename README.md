# cutsnap

A library for Go programs that moves subtitles as little as possible to meet shot changes, reading
speeds and minimum gaps. You pass it start frames, end frames, character counts and the frames of
cuts. It rewrites the times, and lists the runs that can't meet the rules.

## Try it
You need Stet, Go 1.22 or later, and a C compiler. From this folder:

```sh
stet release cutsnap.stet --lib c -o hosts/go/lib
cd hosts/go
go run ./cmd/snapdemo < cmd/snapdemo/scene.json
```
```text
0: 97-202 -> 100-200
1: 300-330 -> 290-330
2: 332-400
3: 500-540 -> 500-539
4: 541-560
5: 700-750
can't meet the rules: 4 to 4, stuck at 4
exit status 1
```

Subtitle 0 snaps to the cuts at 100 and 200. Subtitle 1 needs ten more frames, and starts sooner
because staying longer would move subtitle 2 as well. Subtitle 4 has far too much text, so it's
listed and left as it was. Subtitle 3 ends a frame sooner to keep its gap from it.

## Call it
Build the library as above, and then in your own module, with the path to this folder:

```sh
go mod edit -require cutsnap@v0.0.0 -replace cutsnap=../cutsnap/hosts/go
```
```go
package main

import (
	"fmt"
	"log"

	"cutsnap"
)

func main() {
	track := cutsnap.Track{
		Starts: []uint32{97, 500},
		Ends:   []uint32{202, 510}, // The first frame without the subtitle.
		Chars:  []uint32{40, 80},
	}
	cuts := []uint32{100, 200} // The first frame of each shot, in any order.

	unmet, err := cutsnap.Snap(track, cuts, cutsnap.Rules{
		FrameRate:    cutsnap.Rate{Count: 24000, Seconds: 1001},
		ReadingSpeed: cutsnap.Rate{Count: 17, Seconds: 1}, // In characters.

		MinGap:    2,  // Blank frames between subtitles.
		MaxShift:  12, // No start or end moves farther, either way.
		BeforeCut: 11, // A start 1 to 11 frames before a cut flickers.
		AfterCut:  11, // So does an end 1 to 11 frames after one.
	})
	if err != nil {
		log.Fatal(err)
	}

	fmt.Println(track.Starts, track.Ends) // [100 500] [200 510]
	fmt.Printf("%+v\n", unmet)            // [{First:1 End:2 StuckAt:1}]
}
```

A *run* is a stretch of subtitles that could crowd each other. It ends at a pause of at least
`MinGap + 2*MaxShift` frames. `End` is the index just past it, and `StuckAt` is where to start
editing: the first subtitle that can't meet the rules along with those before it. A larger
`MaxShift` makes longer runs, so one impossible subtitle can then leave more of a film unadjusted.

Subtitles may overlap. `Snap` returns an error, and changes nothing, if the slices differ in length,
a subtitle ends before it starts, the starts aren't in order, or a rate has a zero in it. It does
the same if `Starts` or `Ends` shares memory with another of the slices, or with the cuts.

A film of 2,000 subtitles takes about a millisecond. Time and memory grow with how far subtitles have
to be pushed, up to `MaxShift`. A call that needs more than `Rules.MaxMemory`, which is 1 GiB unless
you set it, gives `ErrOutOfMemory` and changes nothing. NOTES.md has the finer rules.

## What's proved
These are the claims on `snap` in cutsnap.stet, and they hold for input of any size.
- Every call finishes, with an answer or a refusal, unless it runs out of memory. No index, sum or
  other check can fail.
- Input is refused for the first four reasons above and no other, and then nothing changes. The
  reason that's given is true, and a subtitle that it names is the first at fault.
- No start or end moves farther than `MaxShift`.
- Starts stay in order, and a subtitle outside the listed runs keeps the gap from every other.
- Each subtitle outside the listed runs lasts long enough to read, and doesn't flicker.
- Each subtitle in a listed run keeps its exact times.
- A run is only listed if no timing of it meets the rules, even just as far as `StuckAt`. Some timing
  of its subtitles before `StuckAt` does meet them.
- Runs are listed whole, once and in order. Each subtitle of a run, after the first, is near enough
  to be crowded by an earlier one, and none is near enough to any subtitle outside the run.
- No other timing in which the unlisted subtitles meet the rules moves fewer frames in all.

The proofs stop at that function. They don't cover the Go package or the C that joins it to the
library, and they don't say how much time or memory a call takes.

## What's only tested
- How ties are broken. tests/model.tests compares whole answers with a search of every timing, for
  up to 4 subtitles, and with a search of every frame, for up to 40 with shifts of up to 24.
- That a call stays quick when one end is hours late, or a margin is very wide.
- The Go package and the demo, including a million subtitles and many calls at once. test/hosts.sh
  runs those tests, and test/vendor.sh builds a caller that uses `go mod vendor`.
- That slices which share memory are refused. The Go package checks that on every call.
- That a call from Go frees all its memory, however it ends. That test needs glibc 2.33 or later,
  and is skipped elsewhere.
- The cap on memory, which is checked at run time. The default is tested with tracks that need a
  little under and a little over 1 GiB.
- That if the library did stop on a failed check, `Snap` would return an error and change nothing.
  test/standin.sh links the Go package with a stand-in that does stop.

The time that's given above was measured by hand, with `go test -bench Film`.
