# cutsnap

A library for Go programs that moves subtitles as little as possible to meet shot changes, reading
speeds and minimum gaps. You pass it start frames, end frames, character counts and the frames of
cuts. It rewrites the times, and lists the subtitles that can't be mended.

## Try it
You need Stet, Go 1.22 or later, and a C compiler. From this folder:

```sh
stet release cutsnap.stet --lib c -o hosts/go/lib
cd hosts/go
go run ./cmd/snapdemo < cmd/snapdemo/scene.json
```
```text
0: 97-202 -> 100-200
1: 300-330 -> 290-330
2: 332-400
3: 500-540 -> 500-539
4: 541-560
5: 700-750
can't meet the rules: 4 to 4, stuck at 4
exit status 1
```

Subtitle 0 snaps to the cuts at 100 and 200. Subtitle 1 needs ten more frames, and starts sooner
because staying longer would move subtitle 2 as well. Subtitle 4 has far too much text, so it's
listed and left as it was. Subtitle 3 ends a frame sooner to keep its gap from it.

## Call it
Build the library as above, and then in your own module, with the path to this folder:

```sh
go mod edit -require cutsnap@v0.0.0 -replace cutsnap=../cutsnap/hosts/go
```
```go
package main

import (
	"fmt"
	"log"

	"cutsnap"
)

func main() {
	track := cutsnap.Track{
		Starts: []uint32{97, 500},
		Ends:   []uint32{202, 510}, // The first frame without the subtitle.
		Chars:  []uint32{40, 80},
	}
	cuts := []uint32{100, 200} // The first frame of each shot, in any order.

	unmet, err := cutsnap.Snap(track, cuts, cutsnap.Rules{
		FrameRate:    cutsnap.Rate{Count: 24000, Seconds: 1001},
		ReadingSpeed: cutsnap.Rate{Count: 17, Seconds: 1}, // In characters.

		MinGap:    2,  // Blank frames between subtitles.
		MaxShift:  12, // No start or end moves farther, either way.
		BeforeCut: 11, // A start 1 to 11 frames before a cut flickers.
		AfterCut:  11, // So does an end 1 to 11 frames after one.
	})
	if err != nil {
		log.Fatal(err)
	}

	fmt.Println(track.Starts, track.Ends) // [100 500] [200 510]
	fmt.Printf("%+v\n", unmet)            // [{First:1 End:2 StuckAt:1}]
}
```

Each subtitle either meets every rule, or is *listed* and keeps its exact times. A listed subtitle
stays in the way: its neighbors move to keep their gap from it, and one that can't is listed too.
Two listed subtitles may overlap, as they were given. `Snap` lists as few as it can, and then moves
as few frames as it can.

A *run* is a stretch of listed subtitles. It's as long as it can be, but ends at a pause of at least
`MinGap + 2*MaxShift` frames in the given times. `End` is the index just past it, and `StuckAt` is
where to start editing: its first subtitle that's too brief to read, flickers, or starts less than
`MinGap` after an earlier one ends.

There's no shortest time on screen, so a subtitle of very few characters may be cut to what they
take to read. There's no last frame of the video either, so the last subtitle may grow past it.

Subtitles may overlap. `Snap` returns an error, and changes nothing, if the slices differ in length,
a subtitle ends before it starts, the starts aren't in order, or a rate has a zero in it. It does
the same if `Starts` or `Ends` shares memory with another of the slices, or with the cuts.

A film of 2,000 subtitles takes a few milliseconds, whether or not some are listed. Time and memory
grow with how far subtitles have to be pushed, up to `MaxShift`. So if a whole film is too quick to
read, it takes some 30 ms at a shift of 120, and 150 ms at 1,000. A call that needs more than
`Rules.MaxMemory`, which is 1 GiB unless you set it, gives `ErrOutOfMemory` and changes nothing.
NOTES.md has the finer rules.

## What's proved
These are the claims on `snap` in cutsnap.stet, and they hold for input of any size.
- Every call finishes, with an answer or a refusal, unless it runs out of memory. No index, sum or
  other check can fail.
- Input is refused for the first four reasons above and no other, and then nothing changes. The
  reason that's given is true, and a subtitle that it names is the first at fault.
- No start or end moves farther than `MaxShift`.
- Starts stay in order, and an unlisted subtitle keeps the gap from every other, listed or not.
- Each unlisted subtitle lasts long enough to read, and doesn't flicker.
- Each listed subtitle keeps its exact times.
- No timing that follows those rules lists fewer subtitles.
- No such timing that lists as few moves fewer frames in all.
- Runs come once and in order. None crosses a pause of `MinGap + 2*MaxShift`, and two only meet at
  such a pause.
- `StuckAt` is the run's first subtitle that's too brief, flickers, or starts too soon after the end
  that an earlier one has in the answer.

The proofs stop at that function. They don't cover the Go package or the C that joins it to the
library, and they don't say how much time or memory a call takes.

## What's only tested
- How ties are broken. tests/model.tests compares whole answers with a search of every timing, for
  up to 4 subtitles, and with a search of every frame, for up to 40 with shifts of up to 24 and for
  small heaps of overlapping subtitles, where ties are common.
- That a call stays quick when one end is hours late, a margin is very wide, one subtitle can't be
  mended at any shift, or a run is very long.
- The Go package and the demo, including a million subtitles and many calls at once. test/hosts.sh
  runs those tests, and test/vendor.sh builds a caller that uses `go mod vendor`.
- That slices which share memory are refused. The Go package checks that on every call.
- That a call from Go frees all its memory, however it ends. That test needs glibc 2.33 or later,
  and is skipped elsewhere.
- The cap on memory, which is checked at run time. The default is tested with tracks that need a
  little under and a little over 1 GiB.
- That if the library did stop on a failed check, `Snap` would return an error and change nothing.
  test/standin.sh links the Go package with a stand-in that does stop.

The times that are given above were measured by hand, the first with `go test -bench Film`.
