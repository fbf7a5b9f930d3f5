# cutsnap

A library for Go programs that moves subtitles as little as possible to meet shot changes, reading
speeds, and rules on how long subtitles and the blanks between them last. You pass it start frames,
end frames, character counts and the frames of cuts. It rewrites the times, and lists the subtitles
that can't be mended.

## Try it
You need Stet, Go 1.22 or later, and a C compiler. From this folder:

```sh
stet release cutsnap.stet --lib c -o hosts/go/lib
cd hosts/go
go run ./cmd/snapdemo < cmd/snapdemo/scene.json
```
```text
0: 97-202 -> 100-200
1: 300-330 -> 290-330
2: 332-400
3: 500-540 -> 500-539
4: 541-560
5: 700-750
6: 757-767 -> 752-772
7: 900-1070 -> 900-1068
8: 1150-1205 -> 1150-1200
can't meet the rules: 4 to 4, stuck at 4
exit status 1
```

Subtitle 0 snaps to the cuts at 100 and 200. Subtitle 1 needs ten more frames, and starts sooner
because staying longer would move subtitle 2 as well. Subtitle 4 has far too much text, so it's
listed and left as it was. Subtitle 3 ends a frame sooner to keep its gap from it. Subtitle 6
grows to the least duration, in a way that also closes the blink before it. Subtitle 7 is cut to the
longest, and keeps its start. Subtitle 8 is brought back to the end of the video, at 1200.

The demo exits with 1 if it lists anything, and with 2 if it refuses the job. It refuses a key
that's unknown or comes twice, and a null in place of anything but a whole list.

## Call it
Build the library as above, and then in your own module, with the path to this folder:

```sh
go mod edit -require cutsnap@v0.0.0 -replace cutsnap=../cutsnap/hosts/go
```
```go
package main

import (
	"fmt"
	"log"

	"cutsnap"
)

func main() {
	track := cutsnap.Track{
		Starts: []uint32{97, 205, 500},
		Ends:   []uint32{202, 220, 510}, // The first frame without the subtitle.
		Chars:  []uint32{40, 5, 80},
	}
	cuts := []uint32{100, 200} // The first frame of each shot, in any order.

	runs, err := cutsnap.Snap(track, cuts, cutsnap.Rules{
		FrameRate:    cutsnap.Rate{Count: 24000, Seconds: 1001},
		ReadingSpeed: cutsnap.Rate{Count: 17, Seconds: 1}, // In characters.

		MinGap:    2,  // Blank frames between subtitles.
		MaxShift:  12, // No start or end moves farther, either way.
		BeforeCut: 11, // A start 1 to 11 frames before a cut flickers.
		AfterCut:  11, // So does an end 1 to 11 frames after one.

		// Each of these is off at 0.
		MinDuration: 20,   // A subtitle lasts this long, even if it's quicker to read.
		MaxDuration: 168,  // It lasts no longer than this.
		MinPause:    12,   // A blank of 3 to 11 frames blinks.
		VideoEnd:    1000, // The first frame after the video.
	})
	if err != nil {
		log.Fatal(err)
	}

	fmt.Println(track.Starts, track.Ends) // [100 202 500] [200 222 510]
	fmt.Printf("%+v\n", runs)            // [{First:2 End:3 StuckAt:2}]
}
```

The *blank* before a subtitle runs from the latest end of any earlier one to its start. It *blinks*
if it's longer than `MinGap` and shorter than `MinPause`. `Snap` closes a blink to exactly `MinGap`,
or opens it to `MinPause` or more.

Each subtitle either meets every rule, or is *listed* and keeps its exact times. A listed subtitle
stays in the way: its neighbors move to keep their gap from it and to avoid a blink, and one that
can't is listed too. Two listed subtitles may overlap or blink, as they were given. One whose text
takes longer than `MaxDuration` to read is always listed. `Snap` lists as few as it can, and then
moves as few frames as it can. Where that leaves a choice, subtitles that were given longer than
`MaxDuration` keep as near their starts as they can, so they come up when they're spoken.

A *run* is a stretch of listed subtitles. It's as long as it can be, but ends at a pause of at least
`max(MinGap, MinPause) + 2*MaxShift` frames in the given times. `End` is the index just past it, and
`StuckAt` is where to start editing: its first subtitle that's too brief or too long, ends after
`VideoEnd`, flickers, starts less than `MinGap` after an earlier one ends, or has a blink before it.

Without `MinDuration`, a subtitle of very few characters may be cut to what they take to read.

A subtitle may end on `VideoEnd`, but no later. One that's given with a later end is brought back,
and one that needs more time there starts sooner, which may move those before it. If that can't be
done within `MaxShift` and the other rules, or if listing it in place of another moves less, it's
listed and keeps its late end. So a track can only outlast its video if something is listed.
`VideoEnd` isn't a cut, and the frames between the last subtitle and it aren't a blank. The cuts
that you pass still count, even those at or after it.

A subtitle that's given a start at or after `VideoEnd` is *trimmed*. It's always listed and keeps
its times, whatever the shift. Nobody sees it, so the blank before it never blinks, but an unlisted
subtitle still keeps `MinGap` from it.

**An overlap is always taken as a mistake.** Two speakers' subtitles that are meant to be shown
together are pulled apart if the shift allows it, and are otherwise listed.

`Snap` returns an error, and changes nothing, if a rate has a zero in it, `MaxDuration` isn't 0 and
is less than `MinDuration` (`ErrMaxBelowMin`), the slices differ in length, a subtitle ends before
it starts, or the starts aren't in order. It does the same if `Starts` or `Ends` shares memory with
another of the slices, or with the cuts. NOTES.md has the finer rules.

## What a larger shift costs
Time and memory grow with how far subtitles may have to be pushed, up to `MaxShift`. In an ordinary
film they soon level off. In one that's crowded throughout, they grow in step with the shift.
`MaxDuration` and `MinPause` give each subtitle more times that are worth weighing. These figures
are for 2,000 subtitles, with `MinDuration`, `MaxDuration` and `MinPause` at 0, or at 20, 168 and
12.

| Film | Rules | Shift of 24 | 120 | 1,000 |
|-|-|-|-|-|
| Ordinary | off | 2 ms | 2 ms | 2 ms |
| Ordinary | on | 10 ms | 20 ms, 4 MiB | The same, as with no limit |
| Too quick to read throughout | off | 3 ms | 20 ms | 60 ms |
| One crowded scene with no pause | on | 15 ms, 4 MiB | 45 ms, 13 MiB | 270 ms, 100 MiB |

A call that needs more than `Rules.MaxMemory`, which is 1 GiB unless you set it, gives
`ErrOutOfMemory` and changes nothing. Memory is reused after each pause that would end a run, so a
shift that's wider than the pauses between scenes costs far more on a long track. With the rules on,
a million subtitles in ordinary scenes take 6 s and under 64 MiB at a shift of 12, but don't fit in
1 GiB at 120. Trimmed subtitles cost next to nothing, at any shift.

**With no limit on the shift, one end that's days late can exhaust memory,** and the error doesn't
say which it was. With the rules on, the ordinary film takes 450 MiB if its last end is four days
late, and doesn't fit in 1 GiB if it's ten.

When a call returns, with an answer or an error, its memory goes back to the system, and you needn't
set anything. Only about 4 MiB of it comes from `malloc`, which may keep that for the thread. The
rest is mapped for the call and then unmapped, by hosts/go/callmem.c. That needs `mmap` or Windows'
`VirtualAlloc`, and we know of no system with cgo that has neither. It has only been run on Linux.

## What's proved
These are the claims on `snap` in cutsnap.stet, and they hold for input of any size.

Of every call:
- It finishes with an answer or a refusal, and never crashes, unless it runs out of memory.
- It's refused if a rate has a zero in it, `MaxDuration` isn't 0 and is less than `MinDuration`, the
  slices differ in length, a subtitle ends before it starts, or the starts aren't in order. Nothing
  else is refused. The rates are checked first, and then the durations.
- A refusal changes nothing, and gives a true reason. If it names a subtitle, that's the first one
  at fault.

Of every answer:
- Starts stay in order, and no start or end moves farther than `MaxShift`.
- A listed subtitle keeps its exact times. So it may break any rule, and may end after the video.
- A trimmed subtitle is listed.
- Every other subtitle:
  - lasts long enough to read, at least `MinDuration`, and at most `MaxDuration` if that's set
  - ends by `VideoEnd`, if that's set
  - doesn't flicker. A start or an end that's exactly on a cut never counts as flickering, however
    near another cut is
  - keeps `MinGap` from all the others, listed or not, and has no blink on either side. The blank
    before a trimmed subtitle never counts as one
- No answer that follows these rules lists fewer subtitles. One that could be mended may still be
  listed, to make room for others.
- No such answer that lists as few moves fewer frames in all.
- None that does as well on both moves the starts of the subtitles that were given longer than
  `MaxDuration` by fewer frames in all.

Of the runs:
- They come in order, and no subtitle is in two of them.
- Listed subtitles that are next to each other are in one run, unless the given times have a pause
  of at least `max(MinGap, MinPause) + 2*MaxShift` frames between them. A run always ends there.
- `StuckAt` is the run's first subtitle that's too brief or too long, ends after `VideoEnd`,
  flickers, starts less than `MinGap` after an earlier one ends, or has a blink before it. Gaps and
  blinks are measured in the answer, after its neighbors have moved.

The proofs stop at `snap`. They don't cover the Go package, which also refuses slices that share
memory, or the C that joins it to the library. They don't say how much time or memory a call takes,
or which of two equally good answers is given.

## What's only tested
- How the remaining ties are broken, by cuts and then by lateness. tests/model.tests compares whole
  answers with a search of every timing, for up to 4 subtitles, and with a search of every frame,
  for up to 40 with shifts of up to 24 and for small heaps of overlapping subtitles, where ties are
  common. It does each with the rules on durations and blinks at 0, with them on, and with a
  `VideoEnd`, which may trim some. So it's only tested that a rule at 0 has no effect on a tie, and
  that an end on `VideoEnd` doesn't count as on a cut in one.
- That a call stays quick when one end is hours late, a margin is very wide, one subtitle can't be
  mended at any shift or lies far past the video, or a run is very long.
- The Go package and the demo, including a million subtitles and many calls at once. test/hosts.sh
  runs those tests, and test/vendor.sh builds a caller that uses `go mod vendor`.
- That slices which share memory are refused. The Go package checks that on every call.
- That a call from Go frees all its memory, however it ends. That test needs glibc 2.33 or later,
  and is skipped elsewhere.
- That the memory then goes back to the system, for calls of many kinds, in turn and at once. Those
  tests are skipped except on Linux. test/callmem.sh tests the allocator by itself.
- The cap on memory, which is checked at run time. The default is tested with tracks that need a
  little under and a little over 1 GiB.
- That if the library did stop on a failed check, `Snap` would return an error and change nothing.
  test/standin.sh links the Go package with a stand-in that does stop.

The times that are given above were measured by hand, and `go test -bench Film` times an
ordinary film.
