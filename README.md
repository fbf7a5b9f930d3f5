# cutsnap

Subtitles seem to flicker when they appear just before a camera cut or vanish just after one. They
can also be too quick to read, or too close together. cutsnap is a library for Go programs that
mends such faults by moving subtitles as little as possible.

You pass it each subtitle's start frame, end frame and count of characters, along with the frames of
the cuts and your house rules. It rewrites the times. A subtitle that it can't mend is *listed*: it
keeps its exact times, and you're told about it so that an editor can look.

## Try it
You need Stet, Go 1.22 or later, and a C compiler. From this folder, build the library and run the
demo:

```sh
stet release cutsnap.stet --lib c -o hosts/go/lib
cd hosts/go
go run ./cmd/snapdemo < cmd/snapdemo/scene.json
```

The demo reads a *job* as JSON. This is scene.json, which has nine subtitles, three cuts, and the
rules that are explained below.

```json
{
  "starts": [97, 300, 332, 500, 541, 700, 757,  900, 1150],
  "ends":  [202, 330, 400, 540, 560, 750, 767, 1070, 1205],
  "chars":  [40,  28,  20,  10,  80,  25,   4,   30,   20],
  "cuts": [100, 200, 620],
  "rules": {
    "frameRate": {"count": 24000, "seconds": 1001},
    "readingSpeed": {"count": 17, "seconds": 1},
    "minGap": 2,
    "maxShift": 12,
    "beforeCut": 11,
    "afterCut": 11,
    "minDuration": 20,
    "maxDuration": 168,
    "minPause": 12,
    "videoEnd": 1200
  }
}
```

It prints each subtitle's times, with the new ones if they changed, and then what it had to list.

```text
0: 97-202 -> 100-200
1: 300-330 -> 290-330
2: 332-400
3: 500-540 -> 500-539
4: 541-560
5: 700-750
6: 757-767 -> 752-772
7: 900-1070 -> 900-1068
8: 1150-1205 -> 1150-1200
can't meet the rules: 4 to 4, stuck at 4
exit status 1
```

- Subtitle 0 snaps to the cuts at 100 and 200.
- Subtitle 1 needs ten more frames. It starts sooner, because staying longer would move subtitle 2.
- Subtitle 4 has far too much text, so it's listed. Subtitle 3 ends a frame sooner to keep its gap.
- Subtitle 6 grows to the least duration, in a way that also closes the short blank before it.
- Subtitle 7 is cut to the longest duration, and keeps its start.
- Subtitle 8 is brought back to the end of the video.

The demo exits with 0 if nothing is listed, and with 1 if anything is. The last line above is how
`go run` reports that. If a job is malformed, or the library refuses it, the demo says why, prints
no subtitles and exits with 2.

## Call it from Go
Build the library as above. Then run this in your own module, with the path from there to hosts/go:

```sh
go mod edit -require cutsnap@v0.0.0 -replace cutsnap=../cutsnap/hosts/go
```

This program snaps three subtitles. Any number of goroutines may call `Snap` at once, each with a
track of its own.

```go
package main

import (
	"fmt"
	"log"

	"cutsnap"
)

func main() {
	track := cutsnap.Track{
		Starts: []uint32{97, 205, 500},
		Ends:   []uint32{202, 220, 510},
		Chars:  []uint32{40, 5, 80},
	}
	cuts := []uint32{100, 200}

	runs, err := cutsnap.Snap(track, cuts, cutsnap.Rules{
		FrameRate:    cutsnap.Rate{Count: 24000, Seconds: 1001},
		ReadingSpeed: cutsnap.Rate{Count: 17, Seconds: 1},
		MinDuration:  20,
		MaxDuration:  168,
		MinGap:       2,
		MinPause:     12,
		BeforeCut:    11,
		AfterCut:     11,
		VideoEnd:     1000,
		MaxShift:     12,
	})
	if err != nil {
		log.Fatal(err)
	}

	fmt.Println(track.Starts, track.Ends)
	fmt.Printf("%+v\n", runs)
}
```

It prints the new times, and that the last subtitle is listed.

```text
[100 202 500] [200 222 510]
[{First:2 End:3 StuckAt:2}]
```

## The rules
A subtitle's start is its first frame, and its end is the first frame without it. A cut is the first
frame of a new shot, and the cuts may be in any order. All distances are in frames. `MinDuration`,
`MaxDuration`, `MinPause` and `VideoEnd` are each off at 0. NOTES.md has the finer points.

Every subtitle that isn't listed meets these five rules.

1. **It lasts long enough, and not too long.** It can be read at `ReadingSpeed`, which counts
   characters, when the video plays at `FrameRate`. It also lasts at least one frame, at least
   `MinDuration`, and at most `MaxDuration`. So one whose text takes longer than that to read is
   always listed. Without `MinDuration`, a very short line may be cut to a flash.
2. **It doesn't flicker.** A start flickers if it's up to `BeforeCut` frames before a cut, and an
   end flickers if it's up to `AfterCut` frames after one. Either may be moved onto the cut or away
   from it. One that's exactly on a cut never flickers, however near another cut is.
3. **It keeps its distance.** It's at least `MinGap` frames from every other subtitle, listed or
   not, and the blanks on each side of it don't blink. The *blank* before a subtitle runs from the
   latest end of any earlier one to its start. It *blinks* if it's longer than `MinGap` and shorter
   than `MinPause`, so it's either closed or opened.
4. **It ends inside the video.** `VideoEnd` is the first frame after the video, so a subtitle may
   end on it but no later. One that's given a start at or after it is *trimmed*, and is always
   listed. Nobody sees a trimmed subtitle, so the blank before it never blinks.
5. **It stays near its given times.** Subtitles keep their order, and no start or end moves farther
   than `MaxShift`, either way.

**An overlap is always taken as a mistake.** Two speakers' subtitles that are meant to be shown
together are pulled apart if the shift allows it, and are otherwise listed.

### Which answer you get
Of all the timings that meet the rules, `Snap` chooses by these in turn.

1. It lists the fewest subtitles. One that could be mended may be listed to make room for others.
2. It moves the fewest frames in all. This holds even if the subtitle that's then listed ends after
   the video.
3. It moves the starts of the subtitles that were given longer than `MaxDuration` by the fewest
   frames in all, so that they come up when they're spoken.
4. It puts the most starts and ends on cuts.
5. It takes the latest times. So a subtitle that's too quick stays longer before it starts sooner.

### What to do about listed subtitles
A listed subtitle may break any rule, and two of them may overlap or blink as they were given.
`Snap` returns them in order, as *runs*. A run is a stretch of listed subtitles, from `First` up to
but not including `End`. It's as long as it can be, but it ends where the given times have a pause
of at least `max(MinGap, MinPause) + 2*MaxShift` frames.

`StuckAt` is where to start editing. It's the run's first subtitle that's too brief or too long,
flickers, ends after the video, starts less than `MinGap` after an earlier one ends, or has a blink
before it.

### What's refused
`Snap` returns an error, and changes nothing, in these cases.

| Error | Cause |
|-|-|
| `ErrSharedMemory` | `Starts` or `Ends` shares memory with another slice, or with the cuts. |
| `ErrZeroRate` | `FrameRate` or `ReadingSpeed` has a zero in it. |
| `ErrMaxBelowMin` | `MaxDuration` is on, and is less than `MinDuration`. |
| `ErrSizesDiffer` | `Starts`, `Ends` and `Chars` differ in length. |
| `ErrEndsBeforeStart` | A subtitle ends before it starts. A `SubtitleError` names the first one. |
| `ErrOutOfOrder` | A subtitle starts before the previous one does. It's named in the same way. |
| `ErrOutOfMemory` | The call needs more than `Rules.MaxMemory`, which is 1 GiB unless you set it. |

## Time and memory
Time and memory grow with how far subtitles may have to be pushed, up to `MaxShift`. In an ordinary
film they soon level off, but in one that's crowded throughout they go on growing. Memory is reused
after each pause that would end a run, so on a long track, a shift that's wider than the pauses
between scenes costs far more. Trimmed subtitles cost next to nothing.

These figures are for 2,000 subtitles, on one core of an AMD EPYC under Linux. To get your own, run
`go test -run '^$' -bench Film` in hosts/go. "Paced" means that `MinDuration`, `MaxDuration` and
`MinPause` are 20, 168 and 12. The memory is the least `MaxMemory` that's enough, in whole MiB.

| Film | Shift of 12 | 120 | 1,000 | No limit |
|-|-|-|-|-|
| Ordinary | 1 ms, 1 MiB | 2 ms, 2 MiB | 2 ms, 2 MiB | 2 ms, 2 MiB |
| Ordinary, paced | 6 ms, 1 MiB | 12 ms, 5 MiB | 12 ms, 5 MiB | 12 ms, 5 MiB |
| Overlapping throughout, paced | 1 ms, 1 MiB | 30 ms, 15 MiB | 240 ms, 103 MiB | 520 ms, 325 MiB |

**With no limit on the shift, one end that's days late can exhaust memory,** and the error doesn't
say which it was. For example, give the demo's last subtitle an end of 21000000, which is ten days,
and set `maxShift` to 4294967295 and `videoEnd` to 0.

When a call returns, with an answer or an error, its memory goes back to the system, apart from a
few MiB that `malloc` may keep for the thread. That needs `mmap` or Windows' `VirtualAlloc`, and it
has only been run on Linux.

## What's proved
The work is done by `snap`, in cutsnap.stet. Stet proves these claims on it, for input of any size.

- Every call finishes with an answer or a refusal, and never crashes, unless it runs out of memory.
- Input is refused for a zero rate, crossed durations, lengths that differ, an end before its start
  or starts out of order, and for nothing else. A refusal changes nothing, and its reason is true.
  If it names a subtitle, that's the first one at fault.
- Every subtitle that isn't listed meets the five rules. Every listed one keeps its exact times,
  every trimmed one is listed, and all of them stay in order.
- No timing that meets the rules is better by the first three steps of "Which answer you get".
- The runs and their `StuckAt` are as described above, and no subtitle is in two runs.

## What's only tested
- The last two steps of choosing an answer, by cuts and by lateness, are only tested. So it's only
  tested that a rule at 0 has no effect on them. tests/model.tests compares whole answers with a
  search of every timing for up to 4 subtitles, and with a search of every frame for up to 40.
- The proofs say nothing of time. tests/speed.tests tests that a call stays quick when an end is
  hours late, a margin is very wide, a subtitle can't be mended or lies far past the video, or a run
  is very long.
- The Go package, the C that joins it to the library, and the demo are only tested. That includes a
  million subtitles, many calls at once, and a caller that uses `go mod vendor`.
- Shared slices and the cap on memory are checked on every call, and those checks are tested. The
  default cap is tried with tracks that need a little under and a little over 1 GiB.
- Tests check that a small call frees all that it took from `malloc`, and that larger calls leave no
  more than a few MiB a thread. The first needs glibc 2.33 or later and the second needs Linux, and
  they're skipped elsewhere. The allocator has a stress test of its own.
- If the library did stop on a failed check, `Snap` would return an error and change nothing. That's
  tested with a stand-in for the library that does stop.

To check all of this, run `stet prove --thorough` and then `stet test --thorough --scripts`.

## Where the code is
| Path | What it holds |
|-|-|
| cutsnap.stet | It has `snap` and its claims, whose terms are defined in terms.stet. |
| house.stet, track.stet, cuts.stet | They hold the rules, the subtitles and the cuts. |
| chain.stet, chain/ | They search for the best times. The top of chain.stet outlines how. |
| proofs/ | It has the lemmas that the proofs need. |
| hosts/go/ | It has the Go package, its allocator and the demo. |
| \*.tests, tests/, test/ | They hold the Stet tests, and the scripts that run the Go and C tests. |
