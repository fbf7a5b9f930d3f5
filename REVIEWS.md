# Reviews

## 2027-01-07, at d29ae6e
**No bug found.**

### What was tried
All of it went through the Go package or the demo, on a release build.
- 3.4 million random tracks of up to 12 subtitles, against a search written for this review. They
  had overlaps, many ties, repeated and unsorted cuts, each rule on and off, a `VideoEnd` near the
  last end, and frames at both ends of the range. Every time, run and `StuckAt` agreed.
- Films of 2,000 subtitles at shifts from 12 to no limit: trimmed, doubled, nested, all at frame 0,
  an hour off, with ends up to 99 hours late, and with `VideoEnd` given in seconds. The slowest call
  took 3.5 s. `ErrOutOfMemory` only came at shifts of 10,000 or more.
- 230,000 evenly repeating tracks of 2,000, to look for ties that slow a call. None was found. A
  million subtitles under all the rules took 7 s, within 64 MiB.
- `MaxMemory` from 1 byte to its largest value, nil slices, slices inside structs that hold
  pointers, README.md's examples, and odd values for the demo's `videoEnd`.

### For the owner to decide
Each of these follows the rules as they're written, but could hurt a user. The rules are 24 frames
and 12 characters a second, a gap of 2, a shift of 12, 11 frames before and after a cut,
`MinDuration` 20, `MaxDuration` 168, `MinPause` 12 and `VideoEnd` 1000, unless a case says otherwise.
A subtitle is start–end (characters).

1. **A track can outlast its video when it needn't.** In 935–962 (20), 976–1012 (18), only one of the
   two can be mended. The answer is 934–974, with the second listed and still ending at 1012, since
   that moves 13 frames. Listing the first and giving 964–1000 moves 24, but lists no more and would
   pass the delivery check. Should ending inside the video count before moving least? NOTES.md's
   open question also covers 900–1013 (20), which is one frame beyond the shift and is listed.
2. **A late end is mended by moving the start.** With a shift of 1,000, 100–1005 (20) gives
   832–1000 and lists nothing, so the line appears 30 s after it's spoken. 100–268 moves just as far,
   but the latest answer wins a tie. At a shift of 12, 100–280 (20) likewise gives 112–280, and not
   100–268. Should a subtitle that's too long keep its start?
3. **A wide shift pulls in the subtitles of trimmed footage.** With a shift of 1,000, 900–950,
   1100–1150, 1200–1250 (20 each) gives 876–916, 918–958, 960–1000, and lists nothing. The last two
   lay wholly after the video. Should such subtitles be listed instead?
4. **One mistyped end lists everything under it.** 100–86550, 200–250, 300–350, 400–450 (10 each)
   lists all four, though the last three are sound. In a film of 2,000, one end that was an hour
   late raised the count of listed subtitles from 17 to 913. `StuckAt` does name the culprit here.
5. **One absurd end can fail the call, and isn't named.** With no limit on the shift and `VideoEnd`
   0, the single subtitle 100–4294967295 (20) gives `ErrOutOfMemory`. So does a film of 2,000 whose
   last end is 99 hours late.
6. **A boundary on a cut may be just beside another.** 900–960 (20), with cuts at 900, 903, 957 and
   960, passes unchanged. It appears 3 frames before a cut, and vanishes 3 frames after one.

## 2027-01-07, second review, at 4f9efba
**No bug found.**

### What was tried
This looked where the first review didn't, through the Go package or the demo, on a release build.
- Ties in longer tracks: 590,000 random ones of 13 to 312 subtitles, some with rates near 2^32, and
  182 films of 2,000 at shifts of up to 150, against a new search of every frame. Every time, run
  and `StuckAt` agreed.
- Other kinds of track, of 2,000 and 8,000, at shifts from 12 to no limit: a word or a frame at a
  time, roll-up and paint-on captions, no durations, and ends at the wrong frame rate. The slowest
  call took 3.4 s, and `ErrOutOfMemory` only came with no limit on the shift.
- 68,000 tracks with a random opening and a long repeating tail. Eleven of those that seemed to slow
  down were grown to 512,000 subtitles, and took 1.1 s at most.
- Finer frames. A film takes 35 ms at 120 frames a second, 0.2 s in about milliseconds, and 21 s in
  90 kHz ticks, each with a shift of half a second.
- The ticket's promises, against a build of 418f10e. With `VideoEnd` at 0 or its largest, 3,000
  tracks gave the same answers as before. With it at 0, the benchmarks were as fast.
- 200 goroutines that ran out of memory at random points while being profiled, under `-race`,
  `-asan`, `checkptr` and `cgocheck2`, and in static and PIE builds. Also a process that was short
  of address space, some of README.md's figures for memory, and malformed JSON for the demo.

### For the owner to decide
These also follow the rules as they're written. The numbers go on from the first review, and the
rules are the same as there.

7. **A subtitle that's never shown can keep the last real one hanging over the end.** Alone,
   900–1008 (20) gives 900–1000. With 1005–1060 (20) after it, which lies wholly in trimmed footage,
   both are listed and the first still ends at 1008. Ending at 1000 would leave a blink before a
   subtitle that nobody sees. An editor who deletes the second still has a late end. Should a listed
   subtitle that starts at or after `VideoEnd` be in the way at all?
8. **A process can hold far more memory than one call needs.** A call frees all that it took, but
   glibc may keep that for each thread, and Go's calls move among threads. Take 2,000 subtitles of
   200 frames (30), one every 50 frames, with a shift of 10,000 and `VideoEnd` 0. One call peaks at
   0.63 GiB and gives `ErrOutOfMemory`. Sixty-four of them from eight goroutines, never two at once,
   peaked at up to 1.15 GiB, and left up to 0.53 GiB resident. With `MALLOC_ARENA_MAX=1`, that was
   0.63 GiB and 7 MiB. Twelve successful calls of 0.3 GiB, each in turn on a thread of its own, left
   3.2 GiB. A container that's sized by `MaxMemory` could be killed. Should README.md say so?
9. **Subtitles that are meant to be shown together are pulled apart.** Two speakers, both at 100–160
   (20), are listed at a shift of 12. At 48 they give 100–140, 142–182, and nothing is listed, so
   the second line comes nearly 2 s late. There's no way to say that an overlap is meant.
10. **Without `MinDuration`, a short line can be cut to a flash.** With that at 0 and a shift of 24,
    100–124 (1), 104–164 (30) gives 100–102, 104–164, and lists nothing. README.md warns of this,
    but it's what a caller who leaves the rule out gets.
11. **The demo takes a repeated key or a null as an answer.** 97–202 (20), with cuts at 100 and 200,
    gives 100–200. With `"cuts": null`, or a second `"cuts": []` later in the job, it passes
    unchanged. `"beforeCut": null` turns that rule off. A misspelled key or a null in a list is
    refused. Should these be too?

## 2027-01-07, the owner's decisions
None of the cases above is still open. Cases 1, 4, 5, 6, 9 and 10 stay as they are, and README.md
warns of 5 and 9. Cases 2, 3, 7, 8 and 11 were faults, and are mended, though a null in place of a
whole list is still an empty list.
