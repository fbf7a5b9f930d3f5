# Reviews

## 2027-01-07, at d29ae6e
**No bug found.**

### What was tried
All of it went through the Go package or the demo, on a release build.
- 3.4 million random tracks of up to 12 subtitles, against a search written for this review. They
  had overlaps, many ties, repeated and unsorted cuts, each rule on and off, a `VideoEnd` near the
  last end, and frames at both ends of the range. Every time, run and `StuckAt` agreed.
- Films of 2,000 subtitles at shifts from 12 to no limit: trimmed, doubled, nested, all at frame 0,
  an hour off, with ends up to 99 hours late, and with `VideoEnd` given in seconds. The slowest call
  took 3.5 s. `ErrOutOfMemory` only came at shifts of 10,000 or more.
- 230,000 evenly repeating tracks of 2,000, to look for ties that slow a call. None was found. A
  million subtitles under all the rules took 7 s, within 64 MiB.
- `MaxMemory` from 1 byte to its largest value, nil slices, slices inside structs that hold
  pointers, README.md's examples, and odd values for the demo's `videoEnd`.

### For the owner to decide
Each of these follows the rules as they're written, but could hurt a user. The rules are 24 frames
and 12 characters a second, a gap of 2, a shift of 12, 11 frames before and after a cut,
`MinDuration` 20, `MaxDuration` 168, `MinPause` 12 and `VideoEnd` 1000, unless a case says otherwise.
A subtitle is start–end (characters).

1. **A track can outlast its video when it needn't.** In 935–962 (20), 976–1012 (18), only one of the
   two can be mended. The answer is 934–974, with the second listed and still ending at 1012, since
   that moves 13 frames. Listing the first and giving 964–1000 moves 24, but lists no more and would
   pass the delivery check. Should ending inside the video count before moving least? NOTES.md's
   open question also covers 900–1013 (20), which is one frame beyond the shift and is listed.
2. **A late end is mended by moving the start.** With a shift of 1,000, 100–1005 (20) gives
   832–1000 and lists nothing, so the line appears 30 s after it's spoken. 100–268 moves just as far,
   but the latest answer wins a tie. At a shift of 12, 100–280 (20) likewise gives 112–280, and not
   100–268. Should a subtitle that's too long keep its start?
3. **A wide shift pulls in the subtitles of trimmed footage.** With a shift of 1,000, 900–950,
   1100–1150, 1200–1250 (20 each) gives 876–916, 918–958, 960–1000, and lists nothing. The last two
   lay wholly after the video. Should such subtitles be listed instead?
4. **One mistyped end lists everything under it.** 100–86550, 200–250, 300–350, 400–450 (10 each)
   lists all four, though the last three are sound. In a film of 2,000, one end that was an hour
   late raised the count of listed subtitles from 17 to 913. `StuckAt` does name the culprit here.
5. **One absurd end can fail the call, and isn't named.** With no limit on the shift and `VideoEnd`
   0, the single subtitle 100–4294967295 (20) gives `ErrOutOfMemory`. So does a film of 2,000 whose
   last end is 99 hours late.
6. **A boundary on a cut may be just beside another.** 900–960 (20), with cuts at 900, 903, 957 and
   960, passes unchanged. It appears 3 frames before a cut, and vanishes 3 frames after one.
