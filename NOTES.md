# Notes

## Open questions about the spec
- **How much is a "run"?** Taken as all the subtitles that are near enough to crowd each other: a
  run ends only at a pause of at least the minimum gap plus twice the allowed shift. So one
  impossible subtitle keeps its whole run as it was, and a larger shift makes longer runs. The
  report names the subtitle at which the run gets stuck. In a film whose pauses are all under ten
  seconds, a shift of five makes one run, so one impossible subtitle leaves the whole film
  unadjusted. The alternative is to keep just the stuck stretch, and fit the rest around it.
- **Is flicker forbidden, or only discouraged?** Taken as forbidden. A run that can't avoid it is
  listed and left alone, even if its reading speeds and gaps could have been mended.
- **Must a flickering boundary land on the cut?** No. It goes to the cut or away from it, whichever
  moves the subtitles less. A start just after a cut, or an end just before one, is left alone.
- **Is there a shortest time on screen, or a last frame of the video?** The spec passes neither. A
  subtitle of very few characters may be shortened to what they take to read, and the last
  subtitle may be lengthened past the end of the video, each within the allowed shift.
- **Should one absurd subtitle fail the whole call?** With a shift of millions of frames, an end or
  a count of characters in the billions gives `ErrOutOfMemory`, which names no subtitle. With an
  ordinary shift, its run is listed. The alternative is to list a run that needs too much memory,
  though it might have met the rules.
- **Does a call need a deadline?** It has none, and can't be canceled. The cap on memory limits the
  work on each run, but not the number of runs.

## What must always hold
1. My subtitles stay in their order, and one that was adjusted never shares the screen with another.
2. No start or end moves farther than I allowed.
3. Every subtitle outside the listed runs can be read in time, has its gap after it, and doesn't
   flicker at a cut.
4. A listed run keeps its exact times, and so does everything if my input is refused.
5. A run is only listed if no timing of it meets the rules.
6. Nothing moves more than it has to: no timing that meets the rules moves fewer frames in all.

## Other rules
- An end is the first frame without the subtitle, and a cut is the first frame of the new shot.
- A boundary that's exactly on a cut never flickers, however near another cut is.
- Every adjusted subtitle lasts at least one frame, even with no characters.
- The demo reads one job. It refuses anything after it, and a null inside a list. A distance that's
  left out of its rules is 0.
- Nothing moves before frame 0 or past frame 4,294,967,295.
- Among timings that move equally little, the one with the most boundaries on cuts wins, and then
  the latest. So a subtitle that's too quick to read stays longer before it starts sooner.
