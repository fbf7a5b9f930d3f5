# Notes

## What must always hold
1. My subtitles stay in their order, and no start or end moves farther than I allowed.
2. A listed subtitle keeps its exact times, and a trimmed one is always listed.
3. Every other subtitle meets all the rules. It's never briefer or longer than I allow, and never
   ends after `VideoEnd`. It keeps the gap from every subtitle, listed or not, so it never shares
   the screen, and it has no blink on either side.
4. No timing that meets all the rules lists fewer of my subtitles, and none that lists as few moves
   fewer frames in all.
5. A rule that's off at 0 then affects no answer.
6. Everything keeps its exact times if my input is refused.
7. Calls that have finished don't add to the memory that my process holds, apart from a few MiB a
   thread.

## Other rules
- An end is the first frame without the subtitle, and a cut is the first frame of the new shot.
- Flicker is forbidden. A subtitle that can't avoid it is listed.
- A flickering boundary may go onto the cut or away from it, whichever moves less. A start just
  after a cut, or an end just before one, doesn't flicker.
- A boundary that's exactly on a cut never flickers, however near another cut is.
- Every adjusted subtitle lasts at least one frame, even with no characters.
- An unlisted subtitle lasts at least `MinDuration`, as well as long enough to read.
- Unless `MaxDuration` is 0, it lasts at most that long. One whose text needs longer is listed.
- The blank before a subtitle runs from the latest end of any earlier subtitle, in the answer, to
  its start. It's also the blank after the subtitle just before it. There's none before the first
  subtitle or after the last.
- A blank blinks if it's longer than `MinGap` and shorter than `MinPause`, even with a cut inside
  it. Only a blank between two listed subtitles may blink. One before a trimmed subtitle never does.
- Nothing moves before frame 0 or past frame 4,294,967,295.
- `VideoEnd` is the first frame after the video, so a subtitle may end on it. No value is refused.
- `VideoEnd` isn't a cut, for flicker or for ties, and the frames between the last subtitle and it
  aren't a blank. A cut at or after it counts like any other.
- A subtitle is trimmed if `VideoEnd` isn't 0 and its given start is at or after it. No timing that
  moves one meets the rules. An unlisted subtitle still keeps `MinGap` from it.
- A late end isn't brought back at any cost. If the shift or another rule forbids it, or listing it
  moves less, it's listed and keeps its times.
- Among timings that list as few and move as little, take the subtitles that were given longer than
  `MaxDuration`. The timing that moves their starts the fewest frames in all wins. Then the one with
  the most starts and ends on cuts wins, counting those of listed subtitles. Then the latest wins,
  comparing the last subtitle's end, then its start, and so on backward. So a subtitle that's too
  quick to read stays longer before it starts sooner.
- A run is a stretch of listed subtitles, as long as it can be. It still ends at a pause of at least
  `max(MinGap, MinPause) + 2*MaxShift` in the given times, from the latest end of any earlier
  subtitle.
- `StuckAt` is the run's first subtitle that, at its kept times, is too brief to read, is briefer
  than `MinDuration` or longer than `MaxDuration`, ends after `VideoEnd`, flickers, starts less than
  `MinGap` after the end of any earlier subtitle, or has a blink before it.
- `StuckAt` goes by the ends in the answer. So a listed subtitle isn't blamed for a gap that its
  unlisted neighbor has moved to mend.
- A `MaxDuration` that isn't 0 and is less than `MinDuration` is refused, even with no subtitles.
  That's checked just after the zero in a rate. No other value of the three is refused.
- A call that needs too much memory fails whole, and names no subtitle.
- A call has no deadline, and can't be canceled.
- The demo reads one job. It refuses anything after it, and a null inside a list. A distance that's
  left out of its rules is 0.
- The demo refuses a key that comes twice in one object, whatever its case or escapes, and a null as
  a key's value. It names the key, prints no subtitles and exits with 2. A null in place of a whole
  list is an empty list.
