# Notes

## What must always hold
1. My subtitles stay in their order, and no start or end moves farther than I allowed.
2. A listed subtitle keeps its exact times, and a trimmed one is always listed.
3. Every other subtitle meets all the rules. It's never briefer or longer than I allow, and never
   ends after `VideoEnd`. It keeps the gap from every subtitle, listed or not, so it never shares
   the screen, and it has no blink on either side.
4. No timing that meets all the rules lists fewer of my subtitles, and none that lists as few moves
   fewer frames in all.
5. A rule that's off at 0 then affects no answer.
6. Everything keeps its exact times if my input is refused.
7. Calls that have finished don't add to the memory that my process holds, apart from a few MiB a
   thread.

## Other rules
README.md gives the main ones.

- Nothing moves before frame 0 or past frame 4,294,967,295.
- A blank is measured in the answer, and there's none before the first subtitle or after the last.
  The blank after a subtitle is the one before the next. A cut inside it doesn't stop it blinking.
- `VideoEnd` isn't a cut, for flicker or for ties. A cut at or after it counts like any other.
- In a tie, the starts and ends of listed subtitles count among those on cuts. The latest timing is
  found by comparing the last subtitle's end, then its start, and so on backward.
- The pause that ends a run is measured from the latest given end of any earlier subtitle. It parts
  trimmed subtitles too.
- `StuckAt` goes by the ends in the answer. So a listed subtitle isn't blamed for a gap that its
  unlisted neighbor has moved to mend.
- Shared memory is checked first, then the rates, the durations, the lengths, and each subtitle in
  turn. One that ends before it starts is refused for that, even if it's also out of order. Bad
  rules are refused even with no subtitles.
- A call has no deadline, and can't be canceled.
- The demo reads one job, and refuses empty input or anything after the job. A distance that's left
  out of its rules is 0.
- The demo refuses a key that's unknown, or that comes twice in one object, whatever its case or
  escapes. It also refuses a null as a key's value. In each case it names the key.
- A null inside one of the demo's lists is refused, but one in place of a whole list is an empty
  list.
