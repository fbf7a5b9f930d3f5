// The subtitles that the caller passes in, and how they fall into runs.

import ./house { Rules }

// Subtitle `i` is on screen from frame `starts[i]` up to, but not including, frame `ends[i]`.
pub data Track { starts: [u32], ends: [u32], chars: [u32] }

// Why a call's input can't be adjusted. A number is the index of the first subtitle at fault.
pub type Refusal = zero_rate | sizes_differ | ends_before_start(Size) | out_of_order(Size)

// Subtitles may overlap or last no time, since moving them can mend that. But if their times run
// backward, there's no telling what order was meant.
pub fn Track.check(self) fails Refusal {
  if @ends.size != @starts.size or @chars.size != @starts.size { fail :sizes_differ }
  for i, start in @starts {
    if @ends[i] < start { fail :ends_before_start(i) }
    if i > 0 and start < @starts[i - 1] { fail :out_of_order(i) }
  }
}

// Returns the index just past the run that begins at `first`. A run ends at a pause so long that
// the gap is kept however the subtitles on each side move, so each run can be placed by itself.
pub fn Track.end_of_run(self, first: Size, rules: Rules) -> Size {
  safe_pause = Int(rules.min_gap) + 2 * Int(rules.max_shift)

  // Subtitles may overlap, so the latest end needn't be the last subtitle's.
  var next = first + 1, latest_end = @ends[first]
  while next < @starts.size and Int(@starts[next]) - latest_end < safe_pause {
    latest_end = max(latest_end, @ends[next])
    next += 1
  }

  next
}
