// The subtitles that the caller passes in, and how they fall into groups.

import ./house { Rules }

// Subtitle `i` is on screen from frame `starts[i]` up to, but not including, frame `ends[i]`.
pub data Track { starts: [u32], ends: [u32], chars: [u32] }

// Why a call's input can't be adjusted. A number is the index of the first subtitle at fault.
pub type Refusal =
  | zero_rate
  | max_below_min
  | sizes_differ
  | ends_before_start(Size)
  | out_of_order(Size)

pub spec fn Track.is_valid(self) -> Bool {
  @ends.size == @starts.size
    and @chars.size == @starts.size
    and (every i in 0..@starts.size { @starts[i] <= @ends[i] })
    and every j in 0..@starts.size {
      every i in 0..j { @starts[i] <= @starts[j] }
    }
}

// Whether there's a subtitle `at`, and the times of those before it never run backward.
pub spec fn Track.is_valid_before(self, at: Int) -> Bool {
  0 <= at < min(@starts.size, @ends.size)
    and (every i in 0..at { @starts[i] <= @ends[i] })
    and every i in 1..at { @starts[i - 1] <= @starts[i] }
}

// Whether subtitle `i` and the later subtitle `j` could lose their gap, or blink, by moving toward
// each other.
pub spec fn Track.could_crowd(self, i: Int, j: Int, rules: Rules) -> Bool {
  0 <= i < j < min(@starts.size, @ends.size)
    and @ends[i] + rules.max_shift + max(rules.min_gap, rules.min_pause)
      > @starts[j] - rules.max_shift
}

// Whether each subtitle after `first` and before `end` could be crowded by an earlier one of those.
pub spec fn Track.hangs_together(self, first: Int, end: Int, rules: Rules) -> Bool {
  every j in first + 1..end {
    any i in first..j { @could_crowd(i, j, rules) }
  }
}

// Whether no subtitle before `at` could crowd one from `at` on. That's true at each end of a track.
pub spec fn Track.breaks_at(self, at: Int, rules: Rules) -> Bool {
  every i in 0..at {
    every j in at..@starts.size { not @could_crowd(i, j, rules) }
  }
}

// Subtitles may overlap or last no time, since moving them can mend that. But if their times run
// backward, there's no telling what order was meant.
pub fn Track.check(self) fails Refusal {
  claim succeeds == @is_valid()

  if @ends.size != @starts.size or @chars.size != @starts.size { fail :sizes_differ }
  for i, start in @starts {
    if @ends[i] < start { fail :ends_before_start(i) }
    if i > 0 and start < @starts[i - 1] { fail :out_of_order(i) }
  }
}

// Returns how many subtitles start inside the video. The rest are trimmed, and nobody sees them.
pub fn Track.shown_count(self, rules: Rules) -> Size {
  proved require @is_valid()
  claim result <= @starts.size
    and every i in 0..@starts.size { (i >= result) == (0 < rules.video_end <= @starts[i]) }

  if rules.video_end == 0 { return @starts.size }
  @starts.partition_point(start => start < rules.video_end)
}

// Returns the index just past the group that begins at `first`. A group ends at a pause so long
// that it meets the rules however the subtitles on each side move, so each can be placed by itself.
pub fn Track.end_of_group(self, first: Size, rules: Rules) -> Size {
  proved require @is_valid(), first < @starts.size
  claim first < result <= @starts.size and @hangs_together(first, result, rules)
  claim every i in first..result { not @could_crowd(i, result, rules) }

  safe_pause = Int(max(rules.min_gap, rules.min_pause)) + 2 * Int(rules.max_shift)

  // Subtitles may overlap, so the latest end needn't be the last subtitle's.
  var next = first + 1, latest = first
  while next < @starts.size and Int(@starts[next]) - @ends[latest] < safe_pause {
    invariant every i in first..next { @ends[i] <= @ends[latest] }

    if @ends[next] > @ends[latest] { latest = next }
    next += 1
  }

  next
}
