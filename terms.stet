// The terms in which the claims on `snap` are written. None of this is built.
//
// A timing is a spot for each subtitle. The answer is read as one, so the same terms judge it and
// every rival that it's compared with.

part of cutsnap

spec fn is_listed(runs: [Run], i: Int) -> Bool {
  any run in runs { run.first <= i < run.end }
}

// The timing that a caller is left with.
spec fn timing_of(starts: [u32], ends: [u32], runs: [Run]) -> [Spot] {
  range_list(0, min(starts.size, ends.size))
    .map(i => Spot { start: starts[i], end: ends[i], is_listed: is_listed(runs, i) })
}

spec fn is_trimmed(given: Track, rules: Rules, i: Int) -> Bool {
  0 <= i < given.starts.size and 0 < rules.video_end <= given.starts[i]
}

spec fn is_too_long(given: Track, rules: Rules, i: Int) -> Bool {
  0 <= i < min(given.starts.size, given.ends.size)
    and 0 < rules.max_duration < Int(given.ends[i]) - given.starts[i]
}

spec fn is_near(given: Track, rules: Rules, i: Int, start: Int, end: Int) -> Bool {
  0 <= i < min(given.starts.size, given.ends.size)
    and (start - given.starts[i]).abs() <= rules.max_shift
    and (end - given.ends[i]).abs() <= rules.max_shift
}

// Whether subtitle `i` may have these times, apart from its gaps.
spec fn is_well_timed(
  given: Track,
  cuts: [u32],
  rules: Rules,
  i: Int,
  start: Int,
  end: Int,
) -> Bool {
  0 <= i < given.chars.size
    and not is_trimmed(given, rules, i)
    and 0 <= start < end <= last_frame
    and is_near(given, rules, i, start, end)
    and rules.is_readable(given.chars[i], end - start)
    and end - start >= rules.min_duration
    and (rules.max_duration == 0 or end - start <= rules.max_duration)
    and (rules.video_end == 0 or end <= rules.video_end)
    and ((any cut in cuts { cut == start })
      or every cut in cuts { not (0 < cut - start <= rules.before_cut) })
    and ((any cut in cuts { cut == end })
      or every cut in cuts { not (0 < end - cut <= rules.after_cut) })
}

// Whether each listed subtitle keeps its times, and each other one is well timed.
spec fn is_timed_or_listed(given: Track, cuts: [u32], rules: Rules, spots: [Spot]) -> Bool {
  spots.size <= min(given.starts.size, given.ends.size) and every i in 0..spots.size {
    if spots[i].is_listed {
      spots[i].start == given.starts[i] and spots[i].end == given.ends[i]
    } else {
      is_well_timed(given, cuts, rules, i, spots[i].start, spots[i].end)
    }
  }
}

spec fn keeps_gaps(rules: Rules, spots: [Spot]) -> Bool {
  every j in 0..spots.size {
    every i in 0..j {
      (spots[i].is_listed and spots[j].is_listed) or spots[i].end + rules.min_gap <= spots[j].start
    }
  }
}

// Whether the blank before subtitle `j` blinks. One before a trimmed subtitle never does.
spec fn has_blink_before(given: Track, rules: Rules, spots: [Spot], j: Int) -> Bool {
  not is_trimmed(given, rules, j) and blinks(spots, rules.min_gap, rules.min_pause, j)
}

spec fn avoids_blinks(given: Track, rules: Rules, spots: [Spot]) -> Bool {
  every j in 1..spots.size {
    (spots[j - 1].is_listed and spots[j].is_listed) or not has_blink_before(given, rules, spots, j)
  }
}

// Whether a timing meets all the rules.
spec fn is_allowed(given: Track, cuts: [u32], rules: Rules, spots: [Spot]) -> Bool {
  is_timed_or_listed(given, cuts, rules, spots)
    and keeps_gaps(rules, spots)
    and avoids_blinks(given, rules, spots)
}

// How many frames the first `count` subtitles move in all.
spec fn total_shift(given: Track, spots: [Spot], count: Int) -> Int {
  i = count - 1
  if not (0 <= i < min(spots.size, min(given.starts.size, given.ends.size))) { return 0 }
  total_shift(given, spots, i)
    + (Int(spots[i].start) - given.starts[i]).abs()
    + (Int(spots[i].end) - given.ends[i]).abs()
}

// How many of those frames are moved by the starts of subtitles that were given too long.
spec fn total_drift(given: Track, rules: Rules, spots: [Spot], count: Int) -> Int {
  i = count - 1
  if not (0 <= i < min(spots.size, min(given.starts.size, given.ends.size))) { return 0 }
  total_drift(given, rules, spots, i)
    + if is_too_long(given, rules, i) { (Int(spots[i].start) - given.starts[i]).abs() } else { 0 }
}

// How a timing does for the first `count` subtitles. Less is better, and each total only counts if
// those before it are equal.
spec fn score(given: Track, rules: Rules, spots: [Spot], count: Int) -> (Int, Int, Int) {
  (
    listed_count(spots, count),
    total_shift(given, spots, count),
    total_drift(given, rules, spots, count),
  )
}

// Whether no timing of the whole track that meets the rules does better for these subtitles.
spec fn is_unbeaten(given: Track, cuts: [u32], rules: Rules, spots: [Spot]) -> Bool {
  every rival: Rival {
    if rival.spots.size == given.starts.size and is_allowed(given, cuts, rules, rival.spots) {
      score(given, rules, spots, spots.size) <= score(given, rules, rival.spots, spots.size)
    }
  }
}

// Whether no run is empty, crosses a long pause, or begins before an earlier one ends, and whether
// two runs only meet at such a pause.
spec fn are_whole_and_ordered(given: Track, rules: Rules, runs: [Run]) -> Bool {
  (every run in runs {
    run.first < run.end <= given.starts.size
      and every at in run.first + 1..run.end { not given.breaks_at(at, rules) }
  })
    and every j in 0..runs.size {
      every i in 0..j {
        runs[i].end < runs[j].first
          or (runs[i].end == runs[j].first and given.breaks_at(runs[j].first, rules))
      }
    }
}

// Whether subtitle `j` breaks a rule in this timing.
spec fn is_at_fault(given: Track, cuts: [u32], rules: Rules, spots: [Spot], j: Int) -> Bool {
  0 <= j < spots.size
    and (not is_well_timed(given, cuts, rules, j, spots[j].start, spots[j].end)
      or has_blink_before(given, rules, spots, j)
      or any i in 0..j { spots[j].start < spots[i].end + rules.min_gap })
}

spec fn names_first_fault(
  given: Track,
  cuts: [u32],
  rules: Rules,
  spots: [Spot],
  run: Run,
) -> Bool {
  run.first <= run.stuck_at < run.end
    and is_at_fault(given, cuts, rules, spots, run.stuck_at)
    and every j in run.first..run.stuck_at { not is_at_fault(given, cuts, rules, spots, j) }
}
