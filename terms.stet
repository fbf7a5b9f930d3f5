// The terms in which the claims on `snap` are written. None of this is built.

part of cutsnap

spec fn is_listed(runs: [Run], i: Int) -> Bool {
  any run in runs { run.first <= i < run.end }
}

spec fn is_trimmed(given: Track, rules: Rules, i: Int) -> Bool {
  0 <= i < given.starts.size and 0 < rules.video_end <= given.starts[i]
}

spec fn is_near(given: Track, rules: Rules, i: Int, start: Int, end: Int) -> Bool {
  0 <= i < min(given.starts.size, given.ends.size)
    and (start - given.starts[i]).abs() <= rules.max_shift
    and (end - given.ends[i]).abs() <= rules.max_shift
}

// Whether subtitle `i` may have these times, apart from its gaps.
spec fn is_well_timed(
  given: Track,
  cuts: [u32],
  rules: Rules,
  i: Int,
  start: Int,
  end: Int,
) -> Bool {
  0 <= i < given.chars.size
    and not is_trimmed(given, rules, i)
    and 0 <= start < end <= last_frame
    and is_near(given, rules, i, start, end)
    and rules.is_readable(given.chars[i], end - start)
    and end - start >= rules.min_duration
    and (rules.max_duration == 0 or end - start <= rules.max_duration)
    and (rules.video_end == 0 or end <= rules.video_end)
    and ((any cut in cuts { cut == start })
      or every cut in cuts { not (0 < cut - start <= rules.before_cut) })
    and ((any cut in cuts { cut == end })
      or every cut in cuts { not (0 < end - cut <= rules.after_cut) })
}

spec fn is_timed_or_listed(
  given: Track,
  cuts: [u32],
  rules: Rules,
  starts: [u32],
  ends: [u32],
  runs: [Run],
) -> Bool {
  starts.size == ends.size <= min(given.starts.size, given.ends.size)
    and every i in 0..starts.size {
      if is_listed(runs, i) {
        starts[i] == given.starts[i] and ends[i] == given.ends[i]
      } else {
        is_well_timed(given, cuts, rules, i, starts[i], ends[i])
      }
    }
}

spec fn keeps_gaps(rules: Rules, starts: [u32], ends: [u32], runs: [Run]) -> Bool {
  starts.size == ends.size and every j in 0..starts.size {
    every i in 0..j {
      (is_listed(runs, i) and is_listed(runs, j)) or ends[i] + rules.min_gap <= starts[j]
    }
  }
}

// Whether the blank before subtitle `j`, from the latest end of any earlier one, is longer than the
// gap and shorter than the pause. One before a trimmed subtitle never blinks.
spec fn has_blink_before(given: Track, rules: Rules, starts: [u32], ends: [u32], j: Int) -> Bool {
  0 <= j < min(starts.size, ends.size)
    and not is_trimmed(given, rules, j)
    and (every i in 0..j { starts[j] - ends[i] > rules.min_gap })
    and any i in 0..j { starts[j] - ends[i] < rules.min_pause }
}

spec fn avoids_blinks(given: Track, rules: Rules, starts: [u32], ends: [u32], runs: [Run]) -> Bool {
  every i in 0..starts.size {
    is_listed(runs, i)
      or not (has_blink_before(given, rules, starts, ends, i)
        or has_blink_before(given, rules, starts, ends, i + 1))
  }
}

// Whether subtitle `j` breaks a rule, when the subtitles are at these times.
spec fn is_at_fault(
  given: Track,
  cuts: [u32],
  rules: Rules,
  starts: [u32],
  ends: [u32],
  j: Int,
) -> Bool {
  0 <= j < min(starts.size, ends.size)
    and (not is_well_timed(given, cuts, rules, j, starts[j], ends[j])
      or has_blink_before(given, rules, starts, ends, j)
      or any i in 0..j { starts[j] < ends[i] + rules.min_gap })
}

spec fn names_first_fault(
  given: Track,
  cuts: [u32],
  rules: Rules,
  starts: [u32],
  ends: [u32],
  run: Run,
) -> Bool {
  run.first <= run.stuck_at < run.end
    and is_at_fault(given, cuts, rules, starts, ends, run.stuck_at)
    and every j in run.first..run.stuck_at { not is_at_fault(given, cuts, rules, starts, ends, j) }
}

// Whether no run is empty, crosses a long pause, or begins before an earlier one ends, and whether
// two runs only meet at such a pause.
spec fn are_whole_and_ordered(given: Track, rules: Rules, runs: [Run]) -> Bool {
  (every run in runs {
    run.first < run.end <= given.starts.size
      and every at in run.first + 1..run.end { not given.breaks_at(at, rules) }
  })
    and every j in 0..runs.size {
      every i in 0..j {
        runs[i].end < runs[j].first
          or (runs[i].end == runs[j].first and given.breaks_at(runs[j].first, rules))
      }
    }
}

// Any other answer that might have been given.
spec data Timing { spots: List<Spot> }

// Whether each of these subtitles either keeps its times, or meets the rules, keeps its gaps and
// has no blink on either side.
spec fn is_allowed(given: Track, cuts: [u32], rules: Rules, spots: [Spot]) -> Bool {
  spots.size <= min(given.starts.size, given.ends.size)
    and (every i in 0..spots.size {
      if spots[i].is_listed {
        spots[i].start == given.starts[i] and spots[i].end == given.ends[i]
      } else {
        is_well_timed(given, cuts, rules, i, spots[i].start, spots[i].end)
      }
    })
    and (every j in 0..spots.size {
      every i in 0..j {
        (spots[i].is_listed and spots[j].is_listed)
          or spots[i].end + rules.min_gap <= spots[j].start
      }
    })
    and every j in 1..spots.size {
      (spots[j - 1].is_listed and spots[j].is_listed)
        or is_trimmed(given, rules, j)
        or not blinks(spots, rules.min_gap, rules.min_pause, j)
    }
}

spec fn count_in_runs(given: Track, runs: [Run]) -> Int {
  range_list(0, given.starts.size).count(i => is_listed(runs, i))
}

spec fn lists_fewest(given: Track, cuts: [u32], rules: Rules, runs: [Run]) -> Bool {
  every other: Timing {
    if other.spots.size == given.starts.size and is_allowed(given, cuts, rules, other.spots) {
      count_in_runs(given, runs) <= other.spots.count(spot => spot.is_listed)
    }
  }
}

// How many frames the first `count` subtitles move in all.
spec fn total_shift(given: Track, starts: [u32], ends: [u32], count: Int) -> Int {
  i = count - 1
  if not (0 <= i < min(min(starts.size, ends.size), min(given.starts.size, given.ends.size))) {
    return 0
  }

  total_shift(given, starts, ends, i)
    + (Int(starts[i]) - given.starts[i]).abs()
    + (Int(ends[i]) - given.ends[i]).abs()
}

// Whether every timing that lists no more subtitles moves at least as far.
spec fn moves_least(
  given: Track,
  cuts: [u32],
  rules: Rules,
  starts: [u32],
  ends: [u32],
  runs: [Run],
) -> Bool {
  count = given.starts.size
  every other: Timing {
    if other.spots.size == count
        and is_allowed(given, cuts, rules, other.spots)
        and other.spots.count(spot => spot.is_listed) <= count_in_runs(given, runs) {
      total_shift(given, starts, ends, count) <= total_shift(
        given,
        other.spots.map(spot => spot.start),
        other.spots.map(spot => spot.end),
        count,
      )
    }
  }
}

// How many frames the starts move in all, of those among the first `count` subtitles that were
// given longer than is allowed.
spec fn total_drift(given: Track, rules: Rules, starts: [u32], count: Int) -> Int {
  i = count - 1
  if not (0 <= i < min(starts.size, min(given.starts.size, given.ends.size))) { return 0 }
  was_too_long = 0 < rules.max_duration < Int(given.ends[i]) - given.starts[i]
  total_drift(given, rules, starts, i)
    + if was_too_long { (Int(starts[i]) - given.starts[i]).abs() } else { 0 }
}

// Whether every timing that lists no more subtitles, and moves no farther, drifts at least as far.
spec fn drifts_least(
  given: Track,
  cuts: [u32],
  rules: Rules,
  starts: [u32],
  ends: [u32],
  runs: [Run],
) -> Bool {
  count = given.starts.size
  every other: Timing {
    other_starts = other.spots.map(spot => spot.start)
    other_ends = other.spots.map(spot => spot.end)
    if other.spots.size == count
        and is_allowed(given, cuts, rules, other.spots)
        and other.spots.count(spot => spot.is_listed) <= count_in_runs(given, runs)
        and total_shift(given, other_starts, other_ends, count)
          <= total_shift(given, starts, ends, count) {
      total_drift(given, rules, starts, count) <= total_drift(given, rules, other_starts, count)
    }
  }
}
