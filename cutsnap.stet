// Moves subtitles as little as possible to meet shot changes, reading speeds and minimum gaps.

import ./chain { Boundary, Spot }
import ./cuts { Cuts, Margin }
import ./house { Rules, last_frame }
import ./track { Refusal, Track }

// A run that can't meet the rules: the subtitles from `first` up to, but not including, `end`.
pub data Run {
  first: Size,
  end: Size,
  // The first subtitle that can't meet the rules along with those before it.
  stuck_at: Size,
}

// Rewrites `starts` and `ends` to meet the rules, and returns the runs that can't, in order. Those
// keep their times. `chars` has each subtitle's count of characters, and `cuts` has the first frame
// of each shot, in any order.
export fn snap(
  edit starts: [u32],
  edit ends: [u32],
  chars: [u32],
  cuts: [u32],
  rules: Rules,
) -> List<Run> fails Refusal {
  spec given = Track { starts: old starts, ends: old ends, chars }

  // Every call gives an answer or a refusal, unless it runs out of memory.
  claim terminates
  claim never panics

  // Only bad input is refused, and then nothing changes.
  claim succeeds == (rules.has_valid_rates() and given.is_valid())
  claim if fails { starts == old starts and ends == old ends }

  // A refusal gives a true reason, and names the first subtitle at fault.
  claim if fails :zero_rate { not rules.has_valid_rates() }
  claim if fails :sizes_differ { not (starts.size == ends.size == chars.size) }
  claim if fails :ends_before_start(i) { given.is_valid_before(i) and ends[i] < starts[i] }
  claim if fails :out_of_order(i) {
    given.is_valid_before(i) and i > 0 and starts[i] < starts[i - 1]
  }

  // No boundary moves farther than allowed.
  claim if succeeds {
    every i in 0..starts.size { is_near(given, rules, i, starts[i], ends[i]) }
  }

  // A listed subtitle keeps its times, and every other one meets the rules.
  claim if succeeds { is_timed_or_kept(given, cuts, rules, starts, ends, result) }

  // Subtitles keep their order, and one that isn't listed keeps the gap from every other.
  claim if succeeds {
    every j in 0..starts.size {
      every i in 0..j { starts[i] <= starts[j] }
    }
  }

  claim if succeeds { keeps_gaps(rules, starts, ends, result) }

  // A run is only listed if nothing could be done for it, and no other timing moves less.
  claim if succeeds {
    every run in result { is_hopeless(given, cuts, rules, run) }
  }

  claim if succeeds { moves_least(given, cuts, rules, starts, ends, result) }

  // A run is listed whole, once and in order.
  claim if succeeds { are_whole_and_ordered(given, rules, result) }

  // The subtitles before `stuck_at` could have met the rules, so it's the first that can't.
  claim if succeeds {
    every run in result { can_be_timed(given, cuts, rules, run.first, run.stuck_at) }
  }

  if not rules.has_valid_rates() { fail :zero_rate }
  track = Track { starts, ends, chars }
  track.check()

  plan = plan_track(track, cuts, rules)
  starts.copy_from(plan.starts)
  ends.copy_from(plan.ends)
  plan.unmet
}

// The claims are written in the terms from here to `moves_least`.

spec fn is_listed(unmet: [Run], i: Int) -> Bool {
  any run in unmet { run.first <= i < run.end }
}

spec fn is_near(given: Track, rules: Rules, i: Int, start: Int, end: Int) -> Bool {
  0 <= i < min(given.starts.size, given.ends.size)
    and (start - given.starts[i]).abs() <= rules.max_shift
    and (end - given.ends[i]).abs() <= rules.max_shift
}

// Whether subtitle `i` may have these times, apart from its gaps.
spec fn is_well_timed(
  given: Track,
  cuts: [u32],
  rules: Rules,
  i: Int,
  start: Int,
  end: Int,
) -> Bool {
  0 <= i < given.chars.size
    and 0 <= start < end <= last_frame
    and is_near(given, rules, i, start, end)
    and rules.is_readable(given.chars[i], end - start)
    and ((any cut in cuts { cut == start })
      or every cut in cuts { not (0 < cut - start <= rules.before_cut) })
    and ((any cut in cuts { cut == end })
      or every cut in cuts { not (0 < end - cut <= rules.after_cut) })
}

spec fn is_timed_or_kept(
  given: Track,
  cuts: [u32],
  rules: Rules,
  starts: [u32],
  ends: [u32],
  unmet: [Run],
) -> Bool {
  starts.size == ends.size <= min(given.starts.size, given.ends.size)
    and every i in 0..starts.size {
      if is_listed(unmet, i) {
        starts[i] == given.starts[i] and ends[i] == given.ends[i]
      } else {
        is_well_timed(given, cuts, rules, i, starts[i], ends[i])
      }
    }
}

spec fn keeps_gaps(rules: Rules, starts: [u32], ends: [u32], unmet: [Run]) -> Bool {
  starts.size == ends.size and every j in 0..starts.size {
    every i in 0..j {
      (is_listed(unmet, i) and is_listed(unmet, j)) or ends[i] + rules.min_gap <= starts[j]
    }
  }
}

// Any other times that the subtitles might have been given.
spec data Timing { starts: List<Int>, ends: List<Int> }

spec fn Timing.meets_rules(self, given: Track, cuts: [u32], rules: Rules, i: Int) -> Bool {
  0 <= i < @starts.size == @ends.size
    and is_well_timed(given, cuts, rules, i, @starts[i], @ends[i])
    and (i + 1 == @starts.size or @ends[i] + rules.min_gap <= @starts[i + 1])
}

// Whether the run's subtitles could crowd each other, and no timing gets as far as `stuck_at`.
spec fn is_hopeless(given: Track, cuts: [u32], rules: Rules, run: Run) -> Bool {
  run.first <= run.stuck_at < run.end <= given.starts.size
    and given.hangs_together(run.first, run.end, rules)
    and every other: Timing {
      not every i in run.first..run.stuck_at + 1 { other.meets_rules(given, cuts, rules, i) }
    }
}

// Whether the subtitles from `first` up to `end` could all meet the rules, were there no others.
spec fn can_be_timed(given: Track, cuts: [u32], rules: Rules, first: Int, end: Int) -> Bool {
  any other: Timing {
    every i in first..end { other.meets_rules(given, cuts, rules, i) }
  }
}

// Whether no run is empty, could crowd a subtitle outside it, or begins before an earlier one ends.
spec fn are_whole_and_ordered(given: Track, rules: Rules, unmet: [Run]) -> Bool {
  (every run in unmet {
    run.first < run.end and given.breaks_at(run.first, rules) and given.breaks_at(run.end, rules)
  })
    and every j in 0..unmet.size {
      every i in 0..j { unmet[i].end <= unmet[j].first }
    }
}

spec fn as_ints(frames: [u32]) -> [Int] { frames.map(frame => Int(frame)) }

// How many frames the first `count` subtitles move in all.
spec fn total_shift(given: Track, starts: [Int], ends: [Int], count: Int) -> Int {
  i = count - 1
  if not (0 <= i < min(min(starts.size, ends.size), min(given.starts.size, given.ends.size))) {
    return 0
  }

  total_shift(given, starts, ends, i)
    + (starts[i] - given.starts[i]).abs()
    + (ends[i] - given.ends[i]).abs()
}

// Whether every timing in which the unlisted subtitles meet the rules moves at least as far.
spec fn moves_least(
  given: Track,
  cuts: [u32],
  rules: Rules,
  starts: [u32],
  ends: [u32],
  unmet: [Run],
) -> Bool {
  every other: Timing {
    if other.starts.size == other.ends.size == given.starts.size and every i in 0..starts.size {
      is_listed(unmet, i) or other.meets_rules(given, cuts, rules, i)
    } {
      total_shift(given, as_ints(starts), as_ints(ends), starts.size)
        <= total_shift(given, other.starts, other.ends, starts.size)
    }
  }
}

// The new times of the subtitles so far, and the runs among them that kept their old ones.
data Plan { starts: List<u32> = [], ends: List<u32> = [], unmet: List<Run> = [] }

fn plan_track(track: Track, cuts: [u32], rules: Rules) -> Plan {
  proved require track.is_valid(), rules.has_valid_rates()

  sorted_cuts = Cuts.new(cuts)
  var plan = Plan {}
  while plan.starts.size < track.starts.size {
    first = plan.starts.size
    end = track.end_of_group(first, rules)
    match chain.place(boundaries(track, first, end, rules), sorted_cuts, rules.max_shift, false) {
      :placed(spots) => plan.add_placed(spots)
      :stuck(at) => plan.add_unmet(track, Run { first, end, stuck_at: first + at })
    }
  }

  plan
}

// Returns the start and then the end of each subtitle in a group.
fn boundaries(track: Track, first: Size, end: Size, rules: Rules) -> List<Boundary> {
  proved require track.is_valid(), rules.has_valid_rates(), first <= end <= track.starts.size
  claim result.size == 2 * (end - first)

  var list = List<Boundary>()
  for i in first..end {
    list.push(Boundary {
      frame: track.starts[i],
      room: rules.frames_to_read(track.chars[i]),
      margin: Margin { behind: 0, ahead: rules.before_cut },
    })

    list.push(Boundary {
      frame: track.ends[i],
      room: rules.min_gap,
      margin: Margin { behind: rules.after_cut, ahead: 0 },
    })
  }

  list
}

fn Plan.add_placed(edit self, spots: [Spot]) {
  for spot in spots {
    @starts.push(spot.start)
    @ends.push(spot.end)
  }
}

fn Plan.add_unmet(edit self, track: Track, run: Run) {
  @starts.extend(track.starts[run.first..run.end])
  @ends.extend(track.ends[run.first..run.end])
  @unmet.push(run)
}
