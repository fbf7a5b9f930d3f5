// Moves subtitles as little as possible to meet shot changes, reading speeds and minimum gaps.
// terms.stet defines the words that the claims on `snap` use, and proofs/cutsnap.stet says why they
// hold.

part terms, proofs/cutsnap

import ./chain { Boundary, Limits, Rival, Spot, blinks, listed_count }
import ./cuts { Cuts, Margin }
import ./house { Rules, last_frame }
import ./track { Refusal, Track }

// A stretch of listed subtitles: those from `first` up to, but not including, `end`.
pub data Run {
  first: Size,
  end: Size,
  // The first of them that's too brief or too long, ends after the video, flickers, is too soon
  // after an earlier one, or has a blink before it.
  stuck_at: Size,
}

// Rewrites `starts` and `ends` to meet the rules, and lists the subtitles that can't be mended, in
// order. Those keep their times. `chars` has each subtitle's count of characters, and `cuts` has
// the first frame of each shot, in any order.
export fn snap(
  edit starts: [u32],
  edit ends: [u32],
  chars: [u32],
  cuts: [u32],
  rules: Rules,
) -> List<Run> fails Refusal {
  spec given = Track { starts: old starts, ends: old ends, chars }

  // Every call gives an answer or a refusal, unless it runs out of memory.
  claim terminates
  claim never panics

  // Only bad input is refused, and then nothing changes.
  claim succeeds == (rules.has_valid_rates() and rules.has_valid_durations() and given.is_valid())
  claim if fails { starts == old starts and ends == old ends }

  // A refusal gives a true reason, and names the first subtitle at fault.
  claim if fails :zero_rate { not rules.has_valid_rates() }
  claim if fails :max_below_min { not rules.has_valid_durations() }
  claim if fails :sizes_differ { not (starts.size == ends.size == chars.size) }
  claim if fails :ends_before_start(i) { given.is_valid_before(i) and ends[i] < starts[i] }
  claim if fails :out_of_order(i) {
    given.is_valid_before(i) and i > 0 and starts[i] < starts[i - 1]
  }

  // The rates are checked first, and then the durations.
  claim if not rules.has_valid_rates() { fails :zero_rate }
  claim if rules.has_valid_rates() and not rules.has_valid_durations() { fails :max_below_min }

  // No boundary moves farther than allowed.
  claim if succeeds {
    every i in 0..starts.size { is_near(given, rules, i, starts[i], ends[i]) }
  }

  // An end that's after the video was given that way, and its subtitle is listed.
  claim if succeeds and rules.video_end > 0 {
    every i in 0..ends.size {
      ends[i] <= rules.video_end or (ends[i] == given.ends[i] and is_listed(result, i))
    }
  }

  // A subtitle from trimmed footage is listed, and stays where it was.
  claim if succeeds {
    every i in 0..starts.size {
      if is_trimmed(given, rules, i) {
        is_listed(result, i) and starts[i] == given.starts[i] and ends[i] == given.ends[i]
      }
    }
  }

  // A listed subtitle keeps its times, and every other one meets the rules.
  claim if succeeds {
    is_timed_or_listed(given, cuts, rules, timing_of(starts, ends, result))
  }

  // Subtitles keep their order, and one that isn't listed keeps the gap from every other.
  claim if succeeds {
    every j in 0..starts.size {
      every i in 0..j { starts[i] <= starts[j] }
    }
  }

  claim if succeeds { keeps_gaps(rules, timing_of(starts, ends, result)) }

  // A blank only blinks between two listed subtitles.
  claim if succeeds { avoids_blinks(given, rules, timing_of(starts, ends, result)) }

  // No timing that meets the rules lists fewer subtitles, and none that lists as few moves fewer
  // frames in all. None that does as well on both moves too-long subtitles' starts any less.
  claim if succeeds {
    is_unbeaten(given, cuts, rules, timing_of(starts, ends, result))
  }

  // Runs are listed once and in order. Each is as long as it can be without crossing a long pause.
  claim if succeeds { are_whole_and_ordered(given, rules, result) }

  // `stuck_at` is the run's first subtitle that breaks a rule.
  claim if succeeds {
    every run in result {
      names_first_fault(given, cuts, rules, timing_of(starts, ends, result), run)
    }
  }

  if not rules.has_valid_rates() { fail :zero_rate }
  if not rules.has_valid_durations() { fail :max_below_min }
  track = Track { starts, ends, chars }
  track.check()

  sorted_cuts = Cuts.new(cuts)
  spots = place_track(track, sorted_cuts, rules)
  runs = find_runs(track, sorted_cuts, rules, spots)
  for i, spot in spots {
    starts[i] = spot.start
    ends[i] = spot.end
  }

  spec answer = Answer { given, cuts, sorted_cuts, rules, spots, starts, ends, runs }
  proof answer_is_its_spots(answer)
  proof answer_is_allowed(answer)
  proof answer_is_unbeaten(answer)
  proof answer_names_faults(answer)
  runs
}

// Returns the best spot for each subtitle. Those that are shown are placed a group at a time, and
// those that are trimmed are listed.
fn place_track(track: Track, cuts: Cuts, rules: Rules) -> List<Spot> {
  proved require track.is_valid(), rules.has_valid_rates()
  claim result.size == track.starts.size and is_best_so_far(track, cuts.frames, rules, result)

  shown = track.shown_count(rules)
  track_limits = limits(rules, track.starts.get(shown))
  var spots = List<Spot>()
  while spots.size < shown {
    // The groups so far are as good as they can be, and none of them can crowd the next.
    invariant is_best_so_far(track, cuts.frames, rules, spots)
      and (spots.size == shown or track.breaks_at(spots.size, rules))

    // Those that are placed keep their gap from the first trimmed subtitle.
    invariant spots.size <= shown and leave_room(track, rules, shown, spots)

    first = spots.size
    end = min(track.end_of_group(first, rules), shown)
    group_chain = boundaries(track, first, end, rules)
    spec group = Group { track, cuts, rules, shown, first, end, chain: group_chain }
    spec before = spots
    placed = chain.place(group_chain, cuts, track_limits)
    spots.extend(placed)
    proof best_so_far_grows(group, before, placed, spots)
  }

  for i in shown..track.starts.size {
    spec before = spots
    spots.push(Spot { start: track.starts[i], end: track.ends[i], is_listed: true })
    proof trimmed_one_is_listed(track, cuts.frames, rules, shown, before, spots)
  }

  spots
}

// Returns the start and then the end of each subtitle in a group.
fn boundaries(track: Track, first: Size, end: Size, rules: Rules) -> List<Boundary> {
  proved require track.is_valid(), rules.has_valid_rates(), first <= end <= track.starts.size
  claim result.size == 2 * (end - first)
  claim every k in 0..end - first {
    stand_for(result[2 * k], result[2 * k + 1], track, rules, first + k)
  }

  var list = List<Boundary>()
  for i in first..end {
    list.push(Boundary {
      frame: track.starts[i],
      room: rules.shortest(track.chars[i]),
      margin: start_margin(rules),
      is_anchored: track.ends[i] - track.starts[i] > rules.longest(),
    })

    list.push(Boundary { frame: track.ends[i], room: rules.min_gap, margin: end_margin(rules) })
  }

  list
}

// All that trimmed subtitles ask of the others is a gap before the first one's start.
fn limits(rules: Rules, trimmed_start: u32?) -> Limits {
  // If that gap reaches back to frame 0 or past it, no subtitle can end in time.
  before_gap = trimmed_start.map(start => start.saturating_sub(rules.min_gap))
  Limits {
    max_shift: rules.max_shift,
    longest: rules.longest(),
    pause: rules.min_pause,
    ceiling: min(rules.latest_end(), before_gap else last_frame),
  }
}

fn start_margin(rules: Rules) -> Margin { Margin { behind: 0, ahead: rules.before_cut } }
fn end_margin(rules: Rules) -> Margin { Margin { behind: rules.after_cut, ahead: 0 } }

// Returns each stretch of listed subtitles that lies within one group.
fn find_runs(track: Track, cuts: Cuts, rules: Rules, spots: [Spot]) -> List<Run> {
  proved require track.is_valid(), rules.has_valid_rates(), spots.size == track.starts.size
  claim never panics
  claim are_runs(track, cuts.frames, rules, spots, result, spots.size)

  var runs = List<Run>(), first = 0, group_end = 0
  while first < spots.size {
    invariant 0 <= first <= group_end <= spots.size and track.breaks_at(group_end, rules)
    invariant every at in first..group_end { at == first or not track.breaks_at(at, rules) }

    // Each listed subtitle so far is in one run, and no run could be longer.
    invariant are_runs(track, cuts.frames, rules, spots, runs, first)

    if first == group_end { group_end = track.end_of_group(first, rules) }
    var end = first + 1
    if spots[first].is_listed {
      while end < group_end and spots[end].is_listed { end += 1 }

      // The blank before a run meets the rules. So if its first subtitle is fine in itself, it can
      // only have been listed because the next one is too near, or has a blink before it.
      stuck_at = if needs_mending(track, cuts, rules, first) { first } else { first + 1 }
      runs.push(Run { first, end, stuck_at })
    }

    first = end
  }

  runs
}

// Whether subtitle `i` is too brief or too long, ends after the video, or flickers, at its given
// times.
fn needs_mending(track: Track, cuts: Cuts, rules: Rules, i: Size) -> Bool {
  proved require track.is_valid(), rules.has_valid_rates(), i < track.starts.size
  claim result != is_well_timed(track, cuts.frames, rules, i, track.starts[i], track.ends[i])

  not (rules.shortest(track.chars[i]) <= track.ends[i] - track.starts[i] <= rules.longest())
    or track.ends[i] > rules.latest_end()
    or cuts.footing(track.starts[i], start_margin(rules)) is :flickers
    or cuts.footing(track.ends[i], end_margin(rules)) is :flickers
}
