// Why the claims on `snap` follow from those on `chain.place`, one run at a time.

part of cutsnap

// What holds of a plan between runs.
spec fn Plan.is_right(self, track: Track, cuts: [u32], rules: Rules) -> Bool {
  is_timed_or_kept(track, cuts, rules, @starts, @ends, @unmet)
    and keeps_gaps(rules, @starts, @ends, @unmet)
    and moves_least(track, cuts, rules, @starts, @ends, @unmet)
    and (every run in @unmet {
      run.end <= @starts.size
        and is_hopeless(track, cuts, rules, run)
        and can_be_timed(track, cuts, rules, run.first, run.stuck_at)
    })
    and are_whole_and_ordered(track, rules, @unmet)
    and track.breaks_at(@starts.size, rules)
}

spec fn Plan.begins_with(self, before: Plan) -> Bool {
  before.starts.size == before.ends.size <= @starts.size == @ends.size
    and every i in 0..before.starts.size {
      @starts[i] == before.starts[i] and @ends[i] == before.ends[i]
    }
}

// Whether this is `before` with `count` more subtitles, whose times are in `frames`.
spec fn Plan.adds(self, before: Plan, frames: [u32], count: Int) -> Bool {
  first = before.starts.size
  @begins_with(before)
    and @unmet == before.unmet
    and @starts.size == first + count
    and 2 * count <= frames.size
    and every i in first..first + count {
      @starts[i] == frames[2 * (i - first)] and @ends[i] == frames[2 * (i - first) + 1]
    }
}

spec fn is_reading_time(rules: Rules, chars: Int, room: Int) -> Bool {
  room >= 1 and every frames in -last_frame..=last_frame {
    rules.is_readable(chars, frames) == (frames >= room)
  }
}

// Whether these are the two boundaries of subtitle `i`.
spec fn stand_for(start: Boundary, end: Boundary, track: Track, rules: Rules, i: Int) -> Bool {
  0 <= i < min(track.chars.size, min(track.starts.size, track.ends.size))
    and start.frame == track.starts[i]
    and is_reading_time(rules, track.chars[i], start.room)
    and start.margin == Margin { behind: 0, ahead: rules.before_cut }
    and end == Boundary {
      frame: track.ends[i],
      room: rules.min_gap,
      margin: Margin { behind: rules.after_cut, ahead: 0 },
    }
}

// One run, and the chain that stands for it.
data Step {
  track: Track,
  cuts: [u32],
  sorted_cuts: Cuts,
  rules: Rules,
  first: Size,
  end: Size,
  chain: [Boundary],
}

spec fn Step.is_valid(self) -> Bool {
  @track.is_valid()
    and (every cut in @cuts { @sorted_cuts.frames.has(cut) })
    and (every cut in @sorted_cuts.frames { @cuts.has(cut) })
    and @first < @end <= @track.starts.size
    and @track.hangs_together(@first, @end, @rules)
    and (every i in @first..@end { not @track.could_crowd(i, @end, @rules) })
    and @chain.size == 2 * (@end - @first)
    and every k in 0..@end - @first {
      stand_for(@chain[2 * k], @chain[2 * k + 1], @track, @rules, @first + k)
    }
}

spec fn Step.fits(self, frames: [Int], count: Int) -> Bool {
  chain.fits(@chain, @sorted_cuts, @rules.max_shift, frames, count)
}

// Whether `frames` has the starts and ends of the run's first `count` subtitles, in turn.
spec fn Step.interleaves(self, frames: [Int], starts: [Int], ends: [Int], count: Int) -> Bool {
  2 * count <= frames.size
    and @first + count <= min(starts.size, ends.size)
    and every k in 0..count {
      frames[2 * k] == starts[@first + k] and frames[2 * k + 1] == ends[@first + k]
    }
}

spec fn Step.frames_of(self, other: Timing, count: Int) -> [Int] {
  claim if 0 <= count and @first + count <= min(other.starts.size, other.ends.size) {
    result.size == 2 * count and @interleaves(result, other.starts, other.ends, count)
  }

  i = @first + count - 1
  if count <= 0 or i >= min(other.starts.size, other.ends.size) { return [] }
  @frames_of(other, count - 1) + [other.starts[i], other.ends[i]]
}

// The other way: a timing that ends with the run's first `count` subtitles, at these frames.
spec fn Step.timing_of(self, frames: [Int], count: Int) -> Timing {
  claim if 0 <= 2 * count <= frames.size {
    result.starts.size == result.ends.size == @first + count
      and @interleaves(frames, result.starts, result.ends, count)
  }

  if not (0 < 2 * count <= frames.size) {
    return Timing { starts: range_list(0, @first), ends: range_list(0, @first) }
  }

  earlier = @timing_of(frames, count - 1)
  Timing {
    starts: earlier.starts + [frames[2 * count - 2]],
    ends: earlier.ends + [frames[2 * count - 1]],
  }
}

proof fn timing_fits(step: Step, other: Timing, frames: [Int], count: Int) {
  require step.is_valid(), 0 <= count <= step.end - step.first
  require step.interleaves(frames, other.starts, other.ends, count)
  require every i in step.first..step.first + count {
    other.meets_rules(step.track, step.cuts, step.rules, i)
  }

  claim step.fits(frames, 2 * count)
  decreases count

  if count > 0 {
    spec k = count - 1
    spec i = step.first + k
    timing_fits(step, other, frames, k)
    prove other.meets_rules(step.track, step.cuts, step.rules, i)
  }
}

proof fn stuck_run_is_hopeless(step: Step, run: Run, at: Int) {
  require step.is_valid(), 0 <= at < step.chain.size
  require chain.is_impossible(step.chain, step.sorted_cuts, step.rules.max_shift, at + 1)
  require run.first == step.first, run.end == step.end, run.stuck_at == step.first + at / 2
  claim is_hopeless(step.track, step.cuts, step.rules, run)

  prove every other: Timing {
    not every i in run.first..run.stuck_at + 1 {
      other.meets_rules(step.track, step.cuts, step.rules, i)
    }
  } by {
    if every i in run.first..run.stuck_at + 1 {
      other.meets_rules(step.track, step.cuts, step.rules, i)
    } {
      spec rival = chain.Rival { frames: step.frames_of(other, at / 2 + 1) }
      timing_fits(step, other, rival.frames, at / 2 + 1)
    }
  }
}

proof fn fitting_frames_are_a_timing(step: Step, frames: [Int], count: Int) {
  require step.is_valid(), 0 <= count, step.fits(frames, 2 * count)
  claim can_be_timed(step.track, step.cuts, step.rules, step.first, step.first + count)

  spec other = step.timing_of(frames, count)
  prove every i in step.first..step.first + count {
    other.meets_rules(step.track, step.cuts, step.rules, i)
  } by {
    spec k = i - step.first
    prove stand_for(step.chain[2 * k], step.chain[2 * k + 1], step.track, step.rules, i)
    prove other.starts[i] == frames[2 * k] and other.ends[i] == frames[2 * k + 1]
  }
}

proof fn stuck_run_begins_well(step: Step, at: Int) {
  require step.is_valid(), chain.is_possible(step.chain, step.sorted_cuts, step.rules.max_shift, at)
  claim can_be_timed(step.track, step.cuts, step.rules, step.first, step.first + at / 2)

  prove every rival: chain.Rival {
    if step.fits(rival.frames, at) {
      can_be_timed(step.track, step.cuts, step.rules, step.first, step.first + at / 2)
    }
  } by {
    fitting_frames_are_a_timing(step, rival.frames, at / 2)
  }
}

// A run's share of the total shift is its chain's movement.
proof fn shift_is_movement(step: Step, frames: [Int], starts: [Int], ends: [Int], count: Int) {
  require step.is_valid(), 0 <= count <= step.end - step.first
  require step.interleaves(frames, starts, ends, count)
  claim total_shift(step.track, starts, ends, step.first + count)
    == total_shift(step.track, starts, ends, step.first)
      + chain.movement(step.chain, frames, 2 * count)
  decreases count

  if count > 0 {
    spec k = count - 1
    shift_is_movement(step, frames, starts, ends, k)
  }
}

proof fn earlier_shift_is_kept(track: Track, before: Plan, plan: Plan, count: Int) {
  require plan.begins_with(before), 0 <= count <= before.starts.size
  claim total_shift(track, as_ints(plan.starts), as_ints(plan.ends), count)
    == total_shift(track, as_ints(before.starts), as_ints(before.ends), count)
  decreases count

  if count > 0 { earlier_shift_is_kept(track, before, plan, count - 1) }
}

proof fn shift_only_grows(track: Track, starts: [Int], ends: [Int], first: Int, end: Int) {
  require track.is_valid(), 0 <= first <= end <= min(track.starts.size, min(starts.size, ends.size))
  claim total_shift(track, starts, ends, first) <= total_shift(track, starts, ends, end)
  claim if every i in first..end { starts[i] == track.starts[i] and ends[i] == track.ends[i] } {
    total_shift(track, starts, ends, first) == total_shift(track, starts, ends, end)
  }

  decreases end

  if first < end { shift_only_grows(track, starts, ends, first, end - 1) }
}

// A run that stays near its old times keeps the gap from every run before it.
proof fn runs_stay_apart(step: Step, before: Plan, plan: Plan) {
  require step.is_valid(), before.is_right(step.track, step.cuts, step.rules)
  require plan.begins_with(before), before.starts.size == step.first, plan.starts.size == step.end
  require every j in step.first..step.end {
    is_near(step.track, step.rules, j, plan.starts[j], plan.ends[j])
  }

  claim every j in step.first..step.end {
    every i in 0..step.first { plan.ends[i] + step.rules.min_gap <= plan.starts[j] }
  }

  claim step.track.breaks_at(step.end, step.rules)
}

proof fn unmet_run_is_right(step: Step, before: Plan, plan: Plan, run: Run) {
  spec track = step.track

  require step.is_valid(), before.is_right(track, step.cuts, step.rules)
  require before.starts.size == run.first == step.first, run.end == step.end
  require is_hopeless(track, step.cuts, step.rules, run)
  require can_be_timed(track, step.cuts, step.rules, run.first, run.stuck_at)
  require plan.starts == before.starts + track.starts[run.first..run.end]
  require plan.ends == before.ends + track.ends[run.first..run.end]
  require plan.unmet == before.unmet + [run]

  claim plan.is_right(track, step.cuts, step.rules)

  prove every i in 0..run.end {
    is_listed(plan.unmet, i) == (i >= run.first or is_listed(before.unmet, i))
  }

  runs_stay_apart(step, before, plan)
  earlier_shift_is_kept(track, before, plan, run.first)
  shift_only_grows(track, as_ints(plan.starts), as_ints(plan.ends), run.first, run.end)
  prove every other: Timing {
    if other.starts.size == other.ends.size == track.starts.size {
      total_shift(track, other.starts, other.ends, run.first)
        <= total_shift(track, other.starts, other.ends, run.end)
    }
  }
}

proof fn placed_subtitle_is_right(step: Step, before: Plan, plan: Plan, frames: [u32], j: Int) {
  require step.is_valid(), before.starts.size == step.first <= j < step.end
  require plan.adds(before, frames, step.end - step.first),
    step.fits(as_ints(frames), step.chain.size)
  claim is_well_timed(step.track, step.cuts, step.rules, j, plan.starts[j], plan.ends[j])
  claim every i in step.first..j { plan.ends[i] + step.rules.min_gap <= plan.starts[j] }
  decreases j

  spec k = j - step.first
  if k > 0 { placed_subtitle_is_right(step, before, plan, frames, j - 1) }
}

proof fn placed_run_is_right(step: Step, before: Plan, plan: Plan, frames: [u32]) {
  spec track = step.track
  spec count = step.end - step.first
  spec moved = chain.movement(step.chain, as_ints(frames), step.chain.size)

  require step.is_valid(),
    before.is_right(track, step.cuts, step.rules),
    before.starts.size == step.first
  require plan.adds(before, frames, count), step.fits(as_ints(frames), step.chain.size)
  require chain.is_least(step.chain, step.sorted_cuts, step.rules.max_shift, moved)

  claim plan.is_right(track, step.cuts, step.rules)

  prove every j in step.first..step.end {
    is_well_timed(track, step.cuts, step.rules, j, plan.starts[j], plan.ends[j])
      and every i in step.first..j { plan.ends[i] + step.rules.min_gap <= plan.starts[j] }
  } by {
    placed_subtitle_is_right(step, before, plan, frames, j)
  }

  earlier_shift_is_kept(track, before, plan, step.first)
  shift_is_movement(step, as_ints(frames), as_ints(plan.starts), as_ints(plan.ends), count)
  prove every other: Timing {
    if other.starts.size == other.ends.size == track.starts.size
        and every i in step.first..step.end { other.meets_rules(track, step.cuts, step.rules, i) } {
      total_shift(track, other.starts, other.ends, step.first) + moved
        <= total_shift(track, other.starts, other.ends, step.end)
    }
  } by {
    spec rival = chain.Rival { frames: step.frames_of(other, count) }
    timing_fits(step, other, rival.frames, count)
  }
}
