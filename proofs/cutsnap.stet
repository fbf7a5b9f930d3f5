// Why the claims on `snap` follow from the one on `chain.place`, a group at a time.

part of cutsnap

spec fn is_best_so_far(track: Track, cuts: [u32], rules: Rules, spots: [Spot]) -> Bool {
  is_allowed(track, cuts, rules, spots) and is_unbeaten(track, cuts, rules, spots)
}

spec fn is_shortest(rules: Rules, chars: Int, room: Int) -> Bool {
  room >= 1 and every frames in -last_frame..=last_frame {
    (rules.is_readable(chars, frames) and frames >= rules.min_duration) == (frames >= room)
  }
}

// Whether these are the two boundaries of subtitle `i`.
spec fn stand_for(start: Boundary, end: Boundary, track: Track, rules: Rules, i: Int) -> Bool {
  0 <= i < min(track.chars.size, min(track.starts.size, track.ends.size))
    and start.frame == track.starts[i]
    and is_shortest(rules, track.chars[i], start.room)
    and start.margin == Margin { behind: 0, ahead: rules.before_cut }
    and start.is_anchored == is_too_long(track, rules, i)
    and end == Boundary {
      frame: track.ends[i],
      room: rules.min_gap,
      margin: Margin { behind: rules.after_cut, ahead: 0 },
    }
}

spec fn is_shown_count(track: Track, rules: Rules, shown: Size) -> Bool {
  shown <= track.starts.size
    and every i in 0..track.starts.size { is_trimmed(track, rules, i) == (i >= shown) }
}

// Whether each spot that's placed has its gap from the first trimmed subtitle.
spec fn leave_room(track: Track, rules: Rules, shown: Size, spots: [Spot]) -> Bool {
  shown >= track.starts.size or every i in 0..spots.size {
    spots[i].is_listed or spots[i].end + rules.min_gap <= track.starts[shown]
  }
}

// The part of one group that's shown, and the chain that stands for it.
data Group {
  track: Track,
  cuts: Cuts,
  rules: Rules,
  shown: Size,
  first: Size,
  end: Size,
  chain: [Boundary],
}

spec fn Group.is_valid(self) -> Bool {
  @track.is_valid()
    and is_shown_count(@track, @rules, @shown)
    and @first < @end <= @shown
    and @track.breaks_at(@first, @rules)
    and (@end == @shown or every i in @first..@end { not @track.could_crowd(i, @end, @rules) })
    and @chain.size == 2 * (@end - @first)
    and every k in 0..@end - @first {
      stand_for(@chain[2 * k], @chain[2 * k + 1], @track, @rules, @first + k)
    }
}

spec fn Group.limits(self) -> Limits { limits(@rules, @track.starts.get(@shown)) }

spec fn Group.fits(self, spots: [Spot]) -> Bool {
  chain.fits(@chain, @cuts, @limits(), spots, @end - @first)
}

// Whether `own` has the group's share of the track's spots.
spec fn Group.is_share(self, own: [Spot], spots: [Spot]) -> Bool {
  @end <= spots.size
    and own.size == @end - @first
    and every k in 0..own.size { own[k] == spots[@first + k] }
}

proof fn share_fits(group: Group, own: [Spot], spots: [Spot]) {
  require group.is_valid(), group.is_share(own, spots), spots.size == group.track.starts.size
  require is_allowed(group.track, group.cuts.frames, group.rules, spots)
  claim group.fits(own)
}

// A group's share of each total is its chain's.
proof fn totals_add_up(group: Group, own: [Spot], spots: [Spot], count: Int) {
  require group.is_valid(), group.is_share(own, spots), 0 <= count <= own.size
  claim listed_count(spots, group.first + count)
    == listed_count(spots, group.first) + listed_count(own, count)
  claim total_shift(group.track, spots, group.first + count)
    == total_shift(group.track, spots, group.first) + chain.movement(group.chain, own, count)
  claim total_drift(group.track, group.rules, spots, group.first + count)
    == total_drift(group.track, group.rules, spots, group.first)
      + chain.drift(group.chain, own, count)
  decreases count

  if count > 0 {
    spec k = count - 1
    totals_add_up(group, own, spots, k)
  }
}

proof fn earlier_totals_stay(
  track: Track,
  rules: Rules,
  before: [Spot],
  spots: [Spot],
  count: Int,
) {
  require 0 <= count <= min(before.size, spots.size), every i in 0..count { spots[i] == before[i] }
  claim listed_count(spots, count) == listed_count(before, count)
  claim total_shift(track, spots, count) == total_shift(track, before, count)
  claim total_drift(track, rules, spots, count) == total_drift(track, rules, before, count)
  decreases count

  if count > 0 { earlier_totals_stay(track, rules, before, spots, count - 1) }
}

proof fn allowed_grows(group: Group, before: [Spot], own: [Spot], spots: [Spot]) {
  spec track = group.track
  spec rules = group.rules

  require group.is_valid(),
    before.size == group.first,
    spots == before + own,
    spots.size == group.end
  require is_allowed(track, group.cuts.frames, rules, before), group.fits(own)

  claim is_allowed(track, group.cuts.frames, rules, spots)
}

proof fn best_so_far_grows(group: Group, before: [Spot], own: [Spot], spots: [Spot]) {
  spec track = group.track
  spec cuts = group.cuts.frames

  require group.is_valid(), before.size == group.first, spots == before + own
  require is_best_so_far(track, cuts, group.rules, before)
  require chain.is_best(group.chain, group.cuts, group.limits(), own)
  require leave_room(track, group.rules, group.shown, before)

  claim is_best_so_far(track, cuts, group.rules, spots)
    and leave_room(track, group.rules, group.shown, spots)
  claim group.end == group.shown or track.breaks_at(group.end, group.rules)

  allowed_grows(group, before, own, spots)
  earlier_totals_stay(track, group.rules, before, spots, group.first)
  totals_add_up(group, own, spots, own.size)
  prove every other: Rival {
    if other.spots.size == track.starts.size and is_allowed(track, cuts, group.rules, other.spots) {
      score(track, group.rules, spots, spots.size)
        <= score(track, group.rules, other.spots, spots.size)
    }
  } by {
    spec rival = Rival { spots: other.spots[group.first..group.end] }
    share_fits(group, rival.spots, other.spots)
    totals_add_up(group, rival.spots, other.spots, own.size)
  }
}

// Every timing lists a trimmed subtitle, so listing it loses nothing.
proof fn trimmed_one_is_listed(
  track: Track,
  cuts: [u32],
  rules: Rules,
  shown: Size,
  before: [Spot],
  spots: [Spot],
) {
  spec i = before.size

  require track.is_valid(), is_shown_count(track, rules, shown), shown <= i < track.starts.size
  require spots == before + [Spot { start: track.starts[i], end: track.ends[i], is_listed: true }]
  require is_best_so_far(track, cuts, rules, before), leave_room(track, rules, shown, before)

  claim is_best_so_far(track, cuts, rules, spots) and leave_room(track, rules, shown, spots)

  earlier_totals_stay(track, rules, before, spots, i)
}

// Whether a run may begin or end just before subtitle `at`.
spec fn may_part(track: Track, rules: Rules, spots: [Spot], at: Int) -> Bool {
  not (0 < at < spots.size and spots[at - 1].is_listed and spots[at].is_listed)
    or track.breaks_at(at, rules)
}

spec fn is_run(track: Track, cuts: [u32], rules: Rules, spots: [Spot], run: Run) -> Bool {
  if not (run.first < run.end <= spots.size) { return false }
  if not (spots.size == track.starts.size == track.ends.size) { return false }
  is_fine =
    is_well_timed(track, cuts, rules, run.first, track.starts[run.first], track.ends[run.first])
  run.stuck_at == run.first + Int(is_fine)
    and (every i in run.first..run.end { spots[i].is_listed })
    and (every at in run.first + 1..run.end { not track.breaks_at(at, rules) })
    and may_part(track, rules, spots, run.first)
    and may_part(track, rules, spots, run.end)
}

// Whether these are the runs among the first `count` subtitles.
spec fn are_runs(
  track: Track,
  cuts: [u32],
  rules: Rules,
  spots: [Spot],
  runs: [Run],
  count: Int,
) -> Bool {
  count <= spots.size
    and (every run in runs { run.end <= count and is_run(track, cuts, rules, spots, run) })
    and (every i in 0..count { not spots[i].is_listed or is_listed(runs, i) })
    and every j in 0..runs.size {
      every i in 0..j { runs[i].end <= runs[j].first }
    }
}

// What `snap` has worked out.
data Answer {
  given: Track,
  cuts: [u32],
  sorted_cuts: Cuts,
  rules: Rules,
  spots: [Spot],
  starts: [u32],
  ends: [u32],
  runs: [Run],
}

spec fn Answer.is_right(self) -> Bool {
  @given.is_valid()
    and (every cut in @cuts { @sorted_cuts.frames.has(cut) })
    and (every cut in @sorted_cuts.frames { @cuts.has(cut) })
    and @starts.size == @ends.size == @spots.size == @given.starts.size
    and (every i in 0..@spots.size { @starts[i] == @spots[i].start and @ends[i] == @spots[i].end })
    and is_best_so_far(@given, @sorted_cuts.frames, @rules, @spots)
    and are_runs(@given, @sorted_cuts.frames, @rules, @spots, @runs, @spots.size)
}

proof fn answer_is_its_spots(answer: Answer) {
  require answer.is_right()
  claim timing_of(answer.starts, answer.ends, answer.runs) == answer.spots
}

proof fn answer_is_allowed(answer: Answer) {
  spec given = answer.given
  spec rules = answer.rules
  spec starts = answer.starts
  spec ends = answer.ends

  require answer.is_right()

  claim every i in 0..starts.size { is_near(given, rules, i, starts[i], ends[i]) }
  claim is_allowed(given, answer.cuts, rules, answer.spots)
  claim every j in 0..starts.size {
    every i in 0..j { starts[i] <= starts[j] }
  }

  claim are_whole_and_ordered(given, rules, answer.runs)
}

proof fn answer_is_unbeaten(answer: Answer) {
  require answer.is_right()
  claim is_unbeaten(answer.given, answer.cuts, answer.rules, answer.spots)
}

// Where runs may part, the subtitles on one side have their gap from those on the other, and the
// blank doesn't blink.
proof fn parting_is_clear(
  track: Track,
  cuts: [u32],
  rules: Rules,
  spots: [Spot],
  i: Int,
  at: Int,
  j: Int,
) {
  require track.is_valid(), is_allowed(track, cuts, rules, spots), may_part(track, rules, spots, at)
  require 0 <= i < at <= j < spots.size
  claim spots[i].end + rules.min_gap <= spots[j].start
  claim not has_blink_before(track, rules, spots, at)
}

proof fn one_fewer_is_listed(spots: [Spot], other: [Spot], at: Int, count: Int) {
  require 0 <= at < spots.size == other.size, 0 <= count <= spots.size, spots[at].is_listed
  require every i in 0..spots.size { other[i].is_listed == (i != at and spots[i].is_listed) }
  claim listed_count(other, count) == listed_count(spots, count) - Int(at < count)
  decreases count

  if count > 0 { one_fewer_is_listed(spots, other, at, count - 1) }
}

// Whether the blank after subtitle `i` breaks a rule.
spec fn is_crowded(track: Track, rules: Rules, spots: [Spot], i: Int) -> Bool {
  0 <= i < spots.size - 1
    and (spots[i + 1].start < spots[i].end + rules.min_gap
      or has_blink_before(track, rules, spots, i + 1))
}

// If a run's first subtitle were fine, and so were the blank after it, it needn't have been listed.
proof fn fine_first_is_crowded(track: Track, cuts: [u32], rules: Rules, spots: [Spot], run: Run) {
  spec first = run.first

  require track.is_valid(), is_best_so_far(track, cuts, rules, spots)
  require is_run(track, cuts, rules, spots, run), run.stuck_at > first

  claim first + 1 < run.end and is_crowded(track, rules, spots, first)

  if first + 1 == run.end or not is_crowded(track, rules, spots, first) {
    spec other = Rival {
      spots: spots.with_item_at(first, Spot { ..spots[first], is_listed: false }),
    }

    prove every i in 0..first { spots[i].end + rules.min_gap <= spots[first].start }

    if first + 1 == run.end and run.end < spots.size {
      parting_is_clear(track, cuts, rules, spots, first, run.end, run.end)
    }

    one_fewer_is_listed(spots, other.spots, first, spots.size)
  }
}

proof fn run_names_fault(answer: Answer, run: Run) {
  spec given = answer.given
  spec rules = answer.rules
  spec cuts = answer.sorted_cuts.frames
  spec first = run.first

  require answer.is_right(), is_run(given, cuts, rules, answer.spots, run)

  claim names_first_fault(given, answer.cuts, rules, answer.spots, run)

  if first > 0 {
    parting_is_clear(given, cuts, rules, answer.spots, 0, first, first)
  }

  if run.stuck_at > first { fine_first_is_crowded(given, cuts, rules, answer.spots, run) }
}

proof fn answer_names_faults(answer: Answer) {
  require answer.is_right()
  claim every run in answer.runs {
    names_first_fault(answer.given, answer.cuts, answer.rules, answer.spots, run)
  } by {
    run_names_fault(answer, run)
  }
}
