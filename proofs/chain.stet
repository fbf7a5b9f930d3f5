// Why `place` finds the best placement. Any rival can be pulled up to the floors without moving
// farther, and each row then has a choice that leaves as much room and costs no more.

part of chain

// A floor is as early as is allowed, or else is a safe frame that leaves room for the next floor.
spec fn is_floor(chain: [Boundary], cuts: Cuts, limits: Limits, lows: [u32], at: Int) -> Bool {
  if not (0 <= at < chain.size and lows.size == chain.size) { return false }
  limit = max(chain[at].frame - limits.max_shift, 0)
  has_room = at + 1 == chain.size or lows[at] + chain[at].room <= lows[at + 1]
  limit <= lows[at] <= chain[at].frame
    and (lows[at] == limit or (has_room and not flickers(cuts.frames, lows[at], chain[at].margin)))
}

// Whether a subtitle can't be placed, even by itself.
spec fn is_hopeless(start: Boundary, end: Boundary, cuts: Cuts, limits: Limits) -> Bool {
  every spot: Spot { spot.is_kept or not spot.suits(start, end, cuts, limits) }
}

// Whether each of the lows from `first` on is a floor, or is the start of a hopeless subtitle.
spec fn are_floors(chain: [Boundary], cuts: Cuts, limits: Limits, lows: [u32], first: Int) -> Bool {
  0 <= first and lows.size == chain.size and every at in first..chain.size {
    is_floor(chain, cuts, limits, lows, at)
      or (at % 2 == 0
        and at + 1 < chain.size
        and lows[at] == chain[at].frame
        and is_hopeless(chain[at], chain[at + 1], cuts, limits))
  }
}

spec fn is_ordered(row: [Choice]) -> Bool {
  every i in 0..row.size {
    every j in i..row.size {
      row[i].free_from <= row[j].free_from and row[i].cost >= row[j].cost
    }
  }
}

// Each choice in the row is a real way to place the boundary.
spec fn is_sound(
  row: [Choice],
  earlier: [Choice],
  boundary: Boundary,
  cuts: Cuts,
  low: Int,
  high: Int,
) -> Bool {
  every choice in row {
    frame = choice.free_from - boundary.room
    low <= frame <= high
      and not flickers(cuts.frames, frame, boundary.margin)
      and choice.step is :placed
      and choice.previous < earlier.size
      and earlier[choice.previous].free_from <= frame
      and choice.cost == earlier[choice.previous].cost + (frame - boundary.frame).abs()
      and 0 <= choice.on_cuts - earlier[choice.previous].on_cuts <= 1
  }
}

// The row's size and totals are no more than `count` boundaries can make them, so nothing
// overflows.
spec fn is_within(row: [Choice], count: Int) -> Bool {
  row.size <= last_frame + 1 and every choice in row {
    0 <= 2 * choice.cost <= count * keeping_cost and 0 <= choice.on_cuts <= count
  }
}

spec fn reaches(row: [Choice], free_from: Int, cost: Int) -> Bool {
  any choice in row { choice.free_from <= free_from and choice.cost <= cost }
}

// Each real way to place the boundary is matched by a choice in the row.
spec fn is_complete(
  row: [Choice],
  earlier: [Choice],
  boundary: Boundary,
  cuts: Cuts,
  low: Int,
  high: Int,
) -> Bool {
  every frame in low..=high {
    every other in earlier {
      if other.free_from <= frame and not flickers(cuts.frames, frame, boundary.margin) {
        reaches(row, frame + boundary.room, other.cost + (frame - boundary.frame).abs())
      }
    }
  }
}

spec fn Stage.is_way_to_keep(self, start: Boundary, end: Boundary, way: Choice) -> Bool {
  before = @before(way)
  @leads_to(start, end, way)
    and way.step is not :placed
    and (way.step is :kept_after_kept or before.free_from <= start.frame)
    and way.free_from == max(before.free_from, end.frame + end.room)
    and way.cost == before.cost + keeping_cost
    and 0 <= way.on_cuts - before.on_cuts <= 2
}

// Each real way to keep the subtitle is matched by a choice in the row.
spec fn Stage.has_ways_to_keep(self, start: Boundary, end: Boundary, row: [Choice]) -> Bool {
  (every other in @kept {
    reaches(row, max(other.free_from, end.frame + end.room), other.cost + keeping_cost)
  })
    and every other in @earlier {
      other.free_from > start.frame or reaches(row, end.frame + end.room, other.cost + keeping_cost)
    }
}

// Whether a choice for the stage's end can be followed back through it.
spec fn Stage.leads_to(self, start: Boundary, end: Boundary, choice: Choice) -> Bool {
  match choice.step {
    :kept_after_earlier => choice.previous < @earlier.size
    :kept_after_kept => choice.previous < @kept.size
    :placed => choice.previous < @starts.size
      and @starts[choice.previous].previous < @earlier.size
      and 0 <= @starts[choice.previous].free_from - start.room <= last_frame
      and 0 <= choice.free_from - end.room <= last_frame
  }
}

// These two are what `step_back` returns for such a choice.
spec fn Stage.before(self, choice: Choice) -> Choice {
  at = Int(choice.previous)
  match choice.step {
    :kept_after_earlier => if at < @earlier.size { @earlier[at] } else { origin }
    :kept_after_kept => if at < @kept.size { @kept[at] } else { origin }
    :placed => {
      is_inside = at < @starts.size and @starts[at].previous < @earlier.size
      if is_inside { @earlier[@starts[at].previous] } else { origin }
    }
  }
}

spec fn Stage.spot_of(self, start: Boundary, end: Boundary, choice: Choice) -> Spot {
  if choice.step is :placed and @leads_to(start, end, choice) {
    first = @starts[choice.previous].free_from - start.room
    return Spot { start: u32(first), end: u32(choice.free_from - end.room) }
  }

  Spot { start: start.frame, end: end.frame, is_kept: true }
}

// Whether a choice for the first `count` subtitles can be followed back through the last of them.
spec fn leads_back(chain: [Boundary], stages: [Stage], count: Int, choice: Choice) -> Bool {
  i = count - 1
  count == 0
    or (0 <= i < min(stages.size, chain.size / 2)
      and stages[i].leads_to(chain[2 * i], chain[2 * i + 1], choice))
}

spec fn is_linked(chain: [Boundary], stages: [Stage]) -> Bool {
  2 * stages.size <= chain.size and every i in 0..stages.size {
    (every choice in stages[i].earlier { leads_back(chain, stages, i, choice) })
      and every choice in stages[i].kept { leads_back(chain, stages, i, choice) }
  }
}

// The choice for the first `count` subtitles that leads to `last`.
spec fn trail(stages: [Stage], last: Choice, count: Int) -> Choice {
  decreases stages.size - count

  if not (0 <= count < stages.size) { return last }
  stages[count].before(trail(stages, last, count + 1))
}

// Whether the spots from `first` on are those that lead to `last`.
spec fn is_trail(
  chain: [Boundary],
  stages: [Stage],
  last: Choice,
  spots: [Spot],
  first: Int,
) -> Bool {
  0 <= first and spots.size == stages.size <= chain.size / 2 and every i in first..spots.size {
    spots[i] == stages[i].spot_of(chain[2 * i], chain[2 * i + 1], trail(stages, last, i + 1))
  }
}

// What `search` is given.
data Task { chain: [Boundary], cuts: Cuts, limits: Limits, lows: [u32], may_keep: Bool }

spec fn Task.is_valid(self) -> Bool {
  @chain.size <= 1 << 48 and is_chain(@chain) and are_floors(@chain, @cuts, @limits, @lows, 0)
}

spec fn Task.fits(self, spots: [Spot], count: Int) -> Bool {
  fits(@chain, @cuts, @limits, spots, count)
}

spec fn Task.cost(self, spots: [Spot], count: Int) -> Int {
  kept_count(spots, count) * keeping_cost + movement(@chain, spots, count)
}

// Whether a choice is a real way to settle subtitle `i`, after the choice that it follows.
spec fn Task.is_real(self, stage: Stage, i: Int, choice: Choice) -> Bool {
  if not (0 <= i < @chain.size / 2) { return false }
  (start, end) = (@chain[2 * i], @chain[2 * i + 1])
  spot = stage.spot_of(start, end, choice)
  before = stage.before(choice)
  moved = (Int(spot.start) - start.frame).abs() + (Int(spot.end) - end.frame).abs()
  stage.leads_to(start, end, choice)
    and spot.suits(start, end, @cuts, @limits)
    and (before.free_from <= spot.start or (spot.is_kept and before.step is not :placed))
    and max(before.free_from, spot.end + end.room) <= choice.free_from <= last_frame + end.room
    and choice.cost == before.cost + if spot.is_kept { keeping_cost } else { moved }
    and 0 <= choice.cost <= (i + 1) * if @may_keep { keeping_cost } else { 2 * last_frame }
    and 0 <= choice.on_cuts <= 2 * (i + 1)
}

// Whether a choice is a real way to settle the last of the first `count` subtitles.
spec fn Task.settles(self, stages: [Stage], count: Int, choice: Choice) -> Bool {
  if count == 0 { return choice == origin }
  0 < count <= stages.size and @is_real(stages[count - 1], count - 1, choice)
}

spec fn Task.is_table(self, stages: [Stage]) -> Bool {
  2 * stages.size <= @chain.size and every i in 0..stages.size {
    (every choice in stages[i].earlier { @settles(stages, i, choice) })
      and every choice in stages[i].kept { @settles(stages, i, choice) }
  }
}

// Whether rows for the first `count` subtitles have the shape that the next stage needs.
spec fn Task.are_in_shape(self, count: Int, ends: [Choice], kept: [Choice]) -> Bool {
  is_ordered(ends)
    and is_within(ends, 2 * count)
    and is_within(kept, 2 * count)
    and (@may_keep or every choice in ends { choice.cost <= 2 * count * last_frame })
    and (every choice in kept {
      choice.step is not :placed and choice.free_from <= last_frame + gap_of(@chain)
    })
    and (not @may_keep or kept.size > 0 or (count == 0 and ends.size > 0 and ends[0] == origin))
}

spec fn Task.are_rows(self, stages: [Stage], ends: [Choice], kept: [Choice]) -> Bool {
  @are_in_shape(stages.size, ends, kept)
    and (every choice in ends { @settles(stages, stages.size, choice) })
    and every choice in kept { @settles(stages, stages.size, choice) }
}

// Whether the stage's starts, and these ends, are what `choices` gives for subtitle `i`.
spec fn Task.are_weighed(self, stage: Stage, i: Int, placed: [Choice]) -> Bool {
  if not (0 <= i < @chain.size / 2 and @lows.size == @chain.size) { return false }
  (start, end) = (@chain[2 * i], @chain[2 * i + 1])
  (start_low, end_low) = (@lows[2 * i], @lows[2 * i + 1])
  is_sound(stage.starts, stage.earlier, start, @cuts, start_low, start.latest(@limits))
    and is_complete(stage.starts, stage.earlier, start, @cuts, start_low, start.latest(@limits))
    and is_sound(placed, stage.starts, end, @cuts, end_low, end.latest(@limits))
    and is_complete(placed, stage.starts, end, @cuts, end_low, end.latest(@limits))
}

proof fn table_grows(task: Task, before: [Stage], stages: [Stage]) {
  spec count = before.size

  require stages.size == count + 1, stages[..count] == before, 2 * stages.size <= task.chain.size
  require task.is_table(before), task.are_rows(before, stages[count].earlier, stages[count].kept)

  claim task.is_table(stages) and is_linked(task.chain, stages)
}

proof fn placed_are_real(task: Task, stage: Stage, i: Int, placed: [Choice]) {
  require task.is_valid(), task.are_weighed(stage, i, placed)
  require task.are_in_shape(i, stage.earlier, stage.kept)
  claim every choice in placed { task.is_real(stage, i, choice) }
}

proof fn kept_are_real(task: Task, stage: Stage, i: Int, ways: [Choice]) {
  require task.is_valid(), task.may_keep, 0 <= i < task.chain.size / 2
  require task.are_in_shape(i, stage.earlier, stage.kept)
  require every way in ways {
    stage.is_way_to_keep(task.chain[2 * i], task.chain[2 * i + 1], way)
  }

  claim every way in ways { task.is_real(stage, i, way) }
}

// The first frame that a rival's first `count` subtitles leave free, once they're pulled up.
spec fn Task.free_after(self, rival: [Spot], count: Int) -> Int {
  i = count - 1
  if not (0 <= i < min(rival.size, @lows.size / 2)) { return 0 }
  free_from = max(rival[i].end, @lows[2 * i + 1]) + gap_of(@chain)
  if rival[i].is_kept { max(free_from, @free_after(rival, i)) } else { free_from }
}

spec fn Task.matches(self, rival: [Spot], count: Int, ends: [Choice], kept: [Choice]) -> Bool {
  (free_from, cost) = (@free_after(rival, count), @cost(rival, count))
  reaches(ends, free_from, cost)
    and (not (0 < count <= rival.size and rival[count - 1].is_kept)
      or reaches(kept, free_from, cost))
}

// Whether a rival's first `count` subtitles are among the placements that this search looks at.
spec fn Task.covers(self, rival: [Spot], count: Int) -> Bool {
  @fits(rival, @chain.size / 2) and (@may_keep or kept_count(rival, count) == 0)
}

spec fn Task.matches_rivals(self, count: Int, ends: [Choice], kept: [Choice]) -> Bool {
  every rival: Rival {
    if @covers(rival.spots, count) { @matches(rival.spots, count, ends, kept) }
  }
}

// Kept subtitles aren't pulled up, so they stay clear of every later one that's placed.
proof fn kept_leave_room(task: Task, rival: [Spot], count: Int, j: Int) {
  require task.is_valid(), task.fits(rival, task.chain.size / 2)
  require 0 < count <= j < task.chain.size / 2, rival[count - 1].is_kept, not rival[j].is_kept
  claim task.free_after(rival, count) <= rival[j].start
  decreases count

  if count > 1 and rival[count - 2].is_kept { kept_leave_room(task, rival, count - 1, j) }
}

proof fn pulled_rival_is_placed(task: Task, stage: Stage, i: Int, placed: [Choice], rival: [Spot]) {
  require task.is_valid(), task.fits(rival, task.chain.size / 2), task.are_weighed(stage, i, placed)
  require reaches(stage.earlier, task.free_after(rival, i), task.cost(rival, i)),
    not rival[i].is_kept
  claim reaches(placed, task.free_after(rival, i + 1), task.cost(rival, i + 1))

  prove is_floor(task.chain, task.cuts, task.limits, task.lows, 2 * i + 1)

  if i > 0 and rival[i - 1].is_kept { kept_leave_room(task, rival, i, i) }
}

proof fn rows_match_rivals(
  task: Task,
  stage: Stage,
  i: Int,
  placed: [Choice],
  ends: [Choice],
  kept: [Choice],
) {
  require task.is_valid(), task.are_weighed(stage, i, placed)
  require task.matches_rivals(i, stage.earlier, stage.kept)
  require not task.may_keep
    or stage.has_ways_to_keep(task.chain[2 * i], task.chain[2 * i + 1], kept)
  require every way in placed { reaches(ends, way.free_from, way.cost) }
  require every way in kept { reaches(ends, way.free_from, way.cost) }
  claim task.matches_rivals(i + 1, ends, kept)

  prove every rival: Rival {
    if task.covers(rival.spots, i + 1) { task.matches(rival.spots, i + 1, ends, kept) }
  } by {
    if not rival.spots[i].is_kept { pulled_rival_is_placed(task, stage, i, placed, rival.spots) }
  }
}

proof fn trail_settles(task: Task, stages: [Stage], last: Choice, count: Int) {
  require task.is_table(stages), task.settles(stages, stages.size, last), 0 <= count <= stages.size
  claim task.settles(stages, count, trail(stages, last, count))
  decreases stages.size - count

  if count < stages.size { trail_settles(task, stages, last, count + 1) }
}

proof fn trail_fits(task: Task, stages: [Stage], last: Choice, spots: [Spot], count: Int) {
  spec choice = trail(stages, last, count)
  spec gap = gap_of(task.chain)

  require is_chain(task.chain), task.is_table(stages), task.settles(stages, stages.size, last)
  require is_trail(task.chain, stages, last, spots, 0), 0 <= count <= stages.size

  claim task.fits(spots, count) and choice.cost == task.cost(spots, count)
  claim every i in 0..count { spots[i].end + gap <= choice.free_from }

  // Only those that are kept can be too near for another to be kept after them.
  claim choice.step is :placed
    or (count > 0 and every i in 0..count {
      spots[i].is_kept or spots[i].end + gap <= task.chain[2 * (count - 1)].frame
    })

  decreases count

  trail_settles(task, stages, last, count)
  if count > 0 {
    spec k = count - 1
    trail_fits(task, stages, last, spots, k)
  }
}

proof fn last_choice_is_best(
  task: Task,
  stages: [Stage],
  ends: [Choice],
  kept: [Choice],
  spots: [Spot],
) {
  spec count = stages.size

  require task.is_valid(), 2 * count == task.chain.size, task.is_table(stages), ends.size > 0
  require task.are_rows(stages, ends, kept), task.matches_rivals(count, ends, kept)
  require is_trail(task.chain, stages, ends[ends.size - 1], spots, 0)

  claim is_best(task.chain, task.cuts, task.limits, spots)

  trail_fits(task, stages, ends[ends.size - 1], spots, count)

  // A rival that the search left out keeps a subtitle, which costs more than any movement.
  prove every rival: Rival {
    if task.fits(rival.spots, count) { task.cost(spots, count) <= task.cost(rival.spots, count) }
  }
}
