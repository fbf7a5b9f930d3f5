// Why `place` finds the best placement. Any rival can be pulled up into the windows without moving
// farther, and each row then has a choice that costs no more and can be followed by all that it
// can.

part of chain

// A floor is as early as is allowed, or else is a safe frame that's no later than `limit` or the
// ceiling.
spec fn Boundary.is_floor(self, floor: Int, limit: Int, cuts: Cuts, limits: Limits) -> Bool {
  @earliest(limits) <= floor <= @frame
    and (floor == @earliest(limits)
      or (floor <= min(limit, Int(limits.ceiling)) and not flickers(cuts.frames, floor, @margin)))
}

// Whether a subtitle can't be placed, even by itself.
spec fn is_hopeless(start: Boundary, end: Boundary, cuts: Cuts, limits: Limits) -> Bool {
  every spot: Spot { spot.is_listed or not spot.suits(start, end, cuts, limits) }
}

// Whether these are floors that a subtitle could last between. A hopeless one's start needs none.
spec fn are_pushed(
  start: Boundary,
  end: Boundary,
  limit: Int,
  cuts: Cuts,
  limits: Limits,
  first: Int,
  last: Int,
) -> Bool {
  end.is_floor(last, limit, cuts, limits)
    and ((start.is_floor(first, last - start.room, cuts, limits)
        and (last <= first + limits.longest or last == end.earliest(limits)))
      or (first == start.frame and is_hopeless(start, end, cuts, limits)))
}

// Whether subtitle `i` has floors, which leave a pause before the next one's.
spec fn has_floors(chain: [Boundary], cuts: Cuts, limits: Limits, floors: [u32], i: Int) -> Bool {
  if not (0 <= i < chain.size / 2 and floors.size == chain.size) { return false }
  (start, end) = (chain[2 * i], chain[2 * i + 1])
  blank = max(end.room, Int(limits.pause))
  limit = if 2 * i + 2 < chain.size { floors[2 * i + 2] - blank } else { last_frame }
  are_pushed(start, end, limit, cuts, limits, floors[2 * i], floors[2 * i + 1])
}

spec fn are_floors(
  chain: [Boundary],
  cuts: Cuts,
  limits: Limits,
  floors: [u32],
  first: Int,
) -> Bool {
  0 <= first
    and floors.size == chain.size
    and every i in first..chain.size / 2 { has_floors(chain, cuts, limits, floors, i) }
}

// The proof compares choices by one number, in which a unit of cost outweighs any drift.
const cost_weight: i128 = 1 << 80

spec fn Choice.price(self) -> Int { @cost * cost_weight + @drift }

spec fn Boundary.price_at(self, frame: Int) -> Int {
  (frame - @frame).abs() * cost_weight + @drift_at(frame)
}

spec fn Choice.listed_price(self) -> Int { @price() + listing_cost * cost_weight }

// Whether the drift is no more than if every frame so far had an anchored boundary from far away.
spec fn Choice.has_bounded_drift(self) -> Bool { @drift <= max(@free_from, 0) * last_frame }

spec fn is_ordered(row: [Choice]) -> Bool {
  every j in 0..row.size {
    every i in 0..j { row[i].free_from < row[j].free_from }
  }
}

// Whether `overtakes` can compare any two choices in the row.
spec fn History.can_compare(self, row: [Choice]) -> Bool {
  (every choice in row { choice.step is :placed }) or every choice in row { @leads_to(choice) }
}

spec fn Wait.is_over(self, frames: Int) -> Bool { @most is some(most) and frames > most }

spec fn Wait.allows(self, frames: Int) -> Bool {
  (frames == 0 or frames >= @least) and not @is_over(frames)
}

// Whether `found` is a cheapest choice of those that a boundary at `frame` may follow.
spec fn is_best_to_follow(row: [Choice], wait: Wait, frame: Int, found: Size?) -> Bool {
  (found is not some(at) or (at < row.size and wait.allows(frame - row[at].free_from)))
    and every k in 0..row.size {
      not wait.allows(frame - row[k].free_from)
        or (found is some(at) and row[at].price() <= row[k].price())
    }
}

// Whether the choices in line have entered, and none of them is cheaper than one ahead of it.
spec fn Sweep.is_in_line(self, row: [Choice]) -> Bool {
  @entered <= row.size
    and (every p in 0..@next_best.size { @next_best[p] < @entered })
    and (every q in 0..@next_best.size {
      every p in 0..q { row[@next_best[p]].price() <= row[@next_best[q]].price() }
    })
    and if @best is some(best) {
      best < @entered
        and every p in 0..@next_best.size { row[best].price() <= row[@next_best[p]].price() }
    } else {
      @next_best.size == 0
    }
}

// Whether one choice costs no more than another, and can be waited on for as long.
spec fn outlasts(row: [Choice], wait: Wait, at: Int, other: Int) -> Bool {
  0 <= at < row.size
    and 0 <= other < row.size
    and row[at].price() <= row[other].price()
    and (wait.most is none or other <= at)
}

// Whether the sweep can go on to `frame`.
spec fn Sweep.is_ready(self, row: [Choice], wait: Wait, frame: Int) -> Bool {
  @is_in_line(row)
    and @passed <= row.size
    and (@passed == 0 or row[@passed - 1].free_from < frame)
    and (@entered == 0 or row[@entered - 1].free_from <= frame - wait.least)
    and every k in 0..@entered {
      wait.is_over(frame - row[k].free_from)
        or (@best is some(best) and outlasts(row, wait, best, k))
        or any p in 0..@next_best.size { outlasts(row, wait, @next_best[p], k) }
    }
}

proof fn line_moves_up(before: Sweep, after: Sweep, row: [Choice], wait: Wait, frame: Int) {
  spec line = before.next_best

  require is_ordered(row), before.is_ready(row, wait, frame)
  require before.best is some(best) and wait.is_over(frame - row[best].free_from)
  require after.entered == before.entered, after.passed == before.passed
  require after.best == line.first(), after.next_best.size == max(line.size - 1, 0)
  require every p in 0..after.next_best.size { after.next_best[p] == line[p + 1] }

  claim after.is_ready(row, wait, frame)
}

// Each choice in the row is a real way to place the boundary, before the frame `until`.
spec fn is_sound(row: [Choice], earlier: [Choice], window: Window, cuts: Cuts, until: Int) -> Bool {
  boundary = window.boundary
  every choice in row {
    frame = choice.free_from - boundary.room
    window.first <= frame < until
      and frame <= window.last
      and not flickers(cuts.frames, frame, boundary.margin)
      and choice.step is :placed
      and choice.previous < earlier.size
      and window.wait.allows(frame - earlier[choice.previous].free_from)
      and choice.cost == earlier[choice.previous].cost + (frame - boundary.frame).abs()
      and choice.drift == earlier[choice.previous].drift + boundary.drift_at(frame)
      and 0 <= choice.on_cuts - earlier[choice.previous].on_cuts <= 1
  }
}

// The row's size and totals are no more than `count` boundaries can make them, so nothing
// overflows.
spec fn is_within(row: [Choice], count: Int) -> Bool {
  row.size <= last_frame + 1 and every choice in row {
    0 <= 2 * choice.cost <= count * listing_cost
      and choice.has_bounded_drift()
      and 0 <= choice.on_cuts <= count
  }
}

// Whether a choice costs no more than this, and can be followed by all that `free_from` can.
spec fn stands_in(choice: Choice, wait: Wait, free_from: Int, price: Int) -> Bool {
  choice.price() <= price
    and (choice.free_from == free_from
      or (wait.most is none and choice.free_from + wait.least <= free_from))
}

spec fn reaches(row: [Choice], wait: Wait, free_from: Int, price: Int) -> Bool {
  any choice in row { stands_in(choice, wait, free_from, price) }
}

// Each real way to place the boundary at `frame` is matched by a choice in the row.
spec fn has_weighed(
  row: [Choice],
  earlier: [Choice],
  window: Window,
  cuts: Cuts,
  frame: Int,
) -> Bool {
  boundary = window.boundary
  flickers(cuts.frames, frame, boundary.margin) or every other in earlier {
    if window.wait.allows(frame - other.free_from) {
      reaches(
        row,
        window.next_wait,
        frame + boundary.room,
        other.price() + boundary.price_at(frame),
      )
    }
  }
}

// The same, for each of the window's frames before `until`.
spec fn is_complete(
  row: [Choice],
  earlier: [Choice],
  window: Window,
  cuts: Cuts,
  until: Int,
) -> Bool {
  every frame in Int(window.first)..until { has_weighed(row, earlier, window, cuts, frame) }
}

// Whether the row is what `choices` gives for the window.
spec fn is_row(row: [Choice], earlier: [Choice], window: Window, cuts: Cuts) -> Bool {
  is_sound(row, earlier, window, cuts, window.last + 1)
    and is_complete(row, earlier, window, cuts, window.last + 1)
}

// Whether a subtitle could start at `first` and end at `last`, whatever is before it, without
// moving earlier. How far it may move isn't asked.
spec fn is_late_spot(
  start: Boundary,
  end: Boundary,
  free_from: Int,
  cuts: Cuts,
  limits: Limits,
  first: Int,
  last: Int,
) -> Bool {
  first >= max(Int(start.frame), free_from + limits.start_wait(end.room).least)
    and last >= end.frame
    and start.room <= last - first <= limits.longest
    and not flickers(cuts.frames, first, start.margin)
    and not flickers(cuts.frames, last, end.margin)
}

// Whether a start after `last_start` is either not allowed, or ends a whole wait after such a spot.
spec fn is_late_enough(
  start: Boundary,
  end: Boundary,
  free_from: Int,
  cuts: Cuts,
  limits: Limits,
  last_start: u32,
) -> Bool {
  last = last_start + start.room - limits.start_wait(end.room).least
  last_start == start.latest(limits) or start.room > limits.longest or any first: u32 {
    is_late_spot(start, end, free_from, cuts, limits, first, last)
  }
}

// Whether these are what `windows` gives.
spec fn are_windows(
  start: Boundary,
  end: Boundary,
  floors: (u32, u32),
  free_from: Int,
  cuts: Cuts,
  limits: Limits,
  to_start: Window,
  to_end: Window,
) -> Bool {
  to_start.boundary == start
    and to_end.boundary == end
    and to_start.wait == to_end.next_wait == limits.start_wait(end.room)
    and to_end.wait == to_start.next_wait == limits.end_wait(start)
    and to_start.first == max(floors.0 - to_start.wait.least, start.earliest(limits))
    and to_end.first
      == (if floors.1 <= to_start.first + limits.longest { floors.1 } else { end.earliest(limits) })
    and to_start.last <= start.latest(limits)
    and to_end.last == end.latest(limits)
    and is_late_enough(start, end, free_from, cuts, limits, to_start.last)
}

// Each real way to list the subtitle is matched by a choice in the row.
spec fn Stage.has_ways_to_list(
  self,
  wait: Wait,
  start: Boundary,
  end: Boundary,
  row: [Choice],
) -> Bool {
  (every other in @earlier.listed {
    reaches(
      row,
      wait.when_listed(),
      max(other.free_from, end.frame + end.room),
      other.listed_price(),
    )
  })
    and every other in @earlier.ends {
      not wait.allows(start.frame - other.free_from)
        or reaches(row, wait.when_listed(), end.frame + end.room, other.listed_price())
    }
}

// Whether a choice for the stage's end can be followed back through it.
spec fn Stage.leads_to(self, end: Boundary, choice: Choice) -> Bool {
  match choice.step {
    :listed_after_ends => choice.previous < @earlier.ends.size
    :listed_after_listed => choice.previous < @earlier.listed.size
    :placed => choice.previous < @starts.size
      and @starts[choice.previous].previous < @earlier.ends.size
      and 0 <= choice.free_from - end.room <= last_frame
  }
}

// These two are what `step_back` returns for such a choice.
spec fn Stage.before(self, choice: Choice) -> Choice {
  at = Int(choice.previous)
  match choice.step {
    :listed_after_ends => if at < @earlier.ends.size { @earlier.ends[at] } else { origin }
    :listed_after_listed => if at < @earlier.listed.size { @earlier.listed[at] } else { origin }
    :placed => {
      is_inside = at < @starts.size and @starts[at].previous < @earlier.ends.size
      if is_inside { @earlier.ends[@starts[at].previous] } else { origin }
    }
  }
}

spec fn Stage.spot_of(self, start: Boundary, end: Boundary, choice: Choice) -> Spot {
  if choice.step is :placed and @leads_to(end, choice) {
    return Spot { start: @starts[choice.previous].frame, end: u32(choice.free_from - end.room) }
  }

  Spot { start: start.frame, end: end.frame, is_listed: true }
}

// Whether a choice for the first `count` subtitles can be followed back through the last of them.
spec fn leads_back(chain: [Boundary], stages: [Stage], count: Int, choice: Choice) -> Bool {
  i = count - 1
  count == 0
    or (0 <= i < min(stages.size, chain.size / 2) and stages[i].leads_to(chain[2 * i + 1], choice))
}

spec fn is_linked(chain: [Boundary], stages: [Stage]) -> Bool {
  2 * stages.size <= chain.size and every i in 0..stages.size {
    (every choice in stages[i].earlier.ends { leads_back(chain, stages, i, choice) })
      and every choice in stages[i].earlier.listed { leads_back(chain, stages, i, choice) }
  }
}

spec fn History.leads_to(self, choice: Choice) -> Bool {
  leads_back(@chain, @stages, @stages.size, choice)
}

// Whether a choice follows the last stage, and ends on a frame that a u32 can name.
spec fn History.is_last_end(self, choice: Choice) -> Bool {
  @leads_to(choice) and 0 <= choice.free_from - gap_of(@chain) <= last_frame
}

// The choice for the first `count` subtitles that leads to `last`.
spec fn trail(stages: [Stage], last: Choice, count: Int) -> Choice {
  decreases stages.size - count

  if not (0 <= count < stages.size) { return last }
  stages[count].before(trail(stages, last, count + 1))
}

// Whether the spots from `first` on are those that lead to `last`.
spec fn is_trail(
  chain: [Boundary],
  stages: [Stage],
  last: Choice,
  spots: [Spot],
  first: Int,
) -> Bool {
  0 <= first and spots.size == stages.size <= chain.size / 2 and every i in first..spots.size {
    spots[i] == stages[i].spot_of(chain[2 * i], chain[2 * i + 1], trail(stages, last, i + 1))
  }
}

spec fn Task.is_valid(self) -> Bool {
  @chain.size <= 1 << 48 and is_chain(@chain) and are_floors(@chain, @cuts, @limits, @floors, 0)
}

spec fn Task.fits(self, spots: [Spot], count: Int) -> Bool {
  fits(@chain, @cuts, @limits, spots, count)
}

spec fn Task.wait(self) -> Wait { @limits.start_wait(gap_of(@chain)) }

spec fn Task.price(self, spots: [Spot], count: Int) -> Int {
  (listed_count(spots, count) * listing_cost + movement(@chain, spots, count)) * cost_weight
    + drift(@chain, spots, count)
}

// Whether a choice is a real way to settle subtitle `i`, after the choice that it follows.
spec fn Task.is_real(self, stage: Stage, i: Int, choice: Choice) -> Bool {
  if not (0 <= i < @chain.size / 2) { return false }
  (start, end) = (@chain[2 * i], @chain[2 * i + 1])
  spot = stage.spot_of(start, end, choice)
  before = stage.before(choice)
  moved = (Int(spot.start) - start.frame).abs() + (Int(spot.end) - end.frame).abs()
  stage.leads_to(end, choice)
    and spot.suits(start, end, @cuts, @limits)
    and (@wait().allows(spot.start - before.free_from)
      or (spot.is_listed and before.step is not :placed))
    and max(before.free_from, spot.end + end.room) == choice.free_from <= last_frame + end.room
    and choice.cost == before.cost + (if spot.is_listed { listing_cost } else { moved })
    and 0 <= choice.cost <= (i + 1) * (if @may_list { listing_cost } else { 2 * last_frame })
    and choice.drift == before.drift + start.drift_at(spot.start) + end.drift_at(spot.end)
    and choice.has_bounded_drift()
    and 0 <= choice.on_cuts <= 2 * (i + 1)
}

// Whether a choice is a real way to settle the last of the first `count` subtitles.
spec fn Task.settles(self, stages: [Stage], count: Int, choice: Choice) -> Bool {
  if count == 0 { return choice == origin }
  0 < count <= stages.size and @is_real(stages[count - 1], count - 1, choice)
}

spec fn Task.is_table(self, stages: [Stage]) -> Bool {
  2 * stages.size <= @chain.size and every i in 0..stages.size {
    (every choice in stages[i].earlier.ends { @settles(stages, i, choice) })
      and every choice in stages[i].earlier.listed { @settles(stages, i, choice) }
  }
}

// Whether rows for the first `count` subtitles have the shape that the next stage needs.
spec fn Task.are_in_shape(self, count: Int, rows: Rows) -> Bool {
  Rows { ends, listed } = rows
  is_ordered(ends)
    and is_within(ends, 2 * count)
    and (every choice in ends {
      -last_frame <= choice.free_from <= last_frame + gap_of(@chain)
    })
    and is_within(listed, 2 * count)
    and (@may_list or every choice in ends { choice.cost <= 2 * count * last_frame })
    and (every choice in listed {
      choice.step is not :placed and choice.free_from <= last_frame + gap_of(@chain)
    })
    and (not @may_list or listed.size > 0 or (count == 0 and ends.size > 0 and ends[0] == origin))
}

spec fn Task.are_rows(self, stages: [Stage], rows: Rows) -> Bool {
  @are_in_shape(stages.size, rows)
    and (every choice in rows.ends { @settles(stages, stages.size, choice) })
    and every choice in rows.listed { @settles(stages, stages.size, choice) }
}

// Whether the history is this task's, and has only real placements.
spec fn Task.has_stages(self, history: History) -> Bool {
  @is_valid() and history.chain == @chain and @is_table(history.stages)
}

// Whether there's another subtitle, and these rows are all that it needs to follow.
spec fn Task.can_go_on(self, history: History, rows: Rows) -> Bool {
  @has_stages(history)
    and history.stages.size < @chain.size / 2
    and rows.ends.size > 0
    and @are_rows(history.stages, rows)
    and @matches_rivals(history.stages.size, rows)
}

// Whether these are a row of real ways to place subtitle `i`, which match each rival that does.
spec fn Task.are_ways_to_place(self, i: Int, stage: Stage, placed: [Choice]) -> Bool {
  is_ordered(placed)
    and placed.size <= last_frame + 1
    and (every way in placed { @is_real(stage, i, way) })
    and @matches_placing_rivals(i, placed)
}

// Whether these are real ways to list subtitle `i`, which match every other.
spec fn Task.are_ways_to_list(self, i: Int, stage: Stage, ways: [Choice]) -> Bool {
  0 <= i < @chain.size / 2
    and ways.size > 0
    and (every way in ways { @is_real(stage, i, way) and way.step is not :placed })
    and stage.has_ways_to_list(@wait(), @chain[2 * i], @chain[2 * i + 1], ways)
}

// What `ways_to_place` works out for one subtitle.
data Weighing {
  stage: Stage,
  to_start: Window,
  to_end: Window,
  starts: List<Choice>,
  placed: List<Choice>,
}

spec fn Task.has_weighed(self, i: Int, weighing: Weighing) -> Bool {
  Weighing { stage, to_start, to_end, starts, placed } = weighing
  if not (0 <= i < @chain.size / 2 and @floors.size == @chain.size) { return false }
  latest = stage.earlier.ends.last() else return false
  is_ordered(stage.earlier.ends)
    and are_windows(
      @chain[2 * i],
      @chain[2 * i + 1],
      (@floors[2 * i], @floors[2 * i + 1]),
      latest.free_from,
      @cuts,
      @limits,
      to_start,
      to_end,
    )
    and is_row(starts, stage.earlier.ends, to_start, @cuts)
    and is_row(placed, starts, to_end, @cuts)
    and stage.starts.size == starts.size
    and every k in 0..starts.size {
      stage.starts[k].frame + @chain[2 * i].room == starts[k].free_from
        and stage.starts[k].previous == starts[k].previous
    }
}

proof fn table_grows(task: Task, before: [Stage], stages: [Stage]) {
  spec count = before.size

  require stages.size == count + 1, stages[..count] == before, 2 * stages.size <= task.chain.size
  require task.is_table(before), task.are_rows(before, stages[count].earlier)

  claim task.is_table(stages) and is_linked(task.chain, stages)
}

proof fn placed_are_real(task: Task, i: Int, weighing: Weighing) {
  require task.is_valid(), task.has_weighed(i, weighing)
  require task.are_in_shape(i, weighing.stage.earlier)
  claim every choice in weighing.placed { task.is_real(weighing.stage, i, choice) }
}

proof fn listed_match_ways(task: Task, i: Int, stage: Stage, ways: [Choice], listed: [Choice]) {
  require task.are_ways_to_list(i, stage, ways), every choice in listed { ways.has(choice) }
  require every way in ways {
    reaches(listed, task.wait().when_listed(), way.free_from, way.price())
  }

  claim task.are_ways_to_list(i, stage, listed)
}

proof fn rows_are_real(task: Task, stages: [Stage], rows: Rows) {
  spec i = stages.size - 1
  spec ends = rows.ends
  spec listed = rows.listed

  require task.is_valid(), 0 <= i < task.chain.size / 2
  require is_ordered(ends), ends.size <= last_frame + 1, listed.size <= last_frame + 1
  require every choice in ends { task.is_real(stages[i], i, choice) }
  require every choice in listed {
    task.is_real(stages[i], i, choice) and choice.step is not :placed
  }

  require not task.may_list or listed.size > 0

  claim task.are_rows(stages, rows)
}

// The first frame that the first `count` of these spots leave free.
spec fn free_of(spots: [Spot], gap: Int, count: Int) -> Int {
  claim count > spots.size or every i in 0..count { spots[i].end + gap <= result }
  claim gap < 0
    or not (0 < count <= spots.size)
    or any i in 0..count { spots[i].end + gap == result }

  if not (0 < count <= spots.size) { return -last_frame }
  max(free_of(spots, gap, count - 1), spots[count - 1].end + gap)
}

// Pulls a spot for subtitle `i` up to its floors, except where it would then blink or be too long.
spec fn Task.pulled(self, spot: Spot, i: Int, free_from: Int) -> Spot {
  if spot.is_listed or not (0 <= i < @floors.size / 2) { return spot }
  (first, last) = (@floors[2 * i], @floors[2 * i + 1])
  start = if free_from + @wait().least <= first { max(spot.start, first) } else { spot.start }
  Spot { start, end: if last <= start + @limits.longest { max(spot.end, last) } else { spot.end } }
}

// The first frame that a rival's first `count` subtitles leave free, once they're pulled up.
spec fn Task.free_after(self, rival: [Spot], count: Int) -> Int {
  i = count - 1
  if not (0 <= i < rival.size) { return -last_frame }
  before = @free_after(rival, i)
  max(before, @pulled(rival[i], i, before).end + gap_of(@chain))
}

spec fn Task.matches(self, rival: [Spot], count: Int, rows: Rows) -> Bool {
  (free_from, price) = (@free_after(rival, count), @price(rival, count))
  reaches(rows.ends, @wait(), free_from, price)
    and (not (0 < count <= rival.size and rival[count - 1].is_listed)
      or reaches(rows.listed, @wait().when_listed(), free_from, price))
}

// Whether a rival's first `count` subtitles are among the placements that this search looks at.
spec fn Task.covers(self, rival: [Spot], count: Int) -> Bool {
  @fits(rival, @chain.size / 2) and (@may_list or listed_count(rival, count) == 0)
}

spec fn Task.matches_rivals(self, count: Int, rows: Rows) -> Bool {
  every rival: Rival {
    if @covers(rival.spots, count) { @matches(rival.spots, count, rows) }
  }
}

spec fn Task.matches_placing_rivals(self, i: Int, placed: [Choice]) -> Bool {
  0 <= i and every rival: Rival {
    if @covers(rival.spots, i + 1) and i < rival.spots.size and not rival.spots[i].is_listed {
      reaches(placed, @wait(), @free_after(rival.spots, i + 1), @price(rival.spots, i + 1))
    }
  }
}

// Pulling a rival up only changes what's free where an end is now on its floor. That's a whole
// pause before the next floor.
proof fn pulling_leaves_room(task: Task, rival: [Spot], count: Int) {
  spec free_from = task.free_after(rival, count)

  require task.is_valid(), task.fits(rival, task.chain.size / 2), 0 <= count < task.chain.size / 2

  claim free_from == free_of(rival, gap_of(task.chain), count)
    or (free_of(rival, gap_of(task.chain), count) < free_from
      and free_from + task.wait().least <= task.floors[2 * count])

  decreases count

  if count > 0 {
    spec k = count - 1
    pulling_leaves_room(task, rival, k)
  }
}

proof fn pulled_rival_waits(task: Task, rival: [Spot], i: Int) {
  spec free_from = task.free_after(rival, i)

  require task.is_valid(), task.fits(rival, task.chain.size / 2), 0 <= i < task.chain.size / 2
  require not (i > 0 and rival[i - 1].is_listed and rival[i].is_listed)

  claim task.wait().allows(task.pulled(rival[i], i, free_from).start - free_from)

  pulling_leaves_room(task, rival, i)
}

proof fn frames_are_reached(
  task: Task,
  i: Int,
  weighing: Weighing,
  other: Choice,
  first: Int,
  last: Int,
) {
  spec start = task.chain[2 * i]
  spec end = task.chain[2 * i + 1]
  spec to_start = weighing.to_start
  spec to_end = weighing.to_end

  require task.is_valid(), task.has_weighed(i, weighing), weighing.stage.earlier.ends.has(other)
  require to_start.first <= first <= to_start.last,
    not flickers(task.cuts.frames, first, start.margin)
  require to_end.first <= last <= to_end.last, not flickers(task.cuts.frames, last, end.margin)
  require task.wait().allows(first - other.free_from),
    start.room <= last - first <= task.limits.longest

  claim reaches(
    weighing.placed,
    task.wait(),
    last + end.room,
    other.price() + start.price_at(first) + end.price_at(last),
  )

  prove has_weighed(weighing.starts, weighing.stage.earlier.ends, to_start, task.cuts, first)
}

proof fn spot_is_reached(task: Task, i: Int, weighing: Weighing, other: Choice, spot: Spot) {
  spec start = task.chain[2 * i]
  spec end = task.chain[2 * i + 1]
  spec price = other.price() + start.price_at(spot.start) + end.price_at(spot.end)

  require task.is_valid(), task.has_weighed(i, weighing), weighing.stage.earlier.ends.has(other)
  require not spot.is_listed, spot.suits(start, end, task.cuts, task.limits)
  require weighing.to_start.first <= spot.start, weighing.to_end.first <= spot.end
  require task.wait().allows(spot.start - other.free_from)

  claim reaches(weighing.placed, task.wait(), spot.end + end.room, price)

  if spot.start <= weighing.to_start.last {
    frames_are_reached(task, i, weighing, other, spot.start, spot.end)
  } else {
    spec free_from = weighing.stage.earlier.ends[weighing.stage.earlier.ends.size - 1].free_from
    spec last = weighing.to_start.last + start.room - task.wait().least

    // A spot that starts too late for its window is beaten by the one that `last_useful_start`
    // found.
    prove every first: u32 {
      if is_late_spot(start, end, free_from, task.cuts, task.limits, first, last) {
        reaches(weighing.placed, task.wait(), spot.end + end.room, price)
      }
    } by {
      frames_are_reached(task, i, weighing, other, first, last)
    }
  }
}

proof fn pulled_rival_is_placed(task: Task, i: Int, weighing: Weighing, rival: [Spot]) {
  spec free_from = task.free_after(rival, i)

  require task.is_valid(), task.fits(rival, task.chain.size / 2), task.has_weighed(i, weighing)
  require reaches(weighing.stage.earlier.ends, task.wait(), free_from, task.price(rival, i)),
    not rival[i].is_listed

  claim reaches(
    weighing.placed,
    task.wait(),
    task.free_after(rival, i + 1),
    task.price(rival, i + 1),
  )

  spec spot = task.pulled(rival[i], i, free_from)
  pulled_rival_waits(task, rival, i)
  prove has_floors(task.chain, task.cuts, task.limits, task.floors, i)
  prove rival[i].suits(task.chain[2 * i], task.chain[2 * i + 1], task.cuts, task.limits)
  if weighing.stage.earlier.ends.first_where(
    other => stands_in(other, task.wait(), free_from, task.price(rival, i))
  ) is some(other) {
    spot_is_reached(task, i, weighing, other, spot)
  }
}

proof fn placed_match_rivals(task: Task, i: Int, weighing: Weighing) {
  require task.is_valid(), task.has_weighed(i, weighing)
  require task.matches_rivals(i, weighing.stage.earlier)

  claim task.matches_placing_rivals(i, weighing.placed)

  prove every rival: Rival {
    if task.covers(rival.spots, i + 1) and not rival.spots[i].is_listed {
      reaches(
        weighing.placed,
        task.wait(),
        task.free_after(rival.spots, i + 1),
        task.price(rival.spots, i + 1),
      )
    }
  } by {
    pulled_rival_is_placed(task, i, weighing, rival.spots)
  }
}

proof fn rows_match_rivals(task: Task, i: Int, stage: Stage, placed: [Choice], rows: Rows) {
  require task.is_valid(), 0 <= i < task.chain.size / 2, task.matches_rivals(i, stage.earlier)
  require task.matches_placing_rivals(i, placed)
  require not task.may_list or task.are_ways_to_list(i, stage, rows.listed)
  require every way in placed { reaches(rows.ends, task.wait(), way.free_from, way.price()) }
  require every way in rows.listed { reaches(rows.ends, task.wait(), way.free_from, way.price()) }

  claim task.matches_rivals(i + 1, rows)

  prove every rival: Rival {
    if task.covers(rival.spots, i + 1) { task.matches(rival.spots, i + 1, rows) }
  } by {
    if rival.spots[i].is_listed and not (i > 0 and rival.spots[i - 1].is_listed) {
      pulled_rival_waits(task, rival.spots, i)
    }
  }
}

proof fn trail_settles(task: Task, stages: [Stage], last: Choice, count: Int) {
  require task.is_table(stages), task.settles(stages, stages.size, last), 0 <= count <= stages.size
  claim task.settles(stages, count, trail(stages, last, count))
  decreases stages.size - count

  if count < stages.size { trail_settles(task, stages, last, count + 1) }
}

proof fn trail_fits(task: Task, stages: [Stage], last: Choice, spots: [Spot], count: Int) {
  spec choice = trail(stages, last, count)
  spec gap = gap_of(task.chain)

  require is_chain(task.chain), task.is_table(stages), task.settles(stages, stages.size, last)
  require is_trail(task.chain, stages, last, spots, 0), 0 <= count <= stages.size

  claim task.fits(spots, count) and choice.price() == task.price(spots, count)
  claim choice.free_from == free_of(spots, gap, count)

  // Only those that are listed can be too near for another to be listed after them.
  claim choice.step is :placed
    or (count > 0 and spots[count - 1].is_listed and every i in 0..count {
      spots[i].is_listed or spots[i].end + gap <= task.chain[2 * (count - 1)].frame
    })

  decreases count

  trail_settles(task, stages, last, count)
  if count > 0 {
    spec k = count - 1
    trail_fits(task, stages, last, spots, k)
  }
}

proof fn last_choice_is_best(task: Task, stages: [Stage], rows: Rows, last: Choice, spots: [Spot]) {
  spec count = stages.size

  require task.is_valid(), 2 * count == task.chain.size, task.is_table(stages)
  require task.are_rows(stages, rows), task.matches_rivals(count, rows)
  require rows.ends.has(last), every choice in rows.ends { last.price() <= choice.price() }
  require is_trail(task.chain, stages, last, spots, 0)

  claim is_best(task.chain, task.cuts, task.limits, spots)

  trail_fits(task, stages, last, spots, count)

  // A rival that the search left out lists a subtitle, which costs more than any movement.
  prove every rival: Rival {
    if task.fits(rival.spots, count) { task.price(spots, count) <= task.price(rival.spots, count) }
  }
}
