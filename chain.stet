// Places a chain of boundaries, each of which needs some room before the next, so that they move
// as little as possible in all. The chain has the start and then the end of each subtitle. If they
// can't all be placed, as few subtitles as possible are listed, and stay where they are.

part proofs/chain

import ./cuts { Cuts, Margin, flickers }
import ./house { Length, last_frame }

pub data Boundary {
  // Where it is now.
  frame: u32,
  // The fewest frames from it to the next boundary.
  room: Length,
  margin: Margin,
  // An anchored boundary's movement is also called drift, and breaks ties.
  is_anchored: Bool = false,
} where room > 0 or not is_anchored

// The limits that are the same for every subtitle, in frames.
pub data Limits {
  // The farthest that a boundary may move, either way.
  max_shift: u32,
  // The longest that a subtitle may last.
  longest: u32 = last_frame,
  // The shortest blank between subtitles, other than one of exactly the gap.
  pause: u32 = 0,
  // The last frame that a boundary may be placed on. One that's listed may be later.
  ceiling: u32 = last_frame,
}

// Where a subtitle goes. One that's listed stays where it was, and needn't meet the rules.
pub data Spot { start: u32, end: u32, is_listed: Bool = false }

pub spec fn Boundary.allows(self, frame: Int, cuts: Cuts, limits: Limits) -> Bool {
  0 <= frame <= limits.ceiling
    and (frame - @frame).abs() <= limits.max_shift
    and not flickers(cuts.frames, frame, @margin)
}

// The room after a subtitle's end.
pub spec fn gap_of(chain: [Boundary]) -> Int {
  if chain.size < 2 { 0 } else { chain[1].room }
}

// Whether the chain has whole subtitles, in order, with the same gap after each.
pub spec fn is_chain(chain: [Boundary]) -> Bool {
  chain.size % 2 == 0
    and (every i in 0..chain.size / 2 {
      chain[2 * i].frame <= chain[2 * i + 1].frame and chain[2 * i + 1].room == gap_of(chain)
    })
    and every i in 1..chain.size / 2 { chain[2 * (i - 1)].frame <= chain[2 * i].frame }
}

// Whether the subtitle with these boundaries may be here, apart from its gaps.
pub spec fn Spot.suits(self, start: Boundary, end: Boundary, cuts: Cuts, limits: Limits) -> Bool {
  if @is_listed { return @start == start.frame and @end == end.frame }
  start.allows(@start, cuts, limits)
    and end.allows(@end, cuts, limits)
    and start.room <= @end - @start <= limits.longest
}

// Whether the blank before subtitle `j`, from the latest earlier end, is longer than the gap and
// shorter than the pause.
pub spec fn blinks(spots: [Spot], gap: Int, pause: Int, j: Int) -> Bool {
  0 <= j < spots.size
    and (every i in 0..j { spots[i].end + gap < spots[j].start })
    and any i in 0..j { spots[j].start < spots[i].end + pause }
}

// Whether the first `count` subtitles may be at these spots.
pub spec fn fits(chain: [Boundary], cuts: Cuts, limits: Limits, spots: [Spot], count: Int) -> Bool {
  0 <= count <= min(chain.size / 2, spots.size)
    and (every i in 0..count { spots[i].suits(chain[2 * i], chain[2 * i + 1], cuts, limits) })
    and (every j in 0..count {
      every i in 0..j {
        (spots[i].is_listed and spots[j].is_listed)
          or spots[i].end + gap_of(chain) <= spots[j].start
      }
    })
    and every j in 1..count {
      (spots[j - 1].is_listed and spots[j].is_listed)
        or not blinks(spots, gap_of(chain), limits.pause, j)
    }
}

// How many of the first `count` subtitles are listed.
pub spec fn listed_count(spots: [Spot], count: Int) -> Int {
  claim 0 <= result <= max(count, 0)

  if not (0 < count <= spots.size) { return 0 }
  listed_count(spots, count - 1) + Int(spots[count - 1].is_listed)
}

// How far the first `count` subtitles move in all.
pub spec fn movement(chain: [Boundary], spots: [Spot], count: Int) -> Int {
  claim 0 <= result <= 2 * max(count, 0) * last_frame

  i = count - 1
  if not (0 <= i < min(chain.size / 2, spots.size)) { return 0 }
  movement(chain, spots, i)
    + (Int(spots[i].start) - chain[2 * i].frame).abs()
    + (Int(spots[i].end) - chain[2 * i + 1].frame).abs()
}

// How far the anchored boundaries of the first `count` subtitles move in all.
pub spec fn drift(chain: [Boundary], spots: [Spot], count: Int) -> Int {
  claim 0 <= result <= 2 * max(count, 0) * last_frame

  i = count - 1
  if not (0 <= i < min(chain.size / 2, spots.size)) { return 0 }
  drift(chain, spots, i)
    + chain[2 * i].drift_to(spots[i].start)
    + chain[2 * i + 1].drift_to(spots[i].end)
}

spec fn Boundary.drift_to(self, frame: Int) -> Int {
  if @is_anchored { (frame - @frame).abs() } else { 0 }
}

// Any placement that a claim compares with the one that was found.
pub spec data Rival { spots: List<Spot> }

// Whether these spots fit, and no others that do are better. Listing fewer counts first, then
// moving less, and then drifting less.
pub spec fn is_best(chain: [Boundary], cuts: Cuts, limits: Limits, spots: [Spot]) -> Bool {
  count = spots.size
  2 * count == chain.size and fits(chain, cuts, limits, spots, count) and every rival: Rival {
    if fits(chain, cuts, limits, rival.spots, count) {
      listed_count(spots, count) < listed_count(rival.spots, count)
        or (listed_count(spots, count) == listed_count(rival.spots, count)
          and (movement(chain, spots, count) < movement(chain, rival.spots, count)
            or (movement(chain, spots, count) == movement(chain, rival.spots, count)
              and drift(chain, spots, count) <= drift(chain, rival.spots, count))))
    }
  }
}

fn Boundary.earliest(self, limits: Limits) -> u32 { @frame.saturating_sub(limits.max_shift) }

// This is before `earliest` if the boundary is too far past the ceiling to be placed.
fn Boundary.latest(self, limits: Limits) -> u32 {
  min(@frame.saturating_add(limits.max_shift), limits.ceiling)
}

// Listing a subtitle costs more than any chain can move, since a list has 2^48 items at most. So
// the placement that costs least lists the fewest, and of those it moves least.
const listing_cost: i128 = (1 << 80) - 1

// Whether a choice places its boundary or lists its subtitle, and which row it follows.
type Step = placed | listed_after_earlier | listed_after_listed

// The best way to settle the chain so far that leaves a given frame free.
data Choice {
  // The first frame that's left for placing the next boundary.
  free_from: Int,
  // These three are totals for the chain so far. Each frame of movement costs 1.
  cost: i128,
  // This fits, since no two anchored boundaries are placed on the same frame.
  drift: u64,
  on_cuts: Int,
  step: Step,
  // Which choice this one follows in that row. A row has one for a frame at most.
  previous: u32,
}

// What the first boundary follows. It's so long ago that no blank after it could blink.
const origin = Choice {
  free_from: -last_frame,
  cost: 0,
  drift: 0,
  on_cuts: 0,
  step: :placed,
  previous: 0,
}

type Slack = Int where -last_frame - 1 <= it <= last_frame

// How long a boundary may wait, past the first frame that the choice before it leaves free.
data Wait {
  // If it waits at all, it waits at least this long.
  least: u32 = 0,
  most: Slack? = none,
} where least == 0 or most is none

// Whether every wait that's allowed still is if it's so much longer. If so, whatever can follow one
// choice can also follow another that's that much earlier.
fn Wait.can_grow(self, frames: Int) -> Bool { frames == 0 or (@most is none and frames >= @least) }

// The wait by which to compare listed choices. Listing the next subtitle too may shorten one's
// lead over another to a blink, so where blanks can blink, none makes a later one needless.
fn Wait.when_listed(self) -> Wait {
  if @least == 0 { self } else { Wait { most: 0 } }
}

// How long a subtitle's start may wait. Any less would leave a blink.
fn Limits.start_wait(self, gap: Length) -> Wait { Wait { least: u32(max(@pause - gap, 0)) } }

// How long a subtitle's end may wait. That's less than 0 if it needs more room than it may have.
fn Limits.end_wait(self, start: Boundary) -> Wait {
  if @longest == last_frame { Wait {} } else { Wait { most: @longest - start.room } }
}

// What a row is made from.
data Window {
  boundary: Boundary,
  // The first and the last frame that are worth weighing.
  first: u32,
  last: u32,
  // How long this boundary may wait, and how long the next one may.
  wait: Wait,
  next_wait: Wait,
}

// What's needed of a choice for a start once the ends have been weighed, to trace back through it.
data Start { frame: u32, previous: u32 }

// The rows of choices that one subtitle's end may follow.
data Stage {
  // How the subtitles before it may end.
  earlier: List<Choice>,
  // The same, if the last of them is listed, from the worst to the best. Another listed subtitle
  // can follow these at any distance, so they're needed even where a choice in `earlier` beats
  // them.
  listed: List<Choice>,
  // Where it may start.
  starts: List<Start>,
}

// Returns a spot for each subtitle. Of the placements that list the fewest and then move least,
// it's the one that drifts least, then has the most boundaries on cuts, and then is the latest.
pub fn place(chain: [Boundary], cuts: Cuts, limits: Limits) -> List<Spot> {
  proved require is_chain(chain)
  claim is_best(chain, cuts, limits, result)

  floors = find_floors(chain, cuts, limits)

  // The ways to list subtitles can far outnumber the others, so they're only weighed if need be.
  if search(chain, cuts, limits, floors, false) is some(spots) { return spots }
  search(chain, cuts, limits, floors, true) else never
}

// Returns the best placement, if there is one. `floors` is what `find_floors` gives.
fn search(
  chain: [Boundary],
  cuts: Cuts,
  limits: Limits,
  floors: [u32],
  may_list: Bool,
) -> List<Spot>? {
  spec task = Task { chain, cuts, limits, floors, may_list }

  proved require task.is_valid()
  claim never panics
  claim if result is some(spots) { is_best(chain, cuts, limits, spots) } else { not may_list }

  var stages = List<Stage>(), ends: List<Choice> = [origin], listed = List<Choice>()
  for i in 0..chain.size / 2 {
    // The rows have only real placements of the chain so far.
    invariant stages.size == i and task.is_table(stages) and task.are_rows(stages, ends, listed)

    // They match or beat every other.
    invariant task.matches_rivals(i, ends, listed)

    (start, end) = (chain[2 * i], chain[2 * i + 1])
    spec before = stages
    own_floors = (floors[2 * i], floors[2 * i + 1])
    (to_start, to_end) =
      windows(start, end, own_floors, ends[ends.size - 1].free_from, cuts, limits)
    start_wait = to_start.wait
    starts = choices(ends, to_start, cuts, chain, stages)
    stage = Stage { earlier: ends, listed, starts: starts.map(choice => choice.as_start(start)) }
    ends = choices(starts, to_end, cuts, chain, stages)
    listed = if may_list {
      stage.ways_to_list(start_wait, start, end, cuts, chain, stages)
    } else {
      []
    }

    stages.push(stage)
    spec weighing = Weighing { stage: stages[i], to_start, to_end, starts, placed: ends }
    proof table_grows(task, before, stages)
    proof placed_are_real(task, i, weighing)
    if may_list {
      spec ways = listed
      proof listed_are_real(task, stages[i], i, ways)
      listed = listed_row(listed, start_wait, chain, stages)
      proof listed_match_ways(stages[i], start_wait, start, end, ways, listed)
      ends = unbeaten(ends + listed, start_wait, chain, stages)
    }

    proof rows_are_real(task, stages, ends, listed)
    proof rows_match_rivals(task, i, weighing, ends, listed)
    if ends.is_empty() { return none }
  }

  best = best_to_follow(ends, Wait {}, ends[ends.size - 1].free_from, chain, stages) else never
  spots = trace_back(chain, stages, ends[best])
  proof last_choice_is_best(task, stages, ends, listed, ends[best], spots)
  spots
}

// Returns each boundary's floor, which is how early it would go if every conflict were settled by
// moving earlier, and every blank were a pause. Going earlier still only helps to close a blink, so
// a row's size depends on the conflicts, and not on what's allowed.
fn find_floors(chain: [Boundary], cuts: Cuts, limits: Limits) -> List<u32> {
  proved require chain.size % 2 == 0
  claim are_floors(chain, cuts, limits, result, 0)

  var floors = chain.map(boundary => boundary.frame)
  for i in reverse 0..chain.size / 2 {
    invariant are_floors(chain, cuts, limits, floors, i)

    (start, end) = (chain[2 * i], chain[2 * i + 1])
    blank = max(end.room, Int(limits.pause))
    in_the_way = if 2 * i + 2 < chain.size { floors[2 * i + 2] - blank } else { last_frame }
    (floors[2 * i], floors[2 * i + 1]) = pushed_before(start, end, in_the_way, cuts, limits)
  }

  floors
}

// Returns how early a subtitle's start and end would go, if it had to end by `frame`.
fn pushed_before(
  start: Boundary,
  end: Boundary,
  frame: Int,
  cuts: Cuts,
  limits: Limits,
) -> (u32, u32) {
  proved require -last_frame - 1 <= frame <= last_frame
  claim are_pushed(start, end, frame, cuts, limits, result.0, result.1)

  var last = end.pushed_to(frame, cuts, limits)
  var first = start.pushed_to(last - start.room, cuts, limits)

  // A subtitle that has to be listed asks for no room, or it would push all that's before it.
  is_pushed = first < start.frame or Int(last) - first > limits.longest
  if is_pushed and not fits_alone(start, end, cuts, limits) { return (start.frame, last) }

  // An end that's too far from its start follows it, and a flicker may then push both again.
  while Int(last) - first > limits.longest and last > end.earliest(limits) {
    decreases last

    last = end.pushed_to(Int(first) + limits.longest, cuts, limits)
    first = start.pushed_to(last - start.room, cuts, limits)
  }

  (first, last)
}

// Returns where the boundary would go to be no later than `frame` or the ceiling, or as near as it
// may.
fn Boundary.pushed_to(self, frame: Int, cuts: Cuts, limits: Limits) -> u32 {
  own = min(@frame, limits.ceiling)
  u32(max(cuts.safe_until(min(frame, Int(own)), @margin), Int(@earliest(limits))))
}

// Whether a subtitle might be placed if there were no others.
fn fits_alone(start: Boundary, end: Boundary, cuts: Cuts, limits: Limits) -> Bool {
  claim result or is_hopeless(start, end, cuts, limits)

  first = cuts.safe_from(start.earliest(limits), start.margin)
  last = cuts.safe_until(end.latest(limits), end.margin)
  first <= start.latest(limits)
    and last >= end.earliest(limits)
    and first + start.room <= last
    and max(start.room, Int(end.earliest(limits)) - start.latest(limits)) <= limits.longest
}

// Returns the windows for a subtitle's start and end, given their floors and the last frame that
// any choice before them leaves free.
fn windows(
  start: Boundary,
  end: Boundary,
  floors: (u32, u32),
  free_from: Int,
  cuts: Cuts,
  limits: Limits,
) -> (Window, Window) {
  proved require -last_frame <= free_from <= 2 * last_frame + 1
  claim are_windows(start, end, floors, free_from, cuts, limits, result.0, result.1)

  (start_wait, end_wait) = (limits.start_wait(end.room), limits.end_wait(start))

  // A start may have to be a little below its floor, to close a blink. That may hold its end back.
  first_start = max(floors.0.saturating_sub(start_wait.least), start.earliest(limits))
  first_end = if Int(floors.1) - first_start <= limits.longest {
    floors.1
  } else {
    end.earliest(limits)
  }

  // If there's no longest duration, `choices` sees for itself when later starts are of no use.
  last_start = if end_wait.most is none {
    start.latest(limits)
  } else {
    last_useful_start(start, end, free_from, cuts, limits)
  }

  (
    Window {
      boundary: start,
      first: first_start,
      last: last_start,
      wait: start_wait,
      next_wait: end_wait,
    },
    Window {
      boundary: end,
      first: first_end,
      last: end.latest(limits),
      wait: end_wait,
      next_wait: start_wait,
    },
  )
}

// Finds where a subtitle would go if every conflict were settled by moving later. Ending later than
// that only helps to close a blink, which bounds its start too.
fn last_useful_start(
  start: Boundary,
  end: Boundary,
  free_from: Int,
  cuts: Cuts,
  limits: Limits,
) -> u32 {
  proved require -last_frame <= free_from <= 2 * last_frame + 1
  claim result <= start.latest(limits)
    and is_late_enough(start, end, free_from, cuts, limits, result)

  if start.room > limits.longest { return min(start.frame, limits.ceiling) }

  least = limits.start_wait(end.room).least
  var first = max(Int(start.frame), free_from + least)
  while first <= start.latest(limits) {
    decreases last_frame - first

    first = cuts.safe_from(first, start.margin)
    last = cuts.safe_from(max(Int(end.frame), first + start.room), end.margin)
    if last - first <= limits.longest {
      return u32(min(last + least - start.room, Int(start.latest(limits))))
    }

    first = last - limits.longest
  }

  start.latest(limits)
}

// Weighs the frames in a window for its boundary, given the choices for the one before it. A frame
// is left out if an earlier one is better, and can be followed by all that it could be. So unless
// the next wait has a limit, the time follows the rows' sizes, and not the window's.
fn choices(
  earlier: [Choice],
  window: Window,
  cuts: Cuts,
  chain: [Boundary],
  stages: [Stage],
) -> List<Choice> {
  proved require is_ordered(earlier), is_comparable(earlier, chain, stages)
  proved require is_within(earlier, (1 << 48) - 1)
  claim never panics
  claim result.size <= last_frame + 1
  claim is_ordered(result)
  claim is_row(result, earlier, window, cuts)

  Window { boundary, first, last, wait, next_wait } = window
  if earlier.is_empty() { return [] }
  var row = List<Choice>(), best = 0, sweep = Sweep {}
  var frame = cuts.safe_from(max(Int(first), earlier[0].free_from), boundary.margin)
  while frame <= last {
    // The row has real choices for earlier frames, and one for each at most.
    invariant is_sound(row, earlier, window, cuts, frame) and row.size <= min(frame, last_frame + 1)
    invariant is_ordered(row) and (best < row.size or best == row.size == 0)
    invariant is_complete(row, earlier, window, cuts, frame)
    invariant frame >= first and not flickers(cuts.frames, frame, boundary.margin)

    var may_skip = true
    if sweep.best_to_follow(earlier, wait, frame, chain, stages) is some(previous) {
      moved = (frame - boundary.frame).abs()
      choice = Choice {
        free_from: frame + boundary.room,
        cost: earlier[previous].cost + i128(moved),
        drift: earlier[previous].drift + if boundary.is_anchored { u64(moved) } else { 0 },
        on_cuts: earlier[previous].on_cuts + Int(cuts.footing(frame, boundary.margin) is :on_cut),
        step: :placed,
        previous: u32(previous),
      }

      is_worse = row.size > 0 and row[best].is_better_than(choice)
      is_beaten = is_worse and next_wait.can_grow(choice.free_from - row[best].free_from)
      if not is_worse { best = row.size }
      if not is_beaten { row.push(choice) }

      // Past the boundary's own frame, going later only pays if it makes room for a better choice,
      // or if the next boundary may need it.
      may_skip = frame >= boundary.frame and (is_beaten or next_wait.can_grow(1))
    }

    var next = frame + 1
    if may_skip {
      if sweep.entered == earlier.size { break }
      next = max(next, earlier[sweep.entered].free_from)
    }

    frame = cuts.safe_from(next, boundary.margin)
  }

  row
}

// Goes along a row, to find the best choice to follow at each of a rising series of frames.
data Sweep {
  // How many of the choices were free before the latest frame.
  passed: Size = 0,
  // How many have been free for long enough to wait.
  entered: Size = 0,
  // The best of those that hasn't waited too long.
  best: Size? = none,
  // If a wait has a limit, these would take over in turn. Each is better than all after it.
  next_best: Deque<Size> = Deque(),
}

inline fn Sweep.best_to_follow(
  edit self,
  row: [Choice],
  wait: Wait,
  frame: Int,
  chain: [Boundary],
  stages: [Stage],
) -> Size? {
  proved require is_ordered(row),
    is_comparable(row, chain, stages),
    -last_frame <= frame <= 2 * last_frame + 1
  proved require @is_ready(row, wait, frame)
  claim never panics
  claim @is_ready(row, wait, frame) and is_best_to_follow(row, wait, frame, result)
  claim @entered == row.size or row[@entered].free_from > frame - wait.least

  while @entered < row.size and row[@entered].free_from <= frame - wait.least {
    invariant @is_ready(row, wait, frame)

    choice = row[@entered]
    if @best is some(best) and not overtakes(choice, row[best], chain, stages) {
      if wait.most is not none { @line_up(row) }
    } else {
      @best = @entered
      if wait.most is not none { @next_best.clear() }
    }

    @entered += 1
  }

  while wait.most is some(most) and @best is some(best) and row[best].free_from < frame - most {
    invariant @is_ready(row, wait, frame) and (@best is not some(at) or at < row.size)
    decreases @next_best.size + Int(@best is not none)

    spec before = self
    @best = @next_best.pop_front()
    proof line_moves_up(before, self, row, wait, frame)
  }

  // A choice that's too near to wait for can still be followed with no wait at all.
  if wait.least == 0 { return @best }
  while @passed < row.size and row[@passed].free_from < frame { @passed += 1 }
  if @passed == row.size or row[@passed].free_from > frame { return @best }
  if @best is some(best) and not overtakes(row[@passed], row[best], chain, stages) { return best }
  @passed
}

// Puts the choice that's entering in line. Those that it overtakes would never have their turn.
fn Sweep.line_up(edit self, row: [Choice]) {
  spec before = old @next_best

  proved require @entered < row.size, @is_in_line(row)
  claim never panics
  claim 0 < @next_best.size <= before.size + 1 and @next_best[@next_best.size - 1] == @entered
  claim every p in 0..@next_best.size - 1 {
    @next_best[p] == before[p] and row[before[p]].price() <= row[@entered].price()
  }

  claim every p in @next_best.size - 1..before.size {
    row[before[p]].price() >= row[@entered].price()
  }

  while @next_best.last() is some(at) and not row[at].is_better_than(row[@entered]) {
    @next_best.pop_back()
  }

  @next_best.push_back(@entered)
}

fn best_to_follow(
  row: [Choice],
  wait: Wait,
  frame: Int,
  chain: [Boundary],
  stages: [Stage],
) -> Size? {
  proved require is_ordered(row),
    is_comparable(row, chain, stages),
    -last_frame <= frame <= 2 * last_frame + 1
  claim never panics
  claim is_best_to_follow(row, wait, frame, result)

  var sweep = Sweep {}
  sweep.best_to_follow(row, wait, frame, chain, stages)
}

// Whether a choice is to be taken over one that's before it in its row. If it places its boundary,
// then it's the later of the two.
fn overtakes(choice: Choice, other: Choice, chain: [Boundary], stages: [Stage]) -> Bool {
  proved require choice.step is :placed
    or (is_linked(chain, stages)
      and leads_back(chain, stages, stages.size, choice)
      and leads_back(chain, stages, stages.size, other))
  claim never panics
  claim if result { choice.price() <= other.price() } else { other.price() <= choice.price() }

  if choice.step is :placed {
    not other.is_better_than(choice)
  } else {
    wins(choice, other, chain, stages)
  }
}

fn Choice.as_start(self, start: Boundary) -> Start {
  Start { frame: u32(@free_from - start.room), previous: @previous }
}

fn Choice.is_better_than(self, other: Choice) -> Bool {
  if @cost != other.cost { return @cost < other.cost }
  if @drift != other.drift { return @drift < other.drift }
  @on_cuts > other.on_cuts
}

// Returns the choices that list the stage's subtitle.
fn Stage.ways_to_list(
  self,
  wait: Wait,
  start: Boundary,
  end: Boundary,
  cuts: Cuts,
  chain: [Boundary],
  stages: [Stage],
) -> List<Choice> {
  proved require is_ordered(@earlier),
    is_comparable(@earlier, chain, stages),
    start.frame <= end.frame
  proved require is_within(@earlier, (1 << 48) - 2), is_within(@listed, (1 << 48) - 2)
  claim never panics
  claim every way in result { @is_way_to_list(wait, start, end, way) }
  claim @has_ways_to_list(wait, start, end, result)

  on_cuts = Int(cuts.footing(start.frame, start.margin) is :on_cut)
    + Int(cuts.footing(end.frame, end.margin) is :on_cut)

  var ways = List.filled_by(
    @listed.size,
    at => @listed[at].then_list(end, on_cuts, :listed_after_listed, at),
  )
  if best_to_follow(@earlier, wait, start.frame, chain, stages) is some(at) {
    ways.push(@earlier[at].then_list(end, on_cuts, :listed_after_earlier, at))
  }

  ways
}

fn Choice.then_list(self, end: Boundary, on_cuts: Int, step: Step, previous: Size) -> Choice {
  Choice {
    // Listed subtitles may overlap, so an earlier one may be in the way for longer.
    free_from: max(@free_from, end.frame + end.room),
    cost: @cost + listing_cost,
    drift: @drift,
    on_cuts: @on_cuts + on_cuts,
    step,
    previous: u32(previous),
  }
}

// Makes a row from choices for the last stage's end. As in any row, each choice leaves less room
// than the one before it. It's left out if a better one can be followed by all that it could be.
fn unbeaten(
  take ways: List<Choice>,
  next_wait: Wait,
  chain: [Boundary],
  stages: [Stage],
) -> List<Choice> {
  proved require is_linked(chain, stages)
  proved require every way in ways {
    leads_back(chain, stages, stages.size, way) and 0 <= way.free_from - gap_of(chain) <= last_frame
  }

  claim never panics
  claim is_ordered(result) and result.size <= last_frame + 1
  claim every choice in result { (old ways).has(choice) }
  claim every way in old ways { reaches(result, next_wait, way.free_from, way.price()) }

  ways.sort_by_int(way => way.free_from)
  var row = List<Choice>(), best = 0
  for at, way in ways {
    invariant is_ordered(row) and every choice in row { ways[..at].has(choice) }
    invariant every k in 0..row.size { row[k].free_from >= gap_of(chain) + k }
    invariant every k in 0..at { reaches(row, next_wait, ways[k].free_from, ways[k].price()) }

    is_worse = row.size > 0 and not wins(way, row[best], chain, stages)
    if is_worse and next_wait.can_grow(way.free_from - row[best].free_from) { continue }
    if row.last() is some(last) and last.free_from == way.free_from {
      if not wins(way, last, chain, stages) { continue }
      _ = row.pop()
    }

    if not is_worse { best = row.size }
    row.push(way)
  }

  row
}

// Makes a row from the ways to list the last stage's subtitle, from the worst to the best.
fn listed_row(
  take ways: List<Choice>,
  wait: Wait,
  chain: [Boundary],
  stages: [Stage],
) -> List<Choice> {
  proved require is_linked(chain, stages)
  proved require every way in ways {
    leads_back(chain, stages, stages.size, way) and 0 <= way.free_from - gap_of(chain) <= last_frame
  }

  claim never panics
  claim result.size <= last_frame + 1
  claim every choice in result { (old ways).has(choice) }
  claim every way in old ways {
    reaches(result, wait.when_listed(), way.free_from, way.price())
  }

  // The ways that follow a listed choice are in its row's order. Any other way is the last one.
  last = ways.last() else return []
  var last_key = 0
  for way in ways { last_key += 2 * Int(wins(last, way, chain, stages)) }

  var row = unbeaten(ways, wait.when_listed(), chain, stages)
  row.sort_by_int(way => if way.step is :listed_after_listed {
    2 * Int(way.previous) + 1
  } else {
    last_key
  })

  // This row is held until the search ends, and often has just one choice.
  row.shrink_to_fit()
  row
}

// Whether one choice for the last stage's end is to be taken over another, where both leave room.
// Listed subtitles may end in any order, so `free_from` doesn't say which of them is the later.
fn wins(choice: Choice, other: Choice, chain: [Boundary], stages: [Stage]) -> Bool {
  proved require is_linked(chain, stages)
  proved require leads_back(chain, stages, stages.size, choice),
    leads_back(chain, stages, stages.size, other)
  claim never panics
  claim if result { choice.price() <= other.price() } else { other.price() <= choice.price() }

  if choice.is_better_than(other) { return true }
  if other.is_better_than(choice) { return false }

  var ours = choice, theirs = other
  for i in reverse 0..stages.size {
    if ours == theirs { break }

    // A listed row is in order of lateness where its choices tie, so there's no need to go on.
    is_tied =
      ours.cost == theirs.cost and ours.drift == theirs.drift and ours.on_cuts == theirs.on_cuts
    if is_tied and ours.step is :listed_after_listed and theirs.step is :listed_after_listed {
      return ours.previous > theirs.previous
    }

    (our_spot, our_previous) = step_back(chain, stages, i, ours)
    (their_spot, their_previous) = step_back(chain, stages, i, theirs)
    if our_spot.end != their_spot.end { return our_spot.end > their_spot.end }
    if our_spot.start != their_spot.start { return our_spot.start > their_spot.start }
    (ours, theirs) = (our_previous, their_previous)
  }

  false
}

// Returns where a choice for the end of subtitle `i` puts it, and the choice before that subtitle.
fn step_back(chain: [Boundary], stages: [Stage], i: Size, choice: Choice) -> (Spot, Choice) {
  proved require is_linked(chain, stages), i < stages.size, leads_back(chain, stages, i + 1, choice)
  claim never panics
  claim leads_back(chain, stages, i, result.1)
  claim result.0 == stages[i].spot_of(chain[2 * i], chain[2 * i + 1], choice)
  claim result.1 == stages[i].before(choice)

  stage = stages[i]
  (start, end) = (chain[2 * i], chain[2 * i + 1])
  unmoved = Spot { start: start.frame, end: end.frame, is_listed: true }
  match choice.step {
    :listed_after_earlier => (unmoved, stage.earlier[choice.previous])
    :listed_after_listed => (unmoved, stage.listed[choice.previous])
    :placed => {
      chosen = stage.starts[choice.previous]
      spot = Spot { start: chosen.frame, end: u32(choice.free_from - end.room) }
      (spot, stage.earlier[chosen.previous])
    }
  }
}

// Returns the spots that led to a choice for the last subtitle's end.
fn trace_back(chain: [Boundary], stages: [Stage], last: Choice) -> List<Spot> {
  proved require is_linked(chain, stages), leads_back(chain, stages, stages.size, last)
  claim never panics
  claim is_trail(chain, stages, last, result, 0)

  var spots = List.filled(stages.size, Spot { start: 0, end: 0 }), choice = last
  for i in reverse 0..stages.size {
    invariant choice == trail(stages, last, i) and leads_back(chain, stages, i, choice)
    invariant is_trail(chain, stages, last, spots, i)

    (spots[i], choice) = step_back(chain, stages, i, choice)
  }

  spots
}
