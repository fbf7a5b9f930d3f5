// Weighs placing a subtitle. The row of choices for each boundary is made from the row before it.

part of chain

// Listing a subtitle costs more than any chain can move, since a list has 2^48 items at most. So
// the placement that costs least lists the fewest, and of those it moves least.
const listing_cost: i128 = (1 << 80) - 1

// Whether a choice places its boundary or lists its subtitle, and which row it follows.
type Step = placed | listed_after_ends | listed_after_listed

// The best way to settle the chain so far that leaves a given frame free.
data Choice {
  // The first frame that's left for placing the next boundary.
  free_from: Int,
  // These three are totals for the chain so far. Each frame of movement costs 1.
  cost: i128,
  // This fits, since no two anchored boundaries are placed on the same frame. See `Boundary`.
  drift: u64,
  on_cuts: Int,
  step: Step,
  // Which choice this one follows in that row. A row has one for a frame at most.
  previous: u32,
}

// What the first boundary follows. It's so long ago that no blank after it could blink.
const origin = Choice {
  free_from: -last_frame,
  cost: 0,
  drift: 0,
  on_cuts: 0,
  step: :placed,
  previous: 0,
}

fn Choice.is_better_than(self, other: Choice) -> Bool {
  if @cost != other.cost { return @cost < other.cost }
  if @drift != other.drift { return @drift < other.drift }
  @on_cuts > other.on_cuts
}

fn Choice.ties_with(self, other: Choice) -> Bool {
  not @is_better_than(other) and not other.is_better_than(self)
}

// How the subtitles so far may end.
data Rows {
  // In order of the frame that they leave free.
  ends: List<Choice>,
  // Those in which the last subtitle is listed, from the worst to the best. Another listed subtitle
  // can follow these at any distance, so they're needed even where a choice in `ends` beats them.
  listed: List<Choice> = [],
}

type Slack = Int where -last_frame - 1 <= it <= last_frame

// How long a boundary may wait, past the first frame that the choice before it leaves free.
data Wait {
  // If it waits at all, it waits at least this long.
  least: u32 = 0,
  most: Slack? = none,
} where least == 0 or most is none

// Whether every wait that's allowed still is if it's so much longer. If so, whatever can follow one
// choice can also follow another that's that much earlier.
fn Wait.can_grow(self, frames: Int) -> Bool { frames == 0 or (@most is none and frames >= @least) }

// How long a subtitle's start may wait. Any less would leave a blink.
fn Limits.start_wait(self, gap: Length) -> Wait { Wait { least: u32(max(@pause - gap, 0)) } }

// How long a subtitle's end may wait. That's less than 0 if it needs more room than it may have.
fn Limits.end_wait(self, start: Boundary) -> Wait {
  if @longest == last_frame { Wait {} } else { Wait { most: @longest - start.room } }
}

// Returns the next subtitle's stage, and the row for its end if it's placed.
fn Task.ways_to_place(self, take earlier: Rows, history: History) -> (Stage, List<Choice>) {
  spec next = history.stages.size

  proved require @can_go_on(history, earlier)
  claim never panics
  claim result.0.earlier == old earlier and @are_ways_to_place(next, result.0, result.1)

  i = history.stages.size
  (start, end) = (@chain[2 * i], @chain[2 * i + 1])
  floors = (@floors[2 * i], @floors[2 * i + 1])
  free_from = earlier.ends[earlier.ends.size - 1].free_from
  (to_start, to_end) = windows(start, end, floors, free_from, @cuts, @limits)

  starts = choices(earlier.ends, to_start, @cuts, history)
  stage = Stage { earlier, starts: starts.map(choice => choice.as_start(start)) }
  placed = choices(starts, to_end, @cuts, history)

  spec weighing = Weighing { stage, to_start, to_end, starts, placed }
  proof placed_are_real(self, i, weighing)
  proof placed_match_rivals(self, i, weighing)
  (stage, placed)
}

// Weighs the frames in a window for its boundary, given the choices for the one before it. A frame
// is left out if an earlier one is better, and can be followed by all that it could be. So unless
// the next wait has a limit, the time follows the rows' sizes, and not the window's.
fn choices(earlier: [Choice], window: Window, cuts: Cuts, history: History) -> List<Choice> {
  proved require is_ordered(earlier), history.can_compare(earlier)
  proved require is_within(earlier, (1 << 48) - 1)
  claim never panics
  claim result.size <= last_frame + 1
  claim is_ordered(result)
  claim is_row(result, earlier, window, cuts)

  Window { boundary, first, last, wait, next_wait } = window
  if earlier.is_empty() { return [] }
  var row = List<Choice>(), best = 0, sweep = Sweep {}
  var frame = cuts.safe_from(max(Int(first), earlier[0].free_from), boundary.margin)
  while frame <= last {
    // The row has real choices for earlier frames, and one for each at most.
    invariant is_sound(row, earlier, window, cuts, frame) and row.size <= min(frame, last_frame + 1)
    invariant is_ordered(row) and (best < row.size or best == row.size == 0)
    invariant is_complete(row, earlier, window, cuts, frame)
    invariant frame >= first and not flickers(cuts.frames, frame, boundary.margin)

    var may_skip = true
    if sweep.best_to_follow(earlier, wait, frame, history) is some(previous) {
      moved = (frame - boundary.frame).abs()
      choice = Choice {
        free_from: frame + boundary.room,
        cost: earlier[previous].cost + i128(moved),
        drift: earlier[previous].drift + if boundary.is_anchored { u64(moved) } else { 0 },
        on_cuts: earlier[previous].on_cuts + Int(cuts.footing(frame, boundary.margin) is :on_cut),
        step: :placed,
        previous: u32(previous),
      }

      is_worse = row.size > 0 and row[best].is_better_than(choice)
      is_beaten = is_worse and next_wait.can_grow(choice.free_from - row[best].free_from)
      if not is_worse { best = row.size }
      if not is_beaten { row.push(choice) }

      // Past the boundary's own frame, going later only pays if it makes room for a better choice,
      // or if the next boundary may need it.
      may_skip = frame >= boundary.frame and (is_beaten or next_wait.can_grow(1))
    }

    var next = frame + 1
    if may_skip {
      if sweep.entered == earlier.size { break }
      next = max(next, earlier[sweep.entered].free_from)
    }

    frame = cuts.safe_from(next, boundary.margin)
  }

  row
}
