// Places a chain of boundaries, each of which needs some room before the next, so that they move
// as little as possible in all. Starts and ends differ only in their room and their margin.

part proofs/chain

import ./cuts { Cuts, Margin, flickers }
import ./house { Length, last_frame }

pub data Boundary {
  // Where it is now.
  frame: u32,
  // The fewest frames from it to the next boundary.
  room: Length,
  margin: Margin,
}

// A frame for each boundary, or else the first boundary that can't follow those before it.
pub type Outcome = placed(List<u32>) | stuck(Size)

// Any placement that a claim compares with the one that was found.
pub spec data Rival { frames: List<Int> }

pub spec fn Boundary.allows(self, frame: Int, cuts: Cuts, max_shift: u32) -> Bool {
  0 <= frame <= last_frame
    and (frame - @frame).abs() <= max_shift
    and not flickers(cuts.frames, frame, @margin)
}

// Whether the first `count` boundaries may be at these frames.
pub spec fn fits(chain: [Boundary], cuts: Cuts, max_shift: u32, frames: [Int], count: Int) -> Bool {
  0 <= count <= min(chain.size, frames.size)
    and (every at in 0..count { chain[at].allows(frames[at], cuts, max_shift) })
    and every at in 1..count { frames[at - 1] + chain[at - 1].room <= frames[at] }
}

// How far the first `count` boundaries move in all.
pub spec fn movement(chain: [Boundary], frames: [Int], count: Int) -> Int {
  if not (0 < count <= min(chain.size, frames.size)) { return 0 }
  movement(chain, frames, count - 1) + (frames[count - 1] - chain[count - 1].frame).abs()
}

pub spec fn as_ints(frames: [u32]) -> [Int] { frames.map(frame => Int(frame)) }

// Whether no placement of the chain moves fewer than `moved` frames.
pub spec fn is_least(chain: [Boundary], cuts: Cuts, max_shift: u32, moved: Int) -> Bool {
  every rival: Rival {
    if fits(chain, cuts, max_shift, rival.frames, chain.size) {
      moved <= movement(chain, rival.frames, chain.size)
    }
  }
}

// Whether there's some way to place the first `count` boundaries.
pub spec fn is_possible(chain: [Boundary], cuts: Cuts, max_shift: u32, count: Int) -> Bool {
  any rival: Rival { fits(chain, cuts, max_shift, rival.frames, count) }
}

// Whether there's no way to place the first `count` boundaries.
pub spec fn is_impossible(chain: [Boundary], cuts: Cuts, max_shift: u32, count: Int) -> Bool {
  every rival: Rival { not fits(chain, cuts, max_shift, rival.frames, count) }
}

fn Boundary.latest(self, max_shift: u32) -> u32 { @frame.saturating_add(max_shift) }

// The best way to place the chain so far, given the frame of its last boundary.
data Choice {
  frame: u32,
  // The first frame that's left for the next boundary.
  free_from: Int,
  // These two are totals for the chain so far. Billions of long moves would overflow an Int.
  moved: i128,
  on_cuts: Int,
  // Which of the previous boundary's choices this one follows. A row has one for a frame at most.
  previous: u32,
}

// What the first boundary follows.
const origin = Choice { frame: 0, free_from: 0, moved: 0, on_cuts: 0, previous: 0 }

// Of the placements that move least, this returns the one with the most boundaries on cuts, and of
// those the latest.
pub fn place(chain: [Boundary], cuts: Cuts, max_shift: u32) -> Outcome {
  claim if result is :placed(frames) {
    frames.size == chain.size
      and fits(chain, cuts, max_shift, as_ints(frames), chain.size)
      and is_least(chain, cuts, max_shift, movement(chain, as_ints(frames), chain.size))
  }

  claim if result is :stuck(at) {
    at < chain.size
      and is_possible(chain, cuts, max_shift, at)
      and is_impossible(chain, cuts, max_shift, at + 1)
  }

  lows = pushed_earlier(chain, cuts, max_shift)
  var rows: List<List<Choice>> = [[origin]]
  for at, boundary in chain {
    // Each row has only real placements of the chain so far, and matches or beats every other.
    invariant is_table(rows, chain, cuts, max_shift, lows)
    invariant rows.size == at + 1 and is_within(rows[at], at)

    row = choices(rows[at], boundary, cuts, lows[at], boundary.latest(max_shift))
    rows.push(row)
    if rows[at + 1].is_empty() {
      proof filled_row_is_possible(rows, chain, cuts, max_shift, lows, at)
      proof empty_row_is_impossible(rows, chain, cuts, max_shift, lows)
      return :stuck(at)
    }
  }

  frames = trace_back(rows)
  proof trail_fits(rows, chain, cuts, max_shift, lows, frames, chain.size)
  proof last_choice_is_least(rows, chain, cuts, max_shift, lows)
  :placed(frames)
}

// Returns how early each boundary would go if every conflict were settled by moving earlier. Going
// earlier still never helps, so a row's size depends on the conflicts, and not on what's allowed.
fn pushed_earlier(chain: [Boundary], cuts: Cuts, max_shift: u32) -> List<u32> {
  claim result.size == chain.size
  claim every at in 0..chain.size { is_floor(chain, cuts, max_shift, result, at) }

  var frames = chain.map(boundary => boundary.frame)
  for at, boundary in reverse chain {
    var wanted = Int(boundary.frame)
    if at + 1 < chain.size { wanted = min(wanted, frames[at + 1] - boundary.room) }
    pushed = cuts.safe_until(wanted, boundary.margin)
    frames[at] = u32(max(pushed, max(Int(boundary.frame) - max_shift, 0)))
  }

  frames
}

// Weighs the frames from `low` to `high` for a boundary, given the choices for the one before it.
// A later frame leaves less room for the rest of the chain, so it's only kept if it's as good as
// every earlier one. That makes the best choice to follow simply the last that leaves enough room.
// Each pass keeps a choice or moves on to a new earlier one, so the time follows the rows' sizes.
fn choices(earlier: [Choice], boundary: Boundary, cuts: Cuts, low: u32, high: u32) -> List<Choice> {
  proved require earlier.size > 0, is_ordered(earlier), low <= high
  proved require is_within(earlier, 1 << 56)  // No chain is longer than the largest Size.
  claim never panics
  claim result.size <= last_frame + 1
  claim is_ordered(result)
  claim is_sound(result, earlier, boundary, cuts, low, high)
  claim is_complete(result, earlier, boundary, cuts, low, high)

  var row = List<Choice>(), previous = 0
  var frame = cuts.safe_from(max(Int(low), earlier[0].free_from), boundary.margin)
  while frame <= high {
    // The row has real choices for earlier frames, and one for each at most.
    invariant is_sound(row, earlier, boundary, cuts, low, frame - 1)
      and row.size <= min(frame, last_frame + 1)

    while previous + 1 < earlier.size and earlier[previous + 1].free_from <= frame { previous += 1 }
    choice = Choice {
      frame: u32(frame),
      free_from: frame + boundary.room,
      moved: earlier[previous].moved + i128((frame - boundary.frame).abs()),
      on_cuts: earlier[previous].on_cuts + Int(cuts.footing(frame, boundary.margin) is :on_cut),
      previous: u32(previous),
    }

    is_beaten = row.last() is some(best) and best.is_better_than(choice)
    if not is_beaten { row.push(choice) }

    // Past the boundary's own frame, going later only pays if it makes room for a better choice.
    var next = frame + 1
    if frame >= boundary.frame {
      if previous + 1 == earlier.size { break }
      next = earlier[previous + 1].free_from
    }

    frame = cuts.safe_from(next, boundary.margin)
  }

  row
}

fn Choice.is_better_than(self, other: Choice) -> Bool {
  @moved < other.moved or (@moved == other.moved and @on_cuts > other.on_cuts)
}

// Returns the frames that led to the last row's best choice. The first row is the origin's.
fn trace_back(rows: [List<Choice>]) -> List<u32> {
  proved require is_linked(rows), rows[rows.size - 1].size > 0
  claim result.size == rows.size - 1
  claim every at in 0..result.size { rows[at + 1].get(trail(rows, at + 1))?.frame == result[at] }

  count = rows.size - 1
  var frames = List.filled(count, u32(0)), chosen = rows[count].size - 1
  for at in reverse 0..count {
    invariant frames.size == count and chosen == trail(rows, at) and 0 <= chosen < rows[at].size

    choice = rows[at + 1][chosen]
    frames[at] = choice.frame
    chosen = choice.previous
  }

  frames
}
