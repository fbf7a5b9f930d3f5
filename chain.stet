// Places a chain of boundaries, each of which needs some room before the next, so that they move
// as little as possible in all. The chain has the start and then the end of each subtitle.

part proofs/chain

import ./cuts { Cuts, Margin, flickers }
import ./house { Length, last_frame }

pub data Boundary {
  // Where it is now.
  frame: u32,
  // The fewest frames from it to the next boundary.
  room: Length,
  margin: Margin,
}

// Where a subtitle goes.
pub data Spot { start: u32, end: u32 }

// A spot for each subtitle, or else the first subtitle that can't follow those before it.
pub type Outcome = placed(List<Spot>) | stuck(Size)

pub spec fn Boundary.allows(self, frame: Int, cuts: Cuts, max_shift: u32) -> Bool {
  0 <= frame <= last_frame
    and (frame - @frame).abs() <= max_shift
    and not flickers(cuts.frames, frame, @margin)
}

fn Boundary.latest(self, max_shift: u32) -> u32 { @frame.saturating_add(max_shift) }

// The best way to place the chain so far, given the frame of its last boundary.
data Choice {
  // The first frame that's left for the next boundary.
  free_from: Int,
  // These two are totals for the chain so far. Billions of long moves would overflow an Int.
  moved: i128,
  on_cuts: Int,
  // Which of the previous boundary's choices this one follows. A row has one for a frame at most.
  previous: u32,
}

// What the first boundary follows.
const origin = Choice { free_from: 0, moved: 0, on_cuts: 0, previous: 0 }

// The rows of choices that lead up to one subtitle's end.
data Stage {
  // How the subtitles before it may end.
  earlier: List<Choice>,
  starts: List<Choice>,
}

// Of the placements that move least, this returns the one with the most boundaries on cuts, and of
// those the latest.
pub fn place(chain: [Boundary], cuts: Cuts, max_shift: u32) -> Outcome {
  lows = pushed_earlier(chain, cuts, max_shift)
  var stages = List<Stage>(), ends: List<Choice> = [origin]
  for i in 0..chain.size / 2 {
    (start, end) = (chain[2 * i], chain[2 * i + 1])
    starts = choices(ends, start, cuts, lows[2 * i], start.latest(max_shift))
    stages.push(Stage { earlier: ends, starts })
    ends = choices(stages[i].starts, end, cuts, lows[2 * i + 1], end.latest(max_shift))
    if ends.is_empty() { return :stuck(i) }
  }

  :placed(trace_back(chain, stages, ends[ends.size - 1]))
}

// Returns how early each boundary would go if every conflict were settled by moving earlier. Going
// earlier still never helps, so a row's size depends on the conflicts, and not on what's allowed.
fn pushed_earlier(chain: [Boundary], cuts: Cuts, max_shift: u32) -> List<u32> {
  claim result.size == chain.size
  claim every at in 0..chain.size { is_floor(chain, cuts, max_shift, result, at) }

  var frames = chain.map(boundary => boundary.frame)
  for at, boundary in reverse chain {
    var wanted = Int(boundary.frame)
    if at + 1 < chain.size { wanted = min(wanted, frames[at + 1] - boundary.room) }
    pushed = cuts.safe_until(wanted, boundary.margin)
    frames[at] = u32(max(pushed, max(Int(boundary.frame) - max_shift, 0)))
  }

  frames
}

// Weighs the frames from `low` to `high` for a boundary, given the choices for the one before it.
// A later frame leaves less room for the rest of the chain, so it's only kept if it's as good as
// every earlier one. That makes the best choice to follow simply the last that leaves enough room.
// Each pass keeps a choice or moves on to a new earlier one, so the time follows the rows' sizes.
fn choices(earlier: [Choice], boundary: Boundary, cuts: Cuts, low: u32, high: u32) -> List<Choice> {
  proved require is_ordered(earlier), low <= high
  proved require is_within(earlier, 1 << 56)  // No chain is longer than the largest Size.
  claim never panics
  claim result.size <= last_frame + 1
  claim is_ordered(result)
  claim is_sound(result, earlier, boundary, cuts, low, high)
  claim is_complete(result, earlier, boundary, cuts, low, high)

  if earlier.is_empty() { return [] }
  var row = List<Choice>(), previous = 0
  var frame = cuts.safe_from(max(Int(low), earlier[0].free_from), boundary.margin)
  while frame <= high {
    // The row has real choices for earlier frames, and one for each at most.
    invariant is_sound(row, earlier, boundary, cuts, low, frame - 1)
      and row.size <= min(frame, last_frame + 1)

    while previous + 1 < earlier.size and earlier[previous + 1].free_from <= frame { previous += 1 }
    choice = Choice {
      free_from: frame + boundary.room,
      moved: earlier[previous].moved + i128((frame - boundary.frame).abs()),
      on_cuts: earlier[previous].on_cuts + Int(cuts.footing(frame, boundary.margin) is :on_cut),
      previous: u32(previous),
    }

    is_beaten = row.last() is some(best) and best.is_better_than(choice)
    if not is_beaten { row.push(choice) }

    // Past the boundary's own frame, going later only pays if it makes room for a better choice.
    var next = frame + 1
    if frame >= boundary.frame {
      if previous + 1 == earlier.size { break }
      next = earlier[previous + 1].free_from
    }

    frame = cuts.safe_from(next, boundary.margin)
  }

  row
}

fn Choice.is_better_than(self, other: Choice) -> Bool {
  @moved < other.moved or (@moved == other.moved and @on_cuts > other.on_cuts)
}

// Returns where a choice for the end of subtitle `i` puts it, and the choice before that subtitle.
fn step_back(chain: [Boundary], stages: [Stage], i: Size, choice: Choice) -> (Spot, Choice) {
  start = stages[i].starts[choice.previous]
  spot = Spot {
    start: u32(start.free_from - chain[2 * i].room),
    end: u32(choice.free_from - chain[2 * i + 1].room),
  }

  (spot, stages[i].earlier[start.previous])
}

// Returns the spots that led to a choice for the last subtitle's end.
fn trace_back(chain: [Boundary], stages: [Stage], last: Choice) -> List<Spot> {
  var spots = List.filled(stages.size, Spot { start: 0, end: 0 }), choice = last
  for i in reverse 0..stages.size { (spots[i], choice) = step_back(chain, stages, i, choice) }
  spots
}
