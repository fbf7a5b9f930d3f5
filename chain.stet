// Places a chain of boundaries, each of which needs some room before the next, so that they move
// as little as possible in all. Starts and ends differ only in their room and their margin.

import ./cuts { Cuts, Margin }
import ./house { Length, last_frame }

pub data Boundary {
  // Where it is now.
  frame: u32,
  // The fewest frames from it to the next boundary.
  room: Length,
  margin: Margin,
}

// A frame for each boundary, or else the first boundary that can't follow those before it.
pub type Outcome = placed(List<u32>) | stuck(Size)

// The best way to place the chain so far, given the frame of its last boundary.
data Choice {
  frame: u32,
  // The first frame that's left for the next boundary.
  free_from: Int,
  // These two are totals for the chain so far.
  moved: Int,
  on_cuts: Int,
  // Which of the previous boundary's choices this one follows.
  previous: Size,
}

// What the first boundary follows.
const origin = Choice { frame: 0, free_from: 0, moved: 0, on_cuts: 0, previous: 0 }

// Of the placements that move least, this returns the one with the most boundaries on cuts, and of
// those the latest.
pub fn place(chain: [Boundary], cuts: Cuts, max_shift: u32) -> Outcome {
  lows = pushed_earlier(chain, cuts, max_shift)
  highs = pushed_later(chain, cuts, max_shift)
  var rows: List<List<Choice>> = [[origin]]
  for at, boundary in chain {
    row = choices(rows[at], boundary, cuts, lows[at], highs[at])
    if row.is_empty() { return :stuck(at) }
    rows.push(row)
  }

  :placed(trace_back(rows))
}

// Returns how late each boundary would go if every conflict were settled by moving later. Going
// later still never helps, so the work depends on the movement that's needed, not what's allowed.
fn pushed_later(chain: [Boundary], cuts: Cuts, max_shift: u32) -> List<u32> {
  var frames = List<u32>(), free_from = 0
  for boundary in chain {
    pushed = cuts.safe_from(max(Int(boundary.frame), free_from), boundary.margin)
    frame = min(pushed, min(Int(boundary.frame) + max_shift, last_frame))
    frames.push(u32(frame))
    free_from = frame + boundary.room
  }

  frames
}

// Returns how early each boundary would go if every conflict were settled by moving earlier.
fn pushed_earlier(chain: [Boundary], cuts: Cuts, max_shift: u32) -> List<u32> {
  var frames = chain.map(boundary => boundary.frame)
  for at, boundary in reverse chain {
    var wanted = Int(boundary.frame)
    if at + 1 < chain.size { wanted = min(wanted, frames[at + 1] - boundary.room) }
    pushed = cuts.safe_until(wanted, boundary.margin)
    frames[at] = u32(max(pushed, max(Int(boundary.frame) - max_shift, 0)))
  }

  frames
}

// Weighs each frame from `low` to `high` for a boundary, given the choices for the one before it.
// A later frame leaves less room for the rest of the chain, so it's only kept if it's as good as
// every earlier one. That makes the best choice to follow simply the last that leaves enough room.
fn choices(earlier: [Choice], boundary: Boundary, cuts: Cuts, low: u32, high: u32) -> List<Choice> {
  var row = List<Choice>(), usable = 0
  for frame in Int(low)..Int(high) + 1 {
    while usable < earlier.size and earlier[usable].free_from <= frame { usable += 1 }
    footing = cuts.footing(frame, boundary.margin)
    if usable == 0 or footing is :flickers { continue }

    previous = usable - 1
    choice = Choice {
      frame: u32(frame),
      free_from: frame + boundary.room,
      moved: earlier[previous].moved + (frame - boundary.frame).abs(),
      on_cuts: earlier[previous].on_cuts + Int(footing is :on_cut),
      previous,
    }

    if row.last() is some(best) and best.is_better_than(choice) { continue }
    row.push(choice)
  }

  row
}

fn Choice.is_better_than(self, other: Choice) -> Bool {
  @moved < other.moved or (@moved == other.moved and @on_cuts > other.on_cuts)
}

// Returns the frames that led to the last row's best choice. The first row is the origin's.
fn trace_back(rows: [List<Choice>]) -> List<u32> {
  count = rows.size - 1
  var frames = List.filled(count, u32(0)), chosen = rows[count].size - 1
  for at in reverse 0..count {
    choice = rows[at + 1][chosen]
    frames[at] = choice.frame
    chosen = choice.previous
  }

  frames
}
