// What holds of the floors, and of each row of choices.

part of chain

// A floor is as early as is allowed, or else is a safe frame that leaves room for the next floor.
spec fn is_floor(chain: [Boundary], cuts: Cuts, max_shift: u32, lows: [u32], at: Int) -> Bool {
  if not (0 <= at < chain.size and lows.size == chain.size) { return false }
  limit = max(chain[at].frame - max_shift, 0)
  has_room = at + 1 == chain.size or lows[at] + chain[at].room <= lows[at + 1]
  limit <= lows[at] <= chain[at].frame
    and (lows[at] == limit or (has_room and not flickers(cuts.frames, lows[at], chain[at].margin)))
}

spec fn is_ordered(row: [Choice]) -> Bool {
  every i in 0..row.size {
    every j in i..row.size {
      row[i].free_from <= row[j].free_from and row[i].cost >= row[j].cost
    }
  }
}

// Each choice in the row is a real way to place the boundary.
spec fn is_sound(
  row: [Choice],
  earlier: [Choice],
  boundary: Boundary,
  cuts: Cuts,
  low: Int,
  high: Int,
) -> Bool {
  every choice in row {
    frame = choice.free_from - boundary.room
    low <= frame <= high
      and not flickers(cuts.frames, frame, boundary.margin)
      and choice.previous < earlier.size
      and earlier[choice.previous].free_from <= frame
      and choice.cost == earlier[choice.previous].cost + (frame - boundary.frame).abs()
      and 0 <= choice.on_cuts - earlier[choice.previous].on_cuts <= 1
  }
}

// The row's size and totals are no more than `count` boundaries can make them, so nothing
// overflows.
spec fn is_within(row: [Choice], count: Int) -> Bool {
  row.size <= last_frame + 1 and every choice in row {
    0 <= 2 * choice.cost <= count * keeping_cost and 0 <= choice.on_cuts <= count
  }
}

spec fn reaches(row: [Choice], free_from: Int, cost: Int) -> Bool {
  any choice in row { choice.free_from <= free_from and choice.cost <= cost }
}

// Each real way to place the boundary is matched by a choice in the row.
spec fn is_complete(
  row: [Choice],
  earlier: [Choice],
  boundary: Boundary,
  cuts: Cuts,
  low: Int,
  high: Int,
) -> Bool {
  every frame in low..=high {
    every other in earlier {
      if other.free_from <= frame and not flickers(cuts.frames, frame, boundary.margin) {
        reaches(row, frame + boundary.room, other.cost + (frame - boundary.frame).abs())
      }
    }
  }
}
