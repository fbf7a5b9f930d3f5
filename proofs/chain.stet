// Why `place` finds the least movement. Any rival can be pulled up to the pushed frames without
// moving farther, and each row then has a choice that's no later and no worse than the rival's.

part of chain

// A floor is as early as is allowed, or else is a safe frame that leaves room for the next floor.
spec fn is_floor(chain: [Boundary], cuts: Cuts, max_shift: u32, lows: [u32], at: Int) -> Bool {
  if not (0 <= at < chain.size and lows.size == chain.size) { return false }
  limit = max(chain[at].frame - max_shift, 0)
  has_room = at + 1 == chain.size or lows[at] + chain[at].room <= lows[at + 1]
  limit <= lows[at] <= chain[at].frame
    and (lows[at] == limit or (has_room and not flickers(cuts.frames, lows[at], chain[at].margin)))
}

spec fn are_floors(chain: [Boundary], cuts: Cuts, max_shift: u32, lows: [u32]) -> Bool {
  lows.size == chain.size
    and every at in 0..chain.size { is_floor(chain, cuts, max_shift, lows, at) }
}

spec fn is_ordered(row: [Choice]) -> Bool {
  every i in 0..row.size {
    every j in i..row.size {
      row[i].free_from <= row[j].free_from and row[i].moved >= row[j].moved
    }
  }
}

// Each choice in the row is a real way to place the boundary.
spec fn is_sound(
  row: [Choice],
  earlier: [Choice],
  boundary: Boundary,
  cuts: Cuts,
  low: Int,
  high: Int,
) -> Bool {
  every choice in row {
    low <= choice.frame <= high
      and not flickers(cuts.frames, choice.frame, boundary.margin)
      and choice.free_from == choice.frame + boundary.room
      and choice.previous < earlier.size
      and earlier[choice.previous].free_from <= choice.frame
      and choice.moved
        == earlier[choice.previous].moved + (Int(choice.frame) - boundary.frame).abs()
      and 0 <= choice.on_cuts - earlier[choice.previous].on_cuts <= 1
  }
}

// The row's size and totals are no more than `count` boundaries can make them, so nothing
// overflows.
spec fn is_within(row: [Choice], count: Int) -> Bool {
  row.size <= last_frame + 1 and every choice in row {
    0 <= choice.moved <= count * last_frame and 0 <= choice.on_cuts <= count
  }
}

spec fn reaches(row: [Choice], free_from: Int, moved: Int) -> Bool {
  any choice in row { choice.free_from <= free_from and choice.moved <= moved }
}

// Each real way to place the boundary is matched by a choice in the row.
spec fn is_complete(
  row: [Choice],
  earlier: [Choice],
  boundary: Boundary,
  cuts: Cuts,
  low: Int,
  high: Int,
) -> Bool {
  every frame in low..=high {
    every other in earlier {
      if other.free_from <= frame and not flickers(cuts.frames, frame, boundary.margin) {
        reaches(row, frame + boundary.room, other.moved + (frame - boundary.frame).abs())
      }
    }
  }
}

spec fn is_table(
  rows: [List<Choice>],
  chain: [Boundary],
  cuts: Cuts,
  max_shift: u32,
  lows: [u32],
) -> Bool {
  1 <= rows.size <= chain.size + 1
    and lows.size == chain.size
    and rows[0] == [origin]
    and every at in 0..rows.size - 1 {
      is_sound(rows[at + 1], rows[at], chain[at], cuts, lows[at], chain[at].latest(max_shift))
        and is_complete(
          rows[at + 1],
          rows[at],
          chain[at],
          cuts,
          lows[at],
          chain[at].latest(max_shift),
        )
    }
}

spec fn is_linked(rows: [List<Choice>]) -> Bool {
  rows.size > 0 and every at in 0..rows.size - 1 {
    every choice in rows[at + 1] { choice.previous < rows[at].size }
  }
}

// Which choice in row `at` leads to the last choice of the last row.
spec fn trail(rows: [List<Choice>], at: Int) -> Int {
  decreases rows.size - at

  if not (0 <= at < rows.size) { return 0 }
  if at == rows.size - 1 { return rows[at].size - 1 }
  next = trail(rows, at + 1)
  if 0 <= next < rows[at + 1].size { rows[at + 1][next].previous } else { 0 }
}

// The frames of the first `count` boundaries that lead to a choice in row `count`.
spec fn path(rows: [List<Choice>], count: Int, chosen: Int) -> [Int] {
  if not (0 < count < rows.size and 0 <= chosen < rows[count].size) { return [] }
  choice = rows[count][chosen]
  path(rows, count - 1, choice.previous) + [Int(choice.frame)]
}

proof fn pulled_rival_fits(
  chain: [Boundary],
  cuts: Cuts,
  max_shift: u32,
  lows: [u32],
  rival: [Int],
  at: Int,
) {
  require are_floors(chain, cuts, max_shift, lows), 0 <= at
  require fits(chain, cuts, max_shift, rival, at + 1)

  spec frame = max(rival[at], lows[at])
  claim lows[at] <= frame <= chain[at].latest(max_shift)
    and not flickers(cuts.frames, frame, chain[at].margin)
  claim (frame - chain[at].frame).abs() <= (rival[at] - chain[at].frame).abs()
  claim at == 0 or max(rival[at - 1], lows[at - 1]) + chain[at - 1].room <= frame
}

proof fn table_matches_rival(
  rows: [List<Choice>],
  chain: [Boundary],
  cuts: Cuts,
  max_shift: u32,
  lows: [u32],
  rival: [Int],
  count: Int,
) {
  require is_table(rows, chain, cuts, max_shift, lows), are_floors(chain, cuts, max_shift, lows)
  require fits(chain, cuts, max_shift, rival, count), count < rows.size

  spec at = count - 1
  claim reaches(
    rows[count],
    if count == 0 { 0 } else { max(rival[at], lows[at]) + chain[at].room },
    movement(chain, rival, count),
  )

  decreases count

  if count > 0 {
    table_matches_rival(rows, chain, cuts, max_shift, lows, rival, at)
    pulled_rival_fits(chain, cuts, max_shift, lows, rival, at)
  }
}

proof fn empty_row_is_impossible(
  rows: [List<Choice>],
  chain: [Boundary],
  cuts: Cuts,
  max_shift: u32,
  lows: [u32],
) {
  spec count = rows.size - 1

  require is_table(rows, chain, cuts, max_shift, lows), are_floors(chain, cuts, max_shift, lows)
  require rows[count].size == 0

  claim is_impossible(chain, cuts, max_shift, count)

  prove every rival: Rival { not fits(chain, cuts, max_shift, rival.frames, count) } by {
    if fits(chain, cuts, max_shift, rival.frames, count) {
      table_matches_rival(rows, chain, cuts, max_shift, lows, rival.frames, count)
    }
  }
}

proof fn path_fits(
  rows: [List<Choice>],
  chain: [Boundary],
  cuts: Cuts,
  max_shift: u32,
  lows: [u32],
  count: Int,
  chosen: Int,
) {
  require is_table(rows, chain, cuts, max_shift, lows), are_floors(chain, cuts, max_shift, lows)
  require 0 <= count < rows.size, 0 <= chosen < rows[count].size

  spec frames = path(rows, count, chosen)
  claim frames.size == count and fits(chain, cuts, max_shift, frames, count)
  claim count == 0 or frames[count - 1] + chain[count - 1].room == rows[count][chosen].free_from

  decreases count

  if count > 0 {
    path_fits(rows, chain, cuts, max_shift, lows, count - 1, rows[count][chosen].previous)
  }
}

proof fn filled_row_is_possible(
  rows: [List<Choice>],
  chain: [Boundary],
  cuts: Cuts,
  max_shift: u32,
  lows: [u32],
  count: Int,
) {
  require is_table(rows, chain, cuts, max_shift, lows), are_floors(chain, cuts, max_shift, lows)
  require 0 <= count < rows.size, rows[count].size > 0
  claim is_possible(chain, cuts, max_shift, count)

  path_fits(rows, chain, cuts, max_shift, lows, count, 0)
}

proof fn last_choice_is_least(
  rows: [List<Choice>],
  chain: [Boundary],
  cuts: Cuts,
  max_shift: u32,
  lows: [u32],
) {
  spec count = chain.size

  require is_table(rows, chain, cuts, max_shift, lows), are_floors(chain, cuts, max_shift, lows)
  require rows.size == count + 1, rows[count].size > 0, is_ordered(rows[count])

  spec least = rows[count][rows[count].size - 1].moved
  claim is_least(chain, cuts, max_shift, least)

  prove every rival: Rival {
    if fits(chain, cuts, max_shift, rival.frames, count) {
      least <= movement(chain, rival.frames, count)
    }
  } by {
    table_matches_rival(rows, chain, cuts, max_shift, lows, rival.frames, count)
  }
}

proof fn trail_fits(
  rows: [List<Choice>],
  chain: [Boundary],
  cuts: Cuts,
  max_shift: u32,
  lows: [u32],
  frames: [u32],
  count: Int,
) {
  require is_table(rows, chain, cuts, max_shift, lows), are_floors(chain, cuts, max_shift, lows)
  require is_linked(rows), rows.size == chain.size + 1, rows[chain.size].size > 0
  require frames.size == chain.size, 0 <= count <= chain.size
  require every at in 0..frames.size { rows[at + 1].get(trail(rows, at + 1))?.frame == frames[at] }
  claim fits(chain, cuts, max_shift, as_ints(frames), count)
  claim rows[count].get(trail(rows, count))?.moved == movement(chain, as_ints(frames), count)
  decreases count

  if count > 0 {
    spec at = count - 1
    trail_fits(rows, chain, cuts, max_shift, lows, frames, at)
  }
}
