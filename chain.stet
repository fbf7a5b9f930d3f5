// Places a chain of boundaries, each of which needs some room before the next, so that they move
// as little as possible in all. The chain has the start and then the end of each subtitle. If they
// can't all be placed, as few subtitles as possible are listed, and stay where they are.
//
// The search is dynamic programming. A *choice* is the best way to settle the chain so far that
// leaves a given frame free, and a *row* has one boundary's choices.
//
// 1. A pass from the last subtitle to the first finds each boundary's *floor*. That bounds the
//    *window* of frames that are worth weighing for it (chain/windows.stet).
// 2. Going forward, each subtitle gets a row for its start and then one for its end
//    (chain/rows.stet). Each frame follows the best choice in the row before that leaves it room,
//    which a *sweep* along that row finds (chain/sweep.stet).
// 3. If some row comes out empty, a subtitle has to be listed. The search then begins again, and
//    weighs listing each subtitle as well (chain/listing.stet).
// 4. Each subtitle's rows are saved as its *stage*. The best choice in the last row is traced back
//    through those to give the answer, and so are two choices that tie (chain/history.stet).
//
// chain/terms.stet says what "best" means, and proofs/chain.stet says why the search finds it.

part chain/terms, chain/windows, chain/rows, chain/sweep, chain/listing, chain/history
part proofs/chain

import ./cuts { Cuts, Margin, flickers }
import ./house { Length, last_frame }

pub data Boundary {
  // Where it is now.
  frame: u32,
  // The fewest frames from it to the next boundary.
  room: Length,
  margin: Margin,
  // An anchored boundary's movement is also called drift, and breaks ties. It has to have room, so
  // that at most 2^32 of them can be placed, and their total drift fits in a u64.
  is_anchored: Bool = false,
} where room > 0 or not is_anchored

// The limits that are the same for every subtitle, in frames.
pub data Limits {
  // The farthest that a boundary may move, either way.
  max_shift: u32,
  // The longest that a subtitle may last.
  longest: u32 = last_frame,
  // The shortest blank between subtitles, other than one of exactly the gap.
  pause: u32 = 0,
  // The last frame that a boundary may be placed on. One that's listed may be later.
  ceiling: u32 = last_frame,
}

// Where a subtitle goes. One that's listed stays where it was, and needn't meet the rules.
pub data Spot { start: u32, end: u32, is_listed: Bool = false }

// Returns a spot for each subtitle. Of the placements that list the fewest and then move least,
// it's the one that drifts least, then has the most boundaries on cuts, and then is the latest.
pub fn place(chain: [Boundary], cuts: Cuts, limits: Limits) -> List<Spot> {
  proved require is_chain(chain)
  claim is_best(chain, cuts, limits, result)

  floors = find_floors(chain, cuts, limits)
  task = Task { chain, cuts, limits, floors, may_list: false }

  // The ways to list subtitles can far outnumber the others, so they're only weighed if need be.
  if task.search() is some(spots) { return spots }
  Task { ..task, may_list: true }.search() else never
}

// What a search is given.
data Task { chain: [Boundary], cuts: read Cuts, limits: Limits, floors: [u32], may_list: Bool }

// Returns the best placement, or none if that would list a subtitle and the task forbids it.
fn Task.search(self) -> List<Spot>? {
  proved require @is_valid()
  claim never panics
  claim if result is some(spots) { is_best(@chain, @cuts, @limits, spots) } else { not @may_list }

  var history = History { chain: @chain }, rows = Rows { ends: [origin] }
  for i in 0..@chain.size / 2 {
    // The rows have only real placements of the chain so far, and those match or beat every other.
    invariant history.stages.size == i and @has_stages(history) and rows.ends.size > 0
    invariant @are_rows(history.stages, rows) and @matches_rivals(i, rows)

    (stage, placed) = @ways_to_place(rows, history)
    listed = if @may_list { @ways_to_list(stage, history) } else { [] }
    spec before = history.stages
    history.stages.push(stage)
    proof table_grows(self, before, history.stages)
    rows = @rows_of(placed, listed, history)
    if rows.ends.is_empty() { return none }
  }

  ends = rows.ends
  best = best_to_follow(ends, Wait {}, ends[ends.size - 1].free_from, history) else never
  spots = history.trace_back(ends[best])
  proof last_choice_is_best(self, history.stages, rows, ends[best], spots)
  spots
}
