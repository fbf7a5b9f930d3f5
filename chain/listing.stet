// Weighs listing a subtitle, beside placing it.

part of chain

// Returns the choices that list the next subtitle, given its stage.
fn Task.ways_to_list(self, stage: Stage, history: History) -> List<Choice> {
  proved require @may_list, @can_go_on(history, stage.earlier)
  claim never panics
  claim @are_ways_to_list(history.stages.size, stage, result)

  i = history.stages.size
  (start, end) = (@chain[2 * i], @chain[2 * i + 1])
  Rows { ends, listed } = stage.earlier
  on_cuts = Int(@cuts.footing(start.frame, start.margin) is :on_cut)
    + Int(@cuts.footing(end.frame, end.margin) is :on_cut)

  var ways =
    List.filled_by(listed.size, at => listed[at].then_list(end, on_cuts, :listed_after_listed, at))
  if best_to_follow(ends, @limits.start_wait(end.room), start.frame, history) is some(at) {
    ways.push(ends[at].then_list(end, on_cuts, :listed_after_ends, at))
  }

  ways
}

fn Choice.then_list(self, end: Boundary, on_cuts: Int, step: Step, previous: Size) -> Choice {
  Choice {
    // Listed subtitles may overlap, so an earlier one may be in the way for longer.
    free_from: max(@free_from, end.frame + end.room),
    cost: @cost + listing_cost,
    drift: @drift,
    on_cuts: @on_cuts + on_cuts,
    step,
    previous: u32(previous),
  }
}

// Makes the rows for the last stage's subtitle, from the ways to place it and the ways to list it.
fn Task.rows_of(
  self,
  take placed: List<Choice>,
  take ways: List<Choice>,
  history: History,
) -> Rows {
  spec i = history.stages.size - 1

  proved require @has_stages(history), i >= 0, @matches_rivals(i, history.stages[i].earlier)
  proved require @are_ways_to_place(i, history.stages[i], placed)
  proved require not @may_list or @are_ways_to_list(i, history.stages[i], ways)
  claim never panics
  claim @are_rows(history.stages, result) and @matches_rivals(i + 1, result)

  rows = if @may_list {
    wait = @limits.start_wait(@chain[1].room)
    listed = listed_row(ways, wait, history)
    proof listed_match_ways(self, i, history.stages[i], old ways, listed)
    Rows { ends: unbeaten(placed + listed, wait, history), listed }
  } else {
    Rows { ends: placed }
  }

  proof rows_are_real(self, history.stages, rows)
  proof rows_match_rivals(self, i, history.stages[i], old placed, rows)
  rows
}

// Makes a row from choices for the last stage's end. As in any row, each choice leaves less room
// than the one before it. It's left out if a better one can be followed by all that it could be.
fn unbeaten(take ways: List<Choice>, next_wait: Wait, history: History) -> List<Choice> {
  proved require every way in ways { history.is_last_end(way) }
  claim never panics
  claim is_ordered(result) and result.size <= last_frame + 1
  claim every choice in result { (old ways).has(choice) }
  claim every way in old ways { reaches(result, next_wait, way.free_from, way.price()) }

  ways.sort_by_int(way => way.free_from)
  var row = List<Choice>(), best = 0
  for at, way in ways {
    invariant is_ordered(row) and every choice in row { ways[..at].has(choice) }
    invariant every k in 0..row.size { row[k].free_from >= gap_of(history.chain) + k }
    invariant every k in 0..at { reaches(row, next_wait, ways[k].free_from, ways[k].price()) }

    is_worse = row.size > 0 and not history.wins(way, row[best])
    if is_worse and next_wait.can_grow(way.free_from - row[best].free_from) { continue }
    if row.last() is some(last) and last.free_from == way.free_from {
      if not history.wins(way, last) { continue }
      _ = row.pop()
    }

    if not is_worse { best = row.size }
    row.push(way)
  }

  row
}

// Makes a row from the ways to list the last stage's subtitle, from the worst to the best.
fn listed_row(take ways: List<Choice>, wait: Wait, history: History) -> List<Choice> {
  proved require every way in ways { history.is_last_end(way) }
  claim never panics
  claim result.size <= last_frame + 1
  claim every choice in result { (old ways).has(choice) }
  claim every way in old ways {
    reaches(result, wait.when_listed(), way.free_from, way.price())
  }

  var row = unbeaten(ways, wait.when_listed(), history)

  // Listing adds the same to each choice in the last listed row, so those keep their order. The one
  // way that follows the other row goes just after all that it beats.
  row.sort_by_int(way => way.previous)
  if row.find_where(way => way.step is :listed_after_ends) is some(at) {
    spec sorted = row
    newcomer = row.remove(at)
    var beaten = 0
    while beaten < row.size and history.wins(newcomer, row[beaten]) { beaten += 1 }
    row.insert(beaten, newcomer)

    // Only the order has changed.
    prove every way in sorted { row.has(way) }
  }

  // This row is held until the search ends, and often has just one choice.
  row.shrink_to_fit()
  row
}

// The wait by which to compare listed choices. Listing the next subtitle too may shorten one's
// lead over another to a blink, so where blanks can blink, none makes a later one needless.
fn Wait.when_listed(self) -> Wait {
  if @least == 0 { self } else { Wait { most: 0 } }
}
