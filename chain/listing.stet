// Weighs listing a subtitle, beside placing it.

part of chain

// Returns the choices that list the stage's subtitle.
fn Stage.ways_to_list(
  self,
  wait: Wait,
  start: Boundary,
  end: Boundary,
  cuts: Cuts,
  history: History,
) -> List<Choice> {
  proved require is_ordered(@earlier), history.can_compare(@earlier), start.frame <= end.frame
  proved require is_within(@earlier, (1 << 48) - 2), is_within(@listed, (1 << 48) - 2)
  claim never panics
  claim every way in result { @is_way_to_list(wait, start, end, way) }
  claim @has_ways_to_list(wait, start, end, result)

  on_cuts = Int(cuts.footing(start.frame, start.margin) is :on_cut)
    + Int(cuts.footing(end.frame, end.margin) is :on_cut)

  var ways = List.filled_by(
    @listed.size,
    at => @listed[at].then_list(end, on_cuts, :listed_after_listed, at),
  )
  if best_to_follow(@earlier, wait, start.frame, history) is some(at) {
    ways.push(@earlier[at].then_list(end, on_cuts, :listed_after_earlier, at))
  }

  ways
}

fn Choice.then_list(self, end: Boundary, on_cuts: Int, step: Step, previous: Size) -> Choice {
  Choice {
    // Listed subtitles may overlap, so an earlier one may be in the way for longer.
    free_from: max(@free_from, end.frame + end.room),
    cost: @cost + listing_cost,
    drift: @drift,
    on_cuts: @on_cuts + on_cuts,
    step,
    previous: u32(previous),
  }
}

// Makes a row from choices for the last stage's end. As in any row, each choice leaves less room
// than the one before it. It's left out if a better one can be followed by all that it could be.
fn unbeaten(take ways: List<Choice>, next_wait: Wait, history: History) -> List<Choice> {
  proved require every way in ways { history.is_last_end(way) }
  claim never panics
  claim is_ordered(result) and result.size <= last_frame + 1
  claim every choice in result { (old ways).has(choice) }
  claim every way in old ways { reaches(result, next_wait, way.free_from, way.price()) }

  ways.sort_by_int(way => way.free_from)
  var row = List<Choice>(), best = 0
  for at, way in ways {
    invariant is_ordered(row) and every choice in row { ways[..at].has(choice) }
    invariant every k in 0..row.size { row[k].free_from >= gap_of(history.chain) + k }
    invariant every k in 0..at { reaches(row, next_wait, ways[k].free_from, ways[k].price()) }

    is_worse = row.size > 0 and not history.wins(way, row[best])
    if is_worse and next_wait.can_grow(way.free_from - row[best].free_from) { continue }
    if row.last() is some(last) and last.free_from == way.free_from {
      if not history.wins(way, last) { continue }
      _ = row.pop()
    }

    if not is_worse { best = row.size }
    row.push(way)
  }

  row
}

// Makes a row from the ways to list the last stage's subtitle, from the worst to the best.
fn listed_row(take ways: List<Choice>, wait: Wait, history: History) -> List<Choice> {
  proved require every way in ways { history.is_last_end(way) }
  claim never panics
  claim result.size <= last_frame + 1
  claim every choice in result { (old ways).has(choice) }
  claim every way in old ways {
    reaches(result, wait.when_listed(), way.free_from, way.price())
  }

  var row = unbeaten(ways, wait.when_listed(), history)

  // Listing adds the same to each choice in the last listed row, so those keep their order. The one
  // way that follows the other row goes just after all that it beats.
  row.sort_by_int(way => way.previous)
  if row.find_where(way => way.step is :listed_after_earlier) is some(at) {
    spec sorted = row
    newcomer = row.remove(at)
    var beaten = 0
    while beaten < row.size and history.wins(newcomer, row[beaten]) { beaten += 1 }
    row.insert(beaten, newcomer)
    prove every way in sorted { row.has(way) }
  }

  // This row is held until the search ends, and often has just one choice.
  row.shrink_to_fit()
  row
}

// The wait by which to compare listed choices. Listing the next subtitle too may shorten one's
// lead over another to a blink, so where blanks can blink, none makes a later one needless.
fn Wait.when_listed(self) -> Wait {
  if @least == 0 { self } else { Wait { most: 0 } }
}
