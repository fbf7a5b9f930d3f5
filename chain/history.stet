// What the search remembers of each subtitle, to break ties and to trace its answer back.

part of chain

// What's needed of a choice for a start once the ends have been weighed, to trace back through it.
data Start { frame: u32, previous: u32 }

fn Choice.as_start(self, start: Boundary) -> Start {
  Start { frame: u32(@free_from - start.room), previous: @previous }
}

// The choices that one subtitle's end may follow.
data Stage {
  // How the subtitles before it may end.
  earlier: Rows,
  // Where it may start.
  starts: List<Start>,
}

// The stages of the subtitles so far. A choice has only its totals and a link to the row before, so
// it takes these to tell which of two that tie is the later.
type History { chain: [Boundary], stages: List<Stage> = [] }
  claim is_linked(@chain, @stages)

// Whether a choice is to be taken over one that's before it in its row. If it places its boundary,
// then it's the later of the two.
fn History.overtakes(self, choice: Choice, other: Choice) -> Bool {
  proved require choice.step is :placed or (@leads_to(choice) and @leads_to(other))
  claim never panics
  claim if result { choice.price() <= other.price() } else { other.price() <= choice.price() }

  if choice.step is :placed { not other.is_better_than(choice) } else { @wins(choice, other) }
}

// Whether one choice for the last stage's end is to be taken over another, where both leave room.
// Listed subtitles may end in any order, so `free_from` doesn't say which of them is the later.
fn History.wins(self, choice: Choice, other: Choice) -> Bool {
  proved require @leads_to(choice), @leads_to(other)
  claim never panics
  claim if result { choice.price() <= other.price() } else { other.price() <= choice.price() }

  if not choice.ties_with(other) { return choice.is_better_than(other) }

  var ours = choice, theirs = other
  for i in reverse 0..@stages.size {
    if ours == theirs { break }

    // A listed row is in order of lateness where its choices tie, so there's no need to go on.
    both_follow_it = ours.step is :listed_after_listed and theirs.step is :listed_after_listed
    if both_follow_it and ours.ties_with(theirs) { return ours.previous > theirs.previous }

    (our_spot, our_previous) = @step_back(i, ours)
    (their_spot, their_previous) = @step_back(i, theirs)
    if our_spot.end != their_spot.end { return our_spot.end > their_spot.end }
    if our_spot.start != their_spot.start { return our_spot.start > their_spot.start }
    (ours, theirs) = (our_previous, their_previous)
  }

  false
}

// Returns where a choice for the end of subtitle `i` puts it, and the choice before that subtitle.
fn History.step_back(self, i: Size, choice: Choice) -> (Spot, Choice) {
  proved require i < @stages.size, leads_back(@chain, @stages, i + 1, choice)
  claim never panics
  claim leads_back(@chain, @stages, i, result.1)
  claim result.0 == @stages[i].spot_of(@chain[2 * i], @chain[2 * i + 1], choice)
  claim result.1 == @stages[i].before(choice)

  stage = @stages[i]
  (start, end) = (@chain[2 * i], @chain[2 * i + 1])
  unmoved = Spot { start: start.frame, end: end.frame, is_listed: true }
  match choice.step {
    :listed_after_ends => (unmoved, stage.earlier.ends[choice.previous])
    :listed_after_listed => (unmoved, stage.earlier.listed[choice.previous])
    :placed => {
      chosen = stage.starts[choice.previous]
      spot = Spot { start: chosen.frame, end: u32(choice.free_from - end.room) }
      (spot, stage.earlier.ends[chosen.previous])
    }
  }
}

// Returns the spots that led to a choice for the last subtitle's end.
fn History.trace_back(self, last: Choice) -> List<Spot> {
  proved require @leads_to(last)
  claim never panics
  claim is_trail(@chain, @stages, last, result, 0)

  var spots = List.filled(@stages.size, Spot { start: 0, end: 0 }), choice = last
  for i in reverse 0..@stages.size {
    invariant choice == trail(@stages, last, i) and leads_back(@chain, @stages, i, choice)
    invariant is_trail(@chain, @stages, last, spots, i)

    (spots[i], choice) = @step_back(i, choice)
  }

  spots
}
