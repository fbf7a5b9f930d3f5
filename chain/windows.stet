// Finds the frames that are worth weighing for each boundary, which are usually far fewer than the
// shift allows.

part of chain

// What a row is made from.
data Window {
  boundary: Boundary,
  // The first and the last frame that are worth weighing.
  first: u32,
  last: u32,
  // How long this boundary may wait, and how long the next one may.
  wait: Wait,
  next_wait: Wait,
}

fn Boundary.earliest(self, limits: Limits) -> u32 { @frame.saturating_sub(limits.max_shift) }

// This is before `earliest` if the boundary is too far past the ceiling to be placed.
fn Boundary.latest(self, limits: Limits) -> u32 {
  min(@frame.saturating_add(limits.max_shift), limits.ceiling)
}

// Returns each boundary's floor, which is how early it would go if every conflict were settled by
// moving earlier, and every blank were a pause. Going earlier still only helps to close a blink, so
// a row's size depends on the conflicts, and not on what's allowed.
fn find_floors(chain: [Boundary], cuts: Cuts, limits: Limits) -> List<u32> {
  proved require chain.size % 2 == 0
  claim are_floors(chain, cuts, limits, result, 0)

  var floors = chain.map(boundary => boundary.frame)
  for i in reverse 0..chain.size / 2 {
    invariant are_floors(chain, cuts, limits, floors, i)

    (start, end) = (chain[2 * i], chain[2 * i + 1])
    blank = max(end.room, Int(limits.pause))
    in_the_way = if 2 * i + 2 < chain.size { floors[2 * i + 2] - blank } else { last_frame }
    (floors[2 * i], floors[2 * i + 1]) = pushed_before(start, end, in_the_way, cuts, limits)
  }

  floors
}

// Returns how early a subtitle's start and end would go, if it had to end by `frame`.
fn pushed_before(
  start: Boundary,
  end: Boundary,
  frame: Int,
  cuts: Cuts,
  limits: Limits,
) -> (u32, u32) {
  proved require -last_frame - 1 <= frame <= last_frame
  claim are_pushed(start, end, frame, cuts, limits, result.0, result.1)

  var last = end.pushed_to(frame, cuts, limits)
  var first = start.pushed_to(last - start.room, cuts, limits)

  // A subtitle that has to be listed asks for no room, or it would push all that's before it.
  is_pushed = first < start.frame or Int(last) - first > limits.longest
  if is_pushed and not fits_alone(start, end, cuts, limits) { return (start.frame, last) }

  // An end that's too far from its start follows it, and a flicker may then push both again.
  while Int(last) - first > limits.longest and last > end.earliest(limits) {
    decreases last

    last = end.pushed_to(Int(first) + limits.longest, cuts, limits)
    first = start.pushed_to(last - start.room, cuts, limits)
  }

  (first, last)
}

// Returns where the boundary would go to be no later than `frame` or the ceiling, or as near as it
// may.
fn Boundary.pushed_to(self, frame: Int, cuts: Cuts, limits: Limits) -> u32 {
  own = min(@frame, limits.ceiling)
  u32(max(cuts.safe_until(min(frame, Int(own)), @margin), Int(@earliest(limits))))
}

// Whether a subtitle might be placed if there were no others.
fn fits_alone(start: Boundary, end: Boundary, cuts: Cuts, limits: Limits) -> Bool {
  claim result or is_hopeless(start, end, cuts, limits)

  first = cuts.safe_from(start.earliest(limits), start.margin)
  last = cuts.safe_until(end.latest(limits), end.margin)
  first <= start.latest(limits)
    and last >= end.earliest(limits)
    and first + start.room <= last
    and max(start.room, Int(end.earliest(limits)) - start.latest(limits)) <= limits.longest
}

// Returns the windows for a subtitle's start and end, given their floors and the last frame that
// any choice before them leaves free.
fn windows(
  start: Boundary,
  end: Boundary,
  floors: (u32, u32),
  free_from: Int,
  cuts: Cuts,
  limits: Limits,
) -> (Window, Window) {
  proved require -last_frame <= free_from <= 2 * last_frame + 1
  claim are_windows(start, end, floors, free_from, cuts, limits, result.0, result.1)

  (start_wait, end_wait) = (limits.start_wait(end.room), limits.end_wait(start))

  // A start may have to be a little below its floor, to close a blink. That may hold its end back.
  first_start = max(floors.0.saturating_sub(start_wait.least), start.earliest(limits))
  first_end = if Int(floors.1) - first_start <= limits.longest {
    floors.1
  } else {
    end.earliest(limits)
  }

  // If there's no longest duration, `choices` sees for itself when later starts are of no use.
  last_start = if end_wait.most is none {
    start.latest(limits)
  } else {
    last_useful_start(start, end, free_from, cuts, limits)
  }

  (
    Window {
      boundary: start,
      first: first_start,
      last: last_start,
      wait: start_wait,
      next_wait: end_wait,
    },
    Window {
      boundary: end,
      first: first_end,
      last: end.latest(limits),
      wait: end_wait,
      next_wait: start_wait,
    },
  )
}

// Finds where a subtitle would go if every conflict were settled by moving later. Ending later than
// that only helps to close a blink, which bounds its start too.
fn last_useful_start(
  start: Boundary,
  end: Boundary,
  free_from: Int,
  cuts: Cuts,
  limits: Limits,
) -> u32 {
  proved require -last_frame <= free_from <= 2 * last_frame + 1
  claim result <= start.latest(limits)
    and is_late_enough(start, end, free_from, cuts, limits, result)

  if start.room > limits.longest { return min(start.frame, limits.ceiling) }

  least = limits.start_wait(end.room).least
  var first = max(Int(start.frame), free_from + least)
  while first <= start.latest(limits) {
    decreases last_frame - first

    first = cuts.safe_from(first, start.margin)
    last = cuts.safe_from(max(Int(end.frame), first + start.room), end.margin)
    if last - first <= limits.longest {
      return u32(min(last + least - start.room, Int(start.latest(limits))))
    }

    first = last - limits.longest
  }

  start.latest(limits)
}
