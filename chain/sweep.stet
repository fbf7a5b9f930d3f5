// Finds which choice in a row is the best one for a boundary to follow.

part of chain

// Goes along a row, to find the best choice to follow at each of a rising series of frames.
data Sweep {
  // How many of the choices were free before the latest frame.
  passed: Size = 0,
  // How many have been free for long enough to wait.
  entered: Size = 0,
  // The best of those that hasn't waited too long.
  best: Size? = none,
  // If a wait has a limit, these would take over in turn. Each is better than all after it.
  next_best: Deque<Size> = Deque(),
}

inline fn Sweep.best_to_follow(
  edit self,
  row: [Choice],
  wait: Wait,
  frame: Int,
  history: History,
) -> Size? {
  proved require is_ordered(row), history.can_compare(row)
  proved require -last_frame <= frame <= 2 * last_frame + 1
  proved require @is_ready(row, wait, frame)
  claim never panics
  claim @is_ready(row, wait, frame) and is_best_to_follow(row, wait, frame, result)
  claim @entered == row.size or row[@entered].free_from > frame - wait.least

  while @entered < row.size and row[@entered].free_from <= frame - wait.least {
    invariant @is_ready(row, wait, frame)

    choice = row[@entered]
    if @best is some(best) and not history.overtakes(choice, row[best]) {
      if wait.most is not none { @line_up(row) }
    } else {
      @best = @entered
      if wait.most is not none { @next_best.clear() }
    }

    @entered += 1
  }

  while wait.most is some(most) and @best is some(best) and row[best].free_from < frame - most {
    invariant @is_ready(row, wait, frame) and (@best is not some(at) or at < row.size)
    decreases @next_best.size + Int(@best is not none)

    spec before = self
    @best = @next_best.pop_front()
    proof line_moves_up(before, self, row, wait, frame)
  }

  // A choice that's too near to wait for can still be followed with no wait at all.
  if wait.least == 0 { return @best }
  while @passed < row.size and row[@passed].free_from < frame { @passed += 1 }
  if @passed == row.size or row[@passed].free_from > frame { return @best }
  if @best is some(best) and not history.overtakes(row[@passed], row[best]) { return best }
  @passed
}

// Puts the choice that's entering in line. Those that it overtakes would never have their turn.
fn Sweep.line_up(edit self, row: [Choice]) {
  spec before = old @next_best

  proved require @entered < row.size, @is_in_line(row)
  claim never panics
  claim 0 < @next_best.size <= before.size + 1 and @next_best[@next_best.size - 1] == @entered
  claim every p in 0..@next_best.size - 1 {
    @next_best[p] == before[p] and row[before[p]].price() <= row[@entered].price()
  }

  claim every p in @next_best.size - 1..before.size {
    row[before[p]].price() >= row[@entered].price()
  }

  while @next_best.last() is some(at) and not row[at].is_better_than(row[@entered]) {
    @next_best.pop_back()
  }

  @next_best.push_back(@entered)
}

// Sweeps the row for just one frame.
inline fn best_to_follow(row: [Choice], wait: Wait, frame: Int, history: History) -> Size? {
  proved require is_ordered(row), history.can_compare(row)
  proved require -last_frame <= frame <= 2 * last_frame + 1
  claim never panics
  claim is_best_to_follow(row, wait, frame, result)

  var sweep = Sweep {}
  sweep.best_to_follow(row, wait, frame, history)
}
