import ./house { Rate }

fn check(starts: [u32], ends: [u32], chars: [u32]) { Track { starts, ends, chars }.check() }

test "overlaps, ties and subtitles of no length are accepted" {
  check([], [], [])
  check([0, 0, 5, 5], [9, 3, 5, 6], [1, 1, 1, 1])
}

test "lists of different sizes and times that run backward are refused" {
  expect check([0], [], [1]) fails :sizes_differ
  expect check([0], [5], [1, 1]) fails :sizes_differ
  expect check([0, 9], [5, 8], [1, 1]) fails :ends_before_start(1)
  expect check([0, 9, 8], [5, 20, 30], [1, 1, 1]) fails :out_of_order(2)
}

// With these rules, a pause of 12 frames ends a group.
fn end_of_group(starts: [u32], ends: [u32], first: Size = 0) -> Size {
  rate = Rate { count: 1, seconds: 1 }
  Track { starts, ends, chars: starts }.end_of_group(first, Rules {
    frame_rate: rate,
    reading_speed: rate,
    min_gap: 2,
    max_shift: 5,
    before_cut: 0,
    after_cut: 0,
  })
}

test "a group ends at a pause of the gap plus twice the shift" {
  expect end_of_group([0, 21, 42], [10, 30, 50]) == 2
  expect end_of_group([0, 21, 42], [10, 30, 50], first: 2) == 3
}

test "a long subtitle holds all those under it in its group" {
  expect end_of_group([0, 10, 60, 200], [100, 20, 70, 210]) == 3
}
