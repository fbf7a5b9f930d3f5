const start_margin = Margin { behind: 0, ahead: 3 }
const end_margin = Margin { behind: 3, ahead: 0 }

fn flickering(cuts: [u32], margin: Margin) -> List<Int> {
  sorted = Cuts.new(cuts)
  List.filled_by(40, frame => frame).filter(frame => sorted.footing(frame, margin) is :flickers)
}

test "a start flickers just before a cut, and an end just after one" {
  expect flickering([10], start_margin) == [7, 8, 9]
  expect flickering([10], end_margin) == [11, 12, 13]
}

test "a boundary on a cut doesn't flicker, however near the next cut is" {
  expect flickering([10, 12], start_margin) == [7, 8, 9, 11]
  expect flickering([10, 12], end_margin) == [11, 13, 14, 15]
  expect Cuts.new([10, 12]).footing(10, start_margin) is :on_cut
}

test "cuts may be unsorted, repeated or absent" {
  expect flickering([30, 1, 30], start_margin) == [0, 27, 28, 29]
  expect flickering([], start_margin).is_empty()
}

type Small = u32 where it <= 20

test "the safe frame on each side is the nearest" (
  frames: List<Small>,
  behind: Small,
  ahead: Small,
) {
  cuts = Cuts.new(frames.map(frame => u32(frame)))
  margin = Margin { behind, ahead }
  for frame in -3..30 {
    var later = frame, earlier = frame
    while cuts.footing(later, margin) is :flickers { later += 1 }
    while cuts.footing(earlier, margin) is :flickers { earlier -= 1 }
    expect cuts.safe_from(frame, margin) == later
    expect cuts.safe_until(frame, margin) == earlier
  }
}
