fn boundary(frame: u32, room: Length, behind: u32 = 0, ahead: u32 = 0) -> Boundary {
  Boundary { frame, room, margin: Margin { behind, ahead } }
}

fn outcome(chain: [Boundary], cuts: [u32] = [], max_shift: u32 = 5) -> Outcome {
  place(chain, Cuts.new(cuts), max_shift)
}

fn at(start: u32, end: u32) -> Spot { Spot { start, end } }

test "boundaries that have room stay where they are" {
  expect outcome([]) == :placed([])
  expect outcome([boundary(10, 5), boundary(15, 5)]) == :placed([at(10, 15)])
}

test "one boundary gives way, and not the two that would have to in its place" {
  expect outcome([boundary(10, 8), boundary(15, 5), boundary(20, 1), boundary(90, 5)])
    == :placed([at(7, 15), at(20, 90)])
  expect outcome([boundary(10, 5), boundary(15, 8), boundary(20, 1), boundary(90, 8)])
    == :placed([at(10, 15), at(23, 90)])
}

test "a boundary takes the longer way out of a flicker if the shorter would crowd the rest" {
  start = boundary(18, 10, ahead: 4)
  expect outcome([start, boundary(90, 0)], [20]) == :placed([at(20, 90)])
  expect outcome([start, boundary(28, 0)], [20]) == :placed([at(15, 28)])
}

test "a tie goes to a cut, or else to the later frame" {
  chain = [boundary(10, 8), boundary(15, 0)]
  expect outcome(chain) == :placed([at(10, 18)])
  expect outcome(chain, [8]) == :placed([at(8, 16)])
}

test "the first subtitle that can't follow the others is named" {
  expect outcome([boundary(10, 15), boundary(15, 0)]) == :placed([at(5, 20)])
  expect outcome([boundary(10, 16), boundary(15, 0), boundary(90, 1), boundary(99, 0)]) == :stuck(0)
  expect outcome([boundary(10, 1, ahead: 20), boundary(90, 0)], [16]) == :stuck(0)
}

test "nothing moves before the first frame or past the last" {
  expect outcome([boundary(0, 10), boundary(4, 0)]) == :stuck(0)
  expect outcome([boundary(last_frame - 4, 7), boundary(last_frame, 0)])
    == :placed([at(last_frame - 7, last_frame)])
}

test "a shift without limit costs no more than the movement that's needed" {
  chain = List.filled_by(1_000, i => boundary(u32(2_000_000_000 + 100 * i), 10, ahead: 4))
  :placed(spots) = outcome(chain, [2_000_000_001], last_frame) else panic("stuck")
  expect spots[0] == at(2_000_000_001, 2_000_000_100)
}

test "frames that no earlier choice leaves free aren't weighed one by one" {
  far = [boundary(10, 4_000_000_000), boundary(20, 0)]
  expect outcome(far, [], last_frame) == :placed([at(10, 4_000_000_010)])
  expect outcome(far[..] + far, [], last_frame) == :stuck(1)
}
