fn boundary(frame: u32, room: Length, behind: u32 = 0, ahead: u32 = 0) -> Boundary {
  Boundary { frame, room, margin: Margin { behind, ahead } }
}

fn outcome(chain: [Boundary], cuts: [u32] = [], max_shift: u32 = 5) -> Outcome {
  place(chain, Cuts.new(cuts), max_shift)
}

test "boundaries that have room stay where they are" {
  expect outcome([]) == :placed([])
  expect outcome([boundary(10, 5), boundary(15, 5)]) == :placed([10, 15])
}

test "one boundary gives way, and not the two that would have to in its place" {
  expect outcome([boundary(10, 8), boundary(15, 5), boundary(20, 0)]) == :placed([7, 15, 20])
  expect outcome([boundary(10, 5), boundary(15, 8), boundary(20, 0)]) == :placed([10, 15, 23])
}

test "a boundary takes the longer way out of a flicker if the shorter would crowd the rest" {
  start = boundary(18, 10, ahead: 4)
  expect outcome([start], [20]) == :placed([20])
  expect outcome([start, boundary(28, 0)], [20]) == :placed([15, 28])
}

test "a tie goes to a cut, or else to the later frame" {
  chain = [boundary(10, 8), boundary(15, 0)]
  expect outcome(chain) == :placed([10, 18])
  expect outcome(chain, [8]) == :placed([8, 16])
}

test "the first boundary that can't follow the others is named" {
  expect outcome([boundary(10, 15), boundary(15, 0)]) == :placed([5, 20])
  expect outcome([boundary(10, 16), boundary(15, 0), boundary(90, 0)]) == :stuck(1)
  expect outcome([boundary(10, 0, ahead: 20)], [16]) == :stuck(0)
}

test "nothing moves before the first frame or past the last" {
  expect outcome([boundary(0, 10), boundary(4, 0)]) == :stuck(1)
  expect outcome([boundary(last_frame - 4, 7), boundary(last_frame, 0)])
    == :placed([last_frame - 7, last_frame])
}

test "a shift without limit costs no more than the movement that's needed" {
  chain = List.filled_by(1_000, i => boundary(u32(2_000_000_000 + 100 * i), 10, ahead: 4))
  :placed(frames) = outcome(chain, [2_000_000_001], last_frame) else panic("stuck")
  expect frames[..2] == [2_000_000_001, 2_000_000_100]
}

test "frames that no earlier choice leaves free aren't weighed one by one" {
  far = boundary(10, 4_000_000_000)
  expect outcome([far, boundary(20, 0)], [], last_frame) == :placed([10, 4_000_000_010])
  expect outcome([far, far, boundary(20, 0)], [], last_frame) == :stuck(2)
}
