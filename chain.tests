fn boundary(frame: u32, room: Length, behind: u32 = 0, ahead: u32 = 0) -> Boundary {
  Boundary { frame, room, margin: Margin { behind, ahead } }
}

// Each subtitle is its start, its end and the frames that it needs. The gap is 2.
fn chain_of(subtitles: [(u32, u32, Int)]) -> List<Boundary> {
  var chain = List<Boundary>()
  for (start, end, room) in subtitles { chain.extend([boundary(start, room), boundary(end, 2)]) }
  chain
}

fn outcome(
  chain: [Boundary],
  cuts: [u32] = [],
  max_shift: u32 = 5,
  longest: u32 = last_frame,
  pause: u32 = 0,
  ceiling: u32 = last_frame,
) -> List<Spot> {
  place(chain, Cuts.new(cuts), Limits { max_shift, longest, pause, ceiling })
}

fn at(start: u32, end: u32) -> Spot { Spot { start, end } }
fn listed(start: u32, end: u32) -> Spot { Spot { start, end, is_listed: true } }

test "boundaries that have room stay where they are" {
  expect outcome([]) == []
  expect outcome([boundary(10, 5), boundary(15, 5)]) == [at(10, 15)]
}

test "one boundary gives way, and not the two that would have to in its place" {
  expect outcome([boundary(10, 8), boundary(15, 5), boundary(20, 1), boundary(90, 5)])
    == [at(7, 15), at(20, 90)]
  expect outcome([boundary(10, 5), boundary(15, 8), boundary(20, 1), boundary(90, 8)])
    == [at(10, 15), at(23, 90)]
}

test "a boundary takes the longer way out of a flicker if the shorter would crowd the rest" {
  start = boundary(18, 10, ahead: 4)
  expect outcome([start, boundary(90, 0)], [20]) == [at(20, 90)]
  expect outcome([start, boundary(28, 0)], [20]) == [at(15, 28)]
}

test "a tie goes to a cut, or else to the later frame" {
  chain = [boundary(10, 8), boundary(15, 0)]
  expect outcome(chain) == [at(10, 18)]
  expect outcome(chain, [8]) == [at(8, 16)]
}

test "a subtitle that can't be placed is listed" {
  expect outcome([boundary(10, 15), boundary(15, 0)]) == [at(5, 20)]
  expect outcome([boundary(10, 16), boundary(15, 0), boundary(90, 1), boundary(99, 0)])
    == [listed(10, 15), at(90, 99)]
  expect outcome([boundary(10, 1, ahead: 20), boundary(90, 0)], [16]) == [listed(10, 90)]
}

test "nothing moves before the first frame or past the last" {
  expect outcome([boundary(0, 10), boundary(4, 0)]) == [listed(0, 4)]
  expect outcome([boundary(last_frame - 4, 7), boundary(last_frame, 0)])
    == [at(last_frame - 7, last_frame)]
}

test "a shift without limit costs no more than the movement that's needed" {
  chain = List.filled_by(1_000, i => boundary(u32(2_000_000_000 + 100 * i), 10, ahead: 4))
  expect outcome(chain, [2_000_000_001], last_frame)[0] == at(2_000_000_001, 2_000_000_100)
}

test "frames that no earlier choice leaves free aren't weighed one by one" {
  far = [boundary(10, 4_000_000_000), boundary(20, 0)]
  expect outcome(far, [], last_frame) == [at(10, 4_000_000_010)]
  expect outcome(far[..] + far, [], last_frame) == [listed(10, 20), at(20, 4_000_000_020)]
}

test "a listed subtitle stays in the way of those on each side" {
  expect outcome(chain_of([(0, 20, 5), (20, 30, 99), (30, 50, 5)]))
    == [at(0, 18), listed(20, 30), at(32, 50)]
}

test "a neighbor that can't make way is listed too, however near it is" {
  expect outcome(chain_of([(0, 30, 5), (20, 30, 99), (30, 50, 5)]))
    == [listed(0, 30), listed(20, 30), at(32, 50)]
}

test "a long listed subtitle is still in the way after shorter ones have ended" {
  expect outcome(chain_of([(0, 90, 5), (20, 30, 5), (50, 60, 5), (88, 120, 5)]))
    == [listed(0, 90), listed(20, 30), listed(50, 60), at(92, 120)]
}

test "any movement is better than listing a subtitle" {
  expect outcome(chain_of([(10, 20, 20), (22, 40, 18), (42, 60, 18)]))
    == [at(5, 25), at(27, 45), at(47, 65)]
}

test "of two that can't both be mended, the one that moves less is" {
  expect outcome(chain_of([(10, 20, 19), (27, 37, 18)])) == [listed(10, 20), at(24, 42)]
  expect outcome(chain_of([(10, 20, 18), (27, 37, 19)])) == [at(7, 25), listed(27, 37)]
}

test "the cuts under a listed subtitle count toward a tie" {
  pair = chain_of([(10, 20, 20), (27, 37, 20)])
  expect outcome(pair) == [listed(10, 20), at(22, 42)]
  expect outcome(pair, [each(27, 37)]) == [at(5, 25), listed(27, 37)]
}

// With a pause of 8, a blank of 3 to 7 frames blinks.
test "a blink is closed or opened, whichever moves less" {
  expect outcome(chain_of([(10, 20, 5), (23, 40, 5), (47, 60, 5)]), pause: 8)
    == [at(10, 21), at(23, 40), at(48, 60)]
}

test "there's no blink before the first subtitle" {
  expect outcome(chain_of([(3, 20, 5)]), pause: 8) == [at(3, 20)]
}

test "a start goes earlier to close a blink if the end before it can't go later" {
  expect outcome(chain_of([(10, 20, 5), (23, 30, 5)]), longest: 10, pause: 8)
    == [at(10, 20), at(22, 30)]
}

test "the neighbors of listed subtitles do all the moving, and a blank between those may blink" {
  expect outcome(chain_of([(0, 16, 5), (20, 30, 99), (35, 40, 99), (43, 60, 5)]), pause: 8)
    == [at(0, 18), listed(20, 30), listed(35, 40), at(42, 60)]
}

test "a subtitle grows up to the ceiling, and then the other way" {
  expect outcome(chain_of([(10, 28, 5), (30, 40, 15)]), ceiling: 42) == [at(10, 25), at(27, 42)]
}

test "a subtitle that's past the ceiling comes back, or else is listed" {
  expect outcome(chain_of([(10, 40, 5)]), ceiling: 35) == [at(10, 35)]
  expect outcome(chain_of([(10, 40, 5)]), ceiling: 34) == [listed(10, 40)]
  expect outcome(chain_of([(10, 38, 5), (40, 42, 2)]), ceiling: 38) == [at(10, 34), at(36, 38)]
}
