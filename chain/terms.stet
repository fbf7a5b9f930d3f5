// The terms in which the claim on `place` is written. None of this is built.

part of chain

pub spec fn Boundary.allows(self, frame: Int, cuts: Cuts, limits: Limits) -> Bool {
  0 <= frame <= limits.ceiling
    and (frame - @frame).abs() <= limits.max_shift
    and not flickers(cuts.frames, frame, @margin)
}

// The room after a subtitle's end.
pub spec fn gap_of(chain: [Boundary]) -> Int {
  if chain.size < 2 { 0 } else { chain[1].room }
}

// Whether the chain has whole subtitles, in order, with the same gap after each.
pub spec fn is_chain(chain: [Boundary]) -> Bool {
  chain.size % 2 == 0
    and (every i in 0..chain.size / 2 {
      chain[2 * i].frame <= chain[2 * i + 1].frame and chain[2 * i + 1].room == gap_of(chain)
    })
    and every i in 1..chain.size / 2 { chain[2 * (i - 1)].frame <= chain[2 * i].frame }
}

// Whether the subtitle with these boundaries may be here, apart from its gaps.
pub spec fn Spot.suits(self, start: Boundary, end: Boundary, cuts: Cuts, limits: Limits) -> Bool {
  if @is_listed { return @start == start.frame and @end == end.frame }
  start.allows(@start, cuts, limits)
    and end.allows(@end, cuts, limits)
    and start.room <= @end - @start <= limits.longest
}

// Whether the blank before subtitle `j`, from the latest earlier end, is longer than the gap and
// shorter than the pause.
pub spec fn blinks(spots: [Spot], gap: Int, pause: Int, j: Int) -> Bool {
  0 <= j < spots.size
    and (every i in 0..j { spots[i].end + gap < spots[j].start })
    and any i in 0..j { spots[j].start < spots[i].end + pause }
}

// Whether the first `count` subtitles may be at these spots.
pub spec fn fits(chain: [Boundary], cuts: Cuts, limits: Limits, spots: [Spot], count: Int) -> Bool {
  0 <= count <= min(chain.size / 2, spots.size)
    and (every i in 0..count { spots[i].suits(chain[2 * i], chain[2 * i + 1], cuts, limits) })
    and (every j in 0..count {
      every i in 0..j {
        (spots[i].is_listed and spots[j].is_listed)
          or spots[i].end + gap_of(chain) <= spots[j].start
      }
    })
    and every j in 1..count {
      (spots[j - 1].is_listed and spots[j].is_listed)
        or not blinks(spots, gap_of(chain), limits.pause, j)
    }
}

// How many of the first `count` subtitles are listed.
pub spec fn listed_count(spots: [Spot], count: Int) -> Int {
  claim 0 <= result <= max(count, 0)

  if not (0 < count <= spots.size) { return 0 }
  listed_count(spots, count - 1) + Int(spots[count - 1].is_listed)
}

// How far the first `count` subtitles move in all.
pub spec fn movement(chain: [Boundary], spots: [Spot], count: Int) -> Int {
  claim 0 <= result <= 2 * max(count, 0) * last_frame

  i = count - 1
  if not (0 <= i < min(chain.size / 2, spots.size)) { return 0 }
  movement(chain, spots, i)
    + (Int(spots[i].start) - chain[2 * i].frame).abs()
    + (Int(spots[i].end) - chain[2 * i + 1].frame).abs()
}

// How far the anchored boundaries of the first `count` subtitles move in all.
pub spec fn drift(chain: [Boundary], spots: [Spot], count: Int) -> Int {
  claim 0 <= result <= 2 * max(count, 0) * last_frame

  i = count - 1
  if not (0 <= i < min(chain.size / 2, spots.size)) { return 0 }
  drift(chain, spots, i)
    + chain[2 * i].drift_at(spots[i].start)
    + chain[2 * i + 1].drift_at(spots[i].end)
}

spec fn Boundary.drift_at(self, frame: Int) -> Int {
  if @is_anchored { (frame - @frame).abs() } else { 0 }
}

// Any placement that a claim compares with the one that was found.
pub spec data Rival { spots: List<Spot> }

// Whether these spots fit, and no others that do are better. Listing fewer counts first, then
// moving less, and then drifting less.
pub spec fn is_best(chain: [Boundary], cuts: Cuts, limits: Limits, spots: [Spot]) -> Bool {
  count = spots.size
  2 * count == chain.size and fits(chain, cuts, limits, spots, count) and every rival: Rival {
    if fits(chain, cuts, limits, rival.spots, count) {
      listed_count(spots, count) < listed_count(rival.spots, count)
        or (listed_count(spots, count) == listed_count(rival.spots, count)
          and (movement(chain, spots, count) < movement(chain, rival.spots, count)
            or (movement(chain, spots, count) == movement(chain, rival.spots, count)
              and drift(chain, spots, count) <= drift(chain, rival.spots, count))))
    }
  }
}
