// Compares the library with two searches that use none of its logic. One tries every timing of a
// few subtitles, and the other tries every frame for each of many.

import random
import ../cutsnap { Run }
import ../house { Rate, Rules }

data Subtitle { start: Int, end: Int, chars: Int }
data Film { subtitles: List<Subtitle>, cuts: List<Int>, rules: Rules }

fn Film.is_allowed(self, subtitle: Subtitle) -> Bool {
  Subtitle { start, end, chars } = subtitle
  seconds_shown = F64(end - start) * F64(@rules.frame_rate.seconds) / F64(@rules.frame_rate.count)
  chars_read = seconds_shown * F64(@rules.reading_speed.count) / F64(@rules.reading_speed.seconds)

  // The rates here are small, so a real shortfall is far larger than this allowance for rounding.
  0 <= start < end
    and chars_read + 1e-9 >= F64(chars)
    and (@cuts.has(start) or not @cuts.any(cut => 0 < cut - start <= @rules.before_cut))
    and (@cuts.has(end) or not @cuts.any(cut => 0 < end - cut <= @rules.after_cut))
}

// Returns every timing of these subtitles that meets the rules, from the earliest to the latest.
fn Film.timings(self, subtitles: [Subtitle]) -> List<List<Subtitle>> {
  last = subtitles.last() else return [[]]
  shift = Int(@rules.max_shift)
  var all = List<List<Subtitle>>()
  for earlier in @timings(subtitles[..subtitles.size - 1]) {
    for start in last.start - shift..=last.start + shift {
      for end in last.end - shift..=last.end + shift {
        moved = Subtitle { ..last, start, end }
        if @is_allowed(moved) and earlier.all(other => start - other.end >= @rules.min_gap) {
          all.push(earlier + [moved])
        }
      }
    }
  }

  all
}

// The least of these is the timing that NOTES.md asks for.
fn Film.rank(self, original: [Subtitle], timing: [Subtitle]) -> (Int, Int, Int) {
  var moved = 0, on_cuts = 0, lateness = 0
  for i, subtitle in timing {
    moved += (subtitle.start - original[i].start).abs() + (subtitle.end - original[i].end).abs()
    on_cuts += Int(@cuts.has(subtitle.start)) + Int(@cuts.has(subtitle.end))
    lateness += subtitle.start + subtitle.end
  }

  (moved, -on_cuts, -lateness)
}

data Ranked { timing: List<Subtitle>, rank: (Int, Int, Int) }

// Returns the best timing that ends at each frame. What follows a timing depends only on its last
// end, so the best of all is among these.
fn Film.best_by_end(self, subtitles: [Subtitle]) -> List<Ranked> {
  last = subtitles.last() else return [Ranked { timing: [], rank: (0, 0, 0) }]
  shift = Int(@rules.max_shift)
  earlier = @best_by_end(subtitles[..subtitles.size - 1])
  var best = Map<Int, Ranked>()
  for start in last.start - shift..=last.start + shift {
    fitting = earlier.filter(each => each.timing.all(other => start - other.end >= @rules.min_gap))
    before = fitting.min_by(each => each.rank) else continue
    for end in last.end - shift..=last.end + shift {
      moved = Subtitle { ..last, start, end }
      if not @is_allowed(moved) { continue }
      own = @rank([last], [moved])
      rank = (before.rank.0 + own.0, before.rank.1 + own.1, before.rank.2 + own.2)
      is_beaten = best.get(end) is some(other) and other.rank < rank
      if not is_beaten { best[end] = Ranked { timing: before.timing + [moved], rank } }
    }
  }

  best.values()
}

fn Film.could_be_crowded(self, at: Int) -> Bool {
  shift = Int(@rules.max_shift)
  at < @subtitles.size and @subtitles[..at].any(other => {
    (@subtitles[at].start - shift) - (other.end + shift) < @rules.min_gap
  })
}

// `timings` has to return the best timing of some subtitles, among any others that meet the rules.
fn Film.by_search(
  self,
  timings: fn([Subtitle]) -> List<List<Subtitle>>,
) -> (List<Subtitle>, List<Run>) {
  var subtitles = List<Subtitle>(), unmet = List<Run>()
  for end in 1..=@subtitles.size {
    if @could_be_crowded(end) { continue }
    first = subtitles.size
    run = @subtitles[first..end]
    if timings(run).min_by(timing => @rank(run, timing)) is some(best) {
      subtitles.extend(best)
    } else {
      var stuck_at = first
      while not timings(@subtitles[first..stuck_at + 1]).is_empty() { stuck_at += 1 }
      subtitles.extend(run)
      unmet.push(Run { first, end, stuck_at })
    }
  }

  (subtitles, unmet)
}

fn Film.by_library(self) -> (List<Subtitle>, List<Run>) {
  var starts = @subtitles.map(subtitle => u32(subtitle.start))
  var ends = @subtitles.map(subtitle => u32(subtitle.end))
  chars = @subtitles.map(subtitle => u32(subtitle.chars))
  unmet = cutsnap.snap(edit starts, edit ends, chars, @cuts.map(cut => u32(cut)), @rules)
  subtitles =
    List.filled_by(starts.size, i => Subtitle { start: starts[i], end: ends[i], chars: chars[i] })

  (subtitles, unmet)
}

// Returns a short, crowded film. Its subtitles may overlap, and its cuts are in no order.
fn random_film(edit rng: random.Rng) -> Film {
  max_shift = rng.below(5)
  var subtitles = List<Subtitle>(), start = rng.below(4)
  for _ in 0..1 + rng.below(if max_shift < 3 { 4 } else { 2 }) {
    end = start + rng.below(9)
    subtitles.push(Subtitle { start, end, chars: rng.below(7) })
    start = max(start, end - 3 + rng.below(10))
  }

  var cuts = List<Int>()
  for _ in 0..rng.below(7) { cuts.push(rng.below(start + 6)) }

  rules = Rules {
    frame_rate: Rate { count: u32(3 + rng.below(3)), seconds: u32(1 + rng.below(2)) },
    reading_speed: Rate { count: u32(3 + rng.below(4)), seconds: u32(1 + rng.below(2)) },
    min_gap: u32(rng.below(4)),
    max_shift: u32(max_shift),
    before_cut: u32(rng.below(6)),
    after_cut: u32(rng.below(6)),
  }

  Film { subtitles, cuts, rules }
}

test "the library gives what a search of every timing gives" {
  set_time_limit(120s)
  var rng = random.new(1), adjusted = 0, listed = 0, both = 0
  for _ in 0..3_000 {
    film = random_film(edit rng)
    (subtitles, unmet) = film.by_library()
    expect (film, (subtitles, unmet)) == (film, film.by_search(run => film.timings(run)))

    adjusted += Int(subtitles != film.subtitles)
    listed += Int(not unmet.is_empty())
    both += Int(subtitles != film.subtitles and not unmet.is_empty())
  }

  // The films have to reach each outcome, or the comparison shows little.
  expect adjusted > 1_000 and listed > 500 and both > 20
}

// Returns a scene of real proportions, in which most subtitles are near enough to crowd the next.
fn random_scene(edit rng: random.Rng) -> Film {
  var subtitles = List<Subtitle>(), start = rng.below(20)
  for _ in 0..10 + rng.below(31) {
    length = 10 + rng.below(50)
    chars = if rng.below(30) == 0 { 2 * length } else { length * (30 + rng.below(60)) / 100 }
    subtitles.push(Subtitle { start, end: start + length, chars })
    start += length - 4 + rng.below(if rng.below(8) == 0 { 100 } else { 12 })
  }

  var cuts = List<Int>()
  for _ in 0..rng.below(2 * subtitles.size) { cuts.push(rng.below(start + 20)) }

  rules = Rules {
    frame_rate: Rate { count: 24_000, seconds: 1_001 },
    reading_speed: Rate { count: u32(15 + rng.below(6)), seconds: 1 },
    min_gap: u32(rng.below(5)),
    max_shift: u32(5 + rng.below(20)),
    before_cut: u32(rng.below(13)),
    after_cut: u32(rng.below(13)),
  }

  Film { subtitles, cuts, rules }
}

test "in long runs with wide shifts, the library gives what a search of every frame gives" {
  set_time_limit(120s)
  var rng = random.new(2), much_moved = 0, stuck_late = 0, several_listed = 0
  for _ in 0..200 {
    film = random_scene(edit rng)
    (subtitles, unmet) = film.by_library()
    expected = film.by_search(run => film.best_by_end(run).map(each => each.timing))
    expect (film, (subtitles, unmet)) == (film, expected)

    much_moved += Int(subtitles.count(subtitle => not film.subtitles.has(subtitle)) >= 10)
    stuck_late += Int(unmet.any(run => run.stuck_at - run.first >= 5))
    several_listed += Int(unmet.size >= 2)
  }

  // As above, the scenes have to reach each outcome.
  expect much_moved > 50 and stuck_late > 20 and several_listed > 20
}
