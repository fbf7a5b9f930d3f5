// Compares the library with a search of every timing, which uses none of the library's logic.

import random
import ../cutsnap { Run }
import ../house { Rate, Rules }

data Subtitle { start: Int, end: Int, chars: Int }
data Film { subtitles: List<Subtitle>, cuts: List<Int>, rules: Rules }

fn Film.is_allowed(self, subtitle: Subtitle) -> Bool {
  Subtitle { start, end, chars } = subtitle
  seconds_shown = F64(end - start) * F64(@rules.frame_rate.seconds) / F64(@rules.frame_rate.count)
  chars_read = seconds_shown * F64(@rules.reading_speed.count) / F64(@rules.reading_speed.seconds)

  // The rates here are small, so a real shortfall is far larger than this allowance for rounding.
  0 <= start < end
    and chars_read + 1e-9 >= F64(chars)
    and (@cuts.has(start) or not @cuts.any(cut => 0 < cut - start <= @rules.before_cut))
    and (@cuts.has(end) or not @cuts.any(cut => 0 < end - cut <= @rules.after_cut))
}

// Returns every timing of these subtitles that meets the rules, from the earliest to the latest.
fn Film.timings(self, subtitles: [Subtitle]) -> List<List<Subtitle>> {
  last = subtitles.last() else return [[]]
  shift = Int(@rules.max_shift)
  var all = List<List<Subtitle>>()
  for earlier in @timings(subtitles[..subtitles.size - 1]) {
    for start in last.start - shift..=last.start + shift {
      for end in last.end - shift..=last.end + shift {
        moved = Subtitle { ..last, start, end }
        if @is_allowed(moved) and earlier.all(other => start - other.end >= @rules.min_gap) {
          all.push(earlier + [moved])
        }
      }
    }
  }

  all
}

// The least of these is the timing that NOTES.md asks for.
fn Film.rank(self, original: [Subtitle], timing: [Subtitle]) -> (Int, Int, Int) {
  var moved = 0, on_cuts = 0, lateness = 0
  for i, subtitle in timing {
    moved += (subtitle.start - original[i].start).abs() + (subtitle.end - original[i].end).abs()
    on_cuts += Int(@cuts.has(subtitle.start)) + Int(@cuts.has(subtitle.end))
    lateness += subtitle.start + subtitle.end
  }

  (moved, -on_cuts, -lateness)
}

fn Film.could_be_crowded(self, at: Int) -> Bool {
  shift = Int(@rules.max_shift)
  at < @subtitles.size and @subtitles[..at].any(other => {
    (@subtitles[at].start - shift) - (other.end + shift) < @rules.min_gap
  })
}

fn Film.by_search(self) -> (List<Subtitle>, List<Run>) {
  var subtitles = List<Subtitle>(), unmet = List<Run>()
  for end in 1..=@subtitles.size {
    if @could_be_crowded(end) { continue }
    first = subtitles.size
    run = @subtitles[first..end]
    if @timings(run).min_by(timing => @rank(run, timing)) is some(best) {
      subtitles.extend(best)
    } else {
      var stuck_at = first
      while not @timings(@subtitles[first..stuck_at + 1]).is_empty() { stuck_at += 1 }
      subtitles.extend(run)
      unmet.push(Run { first, end, stuck_at })
    }
  }

  (subtitles, unmet)
}

fn Film.by_library(self) -> (List<Subtitle>, List<Run>) {
  var starts = @subtitles.map(subtitle => u32(subtitle.start))
  var ends = @subtitles.map(subtitle => u32(subtitle.end))
  chars = @subtitles.map(subtitle => u32(subtitle.chars))
  unmet = cutsnap.snap(edit starts, edit ends, chars, @cuts.map(cut => u32(cut)), @rules)
  subtitles =
    List.filled_by(starts.size, i => Subtitle { start: starts[i], end: ends[i], chars: chars[i] })

  (subtitles, unmet)
}

// Returns a short, crowded film. Its subtitles may overlap, and its cuts are in no order.
fn random_film(edit rng: random.Rng) -> Film {
  max_shift = rng.below(5)
  var subtitles = List<Subtitle>(), start = rng.below(4)
  for _ in 0..1 + rng.below(if max_shift < 3 { 4 } else { 2 }) {
    end = start + rng.below(9)
    subtitles.push(Subtitle { start, end, chars: rng.below(7) })
    start = max(start, end - 3 + rng.below(10))
  }

  var cuts = List<Int>()
  for _ in 0..rng.below(7) { cuts.push(rng.below(start + 6)) }

  rules = Rules {
    frame_rate: Rate { count: u32(3 + rng.below(3)), seconds: u32(1 + rng.below(2)) },
    reading_speed: Rate { count: u32(3 + rng.below(4)), seconds: u32(1 + rng.below(2)) },
    min_gap: u32(rng.below(4)),
    max_shift: u32(max_shift),
    before_cut: u32(rng.below(6)),
    after_cut: u32(rng.below(6)),
  }

  Film { subtitles, cuts, rules }
}

test "the library gives what a search of every timing gives" {
  set_time_limit(120s)
  var rng = random.new(1), adjusted = 0, listed = 0, both = 0
  for _ in 0..3_000 {
    film = random_film(edit rng)
    (subtitles, unmet) = film.by_library()
    expect (film, (subtitles, unmet)) == (film, film.by_search())

    adjusted += Int(subtitles != film.subtitles)
    listed += Int(not unmet.is_empty())
    both += Int(subtitles != film.subtitles and not unmet.is_empty())
  }

  // The films have to reach each outcome, or the comparison shows little.
  expect adjusted > 1_000 and listed > 500 and both > 20
}
