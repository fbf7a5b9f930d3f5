// Compares the library with two searches that use none of its logic. One tries every timing of a
// few subtitles, and the other tries every frame for each of many.

import random
import ../cutsnap { Run }
import ../house { Rate, Rules }

data Subtitle { start: Int, end: Int, chars: Int }
data Film { subtitles: List<Subtitle>, cuts: List<Int>, rules: Rules }

fn Film.is_allowed(self, subtitle: Subtitle) -> Bool {
  Subtitle { start, end, chars } = subtitle
  seconds_shown = F64(end - start) * F64(@rules.frame_rate.seconds) / F64(@rules.frame_rate.count)
  chars_read = seconds_shown * F64(@rules.reading_speed.count) / F64(@rules.reading_speed.seconds)

  // The rates here are small, so a real shortfall is far larger than this allowance for rounding.
  0 <= start < end
    and chars_read + 1e-9 >= F64(chars)
    and end - start >= @rules.min_duration
    and (@rules.max_duration == 0 or end - start <= @rules.max_duration)
    and (@rules.video_end == 0 or end <= @rules.video_end)
    and (@cuts.has(start) or not @cuts.any(cut => 0 < cut - start <= @rules.before_cut))
    and (@cuts.has(end) or not @cuts.any(cut => 0 < end - cut <= @rules.after_cut))
}

fn Film.is_trimmed(self, at: Int) -> Bool {
  @rules.video_end != 0 and @subtitles[at].start >= @rules.video_end
}

// Times for the first few subtitles, and which of them are listed.
data Timing {
  subtitles: List<Subtitle> = [],
  listed: List<Bool> = [],
  // How many are listed, the frames moved, those moved by the starts of subtitles that were too
  // long, and minus the boundaries on cuts.
  score: (Int, Int, Int, Int) = (0, 0, 0, 0),
}

// Whether this timing is the one that NOTES.md asks for, of the two.
fn Timing.beats(self, other: Timing) -> Bool {
  if @score != other.score { return @score < other.score }
  @times_backward() > other.times_backward()
}

fn Timing.times_backward(self) -> List<(Int, Int)> {
  @subtitles.reversed().map(subtitle => (subtitle.end, subtitle.start))
}

// Returns the next subtitle as it was given, which is listed, and at each time that's allowed.
fn Film.options(self, at: Int) -> List<(Subtitle, Bool)> {
  given = @subtitles[at]
  shift = Int(@rules.max_shift)
  var options: List<(Subtitle, Bool)> = [(given, true)]
  if @is_trimmed(at) { return options }
  for start in given.start - shift..=given.start + shift {
    for end in given.end - shift..=given.end + shift {
      moved = Subtitle { ..given, start, end }
      if @is_allowed(moved) { options.push((moved, false)) }
    }
  }

  options
}

fn Film.can_follow(self, timing: Timing, start: Int, is_listed: Bool) -> Bool {
  for i, other in reverse timing.subtitles {
    if start - other.end < @rules.min_gap and not (is_listed and timing.listed[i]) { return false }
  }

  (is_listed and timing.listed.last() == true) or not @blinks(timing.subtitles, start)
}

fn Film.blinks(self, earlier: [Subtitle], start: Int) -> Bool {
  if @is_trimmed(earlier.size) { return false }
  latest = earlier.max_by(subtitle => subtitle.end) else return false
  @rules.min_gap < start - latest.end < @rules.min_pause
}

fn Film.extended(self, timing: Timing, next: Subtitle, is_listed: Bool) -> Timing {
  given = @subtitles[timing.subtitles.size]
  was_too_long = @rules.max_duration != 0 and given.end - given.start > @rules.max_duration
  (listed, moved, drifted, off_cuts) = timing.score
  Timing {
    subtitles: timing.subtitles + [next],
    listed: timing.listed + [is_listed],
    score: (
      listed + Int(is_listed),
      moved + (next.start - given.start).abs() + (next.end - given.end).abs(),
      drifted + if was_too_long { (next.start - given.start).abs() } else { 0 },
      off_cuts - Int(@cuts.has(next.start)) - Int(@cuts.has(next.end)),
    ),
  }
}

fn best_of(timings: [Timing]) -> Timing {
  var best = 0
  for at, timing in timings {
    if timing.beats(timings[best]) { best = at }
  }

  timings[best]
}

fn Film.by_every_timing(self) -> Timing {
  var timings: List<Timing> = [Timing {}]
  for at in 0..@subtitles.size {
    var longer = List<Timing>()
    for (next, is_listed) in @options(at) {
      for timing in timings {
        if @can_follow(timing, next.start, is_listed) {
          longer.push(@extended(timing, next, is_listed))
        }
      }
    }

    timings = longer
  }

  best_of(timings)
}

// What may follow a timing depends only on its latest end, and on whether its last subtitle is
// listed. So this keeps just the best timing for each of those.
fn Film.by_every_frame(self) -> Timing {
  var timings: List<Timing> = [Timing {}]
  for at in 0..@subtitles.size {
    var best = Map<(Int, Bool), Timing>(), leads = Map<Int, List<Timing>>()
    for (next, is_listed) in @options(at) {
      if not is_listed and not leads.has(next.start) {
        fitting = timings.filter(timing => @can_follow(timing, next.start, false))
        leads[next.start] = if fitting.is_empty() { [] } else { [best_of(fitting)] }
      }

      for timing in if is_listed { timings[..] } else { leads[next.start][..] } {
        if not @can_follow(timing, next.start, is_listed) { continue }
        longer = @extended(timing, next, is_listed)
        key = (longer.subtitles.map(subtitle => subtitle.end).max() else never, is_listed)
        is_beaten = best.get(key) is some(other) and other.beats(longer)
        if not is_beaten { best[key] = longer }
      }
    }

    timings = best.values()
  }

  best_of(timings)
}

fn Film.could_be_crowded(self, at: Int) -> Bool {
  shift = Int(@rules.max_shift)
  @subtitles[..at].any(
    other => (@subtitles[at].start - shift) - (other.end + shift)
      < max(@rules.min_gap, @rules.min_pause)
  )
}

fn Film.report(self, timing: Timing) -> (List<Subtitle>, List<Run>) {
  subtitles = timing.subtitles
  var runs = List<Run>(), first = 0
  for end in 1..=subtitles.size {
    goes_on = end < subtitles.size and timing.listed[end] and @could_be_crowded(end)
    if timing.listed[first] and goes_on { continue }
    if timing.listed[first] {
      var at = first
      while @is_allowed(subtitles[at])
          and not @blinks(subtitles[..at], subtitles[at].start)
          and subtitles[..at].all(other => subtitles[at].start - other.end >= @rules.min_gap) {
        at += 1
      }

      runs.push(Run { first, end, stuck_at: at })
    }

    first = end
  }

  (subtitles, runs)
}

fn Film.by_library(self) -> (List<Subtitle>, List<Run>) {
  var starts = @subtitles.map(subtitle => u32(subtitle.start))
  var ends = @subtitles.map(subtitle => u32(subtitle.end))
  chars = @subtitles.map(subtitle => u32(subtitle.chars))
  runs = cutsnap.snap(edit starts, edit ends, chars, @cuts.map(cut => u32(cut)), @rules)
  subtitles =
    List.filled_by(starts.size, i => Subtitle { start: starts[i], end: ends[i], chars: chars[i] })

  (subtitles, runs)
}

// Returns a short, crowded film. Its subtitles may overlap, and its cuts are in no order.
fn random_film(edit rng: random.Rng) -> Film {
  max_shift = rng.below(5)
  var subtitles = List<Subtitle>(), start = rng.below(4)
  for _ in 0..1 + rng.below(if max_shift < 3 { 4 } else { 2 }) {
    end = start + rng.below(9)
    subtitles.push(Subtitle { start, end, chars: rng.below(7) })
    start = max(start, end - 3 + rng.below(10))
  }

  var cuts = List<Int>()
  for _ in 0..rng.below(7) { cuts.push(rng.below(start + 6)) }

  rules = Rules {
    frame_rate: Rate { count: u32(3 + rng.below(3)), seconds: u32(1 + rng.below(2)) },
    reading_speed: Rate { count: u32(3 + rng.below(4)), seconds: u32(1 + rng.below(2)) },
    min_gap: u32(rng.below(4)),
    max_shift: u32(max_shift),
    before_cut: u32(rng.below(6)),
    after_cut: u32(rng.below(6)),
  }

  Film { subtitles, cuts, rules }
}

test "the library gives what a search of every timing gives" {
  set_time_limit(120s)
  var rng = random.new(1), adjusted = 0, listed = 0, both = 0
  for _ in 0..3_000 {
    film = random_film(edit rng)
    (subtitles, runs) = film.by_library()
    expect (film, (subtitles, runs)) == (film, film.report(film.by_every_timing()))

    adjusted += Int(subtitles != film.subtitles)
    listed += Int(not runs.is_empty())
    both += Int(subtitles != film.subtitles and not runs.is_empty())
  }

  // The films have to reach each outcome, or the comparison shows little.
  expect adjusted > 1_000 and listed > 500 and both > 20
}

// Returns a scene of real proportions, in which most subtitles are near enough to crowd the next.
fn random_scene(edit rng: random.Rng) -> Film {
  var subtitles = List<Subtitle>(), start = rng.below(20)
  for _ in 0..10 + rng.below(31) {
    length = 10 + rng.below(50)
    chars = if rng.below(30) == 0 { 2 * length } else { length * (30 + rng.below(60)) / 100 }
    subtitles.push(Subtitle { start, end: start + length, chars })
    if rng.below(40) == 0 { continue }  // The next one starts along with it.
    start += length - 4 + rng.below(if rng.below(8) == 0 { 100 } else { 12 })
  }

  var cuts = List<Int>()
  for _ in 0..rng.below(2 * subtitles.size) { cuts.push(rng.below(start + 20)) }

  rules = Rules {
    frame_rate: Rate { count: 24_000, seconds: 1_001 },
    reading_speed: Rate { count: u32(15 + rng.below(6)), seconds: 1 },
    min_gap: u32(rng.below(5)),
    max_shift: u32(5 + rng.below(20)),
    before_cut: u32(rng.below(13)),
    after_cut: u32(rng.below(13)),
  }

  Film { subtitles, cuts, rules }
}

test "in long scenes with wide shifts, the library gives what a search of every frame gives" {
  set_time_limit(120s)
  var rng = random.new(2), much_moved = 0, stuck_late = 0, several_listed = 0
  for _ in 0..200 {
    film = random_scene(edit rng)
    (subtitles, runs) = film.by_library()
    expected = film.report(film.by_every_frame())
    expect (film, (subtitles, runs)) == (film, expected)

    much_moved += Int(subtitles.count(subtitle => not film.subtitles.has(subtitle)) >= 10)
    stuck_late += Int(runs.any(run => run.stuck_at > run.first))
    several_listed += Int(runs.size >= 2)
  }

  // As above, the scenes have to reach each outcome.
  expect much_moved > 50 and stuck_late > 20 and several_listed > 20
}

// Returns a heap of subtitles that overlap in every way. The numbers are few, so ties are common.
fn random_tangle(edit rng: random.Rng) -> Film {
  var subtitles = List<Subtitle>(), start = rng.below(4)
  for _ in 0..3 + rng.below(6) {
    length = rng.below(if rng.below(3) == 0 { 10 } else { 4 })
    subtitles.push(Subtitle { start, end: start + length, chars: rng.below(5) })
    start += rng.below(5)
  }

  var cuts = List<Int>()
  for _ in 0..rng.below(3) { cuts.push(rng.below(start + 6)) }

  rules = Rules {
    frame_rate: Rate { count: 1, seconds: 1 },
    reading_speed: Rate { count: 1, seconds: 1 },
    min_gap: u32(rng.below(3)),
    max_shift: u32(1 + rng.below(4)),
    before_cut: u32(rng.below(3)),
    after_cut: u32(rng.below(3)),
  }

  Film { subtitles, cuts, rules }
}

test "among overlaps and ties, the library gives what a search of every frame gives" {
  set_time_limit(120s)
  var rng = random.new(3), mixed = 0
  for _ in 0..10_000 {
    film = random_tangle(edit rng)
    (subtitles, runs) = film.by_library()
    expect (film, (subtitles, runs)) == (film, film.report(film.by_every_frame()))

    mixed += Int(subtitles != film.subtitles and not runs.is_empty())
  }

  expect mixed > 3_000
}

// Turns on some of the rules that are off at 0, for a film whose subtitles last about `length`.
fn Film.with_stricter_rules(take self, edit rng: random.Rng, length: Int) -> Film {
  if rng.below(3) > 0 { @rules.min_duration = u32(rng.below(length)) }
  if rng.below(3) > 0 {
    @rules.max_duration = @rules.min_duration + u32(rng.below(2 * length))
  }

  if rng.below(4) > 0 { @rules.min_pause = u32(rng.below(6 + length / 2)) }
  self
}

// Whether the stricter rules change the answer, and some of it is still adjusted.
fn Film.shows_stricter_rules(self) -> Bool {
  answer = @by_library()
  plain = Film { ..self, rules: Rules { ..@rules, min_duration: 0, max_duration: 0, min_pause: 0 } }
  answer != plain.by_library() and answer.0 != @subtitles
}

test "under stricter rules, the library gives what a search of every timing gives" {
  set_time_limit(120s)
  var rng = random.new(4), telling = 0
  for _ in 0..3_000 {
    film = random_film(edit rng).with_stricter_rules(edit rng, 6)
    expect (film, film.by_library()) == (film, film.report(film.by_every_timing()))
    telling += Int(film.shows_stricter_rules())
  }

  expect telling > 200
}

test "under stricter rules, long scenes get what a search of every frame gives" {
  set_time_limit(120s)
  var rng = random.new(5), telling = 0
  for _ in 0..200 {
    film = random_scene(edit rng).with_stricter_rules(edit rng, 40)
    expect (film, film.by_library()) == (film, film.report(film.by_every_frame()))
    telling += Int(film.shows_stricter_rules())
  }

  expect telling > 30
}

test "under stricter rules, overlaps and ties get what a search of every frame gives" {
  set_time_limit(120s)
  var rng = random.new(6), telling = 0
  for _ in 0..10_000 {
    film = random_tangle(edit rng).with_stricter_rules(edit rng, 4)
    expect (film, film.by_library()) == (film, film.report(film.by_every_frame()))
    telling += Int(film.shows_stricter_rules())
  }

  expect telling > 1_000
}

// Ends the video near the end of one of the last three subtitles. The stricter rules may be on too.
fn Film.with_video_end(take self, edit rng: random.Rng, length: Int) -> Film {
  near = @subtitles[@subtitles.size - 1 - rng.below(min(3, @subtitles.size))].end
  reach = Int(@rules.max_shift) + 2
  @rules.video_end = u32(max(near - reach + rng.below(2 * reach), 1))
  if rng.below(2) == 0 { self } else { @with_stricter_rules(edit rng, length) }
}

// Whether the video's end changes the times, and some of them are still adjusted.
fn Film.shows_video_end(self) -> Bool {
  times = @by_library().0
  endless = Film { ..self, rules: Rules { ..@rules, video_end: 0 } }
  times != endless.by_library().0 and times != @subtitles
}

test "where the video ends, the library gives what a search of every timing gives" {
  set_time_limit(120s)
  var rng = random.new(7), telling = 0
  for _ in 0..3_000 {
    film = random_film(edit rng).with_video_end(edit rng, 6)
    expect (film, film.by_library()) == (film, film.report(film.by_every_timing()))
    telling += Int(film.shows_video_end())
  }

  expect telling > 200
}

test "where the video ends, long scenes get what a search of every frame gives" {
  set_time_limit(120s)
  var rng = random.new(8), telling = 0
  for _ in 0..200 {
    film = random_scene(edit rng).with_video_end(edit rng, 40)
    expect (film, film.by_library()) == (film, film.report(film.by_every_frame()))
    telling += Int(film.shows_video_end())
  }

  expect telling > 30
}

test "where the video ends, overlaps and ties get what a search of every frame gives" {
  set_time_limit(120s)
  var rng = random.new(9), telling = 0
  for _ in 0..10_000 {
    film = random_tangle(edit rng).with_video_end(edit rng, 4)
    expect (film, film.by_library()) == (film, film.report(film.by_every_frame()))
    telling += Int(film.shows_video_end())
  }

  expect telling > 1_000
}

// Ends the video on the start of any subtitle, or a little before it, with the stricter rules on.
fn Film.with_trimmed_footage(take self, edit rng: random.Rng, length: Int) -> Film {
  first_trimmed = @subtitles[rng.below(@subtitles.size)]
  @rules.video_end = u32(max(first_trimmed.start - rng.below(2 + length / 4), 1))
  @with_stricter_rules(edit rng, length)
}

// Whether the last subtitle that's shown is unlisted, and ends less than a pause before the next.
fn Film.nears_trimmed_footage(self, timing: Timing) -> Bool {
  shown = @subtitles.count(subtitle => subtitle.start < @rules.video_end)
  0 < shown < @subtitles.size
    and not timing.listed[shown - 1]
    and @subtitles[shown].start - timing.subtitles[shown - 1].end < @rules.min_pause
}

test "with trimmed footage, the library gives what a search of every frame gives" {
  set_time_limit(120s)
  var rng = random.new(10), telling = 0
  for round in 0..10_000 {
    film = if round % 100 == 0 {
      random_scene(edit rng).with_trimmed_footage(edit rng, 40)
    } else {
      random_tangle(edit rng).with_trimmed_footage(edit rng, 4)
    }

    best = film.by_every_frame()
    expect (film, film.by_library()) == (film, film.report(best))
    telling += Int(film.nears_trimmed_footage(best))
  }

  expect telling > 500
}
