// Compares the library with two searches that use none of its logic. One tries every timing of a
// few subtitles, and the other tries every frame for each of many.

import random
import ../cutsnap { Run }
import ../house { Rate, Rules }

// ---- The models ----

data Subtitle { start: Int, end: Int, chars: Int }
data Film { subtitles: List<Subtitle>, cuts: List<Int>, rules: Rules }

fn Film.is_allowed(self, subtitle: Subtitle) -> Bool {
  Subtitle { start, end, chars } = subtitle
  seconds_shown = F64(end - start) * F64(@rules.frame_rate.seconds) / F64(@rules.frame_rate.count)
  chars_read = seconds_shown * F64(@rules.reading_speed.count) / F64(@rules.reading_speed.seconds)

  // The rates here are small, so a real shortfall is far larger than this allowance for rounding.
  0 <= start < end
    and chars_read + 1e-9 >= F64(chars)
    and end - start >= @rules.min_duration
    and (@rules.max_duration == 0 or end - start <= @rules.max_duration)
    and (@rules.video_end == 0 or end <= @rules.video_end)
    and (@cuts.has(start) or not @cuts.any(cut => 0 < cut - start <= @rules.before_cut))
    and (@cuts.has(end) or not @cuts.any(cut => 0 < end - cut <= @rules.after_cut))
}

fn Film.is_trimmed(self, at: Int) -> Bool {
  @rules.video_end != 0 and @subtitles[at].start >= @rules.video_end
}

// Times for the first few subtitles, and which of them are listed.
data Timing {
  subtitles: List<Subtitle> = [],
  listed: List<Bool> = [],
  // How many are listed, the frames moved, those moved by the starts of subtitles that were too
  // long, and minus the boundaries on cuts.
  score: (Int, Int, Int, Int) = (0, 0, 0, 0),
}

// Whether this timing is the one that README.md and NOTES.md ask for, of the two.
fn Timing.beats(self, other: Timing) -> Bool {
  if @score != other.score { return @score < other.score }
  @times_backward() > other.times_backward()
}

fn Timing.times_backward(self) -> List<(Int, Int)> {
  @subtitles.reversed().map(subtitle => (subtitle.end, subtitle.start))
}

// Returns the next subtitle as it was given, which is listed, and at each time that's allowed.
fn Film.options(self, at: Int) -> List<(Subtitle, Bool)> {
  given = @subtitles[at]
  shift = Int(@rules.max_shift)
  var options: List<(Subtitle, Bool)> = [(given, true)]
  if @is_trimmed(at) { return options }
  for start in given.start - shift..=given.start + shift {
    for end in given.end - shift..=given.end + shift {
      moved = Subtitle { ..given, start, end }
      if @is_allowed(moved) { options.push((moved, false)) }
    }
  }

  options
}

fn Film.can_follow(self, timing: Timing, start: Int, is_listed: Bool) -> Bool {
  for i, other in reverse timing.subtitles {
    if start - other.end < @rules.min_gap and not (is_listed and timing.listed[i]) { return false }
  }

  (is_listed and timing.listed.last() == true) or not @blinks(timing.subtitles, start)
}

fn Film.blinks(self, earlier: [Subtitle], start: Int) -> Bool {
  if @is_trimmed(earlier.size) { return false }
  latest = earlier.max_by(subtitle => subtitle.end) else return false
  @rules.min_gap < start - latest.end < @rules.min_pause
}

fn Film.extended(self, timing: Timing, next: Subtitle, is_listed: Bool) -> Timing {
  given = @subtitles[timing.subtitles.size]
  was_too_long = @rules.max_duration != 0 and given.end - given.start > @rules.max_duration
  (listed, moved, drifted, off_cuts) = timing.score
  Timing {
    subtitles: timing.subtitles + [next],
    listed: timing.listed + [is_listed],
    score: (
      listed + Int(is_listed),
      moved + (next.start - given.start).abs() + (next.end - given.end).abs(),
      drifted + if was_too_long { (next.start - given.start).abs() } else { 0 },
      off_cuts - Int(@cuts.has(next.start)) - Int(@cuts.has(next.end)),
    ),
  }
}

fn best_of(timings: [Timing]) -> Timing {
  var best = 0
  for at, timing in timings {
    if timing.beats(timings[best]) { best = at }
  }

  timings[best]
}

fn Film.by_every_timing(self) -> Timing {
  var timings: List<Timing> = [Timing {}]
  for at in 0..@subtitles.size {
    var longer = List<Timing>()
    for (next, is_listed) in @options(at) {
      for timing in timings {
        if @can_follow(timing, next.start, is_listed) {
          longer.push(@extended(timing, next, is_listed))
        }
      }
    }

    timings = longer
  }

  best_of(timings)
}

// What may follow a timing depends only on its latest end, and on whether its last subtitle is
// listed. So this keeps just the best timing for each of those.
fn Film.by_every_frame(self) -> Timing {
  var timings: List<Timing> = [Timing {}]
  for at in 0..@subtitles.size {
    var best = Map<(Int, Bool), Timing>(), leads = Map<Int, List<Timing>>()
    for (next, is_listed) in @options(at) {
      if not is_listed and not leads.has(next.start) {
        fitting = timings.filter(timing => @can_follow(timing, next.start, false))
        leads[next.start] = if fitting.is_empty() { [] } else { [best_of(fitting)] }
      }

      for timing in if is_listed { timings[..] } else { leads[next.start][..] } {
        if not @can_follow(timing, next.start, is_listed) { continue }
        longer = @extended(timing, next, is_listed)
        key = (longer.subtitles.map(subtitle => subtitle.end).max() else never, is_listed)
        is_beaten = best.get(key) is some(other) and other.beats(longer)
        if not is_beaten { best[key] = longer }
      }
    }

    timings = best.values()
  }

  best_of(timings)
}

fn Film.could_be_crowded(self, at: Int) -> Bool {
  shift = Int(@rules.max_shift)
  @subtitles[..at].any(
    other => (@subtitles[at].start - shift) - (other.end + shift)
      < max(@rules.min_gap, @rules.min_pause)
  )
}

fn Film.report(self, timing: Timing) -> (List<Subtitle>, List<Run>) {
  subtitles = timing.subtitles
  var runs = List<Run>(), first = 0
  for end in 1..=subtitles.size {
    goes_on = end < subtitles.size and timing.listed[end] and @could_be_crowded(end)
    if timing.listed[first] and goes_on { continue }
    if timing.listed[first] {
      var at = first
      while @is_allowed(subtitles[at])
          and not @blinks(subtitles[..at], subtitles[at].start)
          and subtitles[..at].all(other => subtitles[at].start - other.end >= @rules.min_gap) {
        at += 1
      }

      runs.push(Run { first, end, stuck_at: at })
    }

    first = end
  }

  (subtitles, runs)
}

fn Film.by_library(self) -> (List<Subtitle>, List<Run>) {
  var starts = @subtitles.map(subtitle => u32(subtitle.start))
  var ends = @subtitles.map(subtitle => u32(subtitle.end))
  chars = @subtitles.map(subtitle => u32(subtitle.chars))
  runs = cutsnap.snap(edit starts, edit ends, chars, @cuts.map(cut => u32(cut)), @rules)
  subtitles =
    List.filled_by(starts.size, i => Subtitle { start: starts[i], end: ends[i], chars: chars[i] })

  (subtitles, runs)
}

// ---- Random films ----

// Returns a short, crowded film. Its subtitles may overlap, and its cuts are in no order.
fn random_sketch(edit rng: random.Rng) -> Film {
  max_shift = rng.below(5)
  var subtitles = List<Subtitle>(), start = rng.below(4)
  for _ in 0..1 + rng.below(if max_shift < 3 { 4 } else { 2 }) {
    end = start + rng.below(9)
    subtitles.push(Subtitle { start, end, chars: rng.below(7) })
    start = max(start, end - 3 + rng.below(10))
  }

  var cuts = List<Int>()
  for _ in 0..rng.below(7) { cuts.push(rng.below(start + 6)) }

  rules = Rules {
    frame_rate: Rate { count: u32(3 + rng.below(3)), seconds: u32(1 + rng.below(2)) },
    reading_speed: Rate { count: u32(3 + rng.below(4)), seconds: u32(1 + rng.below(2)) },
    min_gap: u32(rng.below(4)),
    max_shift: u32(max_shift),
    before_cut: u32(rng.below(6)),
    after_cut: u32(rng.below(6)),
  }

  Film { subtitles, cuts, rules }
}

// Returns a scene of real proportions, in which most subtitles are near enough to crowd the next.
fn random_scene(edit rng: random.Rng) -> Film {
  var subtitles = List<Subtitle>(), start = rng.below(20)
  for _ in 0..10 + rng.below(31) {
    length = 10 + rng.below(50)
    chars = if rng.below(30) == 0 { 2 * length } else { length * (30 + rng.below(60)) / 100 }
    subtitles.push(Subtitle { start, end: start + length, chars })
    if rng.below(40) == 0 { continue }  // The next one starts along with it.
    start += length - 4 + rng.below(if rng.below(8) == 0 { 100 } else { 12 })
  }

  var cuts = List<Int>()
  for _ in 0..rng.below(2 * subtitles.size) { cuts.push(rng.below(start + 20)) }

  rules = Rules {
    frame_rate: Rate { count: 24_000, seconds: 1_001 },
    reading_speed: Rate { count: u32(15 + rng.below(6)), seconds: 1 },
    min_gap: u32(rng.below(5)),
    max_shift: u32(5 + rng.below(20)),
    before_cut: u32(rng.below(13)),
    after_cut: u32(rng.below(13)),
  }

  Film { subtitles, cuts, rules }
}

// Returns a heap of subtitles that overlap in every way. The numbers are few, so ties are common.
fn random_tangle(edit rng: random.Rng) -> Film {
  var subtitles = List<Subtitle>(), start = rng.below(4)
  for _ in 0..3 + rng.below(6) {
    length = rng.below(if rng.below(3) == 0 { 10 } else { 4 })
    subtitles.push(Subtitle { start, end: start + length, chars: rng.below(5) })
    start += rng.below(5)
  }

  var cuts = List<Int>()
  for _ in 0..rng.below(3) { cuts.push(rng.below(start + 6)) }

  rules = Rules {
    frame_rate: Rate { count: 1, seconds: 1 },
    reading_speed: Rate { count: 1, seconds: 1 },
    min_gap: u32(rng.below(3)),
    max_shift: u32(1 + rng.below(4)),
    before_cut: u32(rng.below(3)),
    after_cut: u32(rng.below(3)),
  }

  Film { subtitles, cuts, rules }
}

// The kinds of film, how many of each a test tries, and about how long their subtitles last.
table Kind | rounds: Int | length: Int {
  sketch   | 3_000       | 6
  scene    | 200         | 40
  tangle   | 10_000      | 4
}

fn Kind.random_film(self, edit rng: random.Rng) -> Film {
  match self {
    :sketch => random_sketch(edit rng)
    :scene => random_scene(edit rng)
    :tangle => random_tangle(edit rng)
  }
}

// Limits how long subtitles and blanks last, in some ways, where subtitles last about `length`.
fn Film.with_pacing(take self, edit rng: random.Rng, length: Int) -> Film {
  if rng.below(3) > 0 { @rules.min_duration = u32(rng.below(length)) }
  if rng.below(3) > 0 {
    @rules.max_duration = @rules.min_duration + u32(rng.below(2 * length))
  }

  if rng.below(4) > 0 { @rules.min_pause = u32(rng.below(6 + length / 2)) }
  self
}

// Ends the video near the end of one of the last three subtitles. The film may be paced too.
fn Film.with_video_end(take self, edit rng: random.Rng, length: Int) -> Film {
  near = @subtitles[@subtitles.size - 1 - rng.below(min(3, @subtitles.size))].end
  reach = Int(@rules.max_shift) + 2
  @rules.video_end = u32(max(near - reach + rng.below(2 * reach), 1))
  if rng.below(2) == 0 { self } else { @with_pacing(edit rng, length) }
}

// Ends the video on the start of any subtitle, or a little before it, and paces the film.
fn Film.with_trimmed_footage(take self, edit rng: random.Rng, length: Int) -> Film {
  first_trimmed = @subtitles[rng.below(@subtitles.size)]
  @rules.video_end = u32(max(first_trimmed.start - rng.below(2 + length / 4), 1))
  @with_pacing(edit rng, length)
}

// ---- The comparisons ----

// A film, and the answer that the library and a model agree on.
data Trial { film: Film, best: Timing, runs: List<Run> }

// Expects the library to agree with a model on each of the films, which are made from the round's
// number. Only sketches are short enough for a search of every timing.
fn compare(kind: Kind, seed: Int, make_film: fn(edit random.Rng, Int) -> Film) -> List<Trial> {
  var rng = random.new(seed), trials = List<Trial>()
  for round in 0..kind.rounds {
    film = make_film(edit rng, round)
    best = if kind is :sketch { film.by_every_timing() } else { film.by_every_frame() }
    answer = film.by_library()
    expect (film, answer) == (film, film.report(best))
    trials.push(Trial { film, best, runs: answer.1 })
  }

  trials
}

fn Trial.is_adjusted(self) -> Bool { @best.subtitles != @film.subtitles }
fn Trial.has_listed(self) -> Bool { not @runs.is_empty() }

fn Trial.moved_count(self) -> Int {
  @best.subtitles.count(subtitle => not @film.subtitles.has(subtitle))
}

// Whether pacing changes the answer, and some of it is still adjusted.
fn Trial.shows_pacing(self) -> Bool {
  rules = Rules { ..@film.rules, min_duration: 0, max_duration: 0, min_pause: 0 }
  @is_adjusted() and (@best.subtitles, @runs) != Film { ..@film, rules }.by_library()
}

// Whether the video's end changes the times, and some of them are still adjusted.
fn Trial.shows_video_end(self) -> Bool {
  rules = Rules { ..@film.rules, video_end: 0 }
  @is_adjusted() and @best.subtitles != Film { ..@film, rules }.by_library().0
}

// Whether the last subtitle that's shown is unlisted, and ends less than a pause before the next.
fn Trial.nears_trimmed_footage(self) -> Bool {
  Film { subtitles, rules, .. } = @film
  shown = subtitles.count(subtitle => subtitle.start < rules.video_end)
  0 < shown < subtitles.size
    and not @best.listed[shown - 1]
    and subtitles[shown].start - @best.subtitles[shown - 1].end < rules.min_pause
}

// Each test also counts the films that reach its outcomes, or else it could show little.

test "the library gives what a search of every timing gives" {
  set_time_limit(120s)
  trials = compare(:sketch, 1, (edit rng, _) => random_sketch(edit rng))
  expect trials.count(trial => trial.is_adjusted()) > 1_000
  expect trials.count(trial => trial.has_listed()) > 500
  expect trials.count(trial => trial.is_adjusted() and trial.has_listed()) > 20
}

test "in long scenes with wide shifts, the library gives what a search of every frame gives" {
  set_time_limit(120s)
  trials = compare(:scene, 2, (edit rng, _) => random_scene(edit rng))
  expect trials.count(trial => trial.moved_count() >= 10) > 50
  expect trials.count(trial => trial.runs.any(run => run.stuck_at > run.first)) > 20
  expect trials.count(trial => trial.runs.size >= 2) > 20
}

test "among overlaps and ties, the library gives what a search of every frame gives" {
  set_time_limit(120s)
  trials = compare(:tangle, 3, (edit rng, _) => random_tangle(edit rng))
  expect trials.count(trial => trial.is_adjusted() and trial.has_listed()) > 3_000
}

test "with limits on durations and blanks, the library agrees with the models" {
  set_time_limit(120s)
  (kind, seed, enough) = each((Kind.sketch, 4, 200), (Kind.scene, 5, 30), (Kind.tangle, 6, 1_000))
  trials = compare(kind, seed, (edit rng, _) => {
    kind.random_film(edit rng).with_pacing(edit rng, kind.length)
  })

  expect trials.count(trial => trial.shows_pacing()) > enough
}

test "where the video ends, the library agrees with the models" {
  set_time_limit(120s)
  (kind, seed, enough) = each((Kind.sketch, 7, 200), (Kind.scene, 8, 30), (Kind.tangle, 9, 1_000))
  trials = compare(kind, seed, (edit rng, _) => {
    kind.random_film(edit rng).with_video_end(edit rng, kind.length)
  })

  expect trials.count(trial => trial.shows_video_end()) > enough
}

test "with trimmed footage, the library gives what a search of every frame gives" {
  set_time_limit(120s)
  trials = compare(:tangle, 10, (edit rng, round) => {
    kind = if round % 100 == 0 { Kind.scene } else { Kind.tangle }
    kind.random_film(edit rng).with_trimmed_footage(edit rng, kind.length)
  })

  expect trials.count(trial => trial.nears_trimmed_footage()) > 500
}
