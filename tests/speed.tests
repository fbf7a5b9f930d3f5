// Tests that odd input doesn't make a call slow. Stet fails a test that takes too many steps,
// unless it calls `set_time_limit`, so these mustn't.

import ../cutsnap { Run }
import ../house { Rules, last_frame }
import ./helpers { Snapped, Subtitle, fast_reader, paced, run, slow_reader, snapped, times_of }

const hour = 24 * 3_600  // In frames.
const unlimited = Rules { ..fast_reader, max_shift: last_frame }

type Position = Int where 0 <= it < 1_999
type Hours = Int where 1 <= it <= 10

// A film that meets the fast reader's rules. Each subtitle has just the time that it takes to read.
fn steady_film() -> List<Subtitle> {
  List.filled_by(2_000, i => (u32(100 * i), u32(100 * i + 90), u32(90)))
}

// A film that meets the paced rules, with a pause after every third subtitle.
fn paced_film() -> List<Subtitle> {
  List.filled_by(
    1_200,
    i => (u32(100 * i), u32(100 * i + if i % 3 == 2 { 70 } else { 98 }), u32(30)),
  )
}

// ---- Late ends ----

test "an end that was typed ten hours late doesn't slow the rest of the film" {
  var film = steady_film()
  var times = times_of(film)
  film[10].1 += 10 * hour
  times[10].1 = 1_098
  expect snapped(film, [], unlimited) == Snapped { times }
}

test "a late end anywhere is pulled back quickly, however much shift is allowed" (
  at: Position,
  late_by: Hours,
  max_shift: u32,
) {
  var film = steady_film()
  var times = times_of(film)
  film[at].1 += u32(late_by * hour)
  times[at].1 += 8
  rules = Rules { ..fast_reader, max_shift: max(max_shift, u32(late_by * hour)) }
  expect snapped(film, [], rules) == Snapped { times }
}

test "under paced rules too, an end that's an hour late doesn't slow the rest" {
  var film = paced_film()
  film[10].1 += hour
  expect snapped(film, [], Rules { ..paced, max_shift: last_frame }).runs == []
  expect snapped(film, [], paced).runs == [run(10, 875, 10)]
}

// ---- Wide margins ----

test "a wide margin is crossed at once" {
  rules = Rules { ..unlimited, before_cut: last_frame }
  expect snapped([(1_000, 1_100, 5)], [4_000_000_000], rules)
    == Snapped { times: [(4_000_000_000, 4_000_000_009)] }
}

test "under paced rules too, a wide margin is crossed at once" {
  rules = Rules { ..paced, max_shift: last_frame, before_cut: last_frame }
  expect snapped([(1_000, 1_100, 5)], [4_000_000_000], rules)
    == Snapped { times: [(4_000_000_000, 4_000_000_020)] }
}

test "a start and an end cross margins of any width quickly" (width: u32) {
  cut = Int(width) / 3 + 1
  rules = Rules { ..unlimited, before_cut: u32(cut), after_cut: u32(cut) }

  // The start can't leave its margin by going earlier. The end then lands in the margin after it.
  expect snapped([(0, 1, 1)], [u32(cut)], rules)
    == Snapped { times: [(u32(cut), u32(2 * cut + 1))] }
}

// ---- Subtitles that can't be mended ----

test "one impossible subtitle in a crowded film is the only one that's listed" {
  var film = List.filled_by(2_000, i => (u32(100 * i), u32(100 * i + 99), u32(20)))
  film[1_000].2 = 1_000
  var times = film.map(subtitle => (subtitle.0 + 1, subtitle.1))
  times[0].0 = 0
  times[999].1 -= 1
  times[1_000].0 -= 1
  expect snapped(film, [], Rules { ..slow_reader, max_shift: 120 })
    == Snapped { times, runs: [run(1_000, 1_001, 1_000)] }
}

test "a subtitle that no shift could mend doesn't slow the rest of the film" (
  at: Position,
  max_shift: u32,
) {
  var film = steady_film().map(subtitle => (subtitle.0, subtitle.1, subtitle.2 / 2))
  film[at].2 = last_frame
  expect snapped(film, [], Rules { ..slow_reader, max_shift })
    == Snapped { times: times_of(film), runs: [run(at, at + 1, at)] }
}

test "under paced rules too, a shift without limit costs only what's needed" {
  var film = paced_film()
  var times = times_of(film)
  film[300].1 -= 3
  film[602].2 = 85
  expect snapped(film, [], Rules { ..paced, max_shift: last_frame })
    == Snapped { times, runs: [run(602, 603, 602)] }
}

test "a tie isn't traced all the way back for each subtitle of a long run" {
  (run_size, min_pause) = each((100_000, 0), (50_000, 3))

  // Either of the first two can be mended, by moving 10 frames. The rest can't be.
  var film: List<Subtitle> = [(0, 90, 100), (100, 200, 100)]
  film.grow_by(run_size, (195, 196, 99))
  var times = times_of(film)
  times[0].1 = 100
  rules = Rules { ..fast_reader, min_gap: 0, max_shift: 10, min_pause: u32(min_pause) }
  expect snapped(film, [], rules) == Snapped { times, runs: [run(1, film.size, 2)] }
}

// ---- The video's end ----

test "a subtitle that's any way past the video's end is brought back or listed quickly" (
  late_by: u32,
) {
  var film = paced_film()
  var times = times_of(film)
  start = 120_000 + min(late_by, last_frame - 120_060)
  is_trimmed = start >= 120_060
  film.push((start, start + 60, 30))
  times.push(if is_trimmed { (start, start + 60) } else { (120_000, 120_060) })
  runs: List<Run> = if is_trimmed { [run(1_200, 1_201, 1_200)] } else { [] }
  rules = Rules { ..paced, max_shift: last_frame, max_duration: each(0, 168), video_end: 120_060 }
  expect snapped(film, [], rules) == Snapped { times, runs }
}

test "a video that's too short for any subtitle lists them all quickly" (max_shift: u32) {
  film = paced_film()
  answer = snapped(film, [], Rules { ..paced, max_shift, video_end: 59 })
  expect answer.times == times_of(film)
  expect answer.runs.sum(listed => listed.end - listed.first) == film.size
}
