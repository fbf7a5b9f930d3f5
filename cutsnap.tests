import ./house { Rate, last_frame }

// At these rates, a character takes one frame to read.
const usual = Rules {
  frame_rate: Rate { count: 24, seconds: 1 },
  reading_speed: Rate { count: 24, seconds: 1 },
  min_gap: 2,
  max_shift: 6,
  before_cut: 8,
  after_cut: 8,
}

data Snapped { times: List<(u32, u32)>, runs: List<Run> = [] }

// Each subtitle is its start, its end and its count of characters.
fn snapped(subtitles: [(u32, u32, u32)], cuts: [u32] = [], rules: Rules = usual) -> Snapped {
  var starts = subtitles.map(subtitle => subtitle.0), ends = subtitles.map(subtitle => subtitle.1)
  runs = snap(edit starts, edit ends, subtitles.map(subtitle => subtitle.2), cuts, rules)
  Snapped { times: List.filled_by(starts.size, i => (starts[i], ends[i])), runs }
}

test "subtitles that meet the rules aren't touched" {
  expect snapped([], [5]) == Snapped { times: [] }
  expect snapped([(101, 150, 49), (152, 199, 20)], [100, 200])
    == Snapped { times: [(101, 150), (152, 199)] }
}

test "a start just before a cut and an end just after one snap to them" {
  expect snapped([(97, 202, 30)], [200, 100]) == Snapped { times: [(100, 200)] }
}

test "a boundary moves away from a cut if that's the shorter way" {
  expect snapped([(93, 207, 30)], [100, 200]) == Snapped { times: [(91, 209)] }
}

test "a subtitle that's too quick to read stays longer, and pushes the next one" {
  expect snapped([(100, 120, 30), (124, 180, 30)]) == Snapped { times: [(94, 124), (126, 180)] }
}

test "overlapping subtitles are parted" {
  expect snapped([(100, 150, 30), (147, 200, 30)]) == Snapped { times: [(100, 150), (152, 200)] }
}

test "a subtitle that can't be mended keeps its times, and the others are adjusted" {
  subtitles: List<(u32, u32, u32)> = [
    (10, 40, 32),
    (97, 130, 10),
    (131, 150, 60),
    (150, 180, 10),
    (297, 340, 10),
  ]

  expect snapped(subtitles, [100, 300]) == Snapped {
    times: [(10, 42), (100, 129), (131, 150), (152, 180), (300, 340)],
    runs: [Run { first: 2, end: 3, stuck_at: 2 }],
  }
}

test "with no shift allowed, what breaks a rule is only listed" {
  expect snapped([(10, 40, 5), (42, 60, 5), (97, 130, 5)], [100], Rules { ..usual, max_shift: 0 })
    == Snapped {
      times: [(10, 40), (42, 60), (97, 130)],
      runs: [Run { first: 2, end: 3, stuck_at: 2 }],
    }
}

test "a subtitle at the first or the last frame grows inward" {
  expect snapped([(0, 0, 4), (last_frame, last_frame, 4)])
    == Snapped { times: [(0, 4), (last_frame - 4, last_frame)] }
}

test "refused input is left as it was" {
  var starts: List<u32> = [97, 50], ends: List<u32> = [130, 60]
  expect snap(edit starts, edit ends, [5, 5], [100], usual) fails :out_of_order(1)
  expect starts == [97, 50] and ends == [130, 60]
}

test "a rate with a zero in it is refused" {
  rate = each(Rate { count: 0, seconds: 1 }, Rate { count: 24, seconds: 0 })
  expect snapped([], [], Rules { ..usual, frame_rate: rate }) fails :zero_rate
  expect snapped([], [], Rules { ..usual, reading_speed: rate }) fails :zero_rate
}

// At these rates, a character takes two frames to read.
const slow = Rules {
  ..usual,
  reading_speed: Rate { count: 12, seconds: 1 },
  max_shift: 12,
  before_cut: 11,
  after_cut: 11,
}

fn run(first: Size, end: Size, stuck_at: Size) -> Run { Run { first, end, stuck_at } }

test "the neighbors of a listed subtitle snap to cuts, and keep their gap from it" {
  expect snapped([(97, 150, 20), (151, 170, 60), (171, 233, 20)], [100, 230], slow)
    == Snapped { times: [(100, 149), (151, 170), (172, 230)], runs: [run(1, 2, 1)] }
}

test "two subtitles that can't be parted are both listed, and stuck at the second" {
  expect snapped([(100, 150, 20), (120, 200, 20), (201, 260, 20)], [], slow)
    == Snapped { times: [(100, 150), (120, 200), (202, 260)], runs: [run(0, 2, 1)] }
}

test "a subtitle that could be mended is listed if that saves two others" {
  expect snapped([(100, 140, 26), (142, 182, 30), (184, 224, 24)], [], slow)
    == Snapped { times: [(88, 140), (142, 182), (184, 232)], runs: [run(1, 2, 1)] }
}

test "if either of two could be mended as cheaply, the later answer wins" {
  expect snapped([(100, 140, 24), (146, 186, 24)], [], Rules { ..slow, max_shift: 4 })
    == Snapped { times: [(100, 140), (142, 190)], runs: [run(0, 1, 0)] }
}

test "the gap is kept from the latest end in a run, and not just its last" {
  expect snapped([(100, 300, 20), (120, 160, 10), (200, 240, 10), (295, 360, 20)], [], slow)
    == Snapped { times: [(100, 300), (120, 160), (200, 240), (302, 360)], runs: [run(0, 3, 1)] }
}

test "a run ends at a long pause, even if the next subtitle is listed" {
  expect snapped([(100, 120, 60), (122, 140, 60), (166, 180, 60)], [], slow)
    == Snapped { times: [(100, 120), (122, 140), (166, 180)], runs: [run(0, 2, 0), run(2, 3, 2)] }
  expect snapped([(100, 120, 60), (122, 140, 60), (165, 180, 60)], [], slow).runs == [run(0, 3, 0)]
}

test "a pause is measured from the latest given end, even that of an unlisted subtitle" {
  expect snapped([(50, 108, 5), (100, 101, 60), (130, 140, 60)], [], slow)
    == Snapped { times: [(50, 98), (100, 101), (130, 140)], runs: [run(1, 3, 1)] }
}

test "a flicker that can't be avoided doesn't stop the gaps after it from being mended" {
  subtitles: List<(u32, u32, u32)> = [(94, 150, 10), (151, 200, 10), (201, 260, 10)]
  expect snapped(subtitles, [100], Rules { ..slow, max_shift: 3 })
    == Snapped { times: [(94, 150), (152, 200), (202, 260)], runs: [run(0, 1, 0)] }
}

test "a run isn't stuck at a gap that the subtitle before it has mended" {
  expect snapped([(50, 100, 5), (100, 150, 5), (110, 160, 5)], [], slow)
    == Snapped { times: [(50, 98), (100, 150), (110, 160)], runs: [run(1, 3, 2)] }
}

const strict = Rules { ..slow, min_duration: 20, max_duration: 168, min_pause: 12 }

test "a subtitle that snaps to a cut still lasts the least duration" {
  expect snapped([(100, 122, 5)], [118], strict) == Snapped { times: [(98, 118)] }
  expect snapped([(100, 122, 5)], [118], Rules { ..strict, min_duration: 0 })
    == Snapped { times: [(100, 118)] }
}

test "a subtitle that can't last the least duration is listed, and stuck at itself" {
  expect snapped([(100, 110, 1), (111, 115, 1)], [], Rules { ..strict, max_shift: 4 })
    == Snapped { times: [(100, 110), (111, 115)], runs: [run(0, 2, 0)] }
}

test "a subtitle is cut to the longest duration, or else is listed" {
  subtitles: List<(u32, u32, u32)> = [
    (91, 259, 40),
    (400, 590, 20),
    (700, 900, 20),
    (1_000, 1_168, 85),
  ]
  expect snapped(subtitles, [100], strict) == Snapped {
    times: [(88, 256), (410, 578), (700, 900), (1_000, 1_168)],
    runs: [run(2, 3, 2), run(3, 4, 3)],
  }
}

test "the least and the longest duration may be equal, and a longest of 0 is no limit" {
  expect snapped([(100, 130, 5)], [], Rules { ..strict, max_duration: 20 })
    == Snapped { times: [(100, 120)] }
  expect snapped([(100, 120, 5)], [], Rules { ..strict, min_duration: 21, max_duration: 0 })
    == Snapped { times: [(100, 121)] }
}

test "a longest duration below the least is refused, just after a zero in a rate" {
  rules = Rules { ..strict, min_duration: 21, max_duration: 20 }
  expect snapped([], [], rules) fails :max_below_min
  expect snapped([(9, 8, 5)], [], rules) fails :max_below_min
  expect snapped([], [], Rules {
    ..rules,
    frame_rate: Rate { count: 0, seconds: 1 },
  }) fails :zero_rate
}

test "an end that was typed hours late is named itself" {
  expect snapped([(100, 300_000, 5), (200, 250, 5)], [], strict).runs == [run(0, 2, 0)]
}

test "a blink is closed or opened, and if both move as far, the later answer wins" {
  expect snapped([(100, 150, 10), (155, 200, 10), (210, 260, 10), (267, 320, 10)], [], strict)
    == Snapped { times: [(100, 153), (155, 200), (212, 260), (272, 320)] }
}

test "snapping to a cut doesn't open a gap into a blink" {
  pair: List<(u32, u32, u32)> = [(100, 150, 10), (152, 200, 10)]
  expect snapped(pair, [156], strict) == Snapped { times: [(100, 154), (156, 200)] }
  expect snapped(pair, [156], Rules { ..strict, min_pause: 0 })
    == Snapped { times: [(100, 150), (156, 200)] }
}

test "a blink isn't closed by a subtitle that can't last longer" {
  expect snapped([(100, 268, 40), (273, 320, 10)], [], strict)
    == Snapped { times: [(100, 268), (270, 320)] }
}

test "the blank after a run is measured from its latest end" {
  expect snapped([(50, 94, 10), (100, 300, 20), (120, 160, 10), (305, 360, 10)], [], strict)
    == Snapped { times: [(50, 98), (100, 300), (120, 160), (302, 360)], runs: [run(1, 3, 1)] }
}

test "a run is stuck at a blink, and ends at the least pause plus twice the shift" {
  subtitles: List<(u32, u32, u32)> = [
    (100, 150, 10),
    (157, 200, 10),
    (213, 220, 60),
    (234, 240, 60),
  ]
  expect snapped(subtitles, [], Rules { ..strict, max_shift: 1 }) == Snapped {
    times: [(100, 150), (157, 200), (213, 220), (234, 240)],
    runs: [run(0, 3, 1), run(3, 4, 3)],
  }
}

// Random tracks almost never have such a tie.
test "the later answer wins a tie, even if the other is on screen until later" {
  // Either pair can be mended by moving 10 frames. Listing the second would leave an end at 24.
  var film: List<(u32, u32, u32)> = [(10, 17, 7), (13, 17, 6), (20, 24, 4), (20, 20, 2)]
  film.grow_by(each(0..4), (23, 23, 99))
  var times = film.map(subtitle => (subtitle.0, subtitle.1))
  (times[2], times[3]) = ((17, 21), (21, 23))
  expect snapped(film, [], Rules { ..usual, min_gap: 0, max_shift: 3, min_pause: 2 }).times == times
}

test "the largest durations and pause are taken at their word" {
  rules = Rules { ..strict, max_duration: last_frame, min_pause: last_frame }
  expect snapped([(0, 50, 5), (60, 100, 5), (last_frame - 50, last_frame, 5)], [], rules)
    == Snapped { times: [(0, 58), (60, 100), (last_frame - 50, last_frame)], runs: [run(1, 3, 2)] }

  expect snapped([(1, last_frame - 1, 5)], [], Rules { ..rules, min_duration: last_frame })
    == Snapped { times: [(0, last_frame)] }
}

const clip = Rules { ..strict, video_end: 1_000 }

test "a subtitle that can't stay past the video's end starts sooner" {
  quick: List<(u32, u32, u32)> = [(960, 1_000, 25)]
  expect snapped(quick, [], clip) == Snapped { times: [(950, 1_000)] }
  expect snapped(quick, [], Rules { ..clip, video_end: 1_004 }) == Snapped { times: [(954, 1_004)] }
  expect snapped(quick, [], Rules { ..clip, video_end: 0 }) == Snapped { times: [(960, 1_010)] }
}

test "an end after the video is brought back, and one on or near its end is left" {
  expect snapped([(900, 1_008, 20)], [], clip) == Snapped { times: [(900, 1_000)] }
  expect snapped([(900, 1_000, 20)], [], clip) == Snapped { times: [(900, 1_000)] }
  expect snapped([(900, 995, 20)], [], clip) == Snapped { times: [(900, 995)] }
}

test "starting sooner at the video's end moves the subtitle before" {
  expect snapped([(880, 958, 20), (960, 1_000, 25)], [], clip)
    == Snapped { times: [(880, 948), (950, 1_000)] }
}

test "an end doesn't leave a flicker by going past the video's end" {
  expect snapped([(900, 998, 20)], [990], clip) == Snapped { times: [(900, 990)] }
  expect snapped([(900, 998, 20)], [990], Rules { ..clip, video_end: 0 })
    == Snapped { times: [(900, 1_002)] }
}

test "the least duration is met inside the video" {
  expect snapped([(985, 995, 3)], [], clip) == Snapped { times: [(980, 1_000)] }
  expect snapped([(985, 995, 3)], [], Rules { ..clip, video_end: 0 })
    == Snapped { times: [(985, 1_005)] }
}

test "bringing a subtitle back leaves no blink before it" {
  expect snapped([(900, 955, 20), (967, 1_005, 20)], [], clip)
    == Snapped { times: [(900, 958), (960, 1_000)] }
}

test "the video's end isn't a cut, but a cut on it or after it counts" {
  rules = Rules { ..clip, min_duration: 0 }
  expect snapped([(992, 998, 2)], [], rules) == Snapped { times: [(992, 998)] }
  expect snapped([(992, 998, 2)], [1_000], rules) == Snapped { times: [(988, 998)] }
  expect snapped([(992, 998, 2)], [1_002], rules) == Snapped { times: [(990, 998)] }
}

test "an end on the video's end doesn't count as on a cut in a tie" {
  expect snapped([(960, 995, 20)], [958], clip) == Snapped { times: [(958, 998)] }
  expect snapped([(960, 995, 20)], [958, 1_000], clip) == Snapped { times: [(960, 1_000)] }
}

test "a subtitle that's too far past the video's end is listed, and stuck at itself" {
  expect snapped([(900, 1_012, 20)], [], clip) == Snapped { times: [(900, 1_000)] }
  expect snapped([(900, 1_013, 20), (1_015, 1_060, 20)], [], clip)
    == Snapped { times: [(900, 1_013), (1_015, 1_060)], runs: [run(0, 2, 0)] }
}

test "the blank before a trimmed subtitle never blinks" {
  end = each(998, 1_000, 1_008)
  expect snapped([(900, u32(end), 20), (1_005, 1_060, 20)], [], clip)
    == Snapped { times: [(900, u32(min(end, 1_000))), (1_005, 1_060)], runs: [run(1, 2, 1)] }
}

test "a subtitle keeps its gap from a trimmed one, or else is listed" {
  expect snapped([(900, 1_008, 20), (1_000, 1_060, 20)], [], clip)
    == Snapped { times: [(900, 998), (1_000, 1_060)], runs: [run(1, 2, 1)] }
  expect snapped([(900, 1_000, 20), (1_000, 1_060, 20)], [], Rules { ..clip, max_shift: 0 })
    == Snapped { times: [(900, 1_000), (1_000, 1_060)], runs: [run(0, 2, 1)] }

  // Here the gap reaches back past the first frame.
  expect snapped([(0, 1, 0), (1, 9, 0)], [], Rules { ..usual, video_end: 1 })
    == Snapped { times: [(0, 1), (1, 9)], runs: [run(0, 2, 1)] }
}

test "a subtitle with no room to come back is listed, and keeps its late end" {
  // The last one could start at 948, but only by crowding the first, which has to be listed.
  expect snapped([(800, 950, 20), (810, 900, 20), (952, 1_004, 26)], [], clip)
    == Snapped { times: [(800, 950), (810, 900), (952, 1_004)], runs: [run(0, 3, 1)] }
}

test "the shortest and the longest video are taken at their word" {
  expect snapped([(0, 3, 0), (50, 60, 0)], [], Rules { ..usual, video_end: 1 })
    == Snapped { times: [(0, 1), (50, 60)], runs: [run(1, 2, 1)] }

  longest = Rules { ..usual, video_end: last_frame }
  expect snapped([(last_frame - 1, last_frame, 4)], [], longest)
    == Snapped { times: [(last_frame - 4, last_frame)] }
  expect snapped([(last_frame, last_frame, 4)], [], longest)
    == Snapped { times: [(last_frame, last_frame)], runs: [run(0, 1, 0)] }
}

test "a subtitle that's too long keeps its start, even if a later one would be on a cut" {
  long: List<(u32, u32, u32)> = [(100, 280, 20)]
  expect snapped(long, [], clip) == Snapped { times: [(100, 268)] }
  expect snapped(long, [112], clip) == Snapped { times: [(100, 268)] }

  wide = Rules { ..clip, max_shift: 1_000 }
  expect snapped([(100, 1_005, 20)], [], wide) == Snapped { times: [(100, 268)] }
  expect snapped([(100, 1_005, 20)], [500], wide) == Snapped { times: [(100, 268)] }
}

test "a subtitle that's too long starts only as late as the other rules need" {
  expect snapped([(100, 280, 20)], [262], clip) == Snapped { times: [(106, 274)] }
  expect snapped([(100, 290, 20)], [], clip) == Snapped { times: [(110, 278)] }
}

test "moving least comes before keeping the start of a subtitle that's too long" {
  expect snapped([(100, 280, 20), (282, 340, 20)], [], clip)
    == Snapped { times: [(100, 268), (282, 340)] }
  expect snapped([(100, 275, 20), (277, 340, 20)], [], clip)
    == Snapped { times: [(107, 275), (277, 340)] }
}

test "a trimmed subtitle is listed, whatever the shift" {
  expect snapped([(900, 950, 20), (1_100, 1_150, 20), (1_200, 1_250, 20)], [], Rules {
    ..clip,
    max_shift: 1_000,
  }) == Snapped { times: [(900, 950), (1_100, 1_150), (1_200, 1_250)], runs: [run(1, 3, 1)] }
}

test "a subtitle is trimmed if it starts on the video's end, and not if it starts just before" {
  rules = Rules { ..clip, max_shift: 24 }
  expect snapped([(1_000, 1_020, 5)], [], rules)
    == Snapped { times: [(1_000, 1_020)], runs: [run(0, 1, 0)] }
  expect snapped([(999, 1_020, 5)], [], rules) == Snapped { times: [(980, 1_000)] }
}

test "moving least comes before ending inside the video" {
  expect snapped([(935, 962, 20), (976, 1_012, 18)], [], clip)
    == Snapped { times: [(934, 974), (976, 1_012)], runs: [run(1, 2, 1)] }
}

test "subtitles that were meant to be shown together are listed, or else pulled apart" {
  speakers: List<(u32, u32, u32)> = [(100, 160, 20), (100, 160, 20)]
  expect snapped(speakers, [], clip)
    == Snapped { times: [(100, 160), (100, 160)], runs: [run(0, 2, 1)] }
  expect snapped(speakers, [], Rules { ..clip, max_shift: 48 })
    == Snapped { times: [(100, 140), (142, 182)] }
}

test "one mistyped end lists all the subtitles under it" {
  expect snapped([(100, 86_550, 10), (200, 250, 10), (300, 350, 10), (400, 450, 10)], [], clip)
    == Snapped { times: [(100, 86_550), (200, 250), (300, 350), (400, 450)], runs: [run(0, 4, 0)] }
}

test "a boundary on a cut stays there, however near another cut is" {
  expect snapped([(900, 960, 20)], [900, 903, 957, 960], clip) == Snapped { times: [(900, 960)] }
}

test "only the least duration keeps a short line from being cut to a flash" {
  pair: List<(u32, u32, u32)> = [(100, 124, 1), (104, 164, 30)]
  rules = Rules { ..clip, max_shift: 24 }
  expect snapped(pair, [], rules) == Snapped { times: [(100, 120), (122, 182)] }
  expect snapped(pair, [], Rules { ..rules, min_duration: 0 })
    == Snapped { times: [(100, 102), (104, 164)] }
}

test "the starts of two subtitles that are too long move least in all" {
  expect snapped([(100, 275, 20), (277, 452, 20)], [], clip)
    == Snapped { times: [(100, 268), (280, 448)] }
}

test "a long pause parts trimmed subtitles into runs" {
  expect snapped([(1_000, 1_040, 10), (1_075, 1_120, 10), (1_156, 1_200, 10)], [], clip)
    == Snapped {
      times: [(1_000, 1_040), (1_075, 1_120), (1_156, 1_200)],
      runs: [run(0, 2, 0), run(2, 3, 2)],
    }
}

const hour = 24 * 3_600  // In frames.
const unlimited = Rules { ..usual, max_shift: last_frame }

// A film that meets the rules. Each subtitle has just the time that it takes to read.
fn steady_film() -> List<(u32, u32, u32)> {
  List.filled_by(2_000, i => (u32(100 * i), u32(100 * i + 90), u32(90)))
}

// The tests from here on are about time. Stet fails a test that takes too many steps, unless it
// calls `set_time_limit`, so they mustn't.

test "an end that was typed ten hours late doesn't slow the rest of the film" {
  var film = steady_film()
  var times = film.map(subtitle => (subtitle.0, subtitle.1))
  film[10].1 += 10 * hour
  times[10].1 = 1_098
  expect snapped(film, [], unlimited) == Snapped { times }
}

test "one impossible subtitle in a crowded film is the only one that's listed" {
  var film = List.filled_by(2_000, i => (u32(100 * i), u32(100 * i + 99), u32(20)))
  film[1_000].2 = 1_000
  var times = film.map(subtitle => (subtitle.0 + 1, subtitle.1))
  times[0].0 = 0
  times[999].1 -= 1
  times[1_000].0 -= 1
  expect snapped(film, [], Rules { ..slow, max_shift: 120 })
    == Snapped { times, runs: [run(1_000, 1_001, 1_000)] }
}

test "a wide margin is crossed at once" {
  rules = Rules { ..unlimited, before_cut: last_frame }
  expect snapped([(1_000, 1_100, 5)], [4_000_000_000], rules)
    == Snapped { times: [(4_000_000_000, 4_000_000_009)] }
}

type Position = Int where 0 <= it < 1_999
type Hours = Int where 1 <= it <= 10

test "a late end anywhere is pulled back quickly, however much shift is allowed" (
  at: Position,
  late_by: Hours,
  max_shift: u32,
) {
  var film = steady_film()
  var times = film.map(subtitle => (subtitle.0, subtitle.1))
  film[at].1 += u32(late_by * hour)
  times[at].1 += 8
  rules = Rules { ..usual, max_shift: max(max_shift, u32(late_by * hour)) }
  expect snapped(film, [], rules) == Snapped { times }
}

test "a start and an end cross margins of any width quickly" (width: u32) {
  cut = Int(width) / 3 + 1
  rules = Rules { ..unlimited, before_cut: u32(cut), after_cut: u32(cut) }

  // The start can't leave its margin by going earlier. The end then lands in the margin after it.
  expect snapped([(0, 1, 1)], [u32(cut)], rules)
    == Snapped { times: [(u32(cut), u32(2 * cut + 1))] }
}

test "a subtitle that no shift could mend doesn't slow the rest of the film" (
  at: Position,
  max_shift: u32,
) {
  var film = steady_film().map(subtitle => (subtitle.0, subtitle.1, subtitle.2 / 2))
  film[at].2 = last_frame
  expect snapped(film, [], Rules { ..slow, max_shift }) == Snapped {
    times: film.map(subtitle => (subtitle.0, subtitle.1)),
    runs: [run(at, at + 1, at)],
  }
}

test "a tie isn't traced all the way back for each subtitle of a long run" {
  // Either of the first two can be mended, by moving 10 frames. The rest can't be.
  var film: List<(u32, u32, u32)> = [(0, 90, 100), (100, 200, 100)]
  film.grow_by(100_000, (195, 196, 99))
  var times = film.map(subtitle => (subtitle.0, subtitle.1))
  times[0].1 = 100
  expect snapped(film, [], Rules { ..usual, min_gap: 0, max_shift: 10 })
    == Snapped { times, runs: [run(1, film.size, 2)] }
}

// A film that meets the stricter rules, with a pause after every third subtitle.
fn strict_film() -> List<(u32, u32, u32)> {
  List.filled_by(
    1_200,
    i => (u32(100 * i), u32(100 * i + if i % 3 == 2 { 70 } else { 98 }), u32(30)),
  )
}

test "under the stricter rules too, a shift without limit costs only what's needed" {
  var film = strict_film()
  var times = film.map(subtitle => (subtitle.0, subtitle.1))
  film[300].1 -= 3
  film[602].2 = 85
  expect snapped(film, [], Rules { ..strict, max_shift: last_frame })
    == Snapped { times, runs: [run(602, 603, 602)] }
}

test "under the stricter rules too, an end that's an hour late doesn't slow the rest" {
  var film = strict_film()
  film[10].1 += hour
  expect snapped(film, [], Rules { ..strict, max_shift: last_frame }).runs == []
  expect snapped(film, [], strict).runs == [run(10, 875, 10)]
}

test "under the stricter rules too, a wide margin is crossed at once" {
  rules = Rules { ..strict, max_shift: last_frame, before_cut: last_frame }
  expect snapped([(1_000, 1_100, 5)], [4_000_000_000], rules)
    == Snapped { times: [(4_000_000_000, 4_000_000_020)] }
}

test "where blanks may blink too, a tie isn't traced all the way back for each of a long run" {
  var film: List<(u32, u32, u32)> = [(0, 90, 100), (100, 200, 100)]
  film.grow_by(50_000, (195, 196, 99))
  var times = film.map(subtitle => (subtitle.0, subtitle.1))
  times[0].1 = 100
  expect snapped(film, [], Rules { ..usual, min_gap: 0, max_shift: 10, min_pause: 3 })
    == Snapped { times, runs: [run(1, film.size, 2)] }
}

test "a subtitle that's any way past the video's end is brought back or listed quickly" (
  late_by: u32,
) {
  var film = strict_film()
  var times = film.map(subtitle => (subtitle.0, subtitle.1))
  start = 120_000 + min(late_by, last_frame - 120_060)
  is_trimmed = start >= 120_060
  film.push((start, start + 60, 30))
  times.push(if is_trimmed { (start, start + 60) } else { (120_000, 120_060) })
  runs: List<Run> = if is_trimmed { [run(1_200, 1_201, 1_200)] } else { [] }
  rules = Rules { ..strict, max_shift: last_frame, max_duration: each(0, 168), video_end: 120_060 }
  expect snapped(film, [], rules) == Snapped { times, runs }
}

test "a video that's too short for any subtitle lists them all quickly" (max_shift: u32) {
  film = strict_film()
  answer = snapped(film, [], Rules { ..strict, max_shift, video_end: 59 })
  expect answer.times == film.map(subtitle => (subtitle.0, subtitle.1))
  expect answer.runs.sum(listed => listed.end - listed.first) == film.size
}
