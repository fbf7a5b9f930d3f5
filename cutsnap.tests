// Examples of each rule. tests/ has the comparisons with slow models, and the tests of speed.

import ./house { Rate, last_frame }
import ./tests/helpers { Snapped, Subtitle, run, snapped, times_of }
import ./tests/helpers { all_rules, fast_reader, paced, slow_reader }

// ---- Reading speed, gaps and the shift ----

test "subtitles that meet the rules aren't touched" {
  expect snapped([], [5]) == Snapped { times: [] }
  expect snapped([(101, 150, 49), (152, 199, 20)], [100, 200])
    == Snapped { times: [(101, 150), (152, 199)] }
}

test "a subtitle that's too quick to read stays longer, and pushes the next one" {
  expect snapped([(100, 120, 30), (124, 180, 30)]) == Snapped { times: [(94, 124), (126, 180)] }
}

test "overlapping subtitles are parted" {
  expect snapped([(100, 150, 30), (147, 200, 30)]) == Snapped { times: [(100, 150), (152, 200)] }
}

test "subtitles that were meant to be shown together are listed, or else pulled apart" {
  speakers: List<Subtitle> = [(100, 160, 20), (100, 160, 20)]
  expect snapped(speakers, [], all_rules)
    == Snapped { times: [(100, 160), (100, 160)], runs: [run(0, 2, 1)] }
  expect snapped(speakers, [], Rules { ..all_rules, max_shift: 48 })
    == Snapped { times: [(100, 140), (142, 182)] }
}

test "with no shift allowed, what breaks a rule is only listed" {
  rules = Rules { ..fast_reader, max_shift: 0 }
  expect snapped([(10, 40, 5), (42, 60, 5), (97, 130, 5)], [100], rules)
    == Snapped { times: [(10, 40), (42, 60), (97, 130)], runs: [run(2, 3, 2)] }
}

test "a subtitle at the first or the last frame grows inward" {
  expect snapped([(0, 0, 4), (last_frame, last_frame, 4)])
    == Snapped { times: [(0, 4), (last_frame - 4, last_frame)] }
}

// ---- Cuts ----

test "a start just before a cut and an end just after one snap to them" {
  expect snapped([(97, 202, 30)], [200, 100]) == Snapped { times: [(100, 200)] }
}

test "a boundary moves away from a cut if that's the shorter way" {
  expect snapped([(93, 207, 30)], [100, 200]) == Snapped { times: [(91, 209)] }
}

test "a boundary on a cut stays there, however near another cut is" {
  expect snapped([(900, 960, 20)], [900, 903, 957, 960], all_rules)
    == Snapped { times: [(900, 960)] }
}

test "a flicker that can't be avoided doesn't stop the gaps after it from being mended" {
  subtitles: List<Subtitle> = [(94, 150, 10), (151, 200, 10), (201, 260, 10)]
  expect snapped(subtitles, [100], Rules { ..slow_reader, max_shift: 3 })
    == Snapped { times: [(94, 150), (152, 200), (202, 260)], runs: [run(0, 1, 0)] }
}

// ---- Durations ----

test "a subtitle that snaps to a cut still lasts the least duration" {
  expect snapped([(100, 122, 5)], [118], paced) == Snapped { times: [(98, 118)] }
  expect snapped([(100, 122, 5)], [118], Rules { ..paced, min_duration: 0 })
    == Snapped { times: [(100, 118)] }
}

test "a subtitle that can't last the least duration is listed, and stuck at itself" {
  expect snapped([(100, 110, 1), (111, 115, 1)], [], Rules { ..paced, max_shift: 4 })
    == Snapped { times: [(100, 110), (111, 115)], runs: [run(0, 2, 0)] }
}

test "only the least duration keeps a short line from being cut to a flash" {
  pair: List<Subtitle> = [(100, 124, 1), (104, 164, 30)]
  rules = Rules { ..all_rules, max_shift: 24 }
  expect snapped(pair, [], rules) == Snapped { times: [(100, 120), (122, 182)] }
  expect snapped(pair, [], Rules { ..rules, min_duration: 0 })
    == Snapped { times: [(100, 102), (104, 164)] }
}

test "a subtitle is cut to the longest duration, or else is listed" {
  subtitles: List<Subtitle> = [(91, 259, 40), (400, 590, 20), (700, 900, 20), (1_000, 1_168, 85)]
  expect snapped(subtitles, [100], paced) == Snapped {
    times: [(88, 256), (410, 578), (700, 900), (1_000, 1_168)],
    runs: [run(2, 3, 2), run(3, 4, 3)],
  }
}

test "the least and the longest duration may be equal, and a longest of 0 is no limit" {
  expect snapped([(100, 130, 5)], [], Rules { ..paced, max_duration: 20 })
    == Snapped { times: [(100, 120)] }
  expect snapped([(100, 120, 5)], [], Rules { ..paced, min_duration: 21, max_duration: 0 })
    == Snapped { times: [(100, 121)] }
}

test "the largest durations and pause are taken at their word" {
  rules = Rules { ..paced, max_duration: last_frame, min_pause: last_frame }
  expect snapped([(0, 50, 5), (60, 100, 5), (last_frame - 50, last_frame, 5)], [], rules)
    == Snapped { times: [(0, 58), (60, 100), (last_frame - 50, last_frame)], runs: [run(1, 3, 2)] }

  expect snapped([(1, last_frame - 1, 5)], [], Rules { ..rules, min_duration: last_frame })
    == Snapped { times: [(0, last_frame)] }
}

test "a subtitle that's too long keeps its start, even if a later one would be on a cut" {
  long: List<Subtitle> = [(100, 280, 20)]
  expect snapped(long, [], all_rules) == Snapped { times: [(100, 268)] }
  expect snapped(long, [112], all_rules) == Snapped { times: [(100, 268)] }

  wide = Rules { ..all_rules, max_shift: 1_000 }
  expect snapped([(100, 1_005, 20)], [], wide) == Snapped { times: [(100, 268)] }
  expect snapped([(100, 1_005, 20)], [500], wide) == Snapped { times: [(100, 268)] }
}

test "a subtitle that's too long starts only as late as the other rules need" {
  expect snapped([(100, 280, 20)], [262], all_rules) == Snapped { times: [(106, 274)] }
  expect snapped([(100, 290, 20)], [], all_rules) == Snapped { times: [(110, 278)] }
}

test "moving least comes before keeping the start of a subtitle that's too long" {
  expect snapped([(100, 280, 20), (282, 340, 20)], [], all_rules)
    == Snapped { times: [(100, 268), (282, 340)] }
  expect snapped([(100, 275, 20), (277, 340, 20)], [], all_rules)
    == Snapped { times: [(107, 275), (277, 340)] }
}

test "the starts of two subtitles that are too long move least in all" {
  expect snapped([(100, 275, 20), (277, 452, 20)], [], all_rules)
    == Snapped { times: [(100, 268), (280, 448)] }
}

// ---- Blinks ----

test "a blink is closed or opened, and if both move as far, the later answer wins" {
  expect snapped([(100, 150, 10), (155, 200, 10), (210, 260, 10), (267, 320, 10)], [], paced)
    == Snapped { times: [(100, 153), (155, 200), (212, 260), (272, 320)] }
}

test "snapping to a cut doesn't open a gap into a blink" {
  pair: List<Subtitle> = [(100, 150, 10), (152, 200, 10)]
  expect snapped(pair, [156], paced) == Snapped { times: [(100, 154), (156, 200)] }
  expect snapped(pair, [156], Rules { ..paced, min_pause: 0 })
    == Snapped { times: [(100, 150), (156, 200)] }
}

test "a blink isn't closed by a subtitle that can't last longer" {
  expect snapped([(100, 268, 40), (273, 320, 10)], [], paced)
    == Snapped { times: [(100, 268), (270, 320)] }
}

test "the blank after a run is measured from its latest end" {
  expect snapped([(50, 94, 10), (100, 300, 20), (120, 160, 10), (305, 360, 10)], [], paced)
    == Snapped { times: [(50, 98), (100, 300), (120, 160), (302, 360)], runs: [run(1, 3, 1)] }
}

// ---- The video's end ----

test "a subtitle that can't stay past the video's end starts sooner" {
  quick: List<Subtitle> = [(960, 1_000, 25)]
  expect snapped(quick, [], all_rules) == Snapped { times: [(950, 1_000)] }
  expect snapped(quick, [], Rules { ..all_rules, video_end: 1_004 })
    == Snapped { times: [(954, 1_004)] }
  expect snapped(quick, [], Rules { ..all_rules, video_end: 0 })
    == Snapped { times: [(960, 1_010)] }
}

test "an end after the video is brought back, and one on or near its end is left" {
  expect snapped([(900, 1_008, 20)], [], all_rules) == Snapped { times: [(900, 1_000)] }
  expect snapped([(900, 1_000, 20)], [], all_rules) == Snapped { times: [(900, 1_000)] }
  expect snapped([(900, 995, 20)], [], all_rules) == Snapped { times: [(900, 995)] }
}

test "starting sooner at the video's end moves the subtitle before" {
  expect snapped([(880, 958, 20), (960, 1_000, 25)], [], all_rules)
    == Snapped { times: [(880, 948), (950, 1_000)] }
}

test "an end doesn't leave a flicker by going past the video's end" {
  expect snapped([(900, 998, 20)], [990], all_rules) == Snapped { times: [(900, 990)] }
  expect snapped([(900, 998, 20)], [990], Rules { ..all_rules, video_end: 0 })
    == Snapped { times: [(900, 1_002)] }
}

test "the least duration is met inside the video" {
  expect snapped([(985, 995, 3)], [], all_rules) == Snapped { times: [(980, 1_000)] }
  expect snapped([(985, 995, 3)], [], Rules { ..all_rules, video_end: 0 })
    == Snapped { times: [(985, 1_005)] }
}

test "bringing a subtitle back leaves no blink before it" {
  expect snapped([(900, 955, 20), (967, 1_005, 20)], [], all_rules)
    == Snapped { times: [(900, 958), (960, 1_000)] }
}

test "the video's end isn't a cut, but a cut on it or after it counts" {
  rules = Rules { ..all_rules, min_duration: 0 }
  expect snapped([(992, 998, 2)], [], rules) == Snapped { times: [(992, 998)] }
  expect snapped([(992, 998, 2)], [1_000], rules) == Snapped { times: [(988, 998)] }
  expect snapped([(992, 998, 2)], [1_002], rules) == Snapped { times: [(990, 998)] }
}

test "a subtitle that's too far past the video's end is listed, and stuck at itself" {
  expect snapped([(900, 1_012, 20)], [], all_rules) == Snapped { times: [(900, 1_000)] }
  expect snapped([(900, 1_013, 20), (1_015, 1_060, 20)], [], all_rules)
    == Snapped { times: [(900, 1_013), (1_015, 1_060)], runs: [run(0, 2, 0)] }
}

test "a subtitle with no room to come back is listed, and keeps its late end" {
  // The last one could start at 948, but only by crowding the first, which has to be listed.
  expect snapped([(800, 950, 20), (810, 900, 20), (952, 1_004, 26)], [], all_rules)
    == Snapped { times: [(800, 950), (810, 900), (952, 1_004)], runs: [run(0, 3, 1)] }
}

test "moving least comes before ending inside the video" {
  expect snapped([(935, 962, 20), (976, 1_012, 18)], [], all_rules)
    == Snapped { times: [(934, 974), (976, 1_012)], runs: [run(1, 2, 1)] }
}

test "the shortest and the longest video are taken at their word" {
  expect snapped([(0, 3, 0), (50, 60, 0)], [], Rules { ..fast_reader, video_end: 1 })
    == Snapped { times: [(0, 1), (50, 60)], runs: [run(1, 2, 1)] }

  longest = Rules { ..fast_reader, video_end: last_frame }
  expect snapped([(last_frame - 1, last_frame, 4)], [], longest)
    == Snapped { times: [(last_frame - 4, last_frame)] }
  expect snapped([(last_frame, last_frame, 4)], [], longest)
    == Snapped { times: [(last_frame, last_frame)], runs: [run(0, 1, 0)] }
}

// ---- Trimmed subtitles ----

test "a trimmed subtitle is listed, whatever the shift" {
  expect snapped([(900, 950, 20), (1_100, 1_150, 20), (1_200, 1_250, 20)], [], Rules {
    ..all_rules,
    max_shift: 1_000,
  }) == Snapped { times: [(900, 950), (1_100, 1_150), (1_200, 1_250)], runs: [run(1, 3, 1)] }
}

test "a subtitle is trimmed if it starts on the video's end, and not if it starts just before" {
  rules = Rules { ..all_rules, max_shift: 24 }
  expect snapped([(1_000, 1_020, 5)], [], rules)
    == Snapped { times: [(1_000, 1_020)], runs: [run(0, 1, 0)] }
  expect snapped([(999, 1_020, 5)], [], rules) == Snapped { times: [(980, 1_000)] }
}

test "the blank before a trimmed subtitle never blinks" {
  end = each(998, 1_000, 1_008)
  expect snapped([(900, u32(end), 20), (1_005, 1_060, 20)], [], all_rules)
    == Snapped { times: [(900, u32(min(end, 1_000))), (1_005, 1_060)], runs: [run(1, 2, 1)] }
}

test "a subtitle keeps its gap from a trimmed one, or else is listed" {
  expect snapped([(900, 1_008, 20), (1_000, 1_060, 20)], [], all_rules)
    == Snapped { times: [(900, 998), (1_000, 1_060)], runs: [run(1, 2, 1)] }
  expect snapped([(900, 1_000, 20), (1_000, 1_060, 20)], [], Rules { ..all_rules, max_shift: 0 })
    == Snapped { times: [(900, 1_000), (1_000, 1_060)], runs: [run(0, 2, 1)] }

  // Here the gap reaches back past the first frame.
  expect snapped([(0, 1, 0), (1, 9, 0)], [], Rules { ..fast_reader, video_end: 1 })
    == Snapped { times: [(0, 1), (1, 9)], runs: [run(0, 2, 1)] }
}

// ---- What is listed ----

test "a subtitle that can't be mended keeps its times, and the others are adjusted" {
  subtitles: List<Subtitle> = [
    (10, 40, 32),
    (97, 130, 10),
    (131, 150, 60),
    (150, 180, 10),
    (297, 340, 10),
  ]

  expect snapped(subtitles, [100, 300]) == Snapped {
    times: [(10, 42), (100, 129), (131, 150), (152, 180), (300, 340)],
    runs: [run(2, 3, 2)],
  }
}

test "the neighbors of a listed subtitle snap to cuts, and keep their gap from it" {
  expect snapped([(97, 150, 20), (151, 170, 60), (171, 233, 20)], [100, 230], slow_reader)
    == Snapped { times: [(100, 149), (151, 170), (172, 230)], runs: [run(1, 2, 1)] }
}

test "a subtitle that could be mended is listed if that saves two others" {
  expect snapped([(100, 140, 26), (142, 182, 30), (184, 224, 24)], [], slow_reader)
    == Snapped { times: [(88, 140), (142, 182), (184, 232)], runs: [run(1, 2, 1)] }
}

test "the gap is kept from the latest end in a run, and not just its last" {
  expect snapped([(100, 300, 20), (120, 160, 10), (200, 240, 10), (295, 360, 20)], [], slow_reader)
    == Snapped { times: [(100, 300), (120, 160), (200, 240), (302, 360)], runs: [run(0, 3, 1)] }
}

test "one mistyped end lists all the subtitles under it" {
  expect snapped([(100, 86_550, 10), (200, 250, 10), (300, 350, 10), (400, 450, 10)], [], all_rules)
    == Snapped { times: [(100, 86_550), (200, 250), (300, 350), (400, 450)], runs: [run(0, 4, 0)] }
}

// ---- Runs, and where they are stuck ----

test "two subtitles that can't be parted are both listed, and stuck at the second" {
  expect snapped([(100, 150, 20), (120, 200, 20), (201, 260, 20)], [], slow_reader)
    == Snapped { times: [(100, 150), (120, 200), (202, 260)], runs: [run(0, 2, 1)] }
}

test "a run ends at a long pause, even if the next subtitle is listed" {
  expect snapped([(100, 120, 60), (122, 140, 60), (166, 180, 60)], [], slow_reader)
    == Snapped { times: [(100, 120), (122, 140), (166, 180)], runs: [run(0, 2, 0), run(2, 3, 2)] }
  expect snapped([(100, 120, 60), (122, 140, 60), (165, 180, 60)], [], slow_reader).runs
    == [run(0, 3, 0)]
}

test "a pause is measured from the latest given end, even that of an unlisted subtitle" {
  expect snapped([(50, 108, 5), (100, 101, 60), (130, 140, 60)], [], slow_reader)
    == Snapped { times: [(50, 98), (100, 101), (130, 140)], runs: [run(1, 3, 1)] }
}

test "a long pause parts trimmed subtitles into runs" {
  expect snapped([(1_000, 1_040, 10), (1_075, 1_120, 10), (1_156, 1_200, 10)], [], all_rules)
    == Snapped {
      times: [(1_000, 1_040), (1_075, 1_120), (1_156, 1_200)],
      runs: [run(0, 2, 0), run(2, 3, 2)],
    }
}

test "a run is stuck at a blink, and ends at the least pause plus twice the shift" {
  subtitles: List<Subtitle> = [(100, 150, 10), (157, 200, 10), (213, 220, 60), (234, 240, 60)]
  expect snapped(subtitles, [], Rules { ..paced, max_shift: 1 }) == Snapped {
    times: [(100, 150), (157, 200), (213, 220), (234, 240)],
    runs: [run(0, 3, 1), run(3, 4, 3)],
  }
}

test "a run isn't stuck at a gap that the subtitle before it has mended" {
  expect snapped([(50, 100, 5), (100, 150, 5), (110, 160, 5)], [], slow_reader)
    == Snapped { times: [(50, 98), (100, 150), (110, 160)], runs: [run(1, 3, 2)] }
}

test "an end that was typed hours late is named itself" {
  expect snapped([(100, 300_000, 5), (200, 250, 5)], [], paced).runs == [run(0, 2, 0)]
}

// ---- Ties ----

test "if either of two could be mended as cheaply, the later answer wins" {
  expect snapped([(100, 140, 24), (146, 186, 24)], [], Rules { ..slow_reader, max_shift: 4 })
    == Snapped { times: [(100, 140), (142, 190)], runs: [run(0, 1, 0)] }
}

// Random tracks almost never have such a tie.
test "the later answer wins a tie, even if the other is on screen until later" {
  // Either pair can be mended by moving 10 frames. Listing the second would leave an end at 24.
  var film: List<Subtitle> = [(10, 17, 7), (13, 17, 6), (20, 24, 4), (20, 20, 2)]
  film.grow_by(each(0..4), (23, 23, 99))
  var times = times_of(film)
  (times[2], times[3]) = ((17, 21), (21, 23))
  expect snapped(film, [], Rules { ..fast_reader, min_gap: 0, max_shift: 3, min_pause: 2 }).times
    == times
}

test "an end on the video's end doesn't count as on a cut in a tie" {
  expect snapped([(960, 995, 20)], [958], all_rules) == Snapped { times: [(958, 998)] }
  expect snapped([(960, 995, 20)], [958, 1_000], all_rules) == Snapped { times: [(960, 1_000)] }
}

// ---- Refusals ----

test "refused input is left as it was" {
  var starts: List<u32> = [97, 50], ends: List<u32> = [130, 60]
  expect snap(edit starts, edit ends, [5, 5], [100], fast_reader) fails :out_of_order(1)
  expect starts == [97, 50] and ends == [130, 60]
}

test "a rate with a zero in it is refused" {
  rate = each(Rate { count: 0, seconds: 1 }, Rate { count: 24, seconds: 0 })
  expect snapped([], [], Rules { ..fast_reader, frame_rate: rate }) fails :zero_rate
  expect snapped([], [], Rules { ..fast_reader, reading_speed: rate }) fails :zero_rate
}

test "a longest duration below the least is refused, just after a zero in a rate" {
  rules = Rules { ..paced, min_duration: 21, max_duration: 20 }
  expect snapped([], [], rules) fails :max_below_min
  expect snapped([(9, 8, 5)], [], rules) fails :max_below_min
  expect snapped([], [], Rules {
    ..rules,
    frame_rate: Rate { count: 0, seconds: 1 },
  }) fails :zero_rate
}
