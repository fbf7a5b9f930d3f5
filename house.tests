fn rules_at(frame_rate: Rate, reading_speed: Rate) -> Rules {
  Rules { frame_rate, reading_speed, min_gap: 0, max_shift: 0, before_cut: 0, after_cut: 0 }
}

fn per_second(count: u32) -> Rate { Rate { count, seconds: 1 } }

test "reading time is rounded up to whole frames" {
  rules = rules_at(per_second(24), per_second(17))
  expect rules.frames_to_read(17) == 24
  expect rules.frames_to_read(18) == 26
}

test "a subtitle with no characters still needs a frame" {
  expect rules_at(per_second(24), per_second(17)).frames_to_read(0) == 1
}

test "fractional rates are exact" {
  film = rules_at(Rate { count: 24_000, seconds: 1_001 }, per_second(20))
  expect film.frames_to_read(20_020) == 24_000
  expect film.frames_to_read(20_021) == 24_002
  expect rules_at(per_second(25), Rate { count: 25, seconds: 2 }).frames_to_read(10) == 20
}

test "the largest numbers don't overflow" {
  most: u32 = last_frame
  expect rules_at(per_second(most), Rate { count: 1, seconds: most }).frames_to_read(most)
    == last_frame + 1

  even = Rate { count: most, seconds: most }
  expect rules_at(even, even).frames_to_read(most) == last_frame
}
