// The rules and the helpers that the tests of `snap` share.

import ../cutsnap { Run }
import ../house { Rate, Rules }

// At these rates, a character takes one frame to read.
pub const fast_reader = Rules {
  frame_rate: Rate { count: 24, seconds: 1 },
  reading_speed: Rate { count: 24, seconds: 1 },
  min_gap: 2,
  max_shift: 6,
  before_cut: 8,
  after_cut: 8,
}

// At these, it takes two.
pub const slow_reader = Rules {
  ..fast_reader,
  reading_speed: Rate { count: 12, seconds: 1 },
  max_shift: 12,
  before_cut: 11,
  after_cut: 11,
}

// Paced rules also limit how long subtitles and the blanks between them last.
pub const paced = Rules { ..slow_reader, min_duration: 20, max_duration: 168, min_pause: 12 }

pub const all_rules = Rules { ..paced, video_end: 1_000 }

// Its start, its end and its count of characters.
pub type Subtitle = (u32, u32, u32)

pub data Snapped { times: List<(u32, u32)>, runs: List<Run> = [] }

pub fn snapped(subtitles: [Subtitle], cuts: [u32] = [], rules: Rules = fast_reader) -> Snapped {
  var starts = subtitles.map(subtitle => subtitle.0), ends = subtitles.map(subtitle => subtitle.1)
  runs = cutsnap.snap(edit starts, edit ends, subtitles.map(subtitle => subtitle.2), cuts, rules)
  Snapped { times: List.filled_by(starts.size, i => (starts[i], ends[i])), runs }
}

pub fn times_of(film: [Subtitle]) -> List<(u32, u32)> {
  film.map(subtitle => (subtitle.0, subtitle.1))
}

pub fn run(first: Size, end: Size, stuck_at: Size) -> Run { Run { first, end, stuck_at } }
