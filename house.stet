// The house rules, which say how a subtitle may be timed.

// Frames are numbered from 0, and this is the last that a u32 can name.
pub const last_frame = 4_294_967_295

// So many frames or characters in so many seconds, such as 24,000 frames in 1,001 seconds.
pub data Rate { count: u32, seconds: u32 }

pub data Rules {
  frame_rate: Rate,
  // The most characters that a viewer is asked to read.
  reading_speed: Rate,
  // The fewest blank frames between a subtitle and the next.
  min_gap: u32,
  // The most frames that a start or an end may move, either way.
  max_shift: u32,
  // A subtitle flickers if it appears this many frames before a cut, or fewer.
  before_cut: u32,
  // A subtitle flickers if it vanishes this many frames after a cut, or fewer.
  after_cut: u32,
  // The fewest frames that a subtitle may last, however little it has to read.
  min_duration: u32 = 0,
  // The most frames that a subtitle may last, or 0 for no limit.
  max_duration: u32 = 0,
  // A blank blinks if it's longer than `min_gap` and shorter than this.
  min_pause: u32 = 0,
  // The first frame after the video, or 0 for no limit. A subtitle may end on it, but no later.
  // One that's given a start on it or after it is trimmed, and is always listed.
  video_end: u32 = 0,
}

fn Rate.is_valid(self) -> Bool { @count > 0 and @seconds > 0 }

pub fn Rules.has_valid_rates(self) -> Bool {
  claim result
    == not [
      @frame_rate.count,
      @frame_rate.seconds,
      @reading_speed.count,
      @reading_speed.seconds,
    ].has(0)

  @frame_rate.is_valid() and @reading_speed.is_valid()
}

pub fn Rules.has_valid_durations(self) -> Bool {
  claim result != (0 < @max_duration < @min_duration)

  @min_duration <= @longest()
}

// Whether a subtitle that lasts so many frames is seen at all, and no faster than the reading
// speed.
pub spec fn Rules.is_readable(self, chars: Int, frames: Int) -> Bool {
  frames >= 1
    and chars * @reading_speed.seconds * @frame_rate.count
      <= frames * (@reading_speed.count * @frame_rate.seconds)
}

// A number of frames. The largest is longer than any subtitle can be.
pub type Length = Int where 0 <= it <= last_frame + 1

// Returns the fewest frames in which a subtitle can be read. Even one with no characters needs a
// frame.
fn Rules.frames_to_read(self, chars: u32) -> Length {
  require @has_valid_rates()
  claim every frames in -last_frame..=last_frame {
    @is_readable(chars, frames) == (frames >= result)
  }

  dividend = i128(chars) * i128(@reading_speed.seconds) * i128(@frame_rate.count)
  divisor = i128(@reading_speed.count) * i128(@frame_rate.seconds)
  frames = (dividend + divisor - 1) / divisor

  // Every length past the last frame is equally impossible, so one stands for them all.
  if frames > last_frame { last_frame + 1 } else { max(Int(frames), 1) }
}

// Returns the fewest frames that a subtitle may last.
pub fn Rules.shortest(self, chars: u32) -> Length {
  require @has_valid_rates()
  claim every frames in -last_frame..=last_frame {
    (@is_readable(chars, frames) and frames >= @min_duration) == (frames >= result)
  }

  max(@frames_to_read(chars), Int(@min_duration))
}

// Returns the most frames that a subtitle may last.
pub fn Rules.longest(self) -> u32 {
  if @max_duration == 0 { last_frame } else { @max_duration }
}

// Returns the last frame that a subtitle may end on.
pub fn Rules.latest_end(self) -> u32 {
  if @video_end == 0 { last_frame } else { @video_end }
}
