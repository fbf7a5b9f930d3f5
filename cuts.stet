// Finds how a frame lies among the shot changes. A cut is the first frame of a new shot.

// How far a boundary has to keep from the cuts on each side of it, unless it's exactly on one.
pub data Margin { behind: u32, ahead: u32 }

pub type Footing = on_cut | clear | flickers

// Whether a boundary is within its margin of some cut, without being on one.
pub spec fn flickers(cuts: [u32], frame: Int, margin: Margin) -> Bool {
  (every cut in cuts { cut != frame })
    and any cut in cuts { frame - margin.behind <= cut <= frame + margin.ahead }
}

pub type Cuts { pub readonly frames: List<u32> }
  claim @frames.is_sorted()

// The frames may be in any order, and may repeat.
pub fn Cuts.new(frames: [u32]) -> Cuts {
  claim every cut in frames { result.frames.has(cut) }
  claim every cut in result.frames { frames.has(cut) }

  Cuts { frames: frames.sorted() }
}

// Returns the last cut before `frame`, and the first that's on it or after it.
fn Cuts.around(self, frame: Int) -> (u32?, u32?) {
  claim if result.0 is some(previous) { previous < frame and @frames.has(previous) }
  claim if result.1 is some(next) { next >= frame and @frames.has(next) }
  claim every cut in @frames {
    if cut < frame {
      result.0 is some(previous) and cut <= previous
    } else {
      result.1 is some(next) and next <= cut
    }
  }

  at = @frames.partition_point(cut => cut < frame)
  (@frames.get(at - 1), @frames.get(at))
}

pub fn Cuts.footing(self, frame: Int, margin: Margin) -> Footing {
  claim (result is :flickers) == flickers(@frames, frame, margin)

  (previous, next) = @around(frame)
  if next is some(cut) and cut == frame { return :on_cut }
  if next is some(cut) and cut - frame <= margin.ahead { return :flickers }
  if previous is some(cut) and frame - cut <= margin.behind { return :flickers }
  :clear
}

// Returns the first frame from `frame` on that doesn't flicker.
pub fn Cuts.safe_from(self, frame: Int, margin: Margin) -> Int {
  claim result >= frame and not flickers(@frames, result, margin)
  claim every skipped in frame..result { flickers(@frames, skipped, margin) }

  (previous, next) = @around(frame)
  past = if previous is some(cut) { max(frame, Int(cut) + margin.behind + 1) } else { frame }
  if next is some(cut) and cut - past <= margin.ahead { cut } else { past }
}

// Returns the last frame up to and including `frame` that doesn't flicker. It may be negative.
pub fn Cuts.safe_until(self, frame: Int, margin: Margin) -> Int {
  claim result <= frame and not flickers(@frames, result, margin)

  (previous, next) = @around(frame + 1)
  short = if next is some(cut) { min(frame, Int(cut) - margin.ahead - 1) } else { frame }
  if previous is some(cut) and short - cut <= margin.behind { cut } else { short }
}
