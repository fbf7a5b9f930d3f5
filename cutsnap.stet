// Moves subtitles as little as possible to meet shot changes, reading speeds and minimum gaps.

import ./chain { Boundary }
import ./cuts { Cuts, Margin }
import ./house { Rules }
import ./track { Refusal, Track }

// A run that can't meet the rules: the subtitles from `first` up to, but not including, `end`.
pub data Run {
  first: Size,
  end: Size,
  // The first subtitle that can't meet the rules along with those before it.
  stuck_at: Size,
}

// Rewrites `starts` and `ends` to meet the rules, and returns the runs that can't, in order. Those
// keep their times. `chars` has each subtitle's count of characters, and `cuts` has the first frame
// of each shot, in any order.
export fn snap(
  edit starts: [u32],
  edit ends: [u32],
  chars: [u32],
  cuts: [u32],
  rules: Rules,
) -> List<Run> fails Refusal {
  if not rules.frame_rate.is_valid() or not rules.reading_speed.is_valid() { fail :zero_rate }
  track = Track { starts, ends, chars }
  track.check()

  plan = plan_track(track, Cuts.new(cuts), rules)
  starts.copy_from(plan.starts)
  ends.copy_from(plan.ends)
  plan.unmet
}

// The new times of the subtitles so far, and the runs among them that kept their old ones.
data Plan { starts: List<u32> = [], ends: List<u32> = [], unmet: List<Run> = [] }

fn plan_track(track: Track, cuts: Cuts, rules: Rules) -> Plan {
  var plan = Plan {}
  while plan.starts.size < track.starts.size {
    first = plan.starts.size
    end = track.end_of_run(first, rules)
    match chain.place(boundaries(track, first, end, rules), cuts, rules.max_shift) {
      :placed(frames) => plan.add_placed(frames)
      :stuck(at) => plan.add_unmet(track, Run { first, end, stuck_at: first + at / 2 })
    }
  }

  plan
}

// Returns the start and then the end of each subtitle in a run.
fn boundaries(track: Track, first: Size, end: Size, rules: Rules) -> List<Boundary> {
  var list = List<Boundary>()
  for i in first..end {
    list.push(Boundary {
      frame: track.starts[i],
      room: rules.frames_to_read(track.chars[i]),
      margin: Margin { behind: 0, ahead: rules.before_cut },
    })

    list.push(Boundary {
      frame: track.ends[i],
      room: rules.min_gap,
      margin: Margin { behind: rules.after_cut, ahead: 0 },
    })
  }

  list
}

fn Plan.add_placed(edit self, frames: [u32]) {
  for i in 0..frames.size / 2 {
    @starts.push(frames[2 * i])
    @ends.push(frames[2 * i + 1])
  }
}

fn Plan.add_unmet(edit self, track: Track, run: Run) {
  @starts.extend(track.starts[run.first..run.end])
  @ends.extend(track.ends[run.first..run.end])
  @unmet.push(run)
}
