// Stands in for the library in test/standin.sh. The real one is proved never to fail a check, so
// this one does, after spoiling the times that it was lent.

import /house { Rules }
import /track { Refusal }

pub data Run { first: Size, end: Size, stuck_at: Size }

// Stops at a panic if there are no cuts, and at an index if there are fewer cuts than subtitles.
export fn snap(
  edit starts: [u32],
  edit ends: [u32],
  chars: [u32],
  cuts: [u32],
  rules: Rules,
) -> List<Run> fails Refusal {
  if not rules.has_valid_rates() { fail :zero_rate }
  starts.fill(0)
  ends.fill(0)

  if cuts.is_empty() { panic("the stand-in gave up") }
  List.filled_by(chars.size, i => Run { first: i, end: i + 1, stuck_at: cuts[i] })
}
