// The reasons to refuse a cue list for what it holds. Each gives exit code 1.
must not panic

import ./cue_list { Mistake, Reading }
import ./ticks { Timing, is_any_too_late }

pub type Refusal =
  | bad_line(number: Size, mistake: Mistake)  // Lines are numbered from 1.
  | too_late
  | no_cues  // An export that failed at once leaves such a list, so it's never taken for a show.

Refusal is Shown {
  fn text(self) -> LogLine {
    match self {
      :bad_line(number, mistake) => "line {number}: {mistake.message}"
      :too_late => "the delay makes a cue due after 2^63 - 1 microseconds"
      :no_cues => "the list has no cues"
    }
  }
}

// Whether the list really has this kind of fault.
pub spec fn Refusal.has_cause(self, list: Reading, timing: Timing) -> Bool {
  match self {
    :bad_line(_, _) => list.mistake is not none
    :too_late => is_any_too_late(list.times, timing)
    :no_cues => list.mistake is none and list.times.size == 0
  }
}
