// Labels a tick as a frame of video, in hours, minutes, seconds and frames.
must not panic

import ./rates { Rate, video_24, video_30, video_60 }
import ./ticks { Tick }

pub table Style | spelling: Str {
  non_drop      | "non-drop"
  drop          | "drop"
}

pub Style is Shown {
  fn text(self) -> Text { @spelling }
}

// As a plain choice, the command line would take "non_drop" too.
pub Style is FromText {
  misfit = "must be non-drop or drop"

  fn read(text: Str) -> Style? { Style.all.first_where(style => style.spelling == text) }
}

// A frame's number has two digits.
const max_frames = 100

// A way of counting frames. Each second has `frames` labels, but nine minutes in ten leave out
// their first `skipped`.
pub type Timecode { pub readonly frames: Int, pub readonly skipped: Int }
  where 1 <= frames <= max_frames,
    skipped == 0 or (frames == 30 and skipped == 2) or (frames == 60 and skipped == 4)

// Returns none if the style doesn't suit the rate.
pub fn Timecode.of(style: Style, rate: Rate) -> Timecode? {
  match style {
    :drop if rate == video_30 => Timecode { frames: 30, skipped: 2 }
    :drop if rate == video_60 => Timecode { frames: 60, skipped: 4 }
    :non_drop if rate == video_24 => Timecode { frames: 24, skipped: 0 }
    :non_drop if rate == video_30 => Timecode { frames: 30, skipped: 0 }
    :non_drop if rate == video_60 => Timecode { frames: 60, skipped: 0 }
    :non_drop if rate.is_whole() and rate.numerator <= max_frames => Timecode {
      frames: rate.numerator,
      skipped: 0,
    }
    :drop | :non_drop => none
  }
}

pub data Label { hours: Int, minutes: Int, seconds: Int, frames: Int }
  where hours >= 0, 0 <= minutes < 60, 0 <= seconds < 60, 0 <= frames < max_frames

// A label's place among all labels, skipped or not, counting from 0.
spec fn Timecode.place_of(self, label: Label) -> Int {
  ((label.hours * 60 + label.minutes) * 60 + label.seconds) * @frames + label.frames
}

spec fn Timecode.is_skipped(self, place: Int) -> Bool {
  (frame, second, minute) = (place % @frames, place / @frames % 60, place / @frames / 60 % 60)
  frame < @skipped and second == 0 and minute is not 0 | 10 | 20 | 30 | 40 | 50
}

// How many labels that aren't skipped come before this place.
spec fn Timecode.count_before(self, place: Int) -> Int {
  decreases max(place, 0)

  if place <= 0 { return 0 }
  @count_before(place - 1) + if @is_skipped(place - 1) { 0 } else { 1 }
}

pub fn Timecode.label(self, tick: Tick) -> Label {
  // It's a label that isn't skipped, with exactly `tick` such labels before it.
  claim result.frames < @frames and not @is_skipped(@place_of(result))
  claim @count_before(@place_of(result)) == tick by { counting_adds_up(self, @place_of(result)) }

  // The pattern repeats every ten minutes, of which only the first has all its labels.
  short_minute = 60 * @frames - @skipped
  ten_minutes = 10 * short_minute + @skipped
  (tens, rest) = (tick / ten_minutes, tick % ten_minutes)
  minute = max(rest - @skipped, 0) / short_minute
  frame = rest - minute * short_minute
  Label {
    hours: tens / 6,
    minutes: tens % 6 * 10 + minute,
    seconds: frame / @frames,
    frames: frame % @frames,
  }
}

pub spec fn Timecode.text_of(self, tick: Tick) -> [u8] {
  label = @label(tick)
  zero_padded(label.hours, 2)
    + ":"
    + zero_padded(label.minutes, 2)
    + ":"
    + zero_padded(label.seconds, 2)
    + (if @skipped > 0 { ";" } else { ":" })
    + zero_padded(label.frames, 2)
}

pub fn Timecode.text(self, tick: Tick) -> Text {
  claim result.bytes == @text_of(tick)

  Label { hours, minutes, seconds, frames } = @label(tick)
  separator = if @skipped > 0 { ";" } else { ":" }
  "{hours.zero_pad(2)}:{minutes.zero_pad(2)}:{seconds.zero_pad(2)}{separator}{frames.zero_pad(2)}"
}

// The count is the place, less the labels that each short minute has skipped so far.
proof fn counting_adds_up(timecode: Timecode, place: Int) {
  require place >= 0
  decreases place

  spec minute = place / (60 * timecode.frames)
  spec in_earlier_minutes = timecode.skipped * (minute - (minute + 9) / 10)
  spec in_this_minute = if minute % 10 == 0 {
    0
  } else {
    min(place % (60 * timecode.frames), timecode.skipped)
  }

  claim timecode.count_before(place) == place - in_earlier_minutes - in_this_minute by {
    cases timecode.skipped
  }

  if place > 0 { counting_adds_up(timecode, place - 1) }
}

// A later tick has a later label, so no label names two ticks.
pub proof fn labels_keep_order(timecode: Timecode, a: Tick, b: Tick) {
  require a < b
  claim timecode.place_of(timecode.label(a)) < timecode.place_of(timecode.label(b))
}

// All the other numbers have two digits.
pub proof fn only_hours_grow(timecode: Timecode, a: Tick, b: Tick) {
  require a <= b
  claim timecode.label(a).hours <= timecode.label(b).hours
  claim timecode.text_of(a).size == max(decimal(timecode.label(a).hours).size, 2) + 9
  claim timecode.text_of(b).size == max(decimal(timecode.label(b).hours).size, 2) + 9
}
