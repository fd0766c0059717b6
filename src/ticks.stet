// Turns a cue's start time into a controller's ticks.
must not panic

pub const micros_per_second = 1_000_000

// A time since the start of the show, in microseconds.
pub type Micros = Int where it >= 0

// A time since the start of the show, in ticks.
pub type Tick = Int where it >= 0

// Ticks per second. Times come in microseconds, so a shorter tick would hold nothing more.
pub type Rate = Int where 1 <= it <= micros_per_second

// Whether |tick / rate - time / 1,000,000| <= 1 / (2 * rate), with the fractions multiplied out.
pub spec fn is_within_half_a_tick(tick: Int, time: Int, rate: Int) -> Bool {
  -1_000_000 <= 2 * (tick * 1_000_000 - time * rate) <= 1_000_000
}

// A time that's halfway between two ticks goes to the later one.
pub fn nearest_tick(time: Micros, rate: Rate) -> Tick {
  claim is_within_half_a_tick(result, time, rate)
  claim result == (time * rate + 500_000) / 1_000_000

  // Whole seconds are whole ticks. Taking them out first keeps the product from overflowing.
  (seconds, micros) = (time / micros_per_second, time % micros_per_second)
  seconds * rate + (micros * rate + micros_per_second / 2) / micros_per_second
}

// Each tick is rounded from its cue's running time. Rounding the gaps would let errors add up.
pub fn nearest_ticks(times: [Micros], rate: Rate) -> List<Tick> {
  claim result.size == times.size
  claim every i in 0..times.size { is_within_half_a_tick(result[i], times[i], rate) }

  // Rounding never makes a cue overtake another.
  claim if times.is_sorted() { result.is_sorted() }

  times.map(time => nearest_tick(time, rate))
}

// When a tick plays, to the nearest microsecond. A tick that was rounded up can be past any Micros.
pub fn micros_at(tick: Tick, rate: Rate) -> i128 {
  (i128(tick) * micros_per_second + rate / 2) / rate
}
