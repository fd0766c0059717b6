// Turns a cue's start time into a controller's ticks.
must not panic

import ./rates { Rate, WholeRate }

pub const micros_per_second = 1_000_000

// A time since the start of the show, in microseconds.
pub type Micros = Int where it >= 0

// A time since the start of the show, in ticks.
pub type Tick = Int where it >= 0

// How a list's times become ticks. Each cue is due `delay` after its listed time.
pub data Timing { rate: Rate, delay: Micros = 0 }

// Whether a cue that's listed at this time would be due after the latest time that there is.
pub fn Timing.is_too_late(self, time: Micros) -> Bool { time > Int.max_value() - @delay }

pub spec fn is_any_too_late(times: [Micros], timing: Timing) -> Bool {
  any time in times { time + timing.delay > Int.max_value() }
}

// Whether |tick / rate - time / 1,000,000| <= 1 / (2 * rate), with the fractions multiplied out.
pub spec fn is_within_half_a_tick(tick: Int, time: Int, rate: Rate) -> Bool {
  period = 1_000_000 * rate.denominator
  -period <= 2 * (tick * period - time * rate.numerator) <= period
}

pub spec fn tick_at(time: Micros, rate: Rate) -> Tick {
  (time * rate.numerator + 500_000 * rate.denominator) / (1_000_000 * rate.denominator)
}

// A cue that's too late is never packed, and has a tick here only so that every time has one.
pub spec fn due_tick(time: Micros, timing: Timing) -> Tick {
  tick_at(min(time + timing.delay, Int.max_value()), timing.rate)
}

pub spec fn ticks_at(times: [Micros], timing: Timing) -> [Tick] {
  times.map(time => due_tick(time, timing))
}

// A time that's halfway between two ticks goes to the later one.
pub fn nearest_tick(time: Micros, rate: Rate) -> Tick {
  claim is_within_half_a_tick(result, time, rate)
  claim result == tick_at(time, rate)

  // A whole rate's period is a constant, which is quicker to divide by.
  if rate.is_whole() {
    return nearest_tick_by_period(time, rate.numerator, micros_per_second)
  }

  nearest_tick_by_period(time, rate.numerator, micros_per_second * rate.denominator)
}

// There are `ticks` in each `period` of microseconds. Taking the whole periods out first keeps the
// product from overflowing.
inline fn nearest_tick_by_period(time: Micros, ticks: WholeRate, period: Int) -> Tick {
  proved require ticks <= period <= micros_per_second * micros_per_second
  claim result == (time * ticks + period / 2) / period

  time / period * ticks + (time % period * ticks + period / 2) / period
}

// Each tick is rounded from the time when its cue is due. Rounding the gaps, or the delay by
// itself, would let errors add up.
pub fn nearest_ticks(times: [Micros], timing: Timing) -> List<Tick> {
  proved require not is_any_too_late(times, timing)
  claim result.size == times.size and result == ticks_at(times, timing)
  claim every i in 0..times.size {
    is_within_half_a_tick(result[i], times[i] + timing.delay, timing.rate)
  }

  // Rounding never makes a cue overtake another.
  claim if times.is_sorted() { result.is_sorted() }

  times.map(time => nearest_tick(time + timing.delay, timing.rate))
}

// A delay changes no gap between cues by more than a tick, and none at all if it's whole ticks.
pub proof fn delay_keeps_the_gaps(times: [Micros], timing: Timing, i: Int) {
  require not is_any_too_late(times, timing), 1 <= i < times.size

  spec listed = ticks_at(times, Timing { rate: timing.rate, delay: 0 })
  spec delayed = ticks_at(times, timing)
  spec change = (delayed[i] - delayed[i - 1]) - (listed[i] - listed[i - 1])
  claim -1 <= change <= 1
  claim if timing.delay * timing.rate.numerator % (1_000_000 * timing.rate.denominator) == 0 {
    change == 0
  }

  (ticks, period) = (timing.rate.numerator, 1_000_000 * timing.rate.denominator)
  quotients_add(times[i - 1] * ticks + period / 2, timing.delay * ticks, period)
  quotients_add(times[i] * ticks + period / 2, timing.delay * ticks, period)
}

// Only the two remainders together can carry one more.
proof fn quotients_add(a: Int, b: Int, divisor: Int) {
  require a >= 0, b >= 0, divisor > 0

  spec carry = (a + b) / divisor - a / divisor - b / divisor
  claim carry == 0 or (carry == 1 and b % divisor != 0)
}

// Vectors can't divide integers, so the fast version rounds with floats. They hold a time times the
// rate exactly up to this, and dividing that can't move it past a whole number.
const float_limit = 1 << 50
const max_float_ticks = float_limit / micros_per_second + 1
const row_size = 16

pub simd fn fast_nearest_ticks(times: [Micros], timing: Timing) -> List<Tick> {
  proved require times.is_sorted(), not is_any_too_late(times, timing)
  claim same as nearest_ticks

  (rate, delay) = (timing.rate, timing.delay)
  if not rate.is_whole() { return nearest_ticks(times, timing) }

  // Counting from the whole second in which the first cue is due keeps the products small.
  // `base_time` is that second on the list's clock, so the loop needn't add the delay.
  seconds = ((times.first() else return []) + delay) / micros_per_second
  (base_time, base_tick) = (seconds * micros_per_second - delay, seconds * rate.numerator)
  if times[times.size - 1] - base_time > float_limit / rate.numerator or base_tick > 1 << 62 {
    return nearest_ticks(times, timing)
  }

  var ticks = List<Tick>()
  ticks.reserve(times.size)
  for at in 0..times.size - row_size + 1 by row_size {
    invariant ticks.size == at and every i, tick in ticks { tick == due_tick(times[i], timing) }

    var row = [Tick(0); row_size]
    for k in 0..row_size {
      invariant every j in 0..k { row[j] == due_tick(times[at + j], timing) }

      row[k] = base_tick + round_millionths(product(times[at + k] - base_time, rate.numerator))
    }

    ticks.extend(row)
  }

  for time in times[ticks.size..] { ticks.push(nearest_tick(time + delay, rate)) }
  ticks
}

// This is proved never to wrap. A plain `*` keeps a test for overflow, which vectors don't have.
inline fn product(time: Int, rate: WholeRate) -> Int {
  proved require 0 <= time * rate <= float_limit
  claim result == time * rate

  time *% rate
}

// The extra 0.5 keeps a tie from falling just short of its tick.
inline fn round_millionths(n: Int) -> Tick {
  proved require 0 <= n <= float_limit
  claim result == (n + 500_000) / 1_000_000

  ((F64(n) + 500_000.5) * 1.0e-6).to_int_clamped(0, max_float_ticks)
}

// When a tick plays, to the nearest microsecond.
pub spec fn time_of(tick: Int, rate: Rate) -> Int {
  (tick * 1_000_000 * rate.denominator + rate.numerator / 2) / rate.numerator
}

// A tick that was rounded up can be past any Micros.
pub fn micros_at(tick: Tick, rate: Rate) -> i128 {
  claim result == time_of(tick, rate)

  // It's within half a microsecond of tick / rate seconds, and a tie goes to the later one.
  claim -rate.numerator
    < 2 * (result * rate.numerator - tick * 1_000_000 * rate.denominator)
    <= rate.numerator

  (i128(tick) * (micros_per_second * rate.denominator) + rate.numerator / 2) / rate.numerator
}
