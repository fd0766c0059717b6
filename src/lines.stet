// Writes the lines that `unpack` prints: a tick, a tab, and when the tick plays.
//
// Neighboring lines differ only in the last eight digits of each number. So the rest is worked out
// once for each stretch of ticks, and a line takes a few multiplications, lookups and stores.
must not panic

import ./ticks { Rate, Tick, micros_at, micros_per_second }

const low_limit = 100_000_000

// The digits of a time that come before its last eight count hundreds of seconds.
const seconds_per_high = low_limit / micros_per_second

// A number of at most eight digits.
type Low = Int where 0 <= it < low_limit

// The text of 0000 to 9999, with the first digit in the lowest byte.
const four_digits: List<u32> = List.filled_by(10_000, n => n.zero_pad(4).bytes.load_le32(0))

// The most that's stored for one line, counting scrap past its end.
const line_room = 34

// The output grows by this much at a time, so its zeros are still cached when they're replaced.
const growth = 4096

// The most room that put_lines takes beyond its lines.
pub const max_excess = growth + line_room

pub fn heading(count: Size, rate: Rate) -> Text {
  "# {count.with_noun("cue", "cues")} at {rate} Hz\n# tick\tmicroseconds\n"
}

pub fn line(tick: Tick, rate: Rate) -> Text { "{tick}\t{micros_at(tick, rate)}\n" }

pub fn plain_put_lines(edit out: List<u8>, ticks: [Tick], rate: Rate) {
  for tick in ticks { out.extend(line(tick, rate)) }
}

pub simd fn put_lines(edit out: List<u8>, ticks: [Tick], rate: Rate) {
  tested claim same as plain_put_lines

  reciprocal = Reciprocal.new(rate)
  var at = 0, end = out.size
  while at < ticks.size {
    if out.size < end + line_room { out.grow_by(growth, 0) }
    if Stretch.starting_at(ticks[at], rate) is some(stretch) {
      count = stretch.put_lines(edit out[end..], ticks[at..], reciprocal)
      at += count
      end += count * (stretch.tick.size() + stretch.time.size())
    } else {
      out.truncate(end)
      out.extend(line(ticks[at], rate))
      (at, end) = (at + 1, out.size)
    }
  }

  out.truncate(end)
}

// Ticks whose lines have the same widths and the same leading digits. They're the `span` ticks from
// `first` on. A column's low digits count up from `tick_low`, or from the time of `ticks_in`.
type Stretch { first: Tick, span: Int, tick: Column, time: Column, tick_low: Low, ticks_in: Low }
  where tick_low + span <= low_limit, ticks_in + span <= low_limit

// Returns none if the time has over 16 digits.
inline fn Stretch.starting_at(first: Tick, rate: Rate) -> Stretch? {
  ticks_per_high = seconds_per_high * rate
  (time_high, ticks_in) = (try Low.of(first / ticks_per_high), first % ticks_per_high)
  time_low = if time_high > 0 { 0 } else { (ticks_in * micros_per_second + rate / 2) / rate }
  (time, time_limit) = Column.of(time_high, time_low)
  (tick, tick_limit) = Column.of(first / low_limit, first % low_limit)
  ticks_in_limit = (time_limit * rate - rate / 2).ceil_div(micros_per_second)
  span = min(tick_limit - first % low_limit, ticks_in_limit - ticks_in)
  Stretch { first, span, tick, time, tick_low: first % low_limit, ticks_in }
}

// Writes lines until a tick is outside the stretch or `out` is full. Returns how many it wrote.
inline fn Stretch.put_lines(self, edit out: [u8], ticks: [Tick], reciprocal: Reciprocal) -> Size {
  proved require @ticks_in + @span <= seconds_per_high * reciprocal.rate

  var end = 0
  for i, tick in ticks {
    offset = tick - @first
    if not 0 <= offset < @span or end > out.size - line_room { return i }
    edit text = out[end..end + line_room]
    @tick.put(edit text, @tick_low + offset, '\t')
    @time.put(edit text[@tick.size()..], reciprocal.micros_at(@ticks_in + offset), '\n')
    end += @tick.size() + @time.size()
  }

  ticks.size
}

// How a stretch writes one of its numbers: as fixed leading digits, and then up to eight more.
type Column { high_text: u64, high_size: Int, low_size: Int }
  where 0 <= high_size <= 8, 1 <= low_size <= 8

// Also returns the first low part that the column doesn't fit.
inline fn Column.of(high: Low, low: Low) -> (Column, Int) {
  if high == 0 {
    low_size = count_digits(low)
    return (Column { high_text: 0, high_size: 0, low_size }, 10.pow(low_size))
  }

  high_size = count_digits(high)
  (Column { high_text: last_digits(high, high_size), high_size, low_size: 8 }, low_limit)
}

inline fn Column.size(self) -> Int { @high_size + @low_size + 1 }

inline fn Column.put(self, edit out: [u8], low: Low, ending: u8) {
  out.store_le64(0, @high_text)
  out.store_le64(@high_size, last_digits(low, @low_size))
  out[@high_size + @low_size] = ending
}

inline fn count_digits(n: Low) -> Int { u64(max(n, 1)).ilog10() + 1 }

// The text of a number's last `count` digits, with the first of them in the lowest byte.
inline fn last_digits(n: Low, count: Int) -> u64 {
  require 1 <= count <= 8

  (u64(four_digits[n / 10_000]) | (u64(four_digits[n % 10_000]) << 32)) >> (64 - 8 * count)
}

// Divides by the rate with a multiplication. The factor is 2^(62 + shift) / rate, rounded up,
// which gives the exact quotient of any number below 2^62.
type Reciprocal { rate: Rate, factor: u64, shift: Int } where 1 <= shift <= 20
  claim @rate < 1 << @shift and 0 < @factor * @rate - (1 << (62 + @shift)) <= @rate

fn Reciprocal.new(rate: Rate) -> Reciprocal {
  shift = u64(rate).bit_width()
  Reciprocal { rate, factor: u64((i128(1) << (62 + shift)) / rate + 1), shift }
}

inline fn Reciprocal.divide(self, n: Int) -> Int {
  require 0 <= n < 1 << 62
  claim result == n / @rate

  quotient = Int(u64(4 * u64(n)).mul_high(@factor) >> @shift)
  prove quotient == n * @factor / (1 << (62 + @shift)) by { cases @shift }
  proof reciprocal_is_exact(n, @rate, @factor, 1 << (62 + @shift))
  quotient
}

// The factor's excess is too small to carry the product past a whole number.
proof fn reciprocal_is_exact(n: Int, rate: Int, factor: Int, scale: Int) {
  require n >= 0, rate > 0, 0 < factor * rate - scale <= rate, n * rate < scale
  claim n * factor / scale == n / rate

  prove n * factor < (n / rate + 1) * scale
}

inline fn Reciprocal.micros_at(self, tick: Low) -> Low {
  proved require tick < seconds_per_high * @rate

  @divide(tick * micros_per_second + @rate / 2)
}
