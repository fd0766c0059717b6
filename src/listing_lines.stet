// Writes the lines that `unpack` prints: a tick, when it plays and perhaps its timecode, with tabs
// between them.
//
// Neighboring lines differ only in the last eight digits of each number. So the rest is worked out
// once for each stretch of ticks, and a line takes a few multiplications, lookups and stores.
// That's only done at a whole rate, with no timecode.
must not panic

part proofs/listing_lines

import ./rates { Rate, WholeRate }
import ./ticks { Tick, micros_at, micros_per_second, time_of }
import ./timecodes { Timecode }

const low_limit = 100_000_000

// The digits of a time that come before its last eight count hundreds of seconds.
const seconds_per_high = low_limit / micros_per_second

// A number of at most eight digits.
type Low = Int where 0 <= it < low_limit

// The text of 0000 to 9999, with the first digit in the lowest byte.
const four_digits = DigitTable.new()

type DigitTable { words: List<u32> } where words.size == 10_000
  claim every n in 0..10_000 { bytes_of(@words[n], 4) == digits(n, 4) }

fn DigitTable.new() -> DigitTable {
  DigitTable { words: List.filled_by(10_000, n => digit_word(n)) }
}

fn digit_word(n: Int) -> u32 {
  require 0 <= n < 10_000
  claim bytes_of(result, 4) == digits(n, 4)

  0x3030_3030
    + u32(n / 1000)
    + (u32(n / 100 % 10) << 8)
    + (u32(n / 10 % 10) << 16)
    + (u32(n % 10) << 24)
}

// The most that's stored for one line, counting scrap past its end.
const line_room = 34

// The output grows by this much at a time, so its zeros are still cached when they're replaced.
const growth = 4096

// The most room that put_lines takes beyond its lines.
pub const max_excess = growth + line_room

// What a tick's line depends on.
pub data Format { rate: Rate, timecode: Timecode? = none }

pub spec fn heading_text(count: Int, format: Format) -> [u8] {
  "# "
    + decimal_with_commas(count)
    + (if count == 1 { " cue" } else { " cues" })
    + " at "
    + decimal(format.rate.numerator)
    + (if format.rate.denominator == 1 { [] } else { "/" + decimal(format.rate.denominator) })
    + " Hz\n# tick\tmicroseconds"
    + (if format.timecode is none { "\n" } else { "\ttimecode\n" })
}

pub fn heading(count: Size, format: Format) -> Text {
  claim result.bytes == heading_text(count, format)

  third = if format.timecode is none { "" } else { "\ttimecode" }
  "# {count.with_noun("cue", "cues")} at {format.rate} Hz\n# tick\tmicroseconds{third}\n"
}

// A tick's line.
pub spec fn text_of(tick: Tick, format: Format) -> [u8] {
  numbers = decimal(tick) + ['\t'] + decimal(time_of(tick, format.rate))
  timecode = format.timecode else return numbers + ['\n']
  numbers + ['\t'] + timecode.text_of(tick) + ['\n']
}

pub spec fn text_of_all(ticks: [Tick], format: Format) -> [u8] {
  ticks.flat_map(tick => text_of(tick, format))
}

pub fn line(tick: Tick, format: Format) -> Text {
  claim result.bytes == text_of(tick, format)

  time = micros_at(tick, format.rate)
  timecode = format.timecode else return "{tick}\t{time}\n"
  "{tick}\t{time}\t{timecode.text(tick)}\n"
}

pub fn plain_put_lines(edit out: List<u8>, ticks: [Tick], format: Format) {
  claim out == old out + text_of_all(ticks, format)

  for tick in ticks { out.extend(line(tick, format)) }
}

pub simd fn put_lines(edit out: List<u8>, ticks: [Tick], format: Format) {
  claim same as plain_put_lines
  claim out == old out + text_of_all(ticks, format)
  claim terminates

  if not format.rate.is_whole() or format.timecode is not none {
    return plain_put_lines(edit out, ticks, format)
  }

  reciprocal = Reciprocal.new(format.rate.numerator)
  var at = 0, end = out.size
  while at < ticks.size {
    invariant 0 <= at <= ticks.size and 0 <= end <= out.size
    invariant out[..end] == old out + text_of_all(ticks[..at], format)
    decreases ticks.size - at

    if out.size < end + line_room { out.grow_by(growth, 0) }
    if Stretch.starting_at(ticks[at], format.rate.numerator) is some(stretch) {
      count = stretch.put_lines(edit out[end..], ticks[at..], reciprocal)
      proof texts_join(ticks, at, count, format)
      at += count
      end += count * (stretch.tick.size() + stretch.time.size())
    } else {
      out.truncate(end)
      out.extend(line(ticks[at], format))
      (at, end) = (at + 1, out.size)
    }
  }

  out.truncate(end)
}

// Ticks whose lines have the same widths and the same leading digits. They're the `span` ticks from
// `first` on. A column's low digits count up from `tick_low`, or from the time of `ticks_in`.
type Stretch { first: Tick, span: Int, tick: Column, time: Column, tick_low: Low, ticks_in: Low }
  where tick_low + span <= low_limit, ticks_in + span <= low_limit

// Returns none if the time has over 16 digits.
inline fn Stretch.starting_at(first: Tick, rate: WholeRate) -> Stretch? {
  claim if result is some(stretch) {
    stretch.first == first and stretch.span > 0 and stretch.is_right(rate)
  }

  ticks_per_high = seconds_per_high * rate
  (time_high, ticks_in) = (try Low.of(first / ticks_per_high), first % ticks_per_high)
  time_low = if time_high > 0 { 0 } else { (ticks_in * micros_per_second + rate / 2) / rate }
  (time, time_limit) = Column.of(time_high, time_low)
  (tick, tick_limit) = Column.of(first / low_limit, first % low_limit)
  ticks_in_limit = (time_limit * rate - rate / 2).ceil_div(micros_per_second)
  span = min(tick_limit - first % low_limit, ticks_in_limit - ticks_in)
  prove every offset in 0..span {
    time_low <= whole_time_of(ticks_in + offset, rate) < time_limit
      and whole_time_of(first + offset, rate)
        == time_high * low_limit + whole_time_of(ticks_in + offset, rate)
  }

  Stretch { first, span, tick, time, tick_low: first % low_limit, ticks_in }
}

// Writes lines until a tick is outside the stretch or `out` is full. Returns how many it wrote.
inline fn Stretch.put_lines(self, edit out: [u8], ticks: [Tick], reciprocal: Reciprocal) -> Size {
  proved require @ticks_in + @span <= seconds_per_high * reciprocal.rate
  proved require @is_right(reciprocal.rate)
  spec line_size = @tick.size() + @time.size()
  claim result <= ticks.size and result * line_size <= out.size
  claim out[..result * line_size] == text_of_all(ticks[..result], whole_format(reciprocal.rate))
  claim if ticks.first() == some(@first) and @span > 0 and out.size >= line_room { result > 0 }

  var end = 0
  for i, tick in ticks {
    invariant end == i * line_size and 0 <= end <= out.size

    // A line's scrap lies past `end`, so it spoils none of the lines before it.
    invariant out[..end] == text_of_all(ticks[..i], whole_format(reciprocal.rate))

    offset = tick - @first
    if not 0 <= offset < @span or end > out.size - line_room { return i }
    @put_line(edit out[end..end + line_room], offset, reciprocal)
    end += @tick.size() + @time.size()
  }

  ticks.size
}

inline fn Stretch.put_line(self, edit out: [u8], offset: Int, reciprocal: Reciprocal) {
  proved require @ticks_in + @span <= seconds_per_high * reciprocal.rate
  proved require @is_right(reciprocal.rate), 0 <= offset < @span, out.size == line_room
  proved require @first + offset <= Int.max_value()
  claim out[..@tick.size() + @time.size()]
    == text_of(@first + offset, whole_format(reciprocal.rate))

  @tick.put(edit out, @tick_low + offset, '\t')
  @time.put(edit out[@tick.size()..], reciprocal.micros_at(@ticks_in + offset), '\n')
}

// How a stretch writes one of its numbers: as fixed leading digits, and then up to eight more.
type Column { high_text: u64, high_size: Int, low_size: Int }
  where 0 <= high_size <= 8, 1 <= low_size <= 8

// Also returns the first low part that the column doesn't fit.
inline fn Column.of(high: Low, low: Low) -> (Column, Int) {
  claim low < result.1 <= low_limit and (high == 0 or result.1 == low_limit)
  claim every n in (if high == 0 { low } else { 0 })..result.1 {
    result.0.text(n) == decimal(high * low_limit + n)
  }

  if high == 0 {
    low_size = count_digits(low)
    prove every n in low..10.power(low_size) { digits(n, low_size) == decimal(n) } by {
      all_digits(n, low_size)
    }

    return (Column { high_text: 0, high_size: 0, low_size }, 10.pow(low_size))
  }

  high_size = count_digits(high)
  prove every n in 0..low_limit {
    decimal(high * low_limit + n) == decimal(high) + digits(n, 8)
  } by {
    decimal_splits(high, n, 8)
  }

  (Column { high_text: last_digits(high, high_size), high_size, low_size: 8 }, low_limit)
}

inline fn Column.size(self) -> Int { @high_size + @low_size + 1 }

inline fn Column.put(self, edit out: [u8], low: Low, ending: u8) {
  proved require out.size >= 17
  claim out[..@size()] == @text(low) + [ending]

  out.store_le64(0, @high_text)
  out.store_le64(@high_size, last_digits(low, @low_size))
  out[@high_size + @low_size] = ending
}

inline fn count_digits(n: Low) -> Int {
  claim 1 <= result <= 8 and n < 10.power(result) and (result == 1 or n >= 10.power(result - 1))

  u64(max(n, 1)).ilog10() + 1
}

// The text of a number's last `count` digits, with the first of them in the lowest byte.
inline fn last_digits(n: Low, count: Int) -> u64 {
  require 1 <= count <= 8
  claim bytes_of(result, count) == digits(n, count)

  (high, low) = (four_digits.words[n / 10_000], four_digits.words[n % 10_000])
  word = u64(high) | (u64(low) << 32)
  prove bytes_of(word, 8) == digits(n, 8)
  proof shift_drops_bytes(word, count)
  proof digits_split(n, 8 - count, count)
  word >> (64 - 8 * count)
}

// Divides by the rate with a multiplication. The factor is 2^(62 + shift) / rate, rounded up,
// which gives the exact quotient of any number below 2^62.
type Reciprocal { rate: WholeRate, factor: u64, shift: Int } where 1 <= shift <= 20
  claim @rate < 1 << @shift and 0 < @factor * @rate - (1 << (62 + @shift)) <= @rate

fn Reciprocal.new(rate: WholeRate) -> Reciprocal {
  shift = u64(rate).bit_width()
  Reciprocal { rate, factor: u64((i128(1) << (62 + shift)) / rate + 1), shift }
}

inline fn Reciprocal.divide(self, n: Int) -> Int {
  require 0 <= n < 1 << 62
  claim result == n / @rate

  quotient = Int(u64(4 * u64(n)).mul_high(@factor) >> @shift)
  prove quotient == n * @factor / (1 << (62 + @shift)) by { cases @shift }
  proof reciprocal_is_exact(n, @rate, @factor, 1 << (62 + @shift))
  quotient
}

// The factor's excess is too small to carry the product past a whole number.
proof fn reciprocal_is_exact(n: Int, rate: Int, factor: Int, scale: Int) {
  require n >= 0, rate > 0, 0 < factor * rate - scale <= rate, n * rate < scale
  claim n * factor / scale == n / rate

  prove n * factor < (n / rate + 1) * scale
}

inline fn Reciprocal.micros_at(self, tick: Low) -> Low {
  proved require tick < seconds_per_high * @rate
  claim result == whole_time_of(tick, @rate)

  @divide(tick * micros_per_second + @rate / 2)
}
