// Why the fast writer of lines is right.
part of listing_lines

// The last `count` digits of a number, with any leading zeros.
spec fn digits(n: Int, count: Int) -> [u8] {
  require n >= 0
  decreases max(count, 0)
  claim result.size == max(count, 0)

  if count <= 0 { [] } else { digits(n / 10, count - 1) + [u8('0' + n % 10)] }
}

// The lowest `count` bytes of a word.
spec fn bytes_of(word: u64, count: Int) -> [u8] {
  require 0 <= count <= 8
  claim result.size == count and every k in 0..count { result[k] == byte_of(word, k) }

  if count == 0 { [] } else { bytes_of(word, count - 1) + [byte_of(word, count - 1)] }
}

spec fn Column.text(self, low: Int) -> [u8] {
  bytes_of(@high_text, @high_size) + digits(max(low, 0), @low_size)
}

spec fn whole_format(rate: WholeRate) -> Format { Format { rate: Rate.whole(rate) } }

spec fn whole_time_of(tick: Int, rate: WholeRate) -> Int { (tick * 1_000_000 + rate / 2) / rate }

spec fn Stretch.is_right(self, rate: WholeRate) -> Bool {
  every offset in 0..@span {
    @tick.text(@tick_low + offset) == decimal(@first + offset)
      and @time.text(whole_time_of(@ticks_in + offset, rate))
        == decimal(whole_time_of(@first + offset, rate))
  }
}

proof fn all_digits(n: Int, count: Int) {
  require count >= 1, 0 <= n < 10.power(count), count == 1 or n >= 10.power(count - 1)
  decreases count
  claim digits(n, count) == decimal(n)

  if count > 1 { all_digits(n / 10, count - 1) }
}

proof fn decimal_splits(high: Int, low: Int, count: Int) {
  require high > 0, count >= 0, 0 <= low < 10.power(count)
  decreases count
  claim decimal(high * 10.power(count) + low) == decimal(high) + digits(low, count)

  if count > 0 { decimal_splits(high, low / 10, count - 1) }
}

proof fn digits_split(n: Int, first: Int, last: Int) {
  require n >= 0, first >= 0, 0 <= last <= 8
  decreases last
  claim digits(n, first + last) == digits(n / 10.power(last), first) + digits(n, last)

  if last > 0 { digits_split(n / 10, first, last - 1) }
}

proof fn shift_drops_bytes(word: u64, count: Int) {
  require 1 <= count <= 8
  claim bytes_of(word >> (64 - 8 * count), count) == bytes_of(word, 8)[8 - count..]
}

pub proof fn texts_join(ticks: [Tick], at: Int, count: Int, format: Format) {
  require at >= 0, count >= 0, at + count <= ticks.size
  claim text_of_all(ticks[..at + count], format)
    == text_of_all(ticks[..at], format) + text_of_all(ticks[at..][..count], format)
}

// Lines only get longer. So if a run's first and last have the same size, they all do.
pub proof fn run_has_one_size(ticks: [Tick], format: Format) {
  require ticks.size > 0, every i in 1..ticks.size { ticks[i - 1] <= ticks[i] }

  spec size = text_of(ticks[0], format).size

  require text_of(ticks[ticks.size - 1], format).size == size
  decreases ticks.size

  claim text_of_all(ticks, format).size == ticks.size * size

  if ticks.size > 1 {
    lines_grow(ticks[0], ticks[1], format)
    lines_grow(ticks[1], ticks[ticks.size - 1], format)
    run_has_one_size(ticks[1..], format)
  }
}

proof fn lines_grow(a: Tick, b: Tick, format: Format) {
  require a <= b
  claim text_of(a, format).size <= text_of(b, format).size

  decimals_grow(a, b)
  decimals_grow(time_of(a, format.rate), time_of(b, format.rate))
  if format.timecode is some(timecode) {
    timecodes.only_hours_grow(timecode, a, b)
    decimals_grow(timecode.label(a).hours, timecode.label(b).hours)
  }
}

proof fn decimals_grow(a: Int, b: Int) {
  require 0 <= a <= b
  decreases a
  claim decimal(a).size <= decimal(b).size

  if a >= 10 { decimals_grow(a / 10, b / 10) }
}
