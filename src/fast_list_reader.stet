// The fast reader of a cue list's lines. Nearly every time has as many digits as the one above it.
// So this gathers the digits of a batch of such lines, and turns them into times in vectors. Any
// other line, and any mistake, is left to the plain reader.
part of cue_list

// Longer times are read plainly. These reach 316 years.
const max_width = 16
type Width = Int where 1 <= it <= max_width

// Text is tested a block at a time, and a batch ends with the block that fills it.
const block_size = 64
const batch_size = 256
const max_count = batch_size + block_size

// Times are converted in rows, so there's room to fill up the last one.
const row_size = 8
const gathered_size = (max_count + row_size) * max_width

// For each line, the 16 bytes that end with its last digit.
type Gathered = [u8; gathered_size]

pub simd fn CueList.add_lines(edit self, text: [u8]) fails Mistake {
  proved require @lines + text.size <= Size.largest()
  claim same as CueList.plain_add_lines
  spec found = (old self).after(text)
  claim @times == found.times and @lines == found.lines
  claim if fails mistake { found.mistake == some(mistake) } else { found.mistake is none }

  var gathered: Gathered = [0; gathered_size], at: Size = 0
  while at < text.size {
    invariant at <= text.size and @after(text[at..]) == found
    invariant @lines <= old @lines + at
    decreases text.size - at

    line = text[at..at + @add_first_line(text[at..])]
    at += line.size
    width = Width.of(line.find_where(byte => not byte.is_digit()) else line.size) else continue
    spec first_end = at
    loop {
      invariant first_end <= at <= text.size and (at == text.size or text[at - 1] == '\n')
      invariant @after(text[at..]) == found and @lines <= old @lines + at
      decreases text.size - at

      (count, end) = gather(text, at, width, edit gathered)
      if count == 0 { break }

      spec before = self
      spec digits = gathered
      prove text[at..] == text[at..end] + text[end..]
      proof readings_join(text[at..end], text[end..], @times.last() else 0)
      if @add_gathered(edit gathered, count, width) {
        spec added = @times[before.times.size..]
        proof batch_is_read(
          text,
          at,
          width,
          count,
          end,
          digits,
          added,
          before.times.last() else 0,
          count,
        )
        prove @times == before.times + added
      } else {
        @plain_add_lines(text[at..end])
      }

      at = end
      if count < batch_size { break }
    }
  }
}

// Gathers the lines from `start` on that are right if their first `width` bytes are digits. Returns
// how many there were, and where the next line starts. Masks have a bit for each byte of a block,
// so a comment costs no branch.
inline fn gather(text: [u8], start: Size, width: Width, edit gathered: Gathered) -> (Size, Size) {
  proved require start == text.size or (0 < start < text.size and text[start - 1] == '\n')
  claim result.0 <= max_count
  claim if result.0 > 0 {
    is_batch(text, start, width, result.0, result.1)
      and is_gathered(text, start, width, result.0, gathered)
  }

  if start < max_width { return (0, start) }

  // The first block begins with the line feed before `start`, and each line feed starts a line.
  var started = 0, end: Size = start, at = start - 1
  var feeds_before: u64 = 0, returns_before: u64 = 0, carry: u64 = 0
  while started <= batch_size and at + block_size + max_width < text.size {
    invariant every k in 0..64 {
      has_bit(feeds_before, k) == is_byte(text, start, at - 64 + k, '\n')
    }

    invariant has_bit(returns_before, 63) == is_byte(text, start, at - 1, '\r')

    // The carry says that a run of spaces after a time goes on from the block before.
    invariant carry == u64(follows_time(text, start, width, at - 1) and is_space(text, at - 1))

    // Each line feed before this block has started one line.
    invariant feed_at(text, start, started) == next_feed(text, at)
    invariant started == 0 or (end == feed_at(text, start, started - 1) + 1 and end <= at)
    invariant every p in start - 1..at { not is_doubtful(text, start, width, p) }
    invariant is_gathered(text, start, width, started, gathered)

    block = text[at..at + block_size]
    feeds = masks.bitmask_x64(k => block[k] == '\n')
    returns = masks.bitmask_x64(k => block[k] == '\r')
    spaces = masks.bitmask_x64(k => (block[k] == ' ') | (block[k] == '\t'))
    nuls = masks.bitmask_x64(k => block[k] == 0)
    stops = feeds | returns | masks.bitmask_x64(k => block[k] == '#')

    time_ends = shifted(feeds, feeds_before, width + 1)
    after_time = through_spaces(time_ends | carry, spaces)
    proof time_is_followed(text, start, width, at, time_ends, carry, spaces, after_time)
    carry = (after_time & spaces) >> 63

    more_after_time = after_time & ~spaces & ~stops
    no_time_at_start = shifted(feeds, feeds_before, 1) & (stops | spaces)
    lone_returns = shifted(returns, returns_before, 1) & ~feeds
    doubts = more_after_time | no_time_at_start | lone_returns | nuls
    prove every k in 0..64 {
      has_bit(doubts, k) == is_doubtful(text, start, width, at + k)
    }

    (feeds_before, returns_before) = (feeds, returns)

    sure_feeds = before_first(feeds, doubts)
    spec sure_size = masks.first_set_bit(doubts)
    prove every p in at..at + sure_size {
      not has_bit(doubts, p - at) and not is_doubtful(text, start, width, p)
    }

    proof block_has_next_feeds(text, start, started, at, sure_feeds, sure_size)
    spec before = gathered
    end = if sure_feeds != 0 { at + sure_feeds.bit_width() } else { end }
    copy_digits(
      text[at + 1 + width - max_width..],
      sure_feeds,
      edit gathered[started * max_width..],
    )
    proof more_are_gathered(text, start, width, started, at, sure_feeds, before, gathered)
    started += sure_feeds.count_ones()
    if doubts != 0 { break }
    at += block_size
  }

  // The last line that was started hasn't ended.
  (max(started - 1, 0), end)
}

// Extends each bit through any run of spaces that starts there, and on to the byte after that run.
// Adding a bit to a run carries it past the run.
inline fn through_spaces(starts: u64, spaces: u64) -> u64 {
  claim result == starts | ((result & spaces) <<% 1) by bits

  (((starts & spaces) +% spaces) ^ spaces) | starts
}

// Keeps the bits that come before the first of `limits`.
inline fn before_first(mask: u64, limits: u64) -> u64 {
  claim every k in 0..64 {
    has_bit(result, k) == (has_bit(mask, k) and k < masks.first_set_bit(limits))
  }

  mask & ~limits & (limits -% 1)
}

// Moves a block's mask to later bytes, and fills it in from the block before.
inline fn shifted(mask: u64, before: u64, by: Int) -> u64 {
  require 1 <= by < 64
  claim every k in 0..64 {
    has_bit(result, k) == if k >= by { has_bit(mask, k - by) } else { has_bit(before, 64 + k - by) }
  }

  (mask <<% by) | (before >> (64 - by))
}

// Copies 16 bytes from the position of each bit. A block's count of lines is hard to predict, so
// this always makes five copies, which is usually enough, and any extra are overwritten later.
inline fn copy_digits(text: [u8], positions: u64, edit out: [u8]) {
  require text.size >= block_size + max_width, out.size >= block_size * max_width
  claim is_copied(text, positions, positions.count_ones(), out)

  var left = positions
  for i in 0..5 {
    invariant left == cleared(positions, i) and is_copied(text, positions, i, out)

    copy_next(text, edit left, edit out.chunk(i, max_width))
  }

  for i in 5..positions.count_ones() {
    invariant left == cleared(positions, i) and is_copied(text, positions, i, out)

    copy_next(text, edit left, edit out.chunk(i, max_width))
  }
}

inline fn copy_next(text: [u8], edit positions: u64, edit out: [u8]) {
  require text.size >= block_size + max_width, out.size == max_width

  from = masks.first_set_bit(positions)
  out.copy_from(text[from..from + max_width])
  positions = masks.clear_first_set_bit(positions)
}

// Adds the times that were gathered. If one has a byte that isn't a digit, or they're out of order,
// it adds none and returns false.
inline fn CueList.add_gathered(
  edit self,
  edit gathered: Gathered,
  count: Size,
  width: Width,
) -> Bool {
  require 1 <= count <= max_count
  proved require @lines + count <= Size.largest()
  claim if not result { identical(self, old self) }
  claim if result {
    @times.size == old @times.size + count
      and (old @times).is_prefix_of(@times)
      and @lines == old @lines + count
  }

  claim if result {
    every i in 0..count { spells(old gathered, i, width, @times[old @times.size + i]) }
  }

  // The bytes before a time's digits belong to the line above.
  var keep = [u8(0); 64], largest = [u8(0); 64]
  for k in 0..64 {
    keep[k] = if u8(k % max_width) >= u8(max_width - width) { 0xff } else { 0 }
  }

  gathered[count * max_width..(count + row_size) * max_width].fill('0')

  start = @times.size
  @times.grow_by(count.round_up(row_size), 0)
  edit added = @times[start..]
  for at in 0..count by row_size {
    invariant every i in 0..at {
      added[i] == number(gathered, width, max_width * i, max_width)
    }

    invariant every k in 0..max_width * at { digit(gathered, width, k) <= largest[k % 64] }

    convert_row(gathered, at, width, keep, edit largest, edit added[at..at + row_size])
  }

  @times.truncate(start + count)
  if masks.bitmask_x64(k => largest[k] > 9) != 0 or not is_in_order(@times[max(start - 1, 0)..]) {
    @times.truncate(start)
    return false
  }

  prove every i in 0..count { spells(old gathered, i, width, @times[start + i]) } by {
    number_is_spelled(gathered, width, i, max_width)
  }

  @lines += count
  true
}

// Turns the row of lines from `at` on into times, and notes the largest digit in each lane.
inline fn convert_row(
  gathered: Gathered,
  at: Size,
  width: Width,
  keep: [u8; 64],
  edit largest: [u8; 64],
  edit times: [Micros],
) {
  require at < max_count, times.size == row_size
  proved require every k in 0..64 {
    keep[k] == if k % max_width >= max_width - width { 0xff } else { 0 }
  }

  spec from = max_width * at
  claim every i in 0..row_size {
    times[i] == number(gathered, width, from + max_width * i, max_width)
  }

  claim every k in 0..128 { digit(gathered, width, from + k) <= largest[k % 64] }
  claim every k in 0..64 { (old largest)[k] <= largest[k] }

  var digits = [u8(0); 128], twos = [i16(0); 64], fours = [i32(0); 32], eights = [u64(0); 16]
  for k in 0..128 {
    digits[k] = (gathered[max_width * at + k] ^ '0') & keep[k % 64]
  }

  prove every k in 0..128 { digits[k] == digit(gathered, width, from + k) }
  for k in 0..64 { largest[k] = max(largest[k], max(digits[k], digits[k + 64])) }
  for k in 0..64 { twos[k] = i16(digits[2 * k]) * 10 + i16(digits[2 * k + 1]) }
  prove every k in 0..64 { twos[k] == number(gathered, width, from + 2 * k, 2) }

  for k in 0..32 { fours[k] = i32(twos[2 * k]) * 100 + i32(twos[2 * k + 1]) }

  for k in 0..16 {
    eights[k] = u64(u32(fours[2 * k])) * 10_000 + u64(u32(fours[2 * k + 1]))
  }

  prove every k in 0..16 { eights[k] == number(gathered, width, from + 8 * k, 8) } by {
    numbers_join(gathered, width, from + 8 * k, 4, 4)
  }

  for k in 0..8 {
    times[k] = Int(u32(eights[2 * k])) * 100_000_000 + Int(eights[2 * k + 1])
  }

  prove every k in 0..8 { times[k] == number(gathered, width, from + 16 * k, 16) } by {
    numbers_join(gathered, width, from + 16 * k, 8, 8)
  }
}

// Unlike is_sorted, this doesn't stop early, so it runs in vectors.
inline fn is_in_order(times: [Micros]) -> Bool {
  claim result == times.is_sorted()

  var smallest_gap = 0
  for i in 1..times.size {
    invariant (smallest_gap == 0) == every j in 1..i { times[j - 1] <= times[j] }

    smallest_gap = min(smallest_gap, times[i] - times[i - 1])
  }

  smallest_gap == 0
}
