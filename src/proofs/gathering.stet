// Why `gather` finds the right lines. Each of its masks is described here a byte at a time, for a
// batch of lines that begins at `start`, just after a line feed.
part of cue_list

// Whatever comes before that line feed is ignored.
spec fn is_byte(text: [u8], start: Int, at: Int, byte: u8) -> Bool {
  max(start - 1, 0) <= at < text.size and text[at] == byte
}

spec fn is_space(text: [u8], at: Int) -> Bool { 0 <= at < text.size and text[at] is ' ' | '\t' }

spec fn is_stop(text: [u8], at: Int) -> Bool {
  0 <= at < text.size and text[at] is '\n' | '\r' | '#'
}

// Whether there are only spaces between the end of a line's time and `at`.
spec fn follows_time(text: [u8], start: Int, width: Width, at: Int) -> Bool {
  decreases max(at - start + 2, 0)

  if at < start - 1 { return false }
  is_byte(text, start, at - width - 1, '\n')
    or (is_space(text, at - 1) and follows_time(text, start, width, at - 1))
}

// Whether this byte shows that its line isn't just a time, and perhaps spaces and a comment.
spec fn is_doubtful(text: [u8], start: Int, width: Width, at: Int) -> Bool {
  (follows_time(text, start, width, at) and not is_space(text, at) and not is_stop(text, at))
    or (is_byte(text, start, at - 1, '\n') and (is_stop(text, at) or is_space(text, at)))
    or (is_byte(text, start, at - 1, '\r') and not is_byte(text, start, at, '\n'))
    or is_byte(text, start, at, 0)
}

// The first line feed from `from` on, or the text's size if there's none.
spec fn next_feed(text: [u8], from: Int) -> Int {
  opaque

  claim from.clamp(0, text.size) <= result <= text.size
    and (result == text.size or text[result] == '\n')
  claim every p in max(from, 0)..result { text[p] != '\n' }

  first = from.clamp(0, text.size)
  first + text[first..].find_or_end('\n')
}

// The line feed before the batch's line `i`.
spec fn feed_at(text: [u8], start: Int, i: Int) -> Int {
  decreases max(i, 0)
  claim 0 <= result <= text.size and (result == text.size or text[result] == '\n')
  claim result >= min(start - 1 + max(i, 0), text.size)

  next_feed(text, if i <= 0 { start - 1 } else { feed_at(text, start, i - 1) + 1 })
}

// Whether `count` whole lines end at `end`, and there's no doubt about any of them.
spec fn is_batch(text: [u8], start: Int, width: Width, count: Int, end: Int) -> Bool {
  end == feed_at(text, start, count) + 1
    and end <= text.size
    and every p in start..end { not is_doubtful(text, start, width, p) }
}

spec fn is_gathered(text: [u8], start: Int, width: Width, count: Int, gathered: Gathered) -> Bool {
  every k in 0..max_width * count {
    k < gathered_size
      and text.get(feed_at(text, start, k / 16) + 1 + width - 16 + k % 16) == some(gathered[k])
  }
}

// The mask without its first `count` bits.
spec fn cleared(mask: u64, count: Int) -> u64 {
  decreases max(count, 0)

  if count <= 0 { mask } else { masks.clear_first_set_bit(cleared(mask, count - 1)) }
}

spec fn nth_bit(mask: u64, n: Int) -> Int { masks.first_set_bit(cleared(mask, n)) }

spec fn is_copied(text: [u8], positions: u64, count: Int, out: [u8]) -> Bool {
  every k in 0..max_width * count {
    k < out.size and text.get(nth_bit(positions, k / 16) + k % 16) == some(out[k])
  }
}

proof fn time_is_followed(
  text: [u8],
  start: Int,
  width: Width,
  at: Int,
  time_ends: u64,
  carry: u64,
  spaces: u64,
  after_time: u64,
) {
  require at >= start - 1
  require every k in 0..64 {
    has_bit(time_ends, k) == is_byte(text, start, at + k - width - 1, '\n')
  }

  require every k in 0..64 { has_bit(spaces, k) == is_space(text, at + k) }
  require carry == u64(follows_time(text, start, width, at - 1) and is_space(text, at - 1))
  require after_time == (time_ends | carry) | ((after_time & spaces) <<% 1)
  claim every k in 0..64 {
    has_bit(after_time, k) == follows_time(text, start, width, at + k)
  }
}

// The line feeds in the first `size` bytes of the block at `at` are the batch's next ones.
proof fn block_has_next_feeds(
  text: [u8],
  start: Int,
  started: Int,
  at: Int,
  feeds: u64,
  size: Int,
) {
  require started >= 0, at >= 0, 0 <= size <= 64, at + 64 <= text.size
  require every k in 0..64 { has_bit(feeds, k) == (k < size and text[at + k] == '\n') }
  require feed_at(text, start, started) == next_feed(text, at)

  spec count = feeds.count_ones()
  claim every i in 0..count { feed_at(text, start, started + i) == at + nth_bit(feeds, i) }
  claim feed_at(text, start, started + count) == next_feed(text, at + size)
  claim (count == 0) == (feeds == 0)
  claim if feeds != 0 {
    feed_at(text, start, started + count - 1) + 1 == at + feeds.bit_width()
      and feeds.bit_width() <= size
  }

  prove every i in 0..count { feed_at(text, start, started + i) == at + nth_bit(feeds, i) } by {
    feeds_are_left(text, start, started, at, feeds, size, i)
    first_bit_is_next_feed(text, at, cleared(feeds, i), bits_before(feeds, i), size)
  }

  feeds_are_left(text, start, started, at, feeds, size, count)
  first_bit_is_next_feed(text, at, cleared(feeds, count), bits_before(feeds, count), size)
  last_bit_gives_width(feeds)
  if feeds != 0 { prove bits_before(feeds, count) == feeds.bit_width() }
}

// Where the search goes on, once `count` bits have been visited.
spec fn bits_before(mask: u64, count: Int) -> Int {
  if count <= 0 { 0 } else { nth_bit(mask, count - 1) + 1 }
}

spec fn has_feeds(text: [u8], at: Int, mask: u64, from: Int, size: Int) -> Bool {
  at >= 0 and at + 64 <= text.size and 0 <= from <= size <= 64 and every k in 0..64 {
    has_bit(mask, k) == (from <= k < size and text[at + k] == '\n')
  }
}

proof fn feeds_are_left(
  text: [u8],
  start: Int,
  started: Int,
  at: Int,
  feeds: u64,
  size: Int,
  i: Int,
) {
  require started >= 0, has_feeds(text, at, feeds, 0, size), 0 <= i <= feeds.count_ones()
  require feed_at(text, start, started) == next_feed(text, at)
  decreases i
  claim cleared(feeds, i).count_ones() == feeds.count_ones() - i
  claim has_feeds(text, at, cleared(feeds, i), bits_before(feeds, i), size)
  claim feed_at(text, start, started + i) == next_feed(text, at + bits_before(feeds, i))
  claim i == 0 or has_bit(feeds, bits_before(feeds, i) - 1)

  if i > 0 {
    feeds_are_left(text, start, started, at, feeds, size, i - 1)
    first_bit_is_next_feed(text, at, cleared(feeds, i - 1), bits_before(feeds, i - 1), size)
    clearing_drops_one_bit(cleared(feeds, i - 1))
  }
}

proof fn first_bit_is_next_feed(text: [u8], at: Int, mask: u64, from: Int, size: Int) {
  require has_feeds(text, at, mask, from, size)
  claim (mask == 0) == (mask.count_ones() == 0)
  claim next_feed(text, at + from)
    == if mask == 0 { next_feed(text, at + size) } else { at + masks.first_set_bit(mask) }

  feed = next_feed(text, at + from)
  prove feed >= at + size or has_bit(mask, feed - at)
}

proof fn clearing_drops_one_bit(mask: u64) {
  require mask != 0
  claim masks.clear_first_set_bit(mask).count_ones() == mask.count_ones() - 1
}

proof fn last_bit_gives_width(mask: u64) {
  claim mask == 0 or has_bit(mask, mask.bit_width() - 1)
  claim every k in 0..64 { k < mask.bit_width() or not has_bit(mask, k) }
}

proof fn more_are_gathered(
  text: [u8],
  start: Int,
  width: Width,
  started: Int,
  at: Int,
  feeds: u64,
  before: Gathered,
  after: Gathered,
) {
  spec from = at + 1 + width - max_width

  require 0 <= started <= batch_size, 0 <= from <= text.size
  require is_gathered(text, start, width, started, before)
  require every k in 0..max_width * started { after[k] == before[k] }
  require is_copied(text[from..], feeds, feeds.count_ones(), after[started * max_width..])
  require every i in 0..feeds.count_ones() {
    feed_at(text, start, started + i) == at + nth_bit(feeds, i)
  }

  claim is_gathered(text, start, width, started + feeds.count_ones(), after)

  prove every k in max_width * started..max_width * (started + feeds.count_ones()) {
    text.get(feed_at(text, start, k / 16) + 1 + width - 16 + k % 16) == some(after[k])
  } by {
    j = k - max_width * started
    prove feed_at(text, start, started + j / 16) == at + nth_bit(feeds, j / 16)
  }
}

// The plain reader finds the same times in a batch's first `done` lines.
proof fn batch_is_read(
  text: [u8],
  start: Int,
  width: Width,
  count: Int,
  end: Int,
  gathered: Gathered,
  times: [Micros],
  previous: Int,
  done: Int,
) {
  require 0 < start <= text.size, text[start - 1] == '\n', 0 <= done <= count <= max_count
  require is_batch(text, start, width, count, end), is_gathered(text, start, width, count, gathered)
  require times.size == count, every i in 0..count { spells(gathered, i, width, times[i]) }
  require every i, time in times {
    time >= if i == 0 { previous } else { times[i - 1] }
  }

  require feed_at(text, start, done) < end
  decreases done
  claim reading(text[start..feed_at(text, start, done) + 1], previous)
    == Reading { times: times[..done], lines: done }

  if done > 0 {
    (from, feed) = (feed_at(text, start, done - 1) + 1, feed_at(text, start, done))
    batch_is_read(text, start, width, count, end, gathered, times, previous, done - 1)
    slot_has_text(text, start, width, count, gathered, done - 1)
    sure_line_is_read(text, start, width, from, feed, times[..done - 1].last() else previous)
    readings_join(text[start..from], text[from..feed + 1], previous)
  }
}

proof fn slot_has_text(
  text: [u8],
  start: Int,
  width: Width,
  count: Int,
  gathered: Gathered,
  i: Int,
) {
  require 0 <= i < count <= max_count, is_gathered(text, start, width, count, gathered)

  spec from = feed_at(text, start, i) + 1
  claim from + width <= text.size
    and slot(gathered, i)[max_width - width..] == text[from..from + width]
}

// A line that starts with `width` digits, and leaves no doubt, holds just the time that they spell.
proof fn sure_line_is_read(
  text: [u8],
  start: Int,
  width: Width,
  from: Int,
  feed: Int,
  previous: Int,
) {
  require 0 < start <= from, from + width <= text.size, text[from - 1] == '\n'
  require feed == next_feed(text, from), feed < text.size
  require every p in from..feed + 1 { not is_doubtful(text, start, width, p) }

  spec time = value_of_digits(text[from..from + width], 10)

  require are_digits(text[from..from + width]), previous <= time <= Int.max_value()

  claim reading(text[from..feed + 1], previous) == Reading { times: [time], lines: 1 }

  time_end = from + width

  gap_end = text.skip(time_end, ascii_set(" \t"))
  prove time_end <= gap_end <= feed
  prove every p in time_end..gap_end + 1 { follows_time(text, start, width, p) }

  // So the spaces lead to a comment or to the line's ending, and any CR is part of that ending.
  prove is_stop(text, gap_end)

  line_end = if text[feed - 1] == '\r' { feed - 1 } else { feed }
  line = text[from..feed + 1]
  prove line.find_or_end('\n') == feed - from by { prove line[feed - from] == '\n' }
  prove first_line(line) == text[from..time_end] + text[time_end..gap_end] + text[gap_end..line_end]
  written_time_is_read(
    [],
    text[from..time_end],
    text[time_end..gap_end],
    text[gap_end..line_end],
    previous,
  )
}
