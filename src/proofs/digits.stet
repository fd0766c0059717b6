// Why the gathered digits are turned into the right times.
part of cue_list

// The bytes that were gathered for line `i`.
spec fn slot(gathered: Gathered, i: Int) -> [u8] {
  require 0 <= i < max_count + row_size

  gathered[max_width * i..max_width * (i + 1)]
}

// Whether line `i` was gathered with `width` digits, which are this time's.
spec fn spells(gathered: Gathered, i: Int, width: Width, time: Int) -> Bool {
  require 0 <= i < max_count + row_size

  digits = slot(gathered, i)[max_width - width..]
  are_digits(digits) and value_of_digits(digits, 10) == time
}

// A gathered byte's value as a digit, which is over 9 if it's anything else.
spec fn digit(gathered: Gathered, width: Width, at: Int) -> Int {
  if 0 <= at < gathered_size and at % max_width >= max_width - width {
    gathered[at] ^ '0'
  } else {
    0
  }
}

spec fn number(gathered: Gathered, width: Width, from: Int, size: Int) -> Int {
  decreases max(size, 0)

  if size <= 0 { return 0 }
  10 * number(gathered, width, from, size - 1) + digit(gathered, width, from + size - 1)
}

proof fn numbers_join(gathered: Gathered, width: Width, from: Int, first: Int, last: Int) {
  require first >= 0, last >= 0
  decreases last
  claim number(gathered, width, from, first + last)
    == number(gathered, width, from, first) * 10.power(last)
      + number(gathered, width, from + first, last)

  if last > 0 { numbers_join(gathered, width, from, first, last - 1) }
}

proof fn number_is_spelled(gathered: Gathered, width: Width, i: Int, size: Int) {
  require 0 <= i < max_count + row_size, 0 <= size <= max_width
  require every k in max_width * i..max_width * (i + 1) { digit(gathered, width, k) <= 9 }
  decreases size

  spec digits = slot(gathered, i)[min(max_width - width, size)..size]
  claim are_digits(digits)
    and value_of_digits(digits, 10) == number(gathered, width, max_width * i, size)

  if size > 0 {
    number_is_spelled(gathered, width, i, size - 1)
    xor_gives_digit(gathered[max_width * i + size - 1])
  }
}

proof fn xor_gives_digit(byte: u8) {
  claim if (byte ^ '0') <= 9 { byte == '0' + (byte ^ '0') } by bits
}
