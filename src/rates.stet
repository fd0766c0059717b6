// How many times a second a controller ticks.
must not panic

// Times come in microseconds, so a shorter tick would hold nothing more.
pub type WholeRate = Int where 1 <= it <= 1_000_000

// There are `numerator` ticks in `denominator` seconds.
pub type Rate { pub readonly numerator: WholeRate, pub readonly denominator: WholeRate }
  where denominator <= numerator
  // It's in lowest terms, so two rates with the same value are equal.
  claim @numerator.gcd(@denominator) == 1

pub const video_24 = Rate.reduced(24_000, 1001)
pub const video_30 = Rate.reduced(30_000, 1001)
pub const video_60 = Rate.reduced(60_000, 1001)

pub fn Rate.whole(rate: WholeRate) -> Rate { Rate { numerator: rate, denominator: 1 } }

pub fn Rate.is_whole(self) -> Bool { @denominator == 1 }

// Returns none unless this is how a rate that isn't whole is written in lowest terms.
pub fn Rate.fractional(numerator: WholeRate, denominator: WholeRate) -> Rate? {
  claim (result is not none) == (2 <= denominator <= numerator and numerator.gcd(denominator) == 1)
  claim if result is some(rate) {
    rate.numerator == numerator and rate.denominator == denominator
  }

  if not 1 < denominator <= numerator or numerator.gcd(denominator) != 1 { return none }
  Rate { numerator, denominator }
}

pub fn Rate.reduced(numerator: WholeRate, denominator: WholeRate) -> Rate {
  require denominator <= numerator
  claim result.numerator * denominator == numerator * result.denominator

  divisor = numerator.gcd(denominator)
  proof no_divisor_is_left(numerator, denominator)
  Rate { numerator: numerator / divisor, denominator: denominator / divisor }
}

// If one were, it and the greatest common divisor would make a greater one.
proof fn no_divisor_is_left(a: WholeRate, b: WholeRate) {
  spec divisor = a.gcd(b)
  claim (a / divisor).gcd(b / divisor) == 1

  left = (a / divisor).gcd(b / divisor)
  prove a % (divisor * left) == 0 and b % (divisor * left) == 0
}

pub Rate is Shown {
  fn text(self) -> Text {
    if @is_whole() { "{@numerator}" } else { "{@numerator}/{@denominator}" }
  }
}

pub Rate is FromText {
  misfit = "must be 23.976, 29.97, 59.94, a whole N or a fraction N/D, with 1 <= D <= N <= 1000000"

  fn read(text: Str) -> Rate? {
    if text == "23.976" { return video_24 }
    if text == "29.97" { return video_30 }
    if text == "59.94" { return video_60 }
    (above, some(below)) = text.cut('/') else return Rate.whole(try WholeRate.of(try text.to_int()))
    numerator = try WholeRate.of(try above.parse_digits(10))
    denominator = try WholeRate.of(try below.parse_digits(10))
    if numerator < denominator { none } else { Rate.reduced(numerator, denominator) }
  }
}
