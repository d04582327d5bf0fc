// Why `of_amount` finds the digits of an amount, and puts them in the right places.
part of keys

spec fn are_digits(word: u64) -> Bool {
  every at in 0..8 { byte(word, at) <= 9 }
}

spec fn number_in(word: u64) -> Int {
  10_000_000 * byte(word, 0)
    + 1_000_000 * byte(word, 1)
    + 100_000 * byte(word, 2)
    + 10_000 * byte(word, 3)
    + 1000 * byte(word, 4)
    + 100 * byte(word, 5)
    + 10 * byte(word, 6)
    + byte(word, 7)
}

// The arguments are the stages of `eight_digits`.
proof fn splits_into_digits(number: Int, fours: u64, hundreds: u64, twos: u64, tens: u64) {
  require 0 <= number < 100_000_000
  require fours == (u64(number / 10_000) <<% 32) | u64(number % 10_000)
  require hundreds == ((fours * 10_486) >> 20) & 0x7f_0000_007f, 100 * hundreds <= fours
  require twos == (hundreds << 16) | (fours - 100 * hundreds)
  require tens == ((twos * 103) >> 10) & 0x000f_000f_000f_000f, 10 * tens <= twos
  claim are_digits(u64((tens << 8) | (twos - 10 * tens)))
  claim number_in(u64((tens << 8) | (twos - 10 * tens))) == number

  (high, low) = (number / 10_000, number % 10_000)
  (a, b, c, d) = (high / 100, high % 100, low / 100, low % 100)
  splits_fours(high, low, fours)
  joins_pairs(hundreds, u64(fours - 100 * hundreds), a, b, c, d)
  splits_twos(a, b, c, d, twos)
  joins_digits(
    tens,
    u64(twos - 10 * tens),
    [u8(a / 10), u8(b / 10), u8(c / 10), u8(d / 10)],
    [u8(a % 10), u8(b % 10), u8(c % 10), u8(d % 10)],
  )
}

proof fn splits_fours(high: Int, low: Int, fours: u64) {
  require 0 <= high < 10_000, 0 <= low < 10_000, fours == (high << 32) + low
  claim ((fours * 10_486) >> 20) & 0x7f_0000_007f == ((high / 100) << 32) + low / 100

  (x, y) = (high * 10_486, low * 10_486)
  masks_fours(x, y)
}

proof fn masks_fours(x: Int, y: Int) {
  require 0 <= x < 1 << 27, 0 <= y < 1 << 27
  claim (u64((x << 32) + y) >> 20) & 0x7f_0000_007f == ((x >> 20) << 32) + (y >> 20)
}

spec fn quarters(a: Int, b: Int, c: Int, d: Int) -> Int { (a << 48) + (b << 32) + (c << 16) + d }

proof fn joins_pairs(high: u64, low: u64, a: Int, b: Int, c: Int, d: Int) {
  require 0 <= a < 100, 0 <= b < 100, 0 <= c < 100, 0 <= d < 100
  require high == (a << 32) + c, low == (b << 32) + d
  claim (high << 16) | low == quarters(a, b, c, d)
}

proof fn splits_twos(a: Int, b: Int, c: Int, d: Int, twos: u64) {
  require 0 <= a < 100, 0 <= b < 100, 0 <= c < 100, 0 <= d < 100, twos == quarters(a, b, c, d)
  claim ((twos * 103) >> 10) & 0x000f_000f_000f_000f == quarters(a / 10, b / 10, c / 10, d / 10)
}

proof fn joins_digits(tens: u64, ones: u64, t: [u8; 4], o: [u8; 4]) {
  require tens == quarters(t[0], t[1], t[2], t[3]), ones == quarters(o[0], o[1], o[2], o[3])
  claim every at in 0..4 {
    byte(u64((tens << 8) | ones), 2 * at) == t[at]
      and byte(u64((tens << 8) | ones), 2 * at + 1) == o[at]
  }
}

proof fn joins_whole_and_fraction(
  digits: u64,
  millionths: u64,
  size: Int,
  key: u64,
  is_exact: Bool,
) {
  fraction = millionths <<% 8
  kept = fraction >> (8 * size - 1) >> 1

  require are_digits(digits),
    are_digits(millionths),
    byte(millionths, 0) == 0,
    byte(millionths, 1) == 0
  require 1 <= size <= 8, size == 8 - (digits | 1).leading_zeros() / 8
  require key == (u64(size) <<% 60) | (digits <<% (64 - 8 * size)) | kept
  require is_exact == (kept <<% (8 * size - 1) <<% 1 == fraction)

  claim is_rounded_down(key, 1_000_000 * number_in(digits) + number_in(millionths), is_exact)

  prove whole_digits_of(key) == size by bits
  prove every at in 0..8 {
    if at < 8 - size { byte(digits, at) == 0 }
  } by bits

  prove size == 1 or byte(digits, 8 - size) > 0 by bits
  prove every at in 0..8 { has_digits_of(key, digits, millionths, size, at) } by {
    places_digit(digits, millionths, size, key, at)
  }

  adds_up_digits(digits, millionths, size, key, is_exact)
}

// The key has the last `size` of `digits`, and then what fits of the point and the millionths.
spec fn has_digits_of(key: u64, digits: u64, millionths: u64, size: Int, at: Int) -> Bool {
  require 1 <= size <= 8, 0 <= at < 8

  digit(key, at)
    == if at < size { byte(digits, at + 8 - size) } else { byte(millionths, at + 1 - size) }
}

proof fn places_digit(digits: u64, millionths: u64, size: Int, key: u64, at: Int) {
  require are_digits(digits), 1 <= size <= 8, 0 <= at < 8
  require key
    == (u64(size) <<% 60) | (digits <<% (64 - 8 * size)) | (millionths <<% 8 >> (8 * size - 1) >> 1)
  claim has_digits_of(key, digits, millionths, size, at) by { cases size, at }
}

proof fn adds_up_digits(digits: u64, millionths: u64, size: Int, key: u64, is_exact: Bool) {
  require are_digits(digits),
    are_digits(millionths),
    byte(millionths, 0) == 0,
    byte(millionths, 1) == 0
  require 1 <= size <= 8, whole_digits_of(key) == size, size == 1 or byte(digits, 8 - size) > 0
  require every at in 0..8 {
    if at < 8 - size { byte(digits, at) == 0 }
  }

  require every at in 0..8 { has_digits_of(key, digits, millionths, size, at) }
  require is_exact == every at in 0..8 {
    if at > 8 - size { byte(millionths, at) == 0 }
  }

  claim is_rounded_down(key, 1_000_000 * number_in(digits) + number_in(millionths), is_exact)
}
