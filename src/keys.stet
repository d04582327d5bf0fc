// Keys put amounts in order without turning their digits into a number, which is the slow part.
//
// A key's bytes are an amount's first eight characters, from the top: each digit's value, and 0 for
// the point and past the end. The top four bits have the number of digits before the point. Where
// more is better, the bits are flipped, so that a lower key is always better.
import ./tent { Amount, Measure }

// The key of a cell that has to be read properly. It's better than any amount's.
pub const unread: u64 = 0

const each_byte: u64 = 0x0101_0101_0101_0101

// What a measure's keys are XORed with.
pub fn flip(measure: Measure) -> u64 {
  if measure.more_is_better { u64.max_value() } else { 0 }
}

// `word` has the eight bytes from the cell's start, with the first at the top. A cell has a key if
// it fits in them, and is only digits, with no needless zero in front and perhaps a point among or
// after them. There are no branches, so that this can be a lane of vector code.
pub inline fn of_cell(word: u64, size: u64, flipped: u64) -> u64 {
  bits = 8 * min(size, 9)
  past_end = if bits < 64 { u64.max_value() >> Int(bits) } else { 0 }
  values = (word ^ ('0' * each_byte)) & ~past_end

  // A byte above 9 carries into its top bit. If it carries further, that bit was set already.
  non_digits = ((values +% 0x76 * each_byte) | values) & (0x80 * each_byte)
  whole_bits = min(u64(non_digits.leading_zeros()), bits)
  point = (non_digits <<% 1) -% (non_digits >> 7)  // Every bit of those bytes.
  digits = values & ~point

  not_one_point = ((values ^ (('.' ^ '0') * each_byte)) & point) | (non_digits & (non_digits -% 1))
  starts_well = (digits >= 1 << 56) | (whole_bits == 8)
  if (not_one_point == 0) & starts_well & (bits <= 64) {
    (digits | (whole_bits << 57)) ^ flipped
  } else {
    unread
  }
}

// An amount with too many digits is rounded to a worse key. So if the result is at most a cell's
// key, the amount is as good as the cell, and if it's lower, the amount is better.
pub fn of_amount(amount: Amount, measure: Measure) -> u64 {
  (whole, millionths) = (amount.units / 1_000_000, amount.units % 1_000_000)
  var key: u64 = 9 << 60, is_exact = false
  if whole < 100_000_000 {
    digits = eight_digits(whole)
    size = 8 - (digits | 1).leading_zeros() / 8
    fraction = eight_digits(millionths) << 8  // The point, six digits and a 0.
    kept = fraction >> (8 * size - 1) >> 1
    key = (u64(size) << 60) | (digits << (64 - 8 * size)) | kept
    is_exact = kept << (8 * size - 1) << 1 == fraction
  }

  if measure.more_is_better { ~key } else { key + u64(not is_exact) }
}

// A digit in each byte. The halves are split side by side, and dividing is done by multiplying.
fn eight_digits(number: Int) -> u64 {
  require 0 <= number < 100_000_000

  fours = (u64(number / 10_000) << 32) | u64(number % 10_000)
  hundreds = ((fours * 10_486) >> 20) & 0x7f_0000_007f
  twos = (hundreds << 16) | (fours - 100 * hundreds)
  tens = ((twos * 103) >> 10) & 0x000f_000f_000f_000f
  (tens << 8) | (twos - 10 * tens)
}
