// Keys put amounts in order without turning their digits into a number, which is the slow part.
//
// A key's bytes are an amount's first eight characters, from the top: each digit's value, and 0 for
// the point and past the end. The top four bits have the number of digits before the point. Where
// more is better, the bits are flipped, so that a lower key is always better.
import unicode
import ./numbers
import ./spelling
import ./tent { Amount, Measure }

part proofs/key_order, proofs/key_digits, proofs/key_cells

// The key of a cell that has to be read properly. It's better than any amount's.
pub const unread: u64 = 0

const each_byte: u64 = 0x0101_0101_0101_0101

// These tables have an entry for each number of digits before the point.
pub type Table = [u64; 8]

fn table_of(entry: fn(Int) -> u64) -> Table {
  var entries: Table = [0; 8]
  for whole_digits in 0..8 { entries[whole_digits] = entry(whole_digits) }
  entries
}

fn at_point(whole_digits: Int, byte: u64) -> u64 { byte << (56 - 8 * whole_digits) }

// XORing with these turns digits into their values, and the point into 0.
const characters = table_of(n => ('0' * each_byte) ^ at_point(n, '0' ^ '.'))

// Adding these carries a value above 9, or a point above 0, into its byte's top bit.
const headroom = table_of(n => 0x76 * each_byte + at_point(n, 9))

// There has to be a digit in front, which is 0 only if it's alone.
const lowest_values =
  table_of(n => if n == 0 { u64.max_value() } else if n == 1 { 0 } else { 1 << 56 })

const lower_tags = table_of(n => u64(n) << 60)
const higher_tags = table_of(n => ~(u64(n) << 60))

// What a measure's values are XORed with, to make keys.
pub fn tags(measure: Measure) -> Table {
  if measure.more_is_better { higher_tags } else { lower_tags }
}

// `word` has the eight bytes from the cell's start, with the first at the top. A cell has a key if
// it fits in the word, and has one to seven digits with no needless zero in front, and then perhaps
// a point and more digits. There are no branches, so that this can be a lane of vector code.
pub inline fn of_cell(word: u64, size: Size, tags: Table) -> u64 {
  claim if result != unread and tags == lower_tags { spells_word(word, size, result) }
  claim if result != unread and tags == higher_tags { spells_word(word, size, ~result) }

  bits = 8 * u64(size)
  past_end = if bits < 64 { u64.max_value() >> Int(bits) } else { 0 }

  // Every digit has bit 4, and the point doesn't. Eight digits count as none, and so are unread.
  whole_bits = u64(((~word & (0x10 * each_byte)) | past_end).leading_zeros())
  whole_digits = Int((whole_bits >> 3) & 7)
  values = (word ^ characters[whole_digits]) & ~past_end

  // If a byte carries into the next, its own top bit was set already.
  strays = ((values +% headroom[whole_digits]) | values) & (0x80 * each_byte)
  is_ordinary = (strays == 0) & (values >= lowest_values[whole_digits]) & (bits <= 64)
  prove if size <= 8 { whole_digits <= size and past_end == past_end_of(size) }
  prove higher_tags[whole_digits] == ~lower_tags[whole_digits]
  proof if is_ordinary { values_are_digits(word, size, whole_digits, values) }
  if is_ordinary { values ^ tags[whole_digits] } else { unread }
}

// A cell that has a key is a valid number, and its key stands for just the amount that reading it
// closely would give.
pub proof fn cell_has_right_key(cell: [u8], word: u64, measure: Measure) {
  key = of_cell(word, cell.size, tags(measure))

  require cell.size <= Size.max_items(), starts_with_cell(word, cell)

  claim is_key_or_unread(key, cell, measure)

  if key != unread { reads_as_spelled(cell, unflipped(key, measure)) }
}

pub spec fn starts_with_cell(word: u64, cell: [u8]) -> Bool {
  every at in 0..min(cell.size, 8) { byte(word, at) == cell[at] }
}

pub spec fn is_key_or_unread(key: u64, cell: [u8], measure: Measure) -> Bool {
  opaque

  key == unread or (amount_in(cell) is some(amount) and stands_for(key, amount, measure))
}

// What reading a short cell closely gives.
pub spec fn amount_in(cell: [u8]) -> Amount? {
  text = try cell.utf8()
  if cell.size > 8 or spelling.is_blank(text) { none } else { numbers.read_cell(text) }
}

// An amount with too many digits is rounded to a worse key. So if the result is at most a cell's
// key, the amount is as good as the cell, and if it's lower, the amount is better.
pub fn of_amount(amount: Amount, measure: Measure) -> u64 {
  claim result > unread
  claim never_flatters(result, amount, measure)

  (whole, millionths) = (amount.units / 1_000_000, amount.units % 1_000_000)
  var key: u64 = 9 << 60, is_exact = false
  if whole < 100_000_000 {
    digits = eight_digits(whole)
    size = 8 - (digits | 1).leading_zeros() / 8
    fraction = eight_digits(millionths) << 8  // The point, six digits and a 0.
    kept = fraction >> (8 * size - 1) >> 1
    key = (u64(size) << 60) | (digits << (64 - 8 * size)) | kept
    is_exact = kept << (8 * size - 1) << 1 == fraction
    proof joins_whole_and_fraction(digits, eight_digits(millionths), size, key, is_exact)
  }

  proof rounds_to_worse(key, is_exact, amount, measure)
  if measure.more_is_better { ~key } else { key + u64(not is_exact) }
}

// A digit in each byte. The halves are split side by side, and dividing is done by multiplying.
fn eight_digits(number: Int) -> u64 {
  require 0 <= number < 100_000_000
  claim are_digits(result) and number_in(result) == number

  fours = (u64(number / 10_000) << 32) | u64(number % 10_000)
  hundreds = ((fours * 10_486) >> 20) & 0x7f_0000_007f
  twos = (hundreds << 16) | (fours - 100 * hundreds)
  tens = ((twos * 103) >> 10) & 0x000f_000f_000f_000f
  proof splits_into_digits(number, fours, hundreds, twos, tens)
  (tens << 8) | (twos - 10 * tens)
}

pub spec fn never_flatters(key: u64, amount: Amount, measure: Measure) -> Bool {
  every cell_key: u64 {
    every cell: Amount {
      edge = if measure.more_is_better {
        amount.units - cell.units
      } else {
        cell.units - amount.units
      }

      if stands_for(cell_key, cell, measure) {
        (if key <= cell_key { edge >= 0 }) and (if key < cell_key { edge > 0 })
      }
    }
  }
}

// Whether a cell that holds this amount may have this key.
pub spec fn stands_for(key: u64, amount: Amount, measure: Measure) -> Bool {
  plain = unflipped(key, measure)
  is_well_formed(plain) and whole_digits_of(plain) < 8 and units_of(plain) == amount.units
}
