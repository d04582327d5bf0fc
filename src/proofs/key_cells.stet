// Why a cell that `of_cell` gives a key is a number, with the key's digits.
part of keys

spec fn character(key: u64, at: Int) -> Int {
  require 0 <= at < 8

  if at == whole_digits_of(key) { '.' } else { '0' + digit(key, at) }
}

spec fn spells(cell: [u8], key: u64, at: Int) -> Bool {
  require 0 <= at < 8

  if at < cell.size { cell[at] == character(key, at) } else { digit(key, at) == 0 }
}

spec fn spells_word(word: u64, size: Int, key: u64) -> Bool {
  is_well_formed(key)
    and whole_digits_of(key) < 8
    and whole_digits_of(key) <= size <= 8
    and every at in 0..8 {
      if at < size { byte(word, at) == character(key, at) } else { digit(key, at) == 0 }
    }
}

spec fn past_end_of(size: Int) -> u64 {
  if 0 <= size < 8 { u64.max_value() >> (8 * size) } else { 0 }
}

proof fn values_are_digits(word: u64, size: Int, whole_digits: Int, values: u64) {
  require 0 <= whole_digits < 8, whole_digits <= size <= 8
  require values == (word ^ characters[whole_digits]) & ~past_end_of(size)
  require ((values +% headroom[whole_digits]) | values) & (0x80 * each_byte) == 0
  require values >= lowest_values[whole_digits]
  claim spells_word(word, size, values ^ lower_tags[whole_digits])

  key = values ^ lower_tags[whole_digits]
  prove whole_digits > 0
  prove every at in 0..8 {
    byte(values, at) <= if at == whole_digits { 0 } else { 9 }
  }

  prove whole_digits_of(key) == whole_digits
  prove every at in 0..8 { digit(key, at) == byte(values, at) }
  prove every at in 0..8 {
    if at < size { byte(word, at) == character(key, at) } else { digit(key, at) == 0 }
  } by {
    value_is_digit(word, size, whole_digits, values, at)
  }
}

proof fn value_is_digit(word: u64, size: Int, whole_digits: Int, values: u64, at: Int) {
  require 0 <= whole_digits < 8, 0 <= size <= 8, 0 <= at < 8
  require values == (word ^ characters[whole_digits]) & ~past_end_of(size)
  require byte(values, at) <= if at == whole_digits { 0 } else { 9 }
  claim if at >= size {
    byte(values, at) == 0
  } else if at == whole_digits {
    byte(word, at) == '.'
  } else {
    byte(word, at) == '0' + byte(values, at)
  }
}

proof fn reads_as_spelled(cell: [u8], key: u64) {
  require is_well_formed(key), whole_digits_of(key) < 8, whole_digits_of(key) <= cell.size <= 8
  require every at in 0..8 { spells(cell, key, at) }
  claim amount_in(cell) is some(amount) and amount.units == units_of(key)

  point = whole_digits_of(key)
  digits = without_point(cell, point)
  prove cell.utf8() is some(text) and unicode.trim(text) == cell and not spelling.is_blank(text)
  reads_digits(cell, point)
  prove every at in 0..7 {
    digit_or_zero(digits, at) == digit(key, if at < point { at } else { at + 1 })
  }

  pads_to_seven(digits)
  scales_digits(key, digits)
}

spec fn without_point(cell: [u8], point: Int) -> [u8] {
  require 0 <= point <= cell.size

  cell[..point] + cell[min(point + 1, cell.size)..]
}

proof fn reads_digits(cell: Str, point: Int) {
  digits = without_point(cell, point)

  require 1 <= point < 8, point <= cell.size <= 8
  require every at in 0..cell.size {
    if at == point { cell[at] == '.' } else { '0' <= cell[at] <= '9' }
  }

  claim tent.Decimal6.read(cell) is some(amount)
    and amount.units == value_of_digits(digits, 10) * pow10(6 + point - digits.size)

  prove tent.Decimal6.read(cell) is not none by { cases cell.size, point }
  if point == cell.size { prove digits == cell }
}

spec fn digit_or_zero(digits: [u8], at: Int) -> Int {
  if 0 <= at < digits.size { digit_of(digits[at]) } else { 0 }
}

spec fn first_seven(digits: [u8]) -> Int {
  1_000_000 * digit_or_zero(digits, 0)
    + 100_000 * digit_or_zero(digits, 1)
    + 10_000 * digit_or_zero(digits, 2)
    + 1000 * digit_or_zero(digits, 3)
    + 100 * digit_or_zero(digits, 4)
    + 10 * digit_or_zero(digits, 5)
    + digit_or_zero(digits, 6)
}

proof fn pads_to_seven(digits: [u8]) {
  require digits.size <= 7
  decreases digits.size
  claim value_of_digits(digits, 10) * pow10(7 - digits.size) == first_seven(digits)

  if digits.size > 0 { pads_to_seven(digits[..digits.size - 1]) }
}

proof fn scales_digits(key: u64, digits: [u8]) {
  point = whole_digits_of(key)

  require 1 <= point <= digits.size <= 7
  require every at in 0..7 {
    digit_or_zero(digits, at) == digit(key, if at < point { at } else { at + 1 })
  }

  require value_of_digits(digits, 10) * pow10(7 - digits.size) == first_seven(digits)

  claim value_of_digits(digits, 10) * pow10(6 + point - digits.size) == units_of(key)

  prove units_of(key) == first_seven(digits) * pow10(point - 1)
  prove pow10(6 + point - digits.size) == pow10(7 - digits.size) * pow10(point - 1)
}
