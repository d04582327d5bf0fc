import ./tent { Decimal6 }

fn key_of(cell: [u8], measure: Measure, following: u8 = ',') -> u64 {
  of_cell(concat([cell, [following; 8]]).load_be64(0), cell.size, tags(measure))
}

fn is_ordinary(cell: [u8]) -> Bool {
  (whole, fraction) = cell.cut('.')
  cell.size <= 8
    and (whole.size == 1 or 1 < whole.size < 8 and whole[0] != '0')
    and concat([whole, fraction else ""]).all(byte => byte.is_digit())
}

fn expect_right_key(cell: [u8], following: u8) {
  if not is_ordinary(cell) {
    expect key_of(cell, :price, following) == unread and key_of(cell, :space, following) == unread
    return
  }

  amount = Amount(Decimal6.read(cell.utf8_lossy()) else panic("an ordinary cell is a number"))
  expect key_of(cell, :price, following) == of_amount(amount, :price)
  expect key_of(cell, :space, following) == of_amount(amount, :space)
}

test "a cell has its amount's key if it's ordinary, and is otherwise unread" {
  for cell in [
    "", "0", "7", "0.5", "00.5", "10.", "199.99", "0.000001", "9999999", "99999999", "123456789",
  ] {
    expect_right_key(cell, '7')
    for at in 0..cell.size {
      for byte in 0..256 {
        var changed = copy cell.bytes
        changed[at] = u8(byte)
        expect_right_key(changed, '.')
      }
    }
  }
}

test "so does any cell, whatever follows it" (cell: List<u8>, following: u8) {
  expect_right_key(cell, following)
  expect_right_key(cell.first_items(8).map(byte => "0123456789.0"[Int(byte) % 12]), following)
}

test "eight_digits is right for every half" {
  for half in 0..10_000 {
    number = 10_000 * half + (9_999 - half)
    expect eight_digits(number).be_bytes().map(digit => digit + '0') == number.zero_pad(8).bytes
  }
}

test "an amount's key never flatters it" (digits: u32, places: u8, other: Amount) {
  units = Int(digits) % 10_000_000 * 10.pow(Int(places) % 8)
  cell = Decimal6.units(units).text().without_trailing_zeros()
  for rival in [other.units, units, units + 1, max(units - 1, 0), units + 1000, units / 10] {
    for measure in [Measure.price, :space] {
      (own_key, rival_key) = (key_of(cell, measure), of_amount(Decimal6.units(rival), measure))
      edge = if measure.more_is_better { rival - units } else { units - rival }
      expect rival_key > unread
      if rival_key <= own_key { expect edge >= 0 }
      if rival_key < own_key { expect edge > 0 }
    }
  }
}
