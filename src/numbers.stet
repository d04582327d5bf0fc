// Reads an amount, as it's written in a cell or given to an option.
import unicode
import ./spelling { tidied }
import ./tent { Amount, Decimal6 }

pub const valid_amount: Text =
  "a plain number from 0 to {Decimal6.units(Int.max_value())}, with at most 6 decimal places"

// Ignores invisible characters, and the spaces around the number. The first try copies nothing.
pub inline fn read_cell(cell: Str) -> Amount? {
  claim if result is some(amount) {
    Decimal6.read(unicode.trim(cell)) == amount or Decimal6.read(tidied(cell)) == amount
  }

  claim if Decimal6.read(tidied(cell)) is some(exact) and exact >= 0 { result is not none }

  read_bare_number(unicode.trim(cell)) else read_bare_number(tidied(cell))
}

// The text has to be a number and nothing else.
fn read_bare_number(text: Str) -> Amount? {
  claim (result is not none) == (Decimal6.read(text) is some(exact) and exact >= 0)
  claim if result is some(amount) { Decimal6.read(text) == amount }

  Amount.of(try Decimal6.read(text))
}
