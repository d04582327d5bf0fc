// What amount a key stands for, and why keys are in the same order as their amounts.
part of keys

// Bytes are counted from the top.
pub spec fn byte(word: u64, at: Int) -> Int {
  opaque

  require 0 <= at < 8
  claim 0 <= result < 256

  Int((word >> (56 - 8 * at)) & 0xff)
}

spec fn unflipped(key: u64, measure: Measure) -> u64 {
  if measure.more_is_better { ~key } else { key }
}

// The digit at a place in a key whose bits aren't flipped.
spec fn digit(key: u64, at: Int) -> Int {
  opaque

  require 0 <= at < 8
  claim 0 <= result < 256

  byte(key & 0x0fff_ffff_ffff_ffff, at)
}

spec fn whole_digits_of(key: u64) -> Int { Int(key >> 60) }

spec fn is_well_formed(key: u64) -> Bool {
  size = whole_digits_of(key)
  1 <= size <= 8
    and (every at in 0..8 {
      digit(key, at) <= if at == size { 0 } else { 9 }
    })
    and (size == 1 or digit(key, 0) > 0)
}

// How many millionths a digit stands for, if it's this many places before the point. The point
// itself counts for nothing.
spec fn worth(places: Int) -> Int {
  match places {
    8 => 10_000_000_000_000
    7 => 1_000_000_000_000
    6 => 100_000_000_000
    5 => 10_000_000_000
    4 => 1_000_000_000
    3 => 100_000_000
    2 => 10_000_000
    1 => 1_000_000
    -1 => 100_000
    -2 => 10_000
    -3 => 1000
    -4 => 100
    -5 => 10
    -6 => 1
    else => 0
  }
}

spec fn units_of(key: u64) -> Int {
  size = whole_digits_of(key)
  digit(key, 0) * worth(size)
    + digit(key, 1) * worth(size - 1)
    + digit(key, 2) * worth(size - 2)
    + digit(key, 3) * worth(size - 3)
    + digit(key, 4) * worth(size - 4)
    + digit(key, 5) * worth(size - 5)
    + digit(key, 6) * worth(size - 6)
    + digit(key, 7) * worth(size - 7)
}

// The gap from a key's amount to the next key's.
spec fn step_of(key: u64) -> Int {
  if whole_digits_of(key) >= 7 { 1_000_000 } else { worth(whole_digits_of(key) - 7) }
}

spec fn differ_first_at(a: u64, b: u64, at: Int) -> Bool {
  require 0 <= at < 8

  digit(a, at) < digit(b, at) and every earlier in 0..at { digit(a, earlier) == digit(b, earlier) }
}

proof fn keys_are_in_order(a: u64, b: u64) {
  require is_well_formed(a), is_well_formed(b), a < b
  claim units_of(a) + step_of(a) <= units_of(b)

  if whole_digits_of(a) == whole_digits_of(b) {
    prove differ_first_at(a, b, 0)
      or differ_first_at(a, b, 1)
      or differ_first_at(a, b, 2)
      or differ_first_at(a, b, 3)
      or differ_first_at(a, b, 4)
      or differ_first_at(a, b, 5)
      or differ_first_at(a, b, 6)
      or differ_first_at(a, b, 7) by bits

    // The first digit that differs outweighs all the later ones.
    prove units_of(a) + step_of(a) <= units_of(b)
  } else {
    // A power of ten lies between them, since the longer has no zero in front.
    prove units_of(a) + step_of(a) <= worth(whole_digits_of(a) + 1)
    prove worth(whole_digits_of(b)) <= units_of(b)
  }
}

spec fn is_rounded_down(key: u64, units: Int, is_exact: Bool) -> Bool {
  if units >= 100_000_000_000_000 { return key == 9 << 60 and not is_exact }
  is_well_formed(key)
    and units_of(key) <= units < units_of(key) + step_of(key)
    and is_exact == (units_of(key) == units)
}

proof fn rounding_keeps_order(key: u64, units: Int, is_exact: Bool, other: u64) {
  require is_rounded_down(key, units, is_exact), is_well_formed(other), whole_digits_of(other) < 8
  claim if key < other { units < units_of(other) }
  claim if key > other { units > units_of(other) }
  claim if key == other {
    units >= units_of(other) and is_exact == (units == units_of(other))
  }

  if units < 100_000_000_000_000 {
    if key < other { keys_are_in_order(key, other) }
    if other < key { keys_are_in_order(other, key) }
  }
}

proof fn rounds_to_worse(key: u64, is_exact: Bool, amount: Amount, measure: Measure) {
  rounded = if measure.more_is_better { ~key } else { key +% u64(not is_exact) }

  require is_rounded_down(key, amount.units, is_exact)

  claim never_flatters(rounded, amount, measure)

  prove every other: u64 {
    plain = unflipped(other, measure)
    if is_well_formed(plain) and whole_digits_of(plain) < 8 {
      (if key < plain { amount.units < units_of(plain) })
        and (if key > plain { amount.units > units_of(plain) })
        and (if key == plain {
          amount.units >= units_of(plain) and is_exact == (amount.units == units_of(plain))
        })
    }
  } by {
    rounding_keeps_order(key, amount.units, is_exact, unflipped(other, measure))
  }
}
