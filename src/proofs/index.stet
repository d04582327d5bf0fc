// Why the index's rows are the text's lines, and its separators are in the right places.
part of index

// The first `rows` rows are all the lines that end before `end`.
spec fn has_lines(starts: [Offset], rows: Int, text: [u8], end: Int) -> Bool {
  0 <= rows < starts.size
    and starts[rows] <= end <= text.size
    and (every row in 0..rows {
      starts[row + 1] <= starts[rows] and is_line(text, starts[row], starts[row + 1])
    })
    and every at in starts[rows]..end { text[at] != '\n' }
}

// After the `first` rows that were there before, the rows up to `last` end at the mask's bits, in
// order. `left` has the bits that remain.
spec fn lists_bits(
  before: [Offset],
  first: Int,
  starts: [Offset],
  last: Int,
  at: Int,
  mask: u64,
  left: u64,
) -> Bool {
  0 <= first <= last < starts.size
    and before.size == starts.size
    and starts[last] <= at + 64
    and (every row in 0..first + 1 { starts[row] == before[row] })
    and (every row in first..last {
      starts[row] < starts[row + 1] <= starts[last]
        and at < starts[row + 1]
        and every byte in max(starts[row], at)..starts[row + 1] {
          has_bit(mask, byte - at) == (byte == starts[row + 1] - 1)
        }
    })
    and every k in 0..64 {
      has_bit(left, k) == (has_bit(mask, k) and at + k >= starts[last])
    }
}

// `next` is the slot that's written next. Once the bits have run out, what's written is junk.
spec fn is_listing(
  before: [Offset],
  first: Int,
  starts: [Offset],
  next: Int,
  at: Int,
  mask: u64,
  left: u64,
) -> Bool {
  total = first + mask.count_ones()
  last = min(next - 1, total)
  left.count_ones() == total - last and lists_bits(before, first, starts, last, at, mask, left)
}

proof fn lists_one_more(
  before: [Offset],
  first: Int,
  starts: [Offset],
  after: [Offset],
  next: Int,
  at: Int,
  mask: u64,
  had: u64,
  left: u64,
) {
  require is_listing(before, first, starts, next, at, mask, had), 0 <= next < starts.size
  require after.size == starts.size, every row in 0..next { after[row] == starts[row] }
  require after[next] == at + 1 + masks.first_set_bit(had), left == masks.clear_first_set_bit(had)
  claim is_listing(before, first, after, next + 1, at, mask, left)

  clears_one(had)
}

proof fn clears_one(mask: u64) {
  claim (mask == 0) == (mask.count_ones() == 0)
  claim if mask != 0 {
    masks.clear_first_set_bit(mask).count_ones() == mask.count_ones() - 1
  }
}

proof fn keeps_bits_before(mask: u64, flaws: u64) {
  require flaws != 0
  claim every k in 0..64 {
    has_bit(u64(mask & (flaws - 1) & ~flaws), k)
      == (has_bit(mask, k) and k < masks.first_set_bit(flaws))
  }
}

proof fn adds_lines(
  before: [Offset],
  first: Int,
  starts: [Offset],
  last: Int,
  text: [u8],
  at: Int,
  end: Int,
  mask: u64,
) {
  require 0 <= at <= end <= min(at + 64, text.size), has_lines(before, first, text, at)
  require every k in 0..64 { has_bit(mask, k) == (at + k < end and text[at + k] == '\n') }
  require lists_bits(before, first, starts, last, at, mask, 0)
  claim has_lines(starts, last, text, end)
}

// The masks are right for the 64 bytes from `at`.
spec fn is_block(
  text: [u8],
  at: Int,
  separators: u64,
  flaws: u64,
  is_ascii: Bool,
  has_returns: Bool,
) -> Bool {
  0 <= at <= text.size - 64 and every k in 0..64 {
    (has_bit(flaws, k) or is_valid_at(text, at + k))
      and has_bit(separators, k) == separates(text, at + k)
      and (text[at + k] < 0x80 or not is_ascii)
      and (text[at + k] != '\r' or has_returns)
  }
}

proof fn stays_outside_quotes(text: [u8], at: Int) {
  require 0 <= at <= text.size - 64, not is_quoted(text, at - 1)
  require every k in 0..64 { text[at + k] != '"' }
  claim every k in 0..64 { not is_quoted(text, at + k) }
}

proof fn follows_quotes(text: [u8], at: Int, quotes: u64, was_in_quotes: u64, in_quotes: u64) {
  require 0 <= at <= text.size - 64, in_quotes == running_parity(quotes) ^ was_in_quotes
  require was_in_quotes == if is_quoted(text, at - 1) { u64.max_value() } else { 0 }
  require every k in 0..64 { has_bit(quotes, k) == (text[at + k] == '"') }
  claim every k in 0..64 { has_bit(in_quotes, k) == is_quoted(text, at + k) }
}

proof fn stores_separators(before: Index, after: Index, at: Int, mask: u64) {
  require 0 <= at <= max_bytes, at % 64 == 0
  require every byte in 0..at / 8 { after.separators[byte] == before.separators[byte] }
  require after.separators.load_le64(at / 8) == mask
  claim every byte in 0..at { after.is_separator(byte) == before.is_separator(byte) }
  claim every k in 0..64 { after.is_separator(at + k) == has_bit(mask, k) }

  prove after.separators_from(at) == mask
}

proof fn adds_bytes(
  before: Index,
  had_returns: Bool,
  after: Index,
  has_returns: Bool,
  text: [u8],
  at: Int,
  end: Int,
  separators: u64,
  flaws: u64,
) {
  require before.has_bytes(text, at, had_returns), end == at + masks.first_set_bit(flaws)
  require is_block(text, at, separators, flaws, after.is_ascii, has_returns)
  require before.is_ascii or not after.is_ascii, has_returns or not had_returns
  require every byte in 0..at { after.is_separator(byte) == before.is_separator(byte) }
  require every k in 0..end - at { after.is_separator(at + k) == has_bit(separators, k) }
  claim after.has_bytes(text, end, has_returns)
}
