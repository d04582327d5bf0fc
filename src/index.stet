// Finds the rows and the cells of a stretch of CSV, 64 bytes at a time.
import masks
import cpu/simd512

part proofs/index

pub const max_bytes = 16 << 10
pub const max_rows = 512

// The bytes that have to follow the last that's indexed, since loads are wider than a cell.
const margin = 80

pub type Offset = u16 where it <= max_bytes + 1

// There are `count` rows in the first `size` bytes, and each is one line of valid CSV. `starts` is
// padded with `size`. `separators` has a bit for each byte, which is set for a comma between cells,
// for each byte of a line ending, and at `size`. The two flags may be about later bytes too.
pub type Index {
  pub readonly size: Size where it <= max_bytes + 1 = 0,
  pub readonly count: Size where it <= max_rows = 0,
  pub readonly starts: [Offset; max_rows + 32] = [0; max_rows + 32],
  separators: [u8; max_bytes / 8 + 16] = [0; max_bytes / 8 + 16],
  pub readonly is_ascii: Bool = true,
  pub readonly has_returns: Bool = false,
}
  claim @starts[0] == 0

pub fn Index.new() -> Index { Index {} }

// Indexes some of the whole rows in the first `limit` bytes, which may be none. It stops before a
// row that has a mistake in its CSV, or a line break in a cell.
pub simd fn Index.build(edit self, text: [u8], limit: Size) {
  // The rows are the text's first lines, so none is skipped and their line numbers are right.
  claim @size == @starts[@count] and @size <= limit and @has_rows_inside()
  claim every row in 0..@count { is_line(text, @starts[row], @starts[row + 1]) }

  // Each is valid CSV, and its separators are its line ending and the commas outside quotes.
  claim @has_bytes(text, @size, @has_returns)

  simd512.enable()
  size = min(min(limit, max_bytes), text.size - margin)
  var rows: Size = 0, was_in_quotes: u64 = 0, all_returns: u64 = 0
  @is_ascii = true
  spec var done = 0
  for at in 0..size - 63 by 64 {
    invariant done == at and rows <= max_rows - 64
    invariant has_lines(@starts, rows, text, done)
    invariant @has_bytes(text, done, all_returns != 0)
    invariant was_in_quotes == if is_quoted(text, at - 1) { u64.max_value() } else { 0 }

    spec (before, rows_before, had_returns) = (self, rows, all_returns != 0)
    var breaks = masks.bitmask_x64(k => text[at + k] == ',')
    line_feeds = masks.bitmask_x64(k => text[at + k] == '\n')
    unusual = masks.bitmask_x64(k => is_unusual(text[at + k])) ^ line_feeds
    proof if unusual | was_in_quotes == 0 { stays_outside_quotes(text, at) }
    if unusual | was_in_quotes != 0 {
      return_bytes = masks.bitmask_x64(k => text[at + k] == '\r')
      var flaws = return_bytes & ~masks.bitmask_x64(k => text[at + k + 1] == '\n')
      proof if (unusual ^ return_bytes) | was_in_quotes == 0 { stays_outside_quotes(text, at) }
      if (unusual ^ return_bytes) | was_in_quotes != 0 {
        quotes = masks.bitmask_x64(k => text[at + k] == '"')
        in_quotes = running_parity(quotes) ^ was_in_quotes
        proof follows_quotes(text, at, quotes, was_in_quotes, in_quotes)
        was_in_quotes = 0 -% (in_quotes >> 63)
        flaws |= misplaced(text, at, quotes, in_quotes, breaks | line_feeds | return_bytes)
        flaws |= line_feeds & in_quotes
        breaks &= ~in_quotes
        @is_ascii &= masks.bitmask_x64(k => text[at + k] >= 0x80) == 0
      }

      all_returns |= return_bytes
      breaks |= return_bytes
      if flaws != 0 {
        rows = @add_block(at, rows, breaks, line_feeds & (flaws - 1) & ~flaws)
        spec done = at + masks.first_set_bit(flaws)
        proof {
          keeps_bits_before(line_feeds, flaws)
          adds_bytes(
            before,
            had_returns,
            self,
            all_returns != 0,
            text,
            at,
            done,
            breaks | line_feeds,
            flaws,
          )
          adds_lines(
            before.starts,
            rows_before,
            @starts,
            rows,
            text,
            at,
            done,
            u64(line_feeds & (flaws - 1) & ~flaws),
          )
        }

        break
      }
    }

    rows = @add_block(at, rows, breaks, line_feeds)
    spec done = at + 64
    proof adds_bytes(
      before,
      had_returns,
      self,
      all_returns != 0,
      text,
      at,
      done,
      breaks | line_feeds,
      0,
    )
    proof adds_lines(before.starts, rows_before, @starts, rows, text, at, done, line_feeds)
    if rows > max_rows - 64 { break }
  }

  prove has_lines(@starts, rows, text, done) and done <= limit
  prove @has_bytes(text, done, all_returns != 0)
  spec unfinished = self
  @has_returns = all_returns != 0
  @count = rows
  end = @starts[rows]
  @size = end
  @separators[end / 8] |= u8(1) << (end % 8)
  @starts[rows..rows + 32].fill(end)
  prove every at in 0..end { @is_separator(at) == unfinished.is_separator(at) }
}

// The first 57 or more of the separators' bits, from `at` on.
pub inline fn Index.separators_from(self, at: Size) -> u64 {
  require at <= max_bytes + 1
  claim every k in 0..64 {
    has_bit(result, k) == (k < 64 - at % 8 and @is_separator(at + k))
  }

  @separators.load_le64(at >> 3) >> (at & 7)
}

pub spec fn Index.is_separator(self, at: Int) -> Bool {
  opaque

  0 <= at < 8 * @separators.size and has_bit(@separators[at / 8], at % 8)
}

// Where the cell that starts here ends, going by the separators.
pub spec fn Index.cell_end(self, start: Int) -> Int {
  decreases @size - start
  claim result >= start
  claim every at in start..result { at < @size and not @is_separator(at) }
  claim result >= @size or @is_separator(result)

  if start >= @size or @is_separator(start) { start } else { @cell_end(start + 1) }
}

pub spec fn Index.cell_start(self, row: Int, column: Int) -> Int {
  require 0 <= row < @count
  decreases column
  claim result >= 0

  if column <= 0 { @starts[row] } else { @cell_end(@cell_start(row, column - 1)) + 1 }
}

// Just past the first byte of the row's line ending.
pub spec fn Index.past_last_cell(self, text: [u8], row: Int) -> Int {
  require 0 <= row < @count

  end = @starts[row + 1]
  if @has_returns and text.get(max(end - 2, 0)) == '\r' { end - 1 } else { end }
}

pub spec fn Index.has_rows_inside(self) -> Bool {
  every row in 0..@count { @starts[row + 1] <= @size }
}

pub spec fn is_line(text: [u8], start: Int, end: Int) -> Bool {
  0 <= start < end <= text.size and every at in start..end { (text[at] == '\n') == (at == end - 1) }
}

// Whether quotes are open just after this byte. A doubled quote closes them and opens them again.
pub spec fn is_quoted(text: [u8], at: Int) -> Bool {
  decreases at + 1

  at >= 0 and is_quoted(text, at - 1) != (text.get(at) == '"')
}

// What a quote may open after, or close before.
pub spec fn is_edge(text: [u8], at: Int) -> Bool {
  at < 0 or text.get(at) is some(',' | '\n' | '\r' | '"')
}

pub spec fn is_valid_at(text: [u8], at: Int) -> Bool {
  match text.get(at) {
    some('\n') => not is_quoted(text, at)
    some('\r') => text.get(at + 1) == '\n'
    some('"') => is_edge(text, if is_quoted(text, at) { at - 1 } else { at + 1 })
    else => true
  }
}

pub spec fn separates(text: [u8], at: Int) -> Bool {
  text.get(at) is some('\n' | '\r') or (text.get(at) == ',' and not is_quoted(text, at))
}

pub spec fn Index.has_bytes(self, text: [u8], end: Int, has_returns: Bool) -> Bool {
  end <= text.size and every at in 0..end {
    is_valid_at(text, at)
      and @is_separator(at) == separates(text, at)
      and (text[at] < 0x80 or not @is_ascii)
      and (text[at] != '\r' or has_returns)
  }
}

// True of a quote, a control character or a byte that isn't ASCII. Flipping a bit swaps the quote
// with the space, so that one comparison finds them all.
inline fn is_unusual(byte: u8) -> Bool { i8.wrap(byte ^ 2) <= ' ' }

// Returns the new number of rows.
inline fn Index.add_block(edit self, at: Size, rows: Size, breaks: u64, line_feeds: u64) -> Size {
  proved require rows <= max_rows - 64 and @starts[rows] <= at and at % 64 == 0 and at <= max_bytes
  claim rows <= result <= rows + 64
  claim lists_bits(old @starts, rows, @starts, result, at, line_feeds, 0)
  claim every byte in 0..at { @is_separator(byte) == (old self).is_separator(byte) }
  claim every k in 0..64 { @is_separator(at + k) == has_bit(breaks | line_feeds, k) }
  claim @is_ascii == old @is_ascii

  @separators.store_le64(at / 8, breaks | line_feeds)
  proof stores_separators(old self, self, at, breaks | line_feeds)
  new_rows = rows + line_feeds.count_ones()
  var left = line_feeds

  // Two are stored even if there are fewer, which saves a branch that's hard to predict.
  for k in 1..3 {
    invariant is_listing(old @starts, rows, @starts, rows + k, at, line_feeds, left)

    spec (before, had) = (@starts, left)
    @starts[rows + k] = take_start(at, edit left)
    proof lists_one_more(old @starts, rows, before, @starts, rows + k, at, line_feeds, had, left)
  }

  var row = rows + 3
  while left != 0 {
    invariant is_listing(old @starts, rows, @starts, row, at, line_feeds, left)

    for k in 0..2 {
      invariant is_listing(old @starts, rows, @starts, row + k, at, line_feeds, left)

      spec (before, had) = (@starts, left)
      @starts[row + k] = take_start(at, edit left)
      proof lists_one_more(old @starts, rows, before, @starts, row + k, at, line_feeds, had, left)
    }

    row += 2
  }

  new_rows
}

inline fn take_start(at: Size, edit line_feeds: u64) -> Offset {
  start = at + 1 + masks.first_set_bit(line_feeds)
  line_feeds = masks.clear_first_set_bit(line_feeds)
  Offset(start)
}

// Bit k is set if an odd number of bits 0 to k are.
inline fn running_parity(bits: u64) -> u64 {
  claim every k in 0..64 {
    has_bit(result, k) == (has_bit(result, k - 1) != has_bit(bits, k))
  }

  var parity = bits
  parity ^= parity <<% 1
  parity ^= parity <<% 2
  parity ^= parity <<% 4
  parity ^= parity <<% 8
  parity ^= parity <<% 16
  parity ^= parity <<% 32
  parity
}

// Of the quotes in the 64 bytes from `at`, returns those that open anywhere but after a break or
// another quote, or close anywhere but before one.
inline fn misplaced(text: [u8], at: Size, quotes: u64, in_quotes: u64, breaks: u64) -> u64 {
  proved require at + 64 < text.size
  proved require every k in 0..64 { has_bit(breaks | quotes, k) == is_edge(text, at + k) }
  claim every k in 0..64 {
    has_bit(result, k)
      == (has_bit(quotes, k)
        and not is_edge(text, if has_bit(in_quotes, k) { at + k - 1 } else { at + k + 1 }))
  }

  edges = breaks | quotes
  after_edge = (edges <<% 1) | (if at == 0 { 1 } else { edge_bit(text[at - 1]) })
  before_edge = (edges >> 1) | (edge_bit(text[at + 64]) << 63)
  quotes & ((in_quotes & ~after_edge) | (~in_quotes & ~before_edge))
}

inline fn edge_bit(byte: u8) -> u64 {
  claim result == u64(byte is ',' | '\n' | '\r' | '"')

  (edge_bytes >> Int(min(byte, 63))) & 1
}

const edge_bytes: u64 = (1 << Int(',')) | (1 << Int('\n')) | (1 << Int('\r')) | (1 << Int('"'))
