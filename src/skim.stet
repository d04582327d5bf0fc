// Reads indexed rows side by side, one in each lane, to find the few that need a closer look. A row
// is passed over only if it's surely complete, free of mistakes, beaten and not asked about.
//
// It takes a column at a time, in short loops, since the processor overlaps their passes best.
import masks
import cpu/simd
import cpu/simd512
import ./asked { Probe }
import ./columns { Columns }
import ./index { Index, max_bytes, max_rows }
import ./keys
import ./screen { Screen, rejects_only_valid_losers }
import ./spelling
import ./tent { Measure }

part proofs/skim

const lanes = 8
const max_groups = max_rows / lanes

type Lane = Size where it < lanes
type Group = Size where it < max_groups
type Words = [u64; lanes]
type Offset = Size where it <= max_bytes + 1
type Position = Size where it <= 3 * max_bytes
type Offsets = [Offset; lanes]
type Positions = [Position; lanes]

pub type Role = name | amount(Measure) | ignored

pub fn roles(columns: Columns) -> List<Role> {
  claim result.size == columns.count
  claim has_every_role(result)
  claim column_of(result, :name) == columns.places[0]
  claim every measure: Measure {
    column_of(result, :amount(measure)) == columns.places[Int(measure) + 1]
  }

  var all = List.filled(columns.count, Role.ignored)
  all[columns.places[0]] = :name
  for at, measure in Measure.all { all[columns.places[at + 1]] = :amount(measure) }
  all
}

pub spec fn has_every_role(columns: [Role]) -> Bool {
  columns.has(:name) and every measure: Measure { columns.has(:amount(measure)) }
}

// Where each row's next cell starts, and the separators from there on, as far as they're loaded.
type Cursors {
  starts: [Positions; max_groups] = [[0; lanes]; max_groups],
  ahead: [Words; max_groups] = [[0; lanes]; max_groups],
}

type Keys = [Words; max_groups]

// A bit for each row.
type RowSet = [u8; max_groups]

// Scratch space, which should be on the heap, where its vectors don't straddle cache lines.
pub type Skimmer {
  cursors: Cursors = Cursors {},
  name_starts: [Positions; max_groups] = [[0; lanes]; max_groups],
  keys: [Keys; 4] = [[[0; lanes]; max_groups]; 4],
  doubts: RowSet = [0; max_groups],
}

pub fn Skimmer.new() -> Skimmer { Skimmer {} }

// Calls `look` with the number of each row that needs a closer look, in order.
pub fn Skimmer.each_doubt<E>(
  edit self,
  text: [u8],
  rows: Index,
  columns: [Role],
  screen: Screen,
  probes: [List<Probe>],
  look: fn(Size) fails E,
) {
  proved require has_every_role(columns), rows.has_rows_inside()
  claim if succeeds {
    every row in 0..rows.count {
      look_at(row) called or may_pass_over(text, rows, row, columns, screen)
    }
  }

  @find_doubts(text, rows, columns, screen, probes)
  for first in 0..rows.count by 64 {
    invariant every row in 0..min(first, rows.count) {
      look_at(row) called or not has_row(@doubts, row)
    }

    var doubts = @doubts.load_le64(first / 8)
    prove every k in 0..64 { has_bit(doubts, k) == has_row(@doubts, first + k) } by {
      loads_row(@doubts, first, k)
    }

    while doubts != 0 and first + masks.first_set_bit(doubts) < rows.count {
      invariant every row in 0..min(first + 64, rows.count) {
        look_at(row) called or not has_row(@doubts, row) or has_bit(doubts, row - first)
      }

      look_at(first + masks.first_set_bit(doubts), look)
      doubts = masks.clear_first_set_bit(doubts)
    }
  }
}

// A claim can name this function's calls, but not a closure's.
inline fn look_at<E>(row: Size, look: fn(Size) fails E) { look(row) }

// Going by the index, the row has a cell for each column and no more, its name isn't blank, and its
// amounts are valid numbers that a survivor beats.
spec fn may_pass_over(text: [u8], rows: Index, row: Int, columns: [Role], screen: Screen) -> Bool {
  require 0 <= row < rows.count

  rows.cell_start(row, columns.size) == rows.past_last_cell(text, row)
    and starts_name(text, rows.cell_start(row, column_of(columns, :name)))
    and screen.is_right_to_reject(
      cell(text, rows, row, column_of(columns, :amount(:price))),
      cell(text, rows, row, column_of(columns, :amount(:weight))),
      cell(text, rows, row, column_of(columns, :amount(:space))),
      cell(text, rows, row, column_of(columns, :amount(:waterproofing))),
    )
}

fn Skimmer.find_doubts(
  edit self,
  text: [u8],
  rows: Index,
  columns: [Role],
  screen: Screen,
  probes: [List<Probe>],
) {
  proved require has_every_role(columns), rows.has_rows_inside()
  claim every row in 0..rows.count {
    has_row(@doubts, row) or may_pass_over(text, rows, row, columns, screen)
  }

  @cursors.start(rows)
  for column, role in columns {
    invariant every row in 0..rows.count { @has_read(text, rows, row, columns[..column]) }

    match role {
      :name => find_unnamed(text, rows, edit @cursors, edit @name_starts, edit @doubts)
      :amount(measure) => read_keys(text, rows, edit @cursors, measure, edit @keys[Int(measure)])
      :ignored => @cursors.skip_cells(rows)
    }
  }

  find_all_asked(text, rows, @name_starts, probes, edit @doubts)
  find_miscounted(text, rows, @cursors, edit @doubts)
  find_unbeaten(rows, screen, @keys, edit @doubts)
  prove every row in 0..rows.count {
    has_row(@doubts, row) or may_pass_over(text, rows, row, columns, screen)
  } by {
    sure_row_may_be_passed(self, text, rows, row, columns, screen)
  }
}

simd fn Cursors.start(edit self, rows: Index) {
  claim @are_loaded(rows)
  claim every group in 0..groups_in(rows) {
    every k in 0..lanes { @starts[group][k] == rows.starts[group * lanes + k] }
  }

  enable_vectors()
  for group in 0..rows.count.ceil_div(lanes) {
    for k in 0..lanes {
      start = Int(rows.starts[group * lanes + k])
      @starts[group][k] = start
      @ahead[group][k] = rows.separators_from(start)
    }
  }
}

// Moves a group's cursors past a cell, and returns the cells' starts and sizes. A row with too few
// cells runs on into later rows, as far as the end of the index.
inline fn Cursors.next_cells(edit self, rows: Index, group: Group) -> (Offsets, Positions) {
  proved require every k in 0..lanes { @is_loaded(rows, group, k) }
  claim every k in 0..lanes { @is_loaded(rows, group, k) }
  claim every k in 0..lanes {
    start = (old @starts)[group][k]
    (@starts[group][k] > rows.size and rows.cell_end(start) >= rows.size)
      or (result.0[k] == start
        and start + result.1[k] == rows.cell_end(start)
        and @starts[group][k] == rows.cell_end(start) + 1)
  }

  claim every k in 0..lanes { result.0[k] <= rows.size }
  claim @starts == (old @starts).with_item_at(group, @starts[group])
  claim @ahead == (old @ahead).with_item_at(group, @ahead[group])

  limit = rows.size
  var starts: Offsets = [0; lanes], sizes: Positions = [0; lanes]
  var ahead: Words = [0; lanes], skipped: Offsets = [0; lanes]
  for k in 0..lanes { starts[k] = min(@starts[group][k], limit) }
  for k in 0..lanes { ahead[k] = @ahead[group][k] }

  // A load has at least 57 bits, so an empty one is safely followed by another 56 bytes on.
  while bitmask(k => ahead[k] == 0) != 0 {
    invariant every k in 0..lanes { is_searching(rows, @starts[group][k], skipped[k], ahead[k]) }

    for k in 0..lanes {
      ahead[k] = rows.separators_from(min(starts[k] + skipped[k], limit))
    }

    for k in 0..lanes {
      skipped[k] = if ahead[k] == 0 { min(skipped[k] + 56, limit) } else { skipped[k] }
    }
  }

  // `gap` is never 64 here, but saying so lets the shift go without a guard.
  for k in 0..lanes {
    gap = u64(ahead[k].trailing_zeros())
    sizes[k] = skipped[k] + Int(gap)
    @starts[group][k] = starts[k] + sizes[k] + 1
    @ahead[group][k] = if gap < 64 { (ahead[k] >> 1) >> Int(gap) } else { 0 }
  }

  (starts, sizes)
}

simd fn Cursors.skip_cells(edit self, rows: Index) {
  proved require @are_loaded(rows)
  claim @have_moved(old self, rows, groups_in(rows))

  enable_vectors()
  for group in 0..rows.count.ceil_div(lanes) {
    invariant @have_moved(old self, rows, group)

    _ = @next_cells(rows, group)
  }
}

simd fn read_keys(
  text: [u8],
  rows: Index,
  edit cursors: Cursors,
  measure: Measure,
  edit out: Keys,
) {
  require rows.size + 8 <= text.size
  proved require cursors.are_loaded(rows)
  claim cursors.have_moved(old cursors, rows, groups_in(rows))
  claim has_keys(out, text, rows, old cursors, measure, groups_in(rows))

  enable_vectors()
  tags = keys.tags(measure)
  for group in 0..rows.count.ceil_div(lanes) {
    invariant cursors.have_moved(old cursors, rows, group)

    (starts, sizes) = cursors.next_cells(rows, group)
    var words: Words = [0; lanes]
    for k in 0..lanes { words[k] = text.load_le64(starts[k]) }
    for k in 0..lanes {
      invariant every done in 0..k {
        has_key(out[group][done], text, rows, (old cursors).starts[group][done], measure)
      }

      out[group][k] = keys.of_cell(words[k].swap_bytes(), sizes[k], tags)
      proof if cursors.starts[group][k] <= rows.size {
        loads_cell(text, rows, starts[k], sizes[k], measure, out[group][k])
      }
    }
  }
}

// Starts `doubts` off with the rows whose names may be blank or start with a space.
simd fn find_unnamed(
  text: [u8],
  rows: Index,
  edit cursors: Cursors,
  edit name_starts: [Positions; max_groups],
  edit doubts: RowSet,
) {
  require rows.size + 8 <= text.size
  proved require cursors.are_loaded(rows)
  claim cursors.have_moved(old cursors, rows, groups_in(rows))
  claim doubts_blank_names(doubts, text, rows, old cursors, groups_in(rows))

  enable_vectors()
  for group in 0..rows.count.ceil_div(lanes) {
    invariant cursors.have_moved(old cursors, rows, group)
    invariant doubts_blank_names(doubts, text, rows, old cursors, group)

    (starts, _) = cursors.next_cells(rows, group)
    var words: Words = [0; lanes]
    for k in 0..lanes { words[k] = text.load_le64(starts[k]) }
    for k in 0..lanes {
      is_quoted = words[k] & 0xff == '"'
      name_starts[group][k] = if is_quoted { starts[k] + 1 } else { starts[k] }
      words[k] = if is_quoted { words[k] >> 8 } else { words[k] }
    }

    prove every k in 0..lanes {
      may_be_unnamed(words[k] & 0xff) or starts_name(text, starts[k])
    }

    doubts[group] = bitmask(k => may_be_unnamed(words[k] & 0xff))
  }
}

// Goes by a name's first byte. ASCII's spaces, quotes and all that can end a cell come no later
// than the comma, and Unicode's other blank characters start with one of five bytes.
inline fn may_be_unnamed(first: u64) -> Bool {
  require first <= 0xff
  claim result or (first > ',' and rules_out_blank(u8(first)))

  (first <= ',') | (first == 0xc2) | (first -% 0xe1 < 3) | (first == 0xef)
}

fn find_all_asked(
  text: [u8],
  rows: Index,
  name_starts: [Positions; max_groups],
  probes: [List<Probe>],
  edit doubts: RowSet,
) {
  claim keeps_doubts(doubts, old doubts)

  for of_one_name in probes {
    find_asked(text, rows, name_starts, of_one_name, edit doubts)
  }
}

// Each probe goes through the groups that still have a name that's alike. Listing those takes no
// branch, where leaving each group early would take one that's hard to predict.
simd fn find_asked(
  text: [u8],
  rows: Index,
  name_starts: [Positions; max_groups],
  probes: [Probe],
  edit doubts: RowSet,
) {
  require rows.size + 8 <= text.size
  claim keeps_doubts(doubts, old doubts)

  enable_vectors()
  limit = rows.size
  var alike: RowSet = [u8.max_value(); max_groups]
  var open_groups = [Group(0); max_groups], open_count = rows.count.ceil_div(lanes)
  for group in 0..open_count { open_groups[group] = group }
  for probe in probes {
    var kept: Size = 0
    for at in 0..open_count {
      group = open_groups[at]
      var words: Words = [0; lanes]
      for k in 0..lanes {
        words[k] = text.load_le64(min(name_starts[group][k] + probe.offset, limit))
      }

      doubts[group] |= alike[group] & bitmask(k => probe.cannot_tell(words[k]))
      alike[group] &= bitmask(k => probe.allows(words[k]))
      open_groups[kept] = group
      kept += Int(alike[group] != 0)
    }

    open_count = kept
    if open_count == 0 { return }
  }

  for group in open_groups[..open_count] { doubts[group] |= alike[group] }
}

// A row has the right number of cells if its cursor has just passed the start of its line ending.
simd fn find_miscounted(text: [u8], rows: Index, cursors: Cursors, edit doubts: RowSet) {
  require rows.size + 8 <= text.size
  claim keeps_doubts(doubts, old doubts)
  claim doubts_miscounts(doubts, text, rows, cursors, groups_in(rows))

  enable_vectors()
  limit = rows.size
  for group in 0..rows.count.ceil_div(lanes) {
    invariant keeps_doubts(doubts, old doubts)

    var ends = [0; lanes], words: Words = [0; lanes]
    for k in 0..lanes { ends[k] = rows.starts[group * lanes + k + 1] }
    if rows.has_returns {
      // Only a first row that's empty has no byte before its line feed.
      for k in 0..lanes { words[k] = text.load_le64((ends[k] - 2).clamp(0, limit)) }
      for k in 0..lanes { ends[k] -= Int(words[k] & 0xff == '\r') }
    }

    doubts[group] |= bitmask(k => cursors.starts[group][k] != ends[k])
  }
}

simd fn find_unbeaten(rows: Index, screen: Screen, found: [Keys; 4], edit doubts: RowSet) {
  claim keeps_doubts(doubts, old doubts)
  claim doubts_unbeaten(doubts, screen, found, groups_in(rows))

  enable_vectors()
  for group in 0..rows.count.ceil_div(lanes) {
    doubts[group] |= ~bitmask(
      k => screen.rejects(
        found[0][group][k],
        found[1][group][k],
        found[2][group][k],
        found[3][group][k],
      )
    )
  }
}

inline fn enable_vectors() {
  simd512.enable()
  simd.enable_gathers()
}

inline fn bitmask(is_set: fn(Lane) -> Bool) -> u8 {
  claim every k in 0..lanes { has_bit(result, k) == is_set(k) }

  var bits: u8 = 0
  for k in 0..lanes {
    bits |= if is_set(k) { u8(1) << k } else { 0 }
  }

  bits
}
