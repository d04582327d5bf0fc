// What the cursors hold between one column and the next.
part of skim

// The word has the separators from `start` on, at least as far as its last bit that's set.
spec fn has_separators(word: u64, rows: Index, start: Int) -> Bool {
  every last in 0..64 {
    if has_bit(word, last) {
      every k in 0..last + 1 { has_bit(word, k) == rows.is_separator(start + k) }
    }
  }
}

spec fn is_searching(rows: Index, start: Int, skipped: Int, ahead: u64) -> Bool {
  rows.cell_end(start) >= min(start + skipped, rows.size)
    and (start + skipped >= rows.size or has_separators(ahead, rows, start + skipped))
}

spec fn Cursors.is_loaded(self, rows: Index, group: Int, k: Int) -> Bool {
  require 0 <= group < max_groups, 0 <= k < lanes

  @starts[group][k] > rows.size or has_separators(@ahead[group][k], rows, @starts[group][k])
}

spec fn groups_in(rows: Index) -> Int { rows.count.ceil_div(lanes) }

spec fn Cursors.are_loaded(self, rows: Index) -> Bool {
  every group in 0..groups_in(rows) {
    every k in 0..lanes { @is_loaded(rows, group, k) }
  }
}

// The first groups have passed one cell since `before`, or have run off the end. The rest haven't
// moved.
spec fn Cursors.have_moved(self, before: Cursors, rows: Index, groups: Int) -> Bool {
  every group in 0..groups_in(rows) {
    every k in 0..lanes {
      (start, now) = (before.starts[group][k], @starts[group][k])
      @is_loaded(rows, group, k)
        and if group < groups {
          (now > rows.size and rows.cell_end(start) >= rows.size) or now == rows.cell_end(start) + 1
        } else {
          now == start
        }
    }
  }
}

spec fn has_row(set: RowSet, row: Int) -> Bool {
  require 0 <= row < max_rows

  has_bit(set[row / lanes], row % lanes)
}

spec fn keeps_doubts(doubts: RowSet, before: RowSet) -> Bool {
  every group in 0..max_groups {
    every k in 0..lanes {
      if has_bit(before[group], k) { has_bit(doubts[group], k) }
    }
  }
}

// The last column with this role, or else -1.
spec fn column_of(columns: [Role], role: Role) -> Int {
  claim if columns.has(role) { 0 <= result < columns.size and columns[result] == role }

  last = columns.last() else return -1
  if last == role { columns.size - 1 } else { column_of(columns[..columns.size - 1], role) }
}

spec fn cell_from(text: [u8], rows: Index, start: Int) -> [u8] {
  opaque

  if 0 <= start and rows.cell_end(start) <= text.size {
    text[start..rows.cell_end(start)]
  } else {
    []
  }
}

spec fn cell(text: [u8], rows: Index, row: Int, column: Int) -> [u8] {
  require 0 <= row < rows.count

  cell_from(text, rows, rows.cell_start(row, column))
}

spec fn starts_name(text: [u8], start: Int) -> Bool {
  text.get(if text.get(start) == '"' { start + 1 } else { start }) is some(first)
    and first > ','
    and rules_out_blank(first)
}

spec fn rules_out_blank(first: u8) -> Bool {
  every name: Str {
    if name.get(0) == first { not spelling.is_blank(name) }
  }
}

spec fn has_key(key: u64, text: [u8], rows: Index, start: Int, measure: Measure) -> Bool {
  rows.cell_end(start) >= rows.size
    or keys.is_key_or_unread(key, cell_from(text, rows, start), measure)
}

spec fn has_keys(
  found: Keys,
  text: [u8],
  rows: Index,
  cursors: Cursors,
  measure: Measure,
  groups: Int,
) -> Bool {
  every group in 0..min(groups, max_groups) {
    every k in 0..lanes {
      has_key(found[group][k], text, rows, cursors.starts[group][k], measure)
    }
  }
}

spec fn doubts_blank_names(
  doubts: RowSet,
  text: [u8],
  rows: Index,
  cursors: Cursors,
  groups: Int,
) -> Bool {
  every group in 0..min(groups, max_groups) {
    every k in 0..lanes {
      start = cursors.starts[group][k]
      has_bit(doubts[group], k) or rows.cell_end(start) >= rows.size or starts_name(text, start)
    }
  }
}

spec fn doubts_miscounts(
  doubts: RowSet,
  text: [u8],
  rows: Index,
  cursors: Cursors,
  groups: Int,
) -> Bool {
  every group in 0..min(groups, max_groups) {
    every k in 0..lanes {
      row = group * lanes + k
      if row < rows.count and rows.starts[row + 1] <= rows.size {
        has_bit(doubts[group], k) or cursors.starts[group][k] == rows.past_last_cell(text, row)
      }
    }
  }
}

spec fn doubts_unbeaten(doubts: RowSet, screen: Screen, found: [Keys; 4], groups: Int) -> Bool {
  every group in 0..min(groups, max_groups) {
    every k in 0..lanes {
      has_bit(doubts[group], k)
        or screen.has_lower_keys(
          found[0][group][k],
          found[1][group][k],
          found[2][group][k],
          found[3][group][k],
        )
    }
  }
}

// What's known of a row once these columns are done, unless it has run off the end of the index.
spec fn Skimmer.has_read(self, text: [u8], rows: Index, row: Int, columns: [Role]) -> Bool {
  require 0 <= row < rows.count

  (group, k) = (row / lanes, row % lanes)
  if @cursors.starts[group][k] <= rows.size {
    @cursors.starts[group][k] == rows.cell_start(row, columns.size)
      and (if columns.has(:name) {
        has_row(@doubts, row) or starts_name(text, rows.cell_start(row, column_of(columns, :name)))
      })
      and every measure: Measure {
        if columns.has(:amount(measure)) {
          column = column_of(columns, :amount(measure))
          keys.is_key_or_unread(
            @keys[Int(measure)][group][k],
            cell(text, rows, row, column),
            measure,
          )
        }
      }
  }
}

proof fn loads_cell(text: [u8], rows: Index, start: Size, size: Size, measure: Measure, key: u64) {
  word = text.load_le64(start).swap_bytes()

  require start + size == rows.cell_end(start), start + size + 8 <= text.size <= Size.max_items()
  require key == keys.of_cell(word, size, keys.tags(measure))

  claim has_key(key, text, rows, start, measure)

  prove every at in 0..8 { keys.byte(word, at) == text[start + at] } by { cases at }
  keys.cell_has_right_key(text[start..start + size], word, measure)
}

proof fn sure_row_may_be_passed(
  skimmer: Skimmer,
  text: [u8],
  rows: Index,
  row: Int,
  columns: [Role],
  screen: Screen,
) {
  require 0 <= row < rows.count, skimmer.has_read(text, rows, row, columns)
  require has_every_role(columns), rows.has_rows_inside()
  require doubts_miscounts(skimmer.doubts, text, rows, skimmer.cursors, groups_in(rows))
  require doubts_unbeaten(skimmer.doubts, screen, skimmer.keys, groups_in(rows))
  claim has_row(skimmer.doubts, row) or may_pass_over(text, rows, row, columns, screen)

  (group, k, found) = (row / lanes, row % lanes, skimmer.keys)
  if not has_row(skimmer.doubts, row) {
    prove skimmer.cursors.starts[group][k] == rows.past_last_cell(text, row)
    rejects_only_valid_losers(
      screen,
      [found[0][group][k], found[1][group][k], found[2][group][k], found[3][group][k]],
      cell(text, rows, row, column_of(columns, :amount(:price))),
      cell(text, rows, row, column_of(columns, :amount(:weight))),
      cell(text, rows, row, column_of(columns, :amount(:space))),
      cell(text, rows, row, column_of(columns, :amount(:waterproofing))),
    )
  }
}

proof fn loads_row(set: RowSet, first: Int, k: Int) {
  require 0 <= first < max_rows, first % 64 == 0, 0 <= k < 64
  claim has_bit(set.load_le64(first / 8), k) == has_row(set, first + k)
}
