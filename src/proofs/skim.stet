// What the cursors hold between one column and the next.
part of skim

// The word has the separators from `start` on, at least as far as its last bit that's set.
spec fn has_separators(word: u64, rows: Index, start: Int) -> Bool {
  every last in 0..64 {
    if has_bit(word, last) {
      every k in 0..last + 1 { has_bit(word, k) == rows.is_separator(start + k) }
    }
  }
}

spec fn is_searching(rows: Index, start: Int, skipped: Int, ahead: u64) -> Bool {
  start + skipped >= rows.size
    or (rows.cell_end(start) >= start + skipped and has_separators(ahead, rows, start + skipped))
}

spec fn Cursors.is_loaded(self, rows: Index, group: Int, k: Int) -> Bool {
  require 0 <= group < max_groups, 0 <= k < lanes

  @starts[group][k] > rows.size or has_separators(@ahead[group][k], rows, @starts[group][k])
}

spec fn groups_in(rows: Index) -> Int { rows.count.ceil_div(lanes) }

spec fn Cursors.are_loaded(self, rows: Index) -> Bool {
  every group in 0..groups_in(rows) {
    every k in 0..lanes { @is_loaded(rows, group, k) }
  }
}

// The first groups have passed one cell since `before`, or have run off the end. The rest haven't
// moved.
spec fn Cursors.have_moved(self, before: Cursors, rows: Index, groups: Int) -> Bool {
  every group in 0..groups_in(rows) {
    every k in 0..lanes {
      (start, now) = (before.starts[group][k], @starts[group][k])
      @is_loaded(rows, group, k)
        and if group < groups {
          now > rows.size or now == rows.cell_end(start) + 1
        } else {
          now == start
        }
    }
  }
}
