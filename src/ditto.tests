// Each row is given as CSV reads it. reading.tests has whole lists with ditto marks.

test as_written {
  "Barn"        => :in_one_row(1)
  "a,b\nc"      => :in_one_row(1)
  ",x,"         => :in_one_row(3)
  "\n"          => :across_rows(1, 1)
  ",a\nb\nc,d," => :across_rows(2, 3)
}

test "a pair of marks beside a real cell with lone quotes is found only as the only pair" {
  cells: List<Text> = ["a", ",x,", "\nb,c,"]
  row = cells.map(cell => as_written(cell))
  expect find_only_pair(row, 3) == 2 and find_among_pairs(row, 3) is none
  expect find(cells, 3) == 2
}

test "marks in three columns are found only among pairs" {
  cells: List<Text> = ["a", ",", "\nb,", ","]
  row = cells.map(cell => as_written(cell))
  expect find_only_pair(row, 4) is none and find_among_pairs(row, 4) == 2
  expect find(cells, 4) == 2
}

test "a header's first line counts as a row only if it has room for the headings and a mark" {
  cells: List<Text> = ["a", "b", "\n1,", "2"]
  expect find_in_header(cells, 2) == 2
  expect find_in_header(cells, 3) is none
}
