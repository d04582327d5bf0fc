import random
import system { FakeDisk, FakeStdin }
import server/scenarios { CommandResult }
import ./needs { Needs }
import ./numbers
import ./plain
import ./report
import ./samples
import ./tent { Tent }

const header = "name,price,weight,space,waterproofing\n"

fn parse(
  bytes: [u8],
  why: Str? = none,
  sizes: Sizes = Sizes {},
  is_piped: Bool = false,
  sold_out: [Text] = [],
) -> Catalog {
  path: Path? = if is_piped { none } else { "list.csv" }
  var disk = FakeDisk.new()
  disk.files["list.csv"] = copy bytes
  with Fs, Disk, FileInfo, FileControl = take disk, Stdin = FakeStdin.new(bytes) {
    read(
      path,
      AskedNames(if why is some(name) { [name] } else { [] }),
      NameSet(sold_out),
      sizes,
    ) catch io.Error(error) {
      panic("the disk never fails")
    }
  }
}

fn complaint(bytes: [u8]) -> Text {
  _ = parse(bytes) catch mistake { return mistake.message() }
  "accepted"
}

test "columns are found by name, and the others are carried along" {
  list = parse(
    "\u{feff}Space,shop, NAME ,waterproofing,weight,price\r\n\r\n,,,,,\r\n"
      + "2.8,\"Ames, Iowa\", Ridge 2 ,3000, 1.5 ,199.99\r\n"
  )

  expect list.header == "Space,shop, NAME ,waterproofing,weight,price\n"
  expect list.finalists == [
    Listing {
      name: "Ridge 2",
      line: 4,
      tent: Tent { price: 199.99, weight: 1.5, space: 2.8, waterproofing: 3000 },
      row: "2.8,\"Ames, Iowa\", Ridge 2 ,3000, 1.5 ,199.99\n",
    },
  ]
}

test "any amounts are read exactly" (given: Tent) {
  row = "a,{given.price},{given.weight},{given.space},{given.waterproofing}"
  expect parse(header + row).finalists.map(listing => listing.tent) == [given]
}

test "a number is never rounded or guessed at" {
  cell = each("-1", "$20", "2 kg", "1,299", "n/a", "NaN", "inf", "0.0000001", "9223372036855")
  expect complaint(header + "a,1,\"{cell}\",1,1")
    == "line 2: weight is \"{cell}\", but should be a plain number from 0 to "
      + "9223372036854.775807, with at most 6 decimal places"
}

fn blank_headings(listing: Incomplete) -> Text {
  [0, 1, 2, 3, 4].filter(at => listing.lacks(at)).map(at => catalog.headings[at]).join(" ")
}

test "a listing with any blank cell is set aside" {
  (row, name, blank_columns) = each(
    (" ,1,2,3,4", "", "name"),
    ("a,,2,3,4", "a", "price"),
    ("a,1, ,3,4", "a", "weight"),
    ("a,1,2,,", "a", "space waterproofing"),
  )

  list = parse(header + row)
  expect list.finalists.is_empty()
  expect list.incomplete.map(found => (found.name, found.line, blank_headings(found)))
    == [(name, 2, blank_columns)]
}

test "a row of blank cells is ignored, before the header or after it" {
  blank = each(" ", "\u{a0}", "\u{200b}", "\u{ad} \u{200e}")
  row = "{blank},{blank}\n"
  list = parse(row + header + row + "a,1,1,1,1\n")
  expect list.finalists.map(listing => listing.line) == [4]
  expect list.incomplete.is_empty()
}

expect parse(header + "a,,heavy,3,4") fails :bad_amount(2, :weight, "heavy")

test complaint {
  header + "a,0,0,0,9223372036854.775807" => "accepted"
  header                                  => "accepted"
  ""                                      => "the list is empty, without even a header"
  [0xff]                                  => "the list isn't UTF-8 text"
  "name,price,weight,space"               => "the header has no column called waterproofing"
  "Price," + header                       => "the header has more than one column called price"
  header + "a,1,299,2,3,4"                => "line 2: found 6 cells, but the header has 5"
  header + "a"                            => "line 2: found 1 cell, but the header has 5"
  header + "\"a,1,2,3,4"                  => "line 2: a quote isn't closed"
}

// What the command would print, if it read in steps of these sizes.
fn answer(
  bytes: [u8],
  why: Str?,
  sizes: Sizes,
  is_piped: Bool = false,
  sold_out: [Text] = [],
) -> CommandResult {
  list = parse(bytes, why, sizes, is_piped, sold_out) catch mistake {
    return CommandResult { exit_code: 1, stderr: plain.complaint(mistake.message()) }
  }

  stderr = report.incomplete_warnings(list.incomplete)
  name = why else return CommandResult {
    stdout: report.shortlist_csv(list),
    stderr: stderr + report.zero_warnings(list.finalists),
  }

  stdout = report.explain(list, [name], Needs {}, NameSet(sold_out)) catch unknown {
    return CommandResult {
      exit_code: 1,
      stderr: stderr + plain.complaint("no tent is called \"{unknown.name}\""),
    }
  }

  CommandResult { stdout, stderr }
}

fn some_sizes(edit rng: random.Rng) -> Sizes {
  Sizes {
    buffer: 1 + rng.below(999),
    first_round: 1 + rng.below(999),
    piece: 1 + rng.below(999),
    one_core: rng.below(3000),
  }
}

test "a messy list gets the plain version's answer, however it's cut up" (seed: u32) {
  var rng = random.new(seed)
  list = samples.messy_list(edit rng, rng.below(200))
  name = samples.pick(edit rng, samples.names)
  sizes = some_sizes(edit rng)
  some_names = samples.some_names(edit rng)
  is_piped = each(false, true)
  for gone in [[], some_names] {
    expect answer(list, none, sizes, is_piped, gone) == plain.answer(list, sold_out: gone)
    expect answer(list, name, sizes, is_piped, gone) == plain.answer(list, name, sold_out: gone)
  }
}

test "rows that are longer than the buffer are read whole" {
  long = each("x".repeat(70_000), "\"{"x,\n".repeat(25_000)}\"")
  list = "{long},{header}{long},a,1,1,1,1\n,b,2,1,1,\n,c,2,1,1,1\n"
  expect answer(list, "c", Sizes {}, is_piped: each(false, true)) == plain.answer(list, "c")
}

test "a doubled quote doesn't end a cell that has a line break after it" {
  row = "\"a\"\"\nb,0,0,9,9\n\",1,1,1,1\n"
  expect parse(header + row).finalists.map(listing => copy listing.row) == [row]
}

test "ditto marks are refused at the first one's line" {
  notes = "name,price,weight,space,waterproofing,a,b,c\n"
  (list, line) = each(
    (header + "\",1,1,1,1\n\",2,2,2,2", 2),
    (header + "a,1,1,1,1\nb,\",1,1,1\n\nc,1,1,\",1\n", 3),
    (header + "\"a,\nb\",1,1,1,\"\nc,\"\",1,1,\"\n", 3),
    (header + "a,1,1,1,\"\u{200b}\r\nb,1,1,1,\u{200e}\"\r\n", 2),
    (header + ",,,,\"\n\",,,,\n", 2),
    ("name,price,weight,space,waterproofing,\"\na,1,1,1,1,\"\n", 1),
    ("name,price,weight,space,waterproofing,a,b,\",c\n1,1,1,1,\",\",\",\",\"\n", 1),
    (notes + "a,1,1,1,1,\",\",\"\nb,2,2,2,2,\",\",\"\n", 2),
    (notes + "a,1,1,1,1,x,\",x\nb,2,2,2,2,\",\",x\nc,3,3,3,3,x,x,\"\n", 2),
    (notes + "a,1,1,1,1,\",x,\",x,\"\nb,2,2,2,2,x,x,\"\n", 2),
  )

  expect parse(list) fails :ditto_mark(line)
}

expect complaint("name,price,\"\nweight\n\",space,waterproofing\n") == "accepted"

test "quotes aren't ditto marks unless both are alone in full rows" {
  name = each(
    " ,1,1,1,1\n",
    ",1,1,1,1\n ",
    ",1,1,1\n",
    ",1,1,1,1,1\n",
    ",1,1,1,1\n,",
    ",1,1,1,1,",
    "\"\",1,1,1,1\n",
  )

  row = "\"{name}\",2,2,2,2\n"
  expect parse(header + row).finalists.map(listing => copy listing.row) == [row]
}

// Marks pair up across columns too, and real quoted cells may come before, between or after them.
test "wherever ditto marks are, each row is read as its own listing or the list is refused" (
  seed: u32,
) {
  var rng = random.new(seed)
  notes: List<Text> = ["Barn", "", "\"\"", "\"Ames, Iowa\"", "\"a\nb\"", "\"\nLight, dry\n\""]
  for _ in 0..100 {
    var columns: List<Text> = ["name", "price", "weight", "space", "waterproofing"]
    columns.grow_by(1 + rng.below(5), "note")
    if rng.below(2) == 0 { rng.shuffle(edit columns) }

    // No tent beats another, so all of them should be shown.
    (count, rarity) = (2 + rng.below(3), 1 + rng.below(30))
    ending = samples.pick(edit rng, ["\n", "\r\n"])
    var list = "", tents = List<(Text, Tent)>()
    for row in 0..=count {
      var cells = List<Text>()
      for column in columns {
        is_mark = column == "note" and row > 0 and rng.below(3) > 0
        cells.push(match column {
          _ if row == 0 and cells.has("\"") => column  // Two would be one heading's quotes.
          _ if is_mark or rng.below(9 * rarity) == 0 => "\""
          _ if row == 0 => column
          "note" => samples.pick(edit rng, notes)
          else => "{row}"
        })
      }

      list.add(cells.join(",") + ending)
      amount = numbers.read_cell("{row}") else panic("it's a whole number")
      listed = Tent { price: amount, weight: amount, space: amount, waterproofing: amount }
      if row > 0 { tents.push(("{row}", listed)) }
    }

    shown = parse(list).finalists catch _ { continue }
    expect (list, shown.map(listing => (copy listing.name, listing.tent))) == (list, tents)
  }
}

test "a list that isn't UTF-8 is refused for that, even long after another mistake" {
  start = header + "a,1\n" + "é€😀,1,1,1,1\n".repeat(5_000)
  expect complaint(start) == "line 2: found 2 cells, but the header has 5"
  expect complaint(concat([start, [each(u8(0xff), 0xc3)]])) == "the list isn't UTF-8 text"
}

const tiny = Sizes { buffer: 16, first_round: 16, piece: 16, one_core: 0 }

test "lines inside quotes are never taken for listings, wherever a piece starts" {
  padding = "x".repeat(each(0..16))
  list = header + "{padding}a,9,9,1,1\n" + "\"b\nc,0,0,9,9\nc,,0,9,9\nd\",8,9,1,1\n".repeat(9)
  expect answer(list, "c", tiny) == plain.answer(list, "c")
  expect answer(list, none, tiny) == plain.answer(list)
}

test "the cores may finish their pieces in any order" (seed: u32) {
  var rng = random.new(seed)
  list = samples.messy_list(edit rng, 30)
  expected = plain.answer(list)
  expect simulate(only: [], () => answer(list, none, Sizes { ..tiny, piece: 99 })) == expected
}

test "a file that becomes shorter while it's read is an error" {
  var disk = FakeDisk.new()
  disk.files["list.csv"] = copy header.bytes
  with Fs, Disk, FileInfo, FileControl = take disk, Stdin = FakeStdin.new([]) {
    file = Snapshot(io.open("list.csv"))
    io.open_to_write("list.csv").resize(header.size - 1)
    var source = input.of_file(file, 0, 16)
    expect source.is_utf8_to_end() fails io.Error { reason: :changed, .. }
  }
}

test "a piece is read again if no guess finds where its first row starts" {
  notes = "\"{"not a row\n".repeat(40 * max_guesses)}\""
  last_row = each("c,0,0,9,9\n", "c,,0,9,9\n", "c,x,0,9,9\n")
  list = header + "a,9,9,1,1\n" + "{notes},8,9,1,1\n".repeat(3) + last_row
  sizes = Sizes { ..tiny, piece: 999 }
  expect answer(list, "c", sizes) == plain.answer(list, "c")
  expect answer(list, none, sizes) == plain.answer(list)
}
