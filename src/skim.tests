import random
import ./asked { AskedNames }
import ./samples
import ./tent { Tent }

// It beats any tent of sensible amounts.
const champion = Tent { price: 1, weight: 1, space: 9999, waterproofing: 9999 }

// The shop comes after the amounts, or else before them.
const shop_last = Columns { count: 6, places: [0, 1, 2, 3, 4] }
const name_last = Columns { count: 6, places: [5, 1, 2, 3, 4] }

fn doubted(lines: [Text], columns: Columns, probes: [List<Probe>] = []) -> List<Text> {
  text = lines.join("") + " ".repeat(200)
  var rows = Index(), skimmer = Skimmer(), found = List<Text>()
  rows.build(text, max_bytes)
  expect rows.count == lines.size
  skimmer.each_doubt(
    text,
    rows,
    roles(columns),
    Screen([champion]),
    probes,
    row => found.push(lines[row]),
  )
  found
}

test "ordinary beaten rows are passed over, however long their cells are" {
  (ending, columns) = (each("\n", "\r\n"), each(shop_last, name_last))
  lines = List.filled_by(70, n => "a{"é".repeat(n)},19.99,2.5,3,1500,\"b,{"b".repeat(n)}\"{ending}")
  expect doubted(lines, columns) == []
}

test "any other row gets a closer look, wherever it is" {
  ending = each("\n", "\r\n")
  ordinary = "a,2,2,2,2,b{ending}"
  odd_rows = [
    "", "a", "a,2,2,2,2", "a,2,2,2,2,b,", "a,2,2,2,2,b,c", ",2,2,2,2,b", " ,2,2,2,2,b",
    "\"\",2,2,2,2,b", "\" \",2,2,2,2,b", "a,,2,2,2,b", "a,2,x,2,2,b", "a,2,2,-2,2,b", "a,2,2,2,,b",
    "a,1,1,9999,9999,b", "a,2,0.9,2,2,b", "a,2,2,10000,2,b", "a,2,2,2,9999.1,b",
  ]

  for odd_row in odd_rows {
    for at in [0, 7, 8, 9] {
      var lines = List.filled(9, ordinary)
      lines.insert(at, odd_row + ending)
      expect doubted(lines, shop_last) == [odd_row + ending]
    }
  }
}

test "a blank name is noticed at the end of a line" {
  lines: List<Text> = ["b,2,2,2,2,\n", "b,2,2,2,2,\r\n", "b,2,2,2,2,\t\n"]
  expect doubted(lines, name_last) == lines
}

test "a blank name is noticed, whichever character it's made of" {
  for code in 0..0x1_0000 {
    c = Char.of(u32(code)) else continue
    if c is '\n' | '\r' or not (c.is_space() or samples.invisibles.has("{c}")) { continue }
    lines: List<Text> = ["{c},2,2,2,2,b\n", "\"{c}\",2,2,2,2,b\n"]
    expect doubted(lines, shop_last) == lines
  }
}

// A beaten row, with its name first or last.
fn named(name: Str, columns: Columns) -> Text {
  cell = if samples.needs_quotes(name) { samples.quoted(name) } else { "{name}" }
  if columns == name_last { "b,2,2,2,2,{cell}\r\n" } else { "{cell},2,2,2,2,b\n" }
}

test "--why passes over names that only start alike" {
  names: List<Text> = ["Ridge 12345678", "Ridge 1234567", "RIDGE 1234567", "Ridge 123456", "R"]
  lines = names.map(name => named(name, shop_last))
  expect doubted(lines, shop_last, AskedNames(["ridge 1234567"]).probes) == [lines[1], lines[2]]
}

test "--why passes over names whose spaces are elsewhere" {
  names: List<Text> = ["Fjell 12", "Fjell  12", "Fjell\t12", "Fje 12", "Alpine 12", "Fjell 1 2"]
  lines = names.map(name => named(name, shop_last))
  expect doubted(lines, shop_last, AskedNames(["fjell 12"]).probes) == lines[..3]
}

test "--why looks for each of its names, however many there are" {
  names = List.filled_by(each(2, 128, 129, 300), n => "Tent {n}")
  lines = names.map(name => named(name, shop_last))
  expect doubted(lines, shop_last, AskedNames(names).probes) == lines
  expect doubted(lines, shop_last, AskedNames(names.last_items(2)).probes) == lines.last_items(2)
}

test "--why never passes over its name, however that's spelled" (seed: u32) {
  // Each pair are spellings of the same thing.
  parts = [
    ("a", "A"),
    ("tent", "TeNt"),
    (" ", " "),
    ("7", "7"),
    (",", ","),
    ("\"", "\""),
    (" ", "\t"),
    (" )", " \t)"),
    ("é", "E\u{301}"),
    ("k", "\u{212a}"),
    ("ss", "ß"),
    (";", "\u{37e}"),
    ("≠", "=\u{338}"),
  ]
  spaces: List<Text> = ["", "", "", " ", "\u{b}", "\u{a0}", "\u{3000}"]

  var rng = random.new(seed), spellings: List<Text> = List.filled(12, "")
  for _ in 0..rng.below(12) {
    (one, other) = parts[rng.below(if rng.below(3) == 0 { parts.size } else { 4 })]
    for edit spelling in spellings {
      spelling.add(if rng.below(2) == 0 { one } else { other })
    }
  }

  asked_names = AskedNames([spellings[0]])
  columns = if rng.below(2) == 0 { shop_last } else { name_last }
  var lines = List<Text>()
  for spelling in spellings {
    name = samples.pick(edit rng, spaces)
      + (if rng.below(2) == 0 { spelling } else { samples.disguised(edit rng, spelling) })
      + samples.pick(edit rng, spaces)
    expect asked_names.set.has(name)
    lines.push(named(name, columns))
  }

  expect doubted(lines, columns, asked_names.probes) == lines
}
