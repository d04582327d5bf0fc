// Makes up lists that are mostly ordinary, with every oddity that CSV and the numbers allow.
import random
import ./needs { Needs }
import ./tent { Amount }

// Several of these are one name to `--why`.
pub const names: List<Text> = [
  "Ridge 2",
  "RIDGE 2",
  " ridge 2\t",
  "\u{a0}Ridge 2",
  "Ridge 2\u{b}",
  "Ridge  2",
  "Ridge\r\n2",
  "Ridge 22",
  "Ridge2",
  "K",
  "\u{212a}",
  "Café de luxe",
  "CAFE\u{301} DE LUXE",
  "Base Cafe\u{301}",
  "base café",
  "Dome, large",
  "The \"Big\" One",
  "\"Tipi\"",
  "Two\nlines",
  "A 7\" peg\nand more",
  "Decoy\nx,0,0,99,99,x\r\ny",
  "\nLight, dry,",
  "\u{feff}Marked",
  "Kestrel Ultralight 2P",
  "kestrel ultralight 2p",
  "Kestrel Heavy Ultralight 2P",
]

const odd_amounts: List<Text> = [
  "", " ", "0", "3.", ".5", "03", "00.5", "+3", "-0", "3e0", " 3 ", "3.000000", "3.00000000",
  "3.000001", "2.999999", "12345678", "99999.99", "99999.991", "9223372036854.775807",
]

const bad_amounts: List<Text> = ["-1", ".", "1.2.3", "1/2", "3:", "3 4", "$3", "0.0000001", "é"]

const spaces: List<Text> = [" ", "\u{b}", "\u{a0}", "\u{1680}", "\u{202f}", "\u{3000}"]

pub fn pick(edit rng: random.Rng, choices: [Text]) -> Text { choices[rng.below(choices.size)] }

// About one list in three has a mistake in it.
pub fn messy_list(edit rng: random.Rng, rows: Size) -> List<u8> {
  var columns: List<Text> = ["name", "price", "weight", "space", "waterproofing"]
  for _ in 0..rng.below(3) { columns.push("shop") }
  rng.shuffle(edit columns)

  ending = pick(edit rng, ["\n", "\r\n"])
  (oddity, has_mistakes) = (1 + rng.below(60), rng.below(2) == 0)
  var text = pick(edit rng, ["", "", "\u{feff}", "\n ,\n"]) + disguised(edit rng, columns.join(","))
  (first_ditto, ditto_column) = (rng.below(4 * rows + 1), rng.below(columns.size))
  second_ditto = first_ditto + 1 + rng.below(2)
  for row in 0..rows {
    text.add(if rng.below(oddity) > 0 { ending } else { pick(edit rng, ["\n\n", "\r\n,,\r\n"]) })
    var cells = messy_row(edit rng, columns, oddity)
    if has_mistakes and (row == first_ditto or row == second_ditto) {
      cells[if rng.below(4) > 0 { ditto_column } else { rng.below(cells.size) }] = "\""
    }

    if has_mistakes and rng.below(2 * rows) == 0 { spoil(edit rng, edit cells) }
    text.add(cells.join(","))
  }

  var bytes = (text + pick(edit rng, ["", ending])).into_bytes()
  if has_mistakes and rng.below(6) == 0 { bytes.insert(rng.below(bytes.size), 0xff) }
  bytes
}

// Better tents cost more, so several survive. There are few values, so many tie.
fn messy_row(edit rng: random.Rng, columns: [Text], oddity: Int) -> List<Text> {
  (weight, space, waterproofing) = (rng.below(4), rng.below(4), rng.below(3))
  var cells = List<Text>()
  for column in columns {
    var cell = match column {
      "name" => if rng.below(3) == 0 { pick(edit rng, names) } else { "Tent {rng.below(99)}" }
      "price" => "{97 - weight + space + waterproofing + rng.below(6)}.{rng.below(2)}0"
      "weight" => "{weight}.5"
      "space" => "{space + 8}"
      "waterproofing" => "{waterproofing + 9}000"
      else => pick(edit rng, ["Barn", "", "7", "far".repeat(rng.below(50))])
    }

    if rng.below(oddity) == 0 { cell = pick(edit rng, odd_amounts) }
    if rng.below(4 * oddity) == 0 { cell = pick(edit rng, spaces + invisibles) }
    if rng.below(4 * oddity) == 0 { cell = padded(edit rng, cell) }
    if rng.below(oddity) < if column == "name" { 3 } else { 1 } { cell = disguised(edit rng, cell) }
    cells.push(if needs_quotes(cell) or rng.below(oddity) == 0 { quoted(cell) } else { cell })
  }

  cells
}

pub fn needs_quotes(cell: Str) -> Bool { cell.has(',') or cell.has('"') or cell.has('\n') }
pub fn quoted(cell: Str) -> Text { "\"{cell.replace("\"", "\"\"")}\"" }

fn padded(edit rng: random.Rng, cell: Str) -> Text {
  "{pick(edit rng, spaces)}{cell}{pick(edit rng, spaces)}"
}

pub const invisibles: List<Text> = [
  "\u{ad}",
  "\u{200b}",
  "\u{200c}",
  "\u{200d}",
  "\u{200e}",
  "\u{200f}",
  "\u{2060}",
  "\u{feff}",
]

const gaps: List<Text> = [
  " ",
  " ",
  "\t",
  "\u{b}",
  "\u{c}",
  "\u{85}",
  "\u{a0}",
  "\u{2028}",
  "\u{3000}",
]

// The same words, with other spaces between them and perhaps invisible characters anywhere.
pub fn disguised(edit rng: random.Rng, words: Str) -> Text {
  rarity = 2 + rng.below(40)
  var text = ""
  for c in words.chars {
    while rng.below(rarity) == 0 { text.add(pick(edit rng, invisibles)) }
    if c == ' ' {
      for _ in 0..=rng.below(2) { text.add(pick(edit rng, gaps)) }
    } else {
      text.push_char(c)
    }
  }

  if rng.below(rarity) == 0 { text + pick(edit rng, invisibles) } else { text }
}

fn spoil(edit rng: random.Rng, edit cells: List<Text>) {
  at = rng.below(cells.size)
  match rng.below(5) {
    0 => { _ = cells.remove(at) }
    1 => cells.insert(at, pick(edit rng, ["", "1"]))
    2 => cells[at] = pick(edit rng, bad_amounts)
    else => cells[at] = pick(edit rng, ["a\"b", "a\"b\"", "\"a\"b", "\"a", "a\rb", "\"a\nb\" "])
  }
}

// From a few of a messy list's names to nearly all of them.
pub fn some_names(edit rng: random.Rng) -> List<Text> {
  var chosen = names + List.filled_by(99, n => "tent {n}")
  rng.shuffle(edit chosen)
  chosen.truncate(1 + rng.below(chosen.size))
  chosen
}

// For each measure, amounts that are at, between and beyond those of a messy list.
const thresholds: [List<Amount>; 4] = [
  [0, 3, 96, 98, 99.1, 99.099999, 101, 104],
  [0, 0.499999, 0.5, 1.5, 2, 2.5, 3.000001, 4],
  [3, 8, 9, 9.000001, 10, 11, 12, 99999.991],
  [0, 9000, 9500, 10000, 11000, 11000.000001, 12345678, 9223372036854.775807],
]

pub fn some_needs(edit rng: random.Rng) -> Needs {
  Needs { limits: some_thresholds(edit rng), levels: some_thresholds(edit rng) }
}

fn some_thresholds(edit rng: random.Rng) -> [Amount?; 4] {
  var chosen: [Amount?; 4] = [none; 4]
  rarity = 1 + rng.below(4)
  for at, choices in thresholds {
    if rng.below(rarity) == 0 { chosen[at] = choices[rng.below(choices.size)] }
  }

  chosen
}

// The limits, and then the levels.
pub const need_options: List<Text> = [
  "--max-price", "--max-weight", "--min-space", "--min-waterproofing",
  "--cheap-enough", "--light-enough", "--roomy-enough", "--dry-enough",
]

// The command line that states these needs and sold-out names.
pub fn options(needs: Needs, sold_out: [Text]) -> Text {
  var line = ""
  for at in 0..4 {
    if needs.limits[at] is some(limit) { line.add(" {need_options[at]} {limit}") }
    if needs.levels[at] is some(level) { line.add(" {need_options[4 + at]} {level}") }
  }

  for name in sold_out { line.add(" --sold-out '{name}'") }
  line
}
