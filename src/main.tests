// These tests run the real main on a simulated machine.
import random
import sim
import server/scenarios { CommandResult, run_command, start_command, write_file }
import ./plain
import ./samples

const header = "name,price,weight,space,waterproofing\n"

const shops_header = "name,price,weight,space,waterproofing,shop\n"
const palace = "Palace 6,450,5.2,9,5000,Big Outdoors\n"
const soggy = "Soggy 2,220,2.1,2.8,1500,Tent Barn\n"
const ridge = "Ridge 2,199.99,1.9,2.8,3000,Big Outdoors\n"
const feather = "Feather 1,380,0.85,1.9,1200,Gram Counters\n"
const bargain = "Bargain 2,40,3,2.5,1000,Tent Barn\n"
const monsoon = "Monsoon 2,240.00,2.4,3,8000,Tent Barn\n"

// It ties with `ridge`, though its numbers are written another way.
const green_ridge = "Ridge 2 (green),199.990,1.90,2.8,3000,Tent Barn\n"
const ridges = ridge + green_ridge

// The listings are on lines 2 to 8, and only Soggy 2 is beaten.
const shops = shops_header + palace + soggy + ridge + feather + bargain + monsoon + green_ridge
const shops_shortlist = shops_header + bargain + ridges + monsoon + feather + palace

const ridge_beats_soggy = "Ridge 2 (line 4) beats Soggy 2 (line 3):\n"
  + "  price          199.99 against 220\n"
  + "  weight         1.9 against 2.1\n"
  + "  space          2.8 for both\n"
  + "  waterproofing  3000 against 1500\n"

// An incomplete listing, to go after `shops`.
const mystery = "Mystery 3,950,,4,2000,Tent Barn\n"
const mystery_excuse = "Mystery 3 (line 9) wasn't compared, because it has no weight"
const mystery_warning = "tents: {mystery_excuse}\n"

fn with_tool(scene: fn()) {
  scenarios.run(main, autostart: false, files: [("shops.csv", shops)], scene)
}

test "prints the shortlist of a file or of standard input" with scenarios {
  with_tool(() => {
    expect run_command("shops.csv") == CommandResult { stdout: shops_shortlist }
    expect run_command("", input: shops) == CommandResult { stdout: shops_shortlist }
    expect run_command("-", input: shops_shortlist) == CommandResult { stdout: shops_shortlist }
    expect run_command("", input: header) == CommandResult { stdout: header }
  })
}

test "rows keep their cells and their repeats, but not their quoting or line endings"
    with scenarios {
  top = "Space, NAME ,shop,waterproofing,weight,price"
  list = "\u{feff}{top}\r\n\r\n,,,,,\r\n"
    + "2.8,Ridge,\"Peak\",3000,1.9,200\r\n"
    + "2.8,Soggy,Peak,1500,2.1,220\r\n"
    + "2.80,Ridge,\"Ames, Iowa\",3000,1.9,2e2\r\n"
    + "2.5,\"The \"\"Big\"\" One\",Peak,1000,3,40\r\n"
    + "2.8,Ridge,Peak,3000,1.9,200\r\n"
    + "2.8,Arch,\u{feff}Barn,3000,1.9,+200"
  stdout = "{top}\n"
    + "2.5,\"The \"\"Big\"\" One\",Peak,1000,3,40\n"
    + "2.8,Arch,\"\u{feff}Barn\",3000,1.9,+200\n"
    + "2.8,Ridge,Peak,3000,1.9,200\n".repeat(2)
    + "2.80,Ridge,\"Ames, Iowa\",3000,1.9,2e2\n"
  with_tool(() => {
    expect run_command("-", input: list) == CommandResult { stdout }
  })
}

test "a point is always a decimal point, and the largest amounts are exact" with scenarios {
  (haus, vast) = ("Haus,1.299,2,3,3000\n", "Vast,9223372036854.775807,1,9223372036854.775807,1\n")
  nearly = "Nearly,9223372036854.775807,1,9223372036854.775806,1\n"
  with_tool(() => {
    expect run_command("", input: header + haus + "Dome,450,2,3,3000\n" + vast + nearly)
      == CommandResult { stdout: header + haus + vast }
  })
}

test "an incomplete listing gets a warning, and knocks nothing out" with scenarios {
  with_tool(() => {
    expect run_command("", input: shops + "Myth\u{1b}[2J,,,99,9000,Peak\n,1,1,99,9000,Peak\n")
      == CommandResult {
        stdout: shops_shortlist,
        stderr: "tents: Myth\u{fffd}[2J (line 9) wasn't compared, because it has no price or weight\n"
          + "tents: line 10 wasn't compared, because it has no name\n",
      }
  })
}

// An empty cell of a web page's table often holds one of these.
test "a cell that has only a no-break space is blank" with scenarios {
  with_tool(() => {
    expect run_command("", input: shops + "\u{a0},1,1,99,9000,Peak\nMyth,\u{a0},1,99,9000,Peak\n")
      == CommandResult {
        stdout: shops_shortlist,
        stderr: "tents: line 9 wasn't compared, because it has no name\n"
          + "tents: Myth (line 10) wasn't compared, because it has no price\n",
      }
  })
}

test "no-break spaces around a heading or a number are ignored" with scenarios {
  list = "name,price\u{a0},weight,space,waterproofing\nRidge,\u{a0}200\u{a0},1.9,2.8,3000\n"
  with_tool(() => {
    expect run_command("", input: list) == CommandResult { stdout: list }
  })
}

test "invisible characters in a heading, a number or an option are ignored" with scenarios {
  kept = "name,price\u{200b},weight,space,water\u{ad}proofing\n"
    + "Dome,300\u{200b},\u{200e}2,3,3\u{2060}000\n"
  list = kept + "Soggy,300,2,3,2999\nGhost,1,\u{200e},9,9000\nPalace,301,1,9,9000\n"
  with_tool(() => {
    expect run_command("--max-price 300\u{200b}", input: list) == CommandResult {
      stdout: kept,
      stderr: "tents: Ghost (line 4) wasn't compared, because it has no weight\n",
    }
  })
}

test "every zero gets its warning, however many there are" with scenarios {
  count = each(warnings_per_write, 2 * warnings_per_write + 1)
  list = header + "Lent,0,1,1,1\n".repeat(count)
  warnings = List.filled_by(count, n => zero_warning("Lent (line {n + 2})", "a price"))
  with_tool(() => {
    expect run_command("", input: list) == CommandResult { stdout: list, stderr: warnings.join("") }
  })
}

test "every incomplete listing gets its warning, however many there are" with scenarios {
  count = each(warnings_per_write, 2 * warnings_per_write + 1)
  warnings =
    List.filled_by(count, n => "tents: line {n + 2} wasn't compared, because it has no name\n")
  with_tool(() => {
    expect run_command("", input: header + ",1,1,1,1\n".repeat(count))
      == CommandResult { stdout: header, stderr: warnings.join("") }
  })
}

test "no name can control the terminal through a warning" with scenarios {
  var name = "x"
  for code in 0..0x2100 {
    if Char.of(u32(code)) is some(c) and c != '"' { name.push_char(c) }
  }

  with_tool(() => {
    warning = run_command("", input: "{header}\"{name}\",,1,1,1\n").stderr
    expect warning.ends_with("(line 2) wasn't compared, because it has no price\n")
    expect not warning.trim_end().char_list().any(c => c.is_unsafe_to_print())
  })
}

test "a mistake prints no shortlist" with scenarios {
  with_tool(() => {
    expect run_command("", input: shops + "Villa,1,299,2,3,4,Peak\n") == CommandResult {
      exit_code: 1,
      stderr: "tents: line 9: found 7 cells, but the header has 6\n",
    }

    expect run_command("x")
      == CommandResult { exit_code: 2, stderr: "tents: \"x\": no such file or folder\n" }
  })
}

test "only the first mistake is reported, with its true line and no warning" with scenarios {
  list = header
    + "\"Two\nlines\",100,2,3,3000\n"
    + "Myth,,1,9,9000\n"
    + "Villa,1,299,2,3,4000\n"
    + "Palace,450,heavy,9,5000\n"
  with_tool(() => {
    expect run_command("", input: list) == CommandResult {
      exit_code: 1,
      stderr: "tents: line 5: found 6 cells, but the header has 5\n",
    }
  })
}

test "a heading that's repeated in another spelling is a mistake" with scenarios {
  list = "name,price,weight,space,waterproofing, PRICE\nRidge,200,1.9,2.8,3000,180\n"
  with_tool(() => {
    expect run_command("", input: list) == CommandResult {
      exit_code: 1,
      stderr: "tents: the header has more than one column called price\n",
    }
  })
}

test "--why says what became of a tent" with scenarios {
  with_tool(() => {
    expect run_command("--why 'Soggy 2' shops.csv") == CommandResult { stdout: ridge_beats_soggy }
    expect run_command("--why 'ridge 2' shops.csv")
      == CommandResult { stdout: "Ridge 2 (line 4) is on the shortlist: no tent beats it.\n" }
    expect run_command("--why Yurt shops.csv")
      == CommandResult { exit_code: 1, stderr: "tents: no tent is called \"Yurt\"\n" }
  })
}

test "--why covers every listing with the name" with scenarios {
  list = shops + "SOGGY 2,10,9,2.8,1500,Peak\nSoggy 2,5,,3,1500,Peak\n"
  warning = "Soggy 2 (line 10) wasn't compared, because it has no weight"
  with_tool(() => {
    expect run_command("--why 'Soggy 2'", input: list) == CommandResult {
      stdout: ridge_beats_soggy
        + "SOGGY 2 (line 9) is on the shortlist: no tent beats it.\n{warning}.\n",
      stderr: "tents: {warning}\n",
    }
  })
}

// There are few values, so that ties and wins are common.
type Small = Int where 0 <= it <= 2
data Model { name: Small, price: Small, weight: Small, space: Small, waterproofing: Small }

fn Model.row(self) -> Text { "{@name},{@price},{@weight},{@space},{@waterproofing}\n" }

fn Model.beats(self, other: Model) -> Bool {
  edges = [
    other.price - @price,
    other.weight - @weight,
    @space - other.space,
    @waterproofing - other.waterproofing,
  ]

  edges.all(edge => edge >= 0) and edges.any(edge => edge > 0)
}

fn plain_shortlist(models: [Model]) -> List<Model> {
  models
    .filter(model => not models.any(rival => rival.beats(model)))
    .sorted_by(model => (model.price, model.weight, -model.space, model.name))
}

fn as_csv(models: [Model]) -> Text { header + models.map(model => model.row()).join("") }

test "prints the pair-by-pair shortlist, in any order of arrival" (models: List<Model>, seed: u32)
    with scenarios {
  var rng = random.new(seed), shuffled = copy models
  rng.shuffle(edit shuffled)
  stdout = as_csv(plain_shortlist(models))
  with_tool(() => {
    for list in [as_csv(models), as_csv(shuffled)] {
      expect run_command("", input: list)
        == CommandResult { stdout, stderr: plain.answer(list).stderr }
    }
  })
}

test "--why names the first tent on the shortlist that wins" (others: List<Model>, asked: Model)
    with scenarios {
  models = others + [asked]
  shortlist = plain_shortlist(models)
  var expected = List<Text>()
  for at, model in models {
    if model.name != asked.name { continue }
    label = "{model.name} (line {at + 2})"
    if shortlist.first_where(finalist => finalist.beats(model)) is some(winner) {
      winner_at = models.find(winner) else panic("a finalist is one of the models")
      expected.push("{winner.name} (line {winner_at + 2}) beats {label}:")
    } else {
      expect shortlist.has(model)
      expected.push("{label} is on the shortlist: no tent beats it.")
    }
  }

  with_tool(() => {
    printed = run_command("--why {asked.name}", input: as_csv(models)).stdout
    verdicts = printed.lines().filter(line => not line.starts_with(" "))
    expect verdicts.join("\n") == expected.join("\n")
  })
}

test "a messy list gets the plain version's whole answer, with any needs and tents sold out" (
  seed: u32,
  rows: u8,
) with scenarios {
  var rng = random.new(seed)
  list = samples.messy_list(edit rng, rows)
  name = samples.pick(edit rng, samples.names)
  (some_needs, some_names) = (samples.some_needs(edit rng), samples.some_names(edit rng))
  no_names = List<Text>()
  with_tool(() => {
    write_file("messy.csv", list)
    for (needs, sold_out) in [
      (Needs {}, no_names),
      (some_needs, no_names),
      (some_needs, some_names),
    ] {
      options = samples.options(needs, sold_out)
      expected = plain.answer(list, none, needs, sold_out)
      expect run_command("messy.csv{options}") == expected
      expect run_command(options, input: list) == expected
      expect run_command("--why '{name}'{options}", input: list)
        == plain.answer(list, name, needs, sold_out)
    }
  })
}

test "only tents that fit are shortlisted, and exactly at a limit fits" with scenarios {
  limits = "--max-price 240 --max-weight 2.4 --min-space 2.8 --min-waterproofing 1.5e3"
  with_tool(() => {
    expect run_command(limits, input: shops + mystery)
      == CommandResult { stdout: shops_header + ridges + monsoon, stderr: mystery_warning }
    expect run_command(
      "{limits} {each("--max-price 239.999999", "--max-weight 2.399999")}",
      input: shops + mystery,
    ).stdout == shops_header + ridges
    expect run_command(
      "{limits} {each("--min-space 2.800001", "--min-waterproofing 3000.000001")}",
      input: shops + mystery,
    ).stdout == shops_header + monsoon
  })
}

test "--why gives just the limits that a listing misses" with scenarios {
  limits = "--min-waterproofing 6e3 --min-space 9 --max-price 240.00"
  with_tool(() => {
    expect run_command("--why 'Palace 6' {limits}", input: shops + mystery) == CommandResult {
      stdout: "Palace 6 (line 2) doesn't fit:\n"
        + "  price          450 is over 240\n"
        + "  waterproofing  5000 is under 6000\n",
      stderr: mystery_warning,
    }

    expect run_command("--why 'Mystery 3' {limits}", input: shops + mystery)
      == run_command("--why 'Mystery 3'", input: shops + mystery)
  })
}

test "a tent doesn't stay for space or waterproofing that isn't needed" with scenarios {
  needs = "--max-weight 2.4 --min-space 2.5 --roomy-enough 2.8 --dry-enough 3000"
  with_tool(() => {
    expect run_command(needs, input: shops + mystery)
      == CommandResult { stdout: shops_header + ridges, stderr: mystery_warning }
  })
}

test "real amounts settle a tie on the counted ones, and give the order" with scenarios {
  (barn, tunnel) = ("Barn,100,2,3.2,5000\n", "Tunnel,100,2,4,3000\n")
  damp = "Damp,99,2,3,2999.999999\n"
  list = header + "Dome,100,2,3.5,3000\n" + barn + "Cave,100.01,2,9,9000\n" + tunnel + damp
  with_tool(() => {
    expect run_command("--roomy-enough 3 --dry-enough 3000", input: list)
      == CommandResult { stdout: header + damp + tunnel + barn }
  })
}

test "a limit goes by real amounts, and a tent that misses it knocks nothing off" with scenarios {
  (sound, roomy) = ("Sound,100,2,3,3000\n", "Roomy,150,2,4,3000\n")
  list = header + "Heavy,50,2.000001,9,9000\nCheap,60,1,3,2000\n{sound}Wisp,150,0.5,3,3000\n{roomy}"
  with_tool(() => {
    expect run_command("--max-weight 2 --light-enough 3 --cheap-enough 100", input: list)
      == CommandResult { stdout: header + sound + roomy }
  })
}

test "--why answers for the needs, and says where both amounts are enough" with scenarios {
  needs = "--max-price 240.00 --min-waterproofing 2000 --roomy-enough 2.8 --dry-enough 3000"
  list = header
    + "Dome,450,5.2,9,1500\n"
    + "Ridge,199.99,1.9,2.8,3000\n"
    + "Dome,240,2.4,3,3000\n"
    + "Dome,999,,4,2000\n"
    + "Dome,90,3,2.5,2000\n"
    + "Dome,210,1.9,2.7,8000\n"
  warning = "Dome (line 5) wasn't compared, because it has no weight"
  with_tool(() => {
    expect run_command("--why dome {needs}", input: list) == CommandResult {
      stdout: "Dome (line 2) doesn't fit:\n"
        + "  price          450 is over 240\n"
        + "  waterproofing  1500 is under 2000\n"
        + "Ridge (line 3) beats Dome (line 4):\n"
        + "  price          199.99 against 240\n"
        + "  weight         1.9 against 2.4\n"
        + "  space          2.8 against 3 (both enough)\n"
        + "  waterproofing  3000 for both\n"
        + "Dome (line 6) is on the shortlist: no tent beats it.\n"
        + "Ridge (line 3) beats Dome (line 7):\n"
        + "  price          199.99 against 210\n"
        + "  weight         1.9 for both\n"
        + "  space          2.8 against 2.7\n"
        + "  waterproofing  3000 against 8000 (both enough)\n"
        + "{warning}.\n",
      stderr: "tents: {warning}\n",
    }
  })
}

const no_tent_fits = "tents: no tent fits\n"

test "when nothing fits, each limit that could help alone is loosened" with scenarios {
  with_tool(() => {
    expect run_command("--max-price 150 --max-weight 2.5 --min-space 2.5", input: shops + mystery)
      == CommandResult {
        stdout: shops_header,
        stderr: mystery_warning
          + no_tent_fits
          + "tents: with --max-price 199.99, Ridge 2 (line 4) would fit\n"
          + "tents: with --max-weight 3, Bargain 2 (line 6) would fit\n",
      }

    expect run_command("shops.csv --max-price 1 --min-space 99")
      == CommandResult { stdout: shops_header, stderr: no_tent_fits }
  })
}

test "the tent that would fit is the first that the levels leave, and its name is safe"
    with scenarios {
  list = header + "Cheap,50,3,4,3000\nLight\u{1b}[2J,90,2,4.00,3000\n"
  with_tool(() => {
    expect run_command("--min-space 5", input: list).stderr
      == no_tent_fits + "tents: with --min-space 4, Cheap (line 2) would fit\n"
    expect run_command("--min-space 5 --cheap-enough 100", input: list).stderr
      == no_tent_fits + "tents: with --min-space 4, Light\u{fffd}[2J (line 3) would fit\n"
  })
}

test "nothing fits in an empty list, but that's only said if there's a limit" with scenarios {
  with_tool(() => {
    expect run_command("--max-price 1", input: header)
      == CommandResult { stdout: header, stderr: no_tent_fits }
    expect run_command("--cheap-enough 1", input: header) == CommandResult { stdout: header }
  })
}

test "running with a suggested limit shows its tent, and a tighter one shows none" (
  models: List<Model>,
  limits: [Small; 4],
  levels: [Small?; 4],
) with scenarios {
  var options = ""
  for at in 0..4 {
    options.add(" {samples.need_options[at]} {limits[at]}")
    if levels[at] is some(level) { options.add(" {samples.need_options[4 + at]} {level}") }
  }

  list = as_csv(models)
  with_tool(() => {
    for line in run_command(options, input: list).stderr.lines() {
      ["tents:", "with", option, limit_and_comma, _, "(line", place, ..] =
        line.words().list() else continue
      limit = limit_and_comma.trim_suffix(",").to_int() else panic("the amounts are whole")
      named = models[(place.trim_suffix(")").to_int() else panic("it's a line number")) - 2]
      shown = run_command("{options} {option} {limit}", input: list).stdout
      expect shown.starts_with(header + named.row())

      tighter = if option.starts_with("--max") { "{limit - 1}.999999" } else { "{limit}.000001" }
      expect run_command("{options} {option} {tighter}", input: list).stdout == header
    }
  })
}

test "a mistake in a listing that misses a limit still stops the run" with scenarios {
  list = header + "Ridge,199.99,1.9,2.8,3000\nPalace,450,heavy,9,5000\n"
  with_tool(() => {
    expect run_command("--max-price 200", input: list) == CommandResult {
      exit_code: 1,
      stderr: "tents: line 3: weight is \"heavy\", but {should_be_plain}\n",
    }
  })
}

const should_be_plain =
  "should be a plain number from 0 to 9223372036854.775807, with at most 6 decimal places"

test "a need is written as a number in a cell is" with scenarios {
  number = each("+240", "24e1", "0240.", "240.00000000", " 240\u{a0}")
  with_tool(() => {
    expect run_command("shops.csv --max-price '{number}'")
      == run_command("shops.csv --max-price 240")
  })
}

test "a blank, mistyped or negative need is refused, even if it's repeated" with scenarios {
  option = each(samples.need_options)
  refused = CommandResult {
    exit_code: 2,
    stderr: "tents: {option} {should_be_plain} (see --help)\n",
  }

  with_tool(() => {
    for number in [
      "",
      " ",
      "\u{200b}",
      "$200",
      "1,299",
      "-1",
      "NaN",
      "0.0000001",
      "9223372036855",
    ] {
      expect run_command("shops.csv {option} '{number}'") == refused
      expect run_command("shops.csv {option} '{number}' {option} 3") == refused
    }
  })
}

test "--help explains each need" with scenarios {
  with_tool(() => {
    help = run_command("--help").stdout
    for option in samples.need_options { expect help.contains("\n  {option} N") }
  })
}

test "a sold-out tent is left off the shortlist, with or without needs" with scenarios {
  needs = "--max-weight 3 --roomy-enough 2.8 --dry-enough 3000"
  with_tool(() => {
    expect run_command("--sold-out 'Feather 1'", input: shops + mystery) == CommandResult {
      stdout: shops_header + bargain + ridges + monsoon + palace,
      stderr: mystery_warning,
    }

    expect run_command("{needs} --sold-out 'Bargain 2'", input: shops + mystery)
      == CommandResult { stdout: shops_header + ridges + feather, stderr: mystery_warning }
  })
}

test "every sold-out name counts, but only for listings with that whole name" with scenarios {
  names = "--sold-out ' ridge 2 ' --sold-out 'PALACE 6' --sold-out Feather --sold-out 'Yurt 9'"
  with_tool(() => {
    expect run_command(names, input: shops + mystery) == CommandResult {
      stdout: shops_header + bargain + green_ridge + monsoon + feather,
      stderr: mystery_warning,
    }
  })
}

test "a sold-out tent knocks nothing off, and is never named as a winner" with scenarios {
  both = "shops.csv --sold-out 'Ridge 2' --sold-out 'Ridge 2 (green)'"
  with_tool(() => {
    expect run_command(both)
      == CommandResult { stdout: shops_header + bargain + soggy + monsoon + feather + palace }

    expect run_command("{both} --why 'Soggy 2'")
      == CommandResult { stdout: "Soggy 2 (line 3) is on the shortlist: no tent beats it.\n" }
    expect run_command("shops.csv --sold-out 'Ridge 2' --why 'Soggy 2'").stdout
      == ridge_beats_soggy.replace("Ridge 2 (line 4)", "Ridge 2 (green) (line 8)")
  })
}

test "--why says only that a complete listing is sold out" with scenarios {
  list = header
    + "Dome,450,5.2,9,1500\n"
    + "Ridge,199.99,1.9,2.8,3000\n"
    + "Dome,999,,4,2000\n"
    + "DOME,220,2.1,2.8,1500\n"
    + "Dome,90,3,2.5,2000\n"
  warning = "Dome (line 4) wasn't compared, because it has no weight"
  with_tool(() => {
    expect run_command("--max-price 240 --sold-out Dome --why dome", input: list) == CommandResult {
      stdout: "Dome (line 2) is sold out.\n"
        + "DOME (line 5) is sold out.\n"
        + "Dome (line 6) is sold out.\n"
        + "{warning}.\n",
      stderr: "tents: {warning}\n",
    }

    expect run_command("shops.csv --sold-out Yurt --why Yurt")
      == run_command("shops.csv --why Yurt")
  })
}

test "if all that would fit is sold out, the advice is for the other tents" with scenarios {
  domes = header + "Dome,90,3,2.5,2000\ndome,120,2,2.5,2000\n"
  with_tool(() => {
    expect run_command("--sold-out Dome", input: domes) == CommandResult { stdout: header }
    expect run_command("--max-price 100 --sold-out Dome", input: domes)
      == CommandResult { stdout: header, stderr: no_tent_fits }
    expect run_command(
      "--max-price 100 --sold-out Dome",
      input: domes + "Ridge,199.99,1.9,2.8,3000\n",
    )
      == CommandResult {
        stdout: header,
        stderr: no_tent_fits + "tents: with --max-price 199.99, Ridge (line 4) would fit\n",
      }
  })
}

test "a mistake in a sold-out row still stops the run" with scenarios {
  list = header + "Ridge,199.99,1.9,2.8,3000\nPalace,450,heavy,9,5000\n"
  with_tool(() => {
    expect run_command("--sold-out Palace", input: list) == CommandResult {
      exit_code: 1,
      stderr: "tents: line 3: weight is \"heavy\", but {should_be_plain}\n",
    }
  })
}

test "--why answers for each name, in the order given" with scenarios {
  options = "--why soggy\u{a0}2 --why 'Feather 1' --sold-out 'Feather 1' "
    + "--why 'Ridge  2\u{200b}' --why 'Mystery 3'"
  with_tool(() => {
    expect run_command(options, input: shops + mystery) == CommandResult {
      stdout: ridge_beats_soggy
        + "Feather 1 (line 5) is sold out.\n"
        + "Ridge 2 (line 4) is on the shortlist: no tent beats it.\n"
        + "{mystery_excuse}.\n",
      stderr: mystery_warning,
    }
  })
}

test "--why answers again for a name that's repeated" with scenarios {
  list = header + "Ridge  2,100,2,3,3000\nRidge 1,100,2,3,3000\nSoggy,120,2,3,1500\n"
  defeat = "Ridge 1 (line 3) beats Soggy (line 4):\n"
    + "  price          100 against 120\n"
    + "  weight         2 for both\n"
    + "  space          3 for both\n"
    + "  waterproofing  3000 against 1500\n"
  with_tool(() => {
    expect run_command("--why Soggy --why 'ridge 2' --why SOGGY", input: list) == CommandResult {
      stdout: defeat + "Ridge  2 (line 2) is on the shortlist: no tent beats it.\n" + defeat,
    }
  })
}

test "several names get the answers that each would get alone" (seed: u32, rows: u8)
    with scenarios {
  var rng = random.new(seed)
  list = samples.messy_list(edit rng, rows)
  needs = samples.some_needs(edit rng)
  gone = samples.pick(edit rng, samples.names)
  names = List.filled_by(2 + rng.below(3), _ => samples.pick(edit rng, samples.names))
  alone = names.map(name => plain.answer(list, name, needs, [gone]))
  expected = alone.first_where(answer => answer.exit_code != 0)
    else CommandResult { ..alone[0], stdout: alone.map(answer => copy answer.stdout).join("") }
  options = names.map(name => " --why '{name}'").join("") + samples.options(needs, [gone])
  with_tool(() => { expect run_command(options, input: list) == expected })
}

test "if any name is unknown, --why gives no answer, and names the first" with scenarios {
  options = "--why 'Soggy 2' --why Yurt --why {each("'Ridge 2'", "Igloo")}"
  with_tool(() => {
    expect run_command(options, input: shops + mystery) == CommandResult {
      exit_code: 1,
      stderr: mystery_warning + "tents: no tent is called \"Yurt\"\n",
    }
  })
}

test "a blank sold-out name is refused" with scenarios {
  blank = each("", " ", "\u{a0}", "\u{200b}", "\u{ad} \u{200e}\u{200f}")
  with_tool(() => {
    expect run_command("shops.csv --sold-out '{blank}' --sold-out Ridge")
      == CommandResult { exit_code: 2, stderr: "tents: --sold-out: can't be blank (see --help)\n" }
  })
}

test "a sold-out name that isn't UTF-8 is refused" with scenarios {
  typed = system.decode_file_name(concat(["Caf", [each(u8(0xe9), 0xc3, 0x80, 0xff)]]))
  list = header + "Café,1,1,1,1\n"
  with_tool(() => {
    expect run_command("--sold-out Café", input: list) == CommandResult { stdout: header }
    expect run_command("--sold-out '{typed}' --sold-out Café", input: list) == CommandResult {
      exit_code: 2,
      stderr: "tents: --sold-out: has to be UTF-8 text (see --help)\n",
    }
  })
}

test "a name is found whatever its spaces and invisible characters" with scenarios {
  (ridge2, spaced) = ("Ridge2,300,1,3,3000\n", "Soggy  2,200,2,2,1000\n")
  list = header
    + "Ridge\u{a0}2,100,1,3,3000\n"
    + "Ridge 2\u{200b},101,1,3,3001\n"
    + "\u{200e} Ri\u{ad}dge \u{200b} 2,102,1,3,3002\n"
    + "Ridge\t2,103,1,3,3003\n"
    + ridge2
    + spaced
  with_tool(() => {
    expect run_command("--sold-out 'ridge  2'", input: list)
      == CommandResult { stdout: header + spaced + ridge2 }
    expect run_command("--sold-out 'ridge 2' --why 'soggy\r\n2\u{2060}'", input: list)
      == CommandResult { stdout: "Soggy  2 (line 7) is on the shortlist: no tent beats it.\n" }
  })
}

test "any other look-alike is another tent" with scenarios {
  (name, typed) = each(
    ("I\u{15f}\u{131}k", "I\u{15e}IK"),
    ("Ridge\u{200b}2", "Ridge 2"),
    ("Ridge\u{2061}", "Ridge"),
  )

  list = "{header}{name},1,1,1,1\n"
  with_tool(() => {
    expect run_command("--sold-out '{typed}'", input: list) == CommandResult { stdout: list }
  })
}

test "of tents that tie, an unseen character changes the order but not which is named"
    with scenarios {
  (first, second) = ("Ridge 1,1,1,1,1\n", "Ridge  2,1,1,1,1\n")
  list = header + first + second + "Soggy,2,2,1,1\n"
  with_tool(() => {
    expect run_command("", input: list) == CommandResult { stdout: header + second + first }
    expect run_command("--why Soggy", input: list).stdout.starts_with("Ridge 1 (line 2) beats")
    expect run_command("--min-space 2", input: list).stderr
      == no_tent_fits + "tents: with --min-space 1, Ridge 1 (line 2) would fit\n"
  })
}

// What a run says, without the spaces and invisible characters, or what a message shows for them.
fn gist(result: CommandResult) -> (Int, List<Text>) {
  var lines = List<Text>()
  for line in (result.stdout + result.stderr).lines() {
    var kept = ""
    for c in line.chars {
      if '!' <= c <= '~' and c != '"' { kept.push_char(c) }
    }

    lines.push(kept)
  }

  (result.exit_code, lines.sorted())
}

test "spaces and invisible characters never change which tents I'm shown or told about" (
  models: List<Model>,
  seed: u32,
) with scenarios {
  var rng = random.new(seed), names = List.filled_by(models.size + 2, n => "Big Ridge {n}")
  rng.shuffle(edit names)
  var clean = copy header, messy = samples.disguised(edit rng, header.trim_end()) + "\n"
  for at, model in models + [Model { name: 0, price: 2, weight: 2, space: 0, waterproofing: 0 }] {
    amounts = "{model.price},{model.weight},{model.space},{model.waterproofing}"
    clean.add("{names[at]},{amounts}\n")
    messy.add("{samples.disguised(edit rng, names[at])},{samples.disguised(edit rng, amounts)}\n")
  }

  (gone, asked) = (samples.pick(edit rng, names), names[rng.below(models.size + 1)])
  (typed_gone, typed_asked) =
    (samples.disguised(edit rng, gone), samples.disguised(edit rng, asked))
  with_tool(() => {
    for (options, typed) in [
      ("", ""),
      (" --min-space 3.0", " --min-space {samples.disguised(edit rng, "3.0")}"),
      (" --why '{asked}'", " --why '{typed_asked}'"),
    ] {
      expect gist(run_command("--sold-out '{typed_gone}'{typed}", input: messy))
        == gist(run_command("--sold-out '{gone}'{options}", input: clean))
    }
  })
}

test "--help explains --sold-out" with scenarios {
  with_tool(() => {
    expect run_command("--help").stdout.contains("\n  --sold-out NAME")
  })
}

fn refused_for_ditto(line: Size) -> CommandResult {
  CommandResult {
    exit_code: 1,
    stderr: "tents: line {line}: a quote by itself looks like a ditto mark, "
      + "so write out what it stands for\n",
  }
}

test "ditto marks are refused, and swallow no tent" with scenarios {
  shop_last = shops_header + "A,100,2,3,3000,Tent Barn\nB,200,3,2,1000,\"\nC,50,1,4,5000,\"\n"
  shop_second = "name,shop,price,weight,space,waterproofing\r\n"
    + "A,Tent Barn,100,2,3,3000\r\n"
    + "B,\",200,3,2,1000\r\n"
    + "M,Peak,300,1,2,1000\r\n"
    + "C,\",50,1,4,5000\r\n"
  with_tool(() => {
    expect run_command("", input: shop_last) == refused_for_ditto(3)
    expect run_command("--why A", input: shop_second) == refused_for_ditto(3)
  })
}

test "ditto marks in three columns, or in the header, are refused too" with scenarios {
  three_columns = "name,price,weight,space,waterproofing,shop,town,color\n"
    + "A,100,2,3,3000,Barn,Ames,green\n"
    + "B,200,3,2,1000,\",\",\"\n"
    + "C,50,1,4,5000,\",\",\"\n"
  in_header = "name,price,weight,space,waterproofing,\"\nA,100,2,3,3000,\"\nB,200,3,2,1000,Barn\n"
  with_tool(() => {
    expect run_command("", input: three_columns) == refused_for_ditto(3)
    expect run_command("", input: in_header) == refused_for_ditto(1)
  })
}

test "other quoted cells aren't taken for ditto marks" with scenarios {
  top = "name,price,weight,space,waterproofing,note\n"
  rows: List<Text> = [
    "A,100,2,3,3000,\"\nLight, roomy, dry, cheap, sturdy, green\n\"\n",
    "B,90,3,2,1000,\"Two doors\nPegs, poles, fly, bag, guys, patch\"\n",
    "C,80,4,2,1000,\"\"\"\"\n",
    "D,70,5,2,1000,\"\"\"\"\n",
  ]
  with_tool(() => {
    expect run_command("", input: top + rows.join(""))
      == CommandResult { stdout: top + rows.reversed().join("") }
  })
}

fn zero_warning(label: Str, amounts: Str) -> Text {
  "tents: {label} has {amounts} of 0, which may mean unknown\n"
}

test "a price or a weight of 0 is real, but gets a warning" with scenarios {
  free = "A,0.00,0,9,9000\n"
  with_tool(() => {
    expect run_command("", input: header + free + "B,10,1,2,2000\n") == CommandResult {
      stdout: header + free,
      stderr: "tents: A (line 2) has a price and a weight of 0, which may mean unknown\n",
    }
  })
}

test "zeros on the printed shortlist are warned of last, in its order, but not by --why"
    with scenarios {
  (air, lent, tarp) = ("Air\u{1b},50,0,2,2000\n", "Lent,-0,3,2,2000\n", "Tarp,1,0.000001,0,0\n")
  list = header + air + "Beaten,0,4,2,2000\n" + lent + "Myth,0,,9,9000\nGone,0,0,9,9000\n" + tarp
  excuse = "tents: Myth (line 5) wasn't compared, because it has no weight\n"
  (no_price, no_weight) =
    (zero_warning("Lent (line 4)", "a price"), zero_warning("Air\u{fffd} (line 2)", "a weight"))
  with_tool(() => {
    expect run_command("--sold-out Gone", input: list)
      == CommandResult { stdout: header + lent + tarp + air, stderr: excuse + no_price + no_weight }
    expect run_command("--sold-out Gone --max-price 9 --cheap-enough 5", input: list).stderr
      == excuse + no_price
    expect run_command("--why Gone", input: list).stderr == excuse
  })
}

test "a repeated limit, a sold-out tent and a zero work together" with scenarios {
  (anvil, air) = ("Anvil,470,7.5,6,4000\n", "Air,60,0,2,2000\n")
  list =
    header + "Palace,450,5.2,9,5000\n{anvil}{air}Tarp,70,1,2,2000\nCastle,500.000001,4,12,9000\n"
  with_tool(() => {
    expect run_command("--max-price 50 --sold-out Palace --max-price 500", input: list)
      == CommandResult {
        stdout: header + air + anvil,
        stderr: zero_warning("Air (line 4)", "a weight"),
      }
  })
}

const refused_as_changed = CommandResult {
  exit_code: 2,
  stderr: "tents: \"list.csv\": it has changed since it was read\n",
}

// Early is the best tent before the save, and Late after it.
test "a list that's saved over while it's read isn't mixed with the new one" with scenarios {
  filler = "Dud,9,9,1,1\n".repeat(400)
  before = "{header}Early,1,1,1,1\n{filler}Late,3,3,1,1\n"
  after = "{header}Early,4,4,1,1\n{filler}Late,0,2,1,1\n"
  operation = each(1..=12)
  with_tool(() => {
    write_file("list.csv", before)
    (answer, saved) = sim.pause_at_file_operation(
      operation,
      1m,
      () => run_command("list.csv"),
      _ => write_file("list.csv", after),
    )

    if operation == 12 { expect saved is none }  // So no operation was left out.
    expect [plain.answer(before), plain.answer(after), refused_as_changed].has(answer)
  })
}

// Empty lines spread the rows over many reads, and over the cores if there are enough of them.
fn spread_out(edit rng: random.Rng, gap: Size) -> Text {
  var text = copy header
  for row in 0..7 + rng.below(3) {
    text.add("\n".repeat(gap + rng.below(2)))
    text.add("Tent {row},{rng.below(99)},{rng.below(99)},{rng.below(99)},{rng.below(99)}\n")
  }

  text
}

test "however and whenever a file changes, the answer is for one version of it" (seed: u32)
    with scenarios {
  var rng = random.new(seed)
  (gap, operations) = if rng.below(4) == 0 { (20_000, 150) } else { (1000, 14) }
  (before, other) = (spread_out(edit rng, gap), spread_out(edit rng, gap))
  after = match rng.below(4) {
    0 => other
    1 => other.first_bytes(rng.below(other.size))
    2 => (other + "\n".repeat(before.size)).first_bytes(before.size)
    else => before + "Best,0,0,99,99\n"
  }

  operation = 1 + rng.below(operations)
  with_tool(() => {
    write_file("list.csv", before)
    (answer, saved) = sim.pause_at_file_operation(
      operation,
      1m,
      () => run_command("list.csv"),
      _ => write_file("list.csv", after),
    )

    if saved is none { expect answer == plain.answer(before) }
    expect [plain.answer(before), plain.answer(after), refused_as_changed].has(answer)
  })
}

test "a reader that goes away ends the tool with 141" with scenarios {
  with_tool(() => {
    process = start_command("shops.csv")
    process.close_output()
    expect process.wait_for_exit(1m) == 141
  })
}
