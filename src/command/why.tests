// What --why says, for one name and for several.
import random
import server/scenarios { CommandResult, run_command }
import ../main { with_tool }
import ../plain
import ../samples
import ./models { Model, as_csv, plain_shortlist }
import ./shop { header, mystery, mystery_excuse, mystery_warning, ridge_beats_soggy, shops }

test "--why says what became of a tent" with scenarios {
  with_tool(() => {
    expect run_command("--why 'Soggy 2' shops.csv") == CommandResult { stdout: ridge_beats_soggy }
    expect run_command("--why 'ridge 2' shops.csv")
      == CommandResult { stdout: "Ridge 2 (line 4) is on the shortlist: no tent beats it.\n" }
    expect run_command("--why Yurt shops.csv")
      == CommandResult { exit_code: 1, stderr: "tents: no tent is called \"Yurt\"\n" }
  })
}

test "--why covers every listing with the name" with scenarios {
  list = shops + "SOGGY 2,10,9,2.8,1500,Peak\nSoggy 2,5,,3,1500,Peak\n"
  warning = "Soggy 2 (line 10) wasn't compared, because it has no weight"
  with_tool(() => {
    expect run_command("--why 'Soggy 2'", input: list) == CommandResult {
      stdout: ridge_beats_soggy
        + "SOGGY 2 (line 9) is on the shortlist: no tent beats it.\n{warning}.\n",
      stderr: "tents: {warning}\n",
    }
  })
}

test "--why names the first tent on the shortlist that wins" (others: List<Model>, asked: Model)
    with scenarios {
  models = others + [asked]
  shortlist = plain_shortlist(models)
  var expected = List<Text>()
  for at, model in models {
    if model.name != asked.name { continue }
    label = "{model.name} (line {at + 2})"
    if shortlist.first_where(finalist => finalist.beats(model)) is some(winner) {
      winner_at = models.find(winner) else panic("a finalist is one of the models")
      expected.push("{winner.name} (line {winner_at + 2}) beats {label}:")
    } else {
      expect shortlist.has(model)
      expected.push("{label} is on the shortlist: no tent beats it.")
    }
  }

  with_tool(() => {
    printed = run_command("--why {asked.name}", input: as_csv(models)).stdout
    verdicts = printed.lines().filter(line => not line.starts_with(" "))
    expect verdicts.join("\n") == expected.join("\n")
  })
}

test "--why gives just the limits that a listing misses" with scenarios {
  limits = "--min-waterproofing 6e3 --min-space 9 --max-price 240.00"
  with_tool(() => {
    expect run_command("--why 'Palace 6' {limits}", input: shops + mystery) == CommandResult {
      stdout: "Palace 6 (line 2) doesn't fit:\n"
        + "  price          450 is over 240\n"
        + "  waterproofing  5000 is under 6000\n",
      stderr: mystery_warning,
    }

    expect run_command("--why 'Mystery 3' {limits}", input: shops + mystery)
      == run_command("--why 'Mystery 3'", input: shops + mystery)
  })
}

test "--why answers for the needs, and says where both amounts are enough" with scenarios {
  needs = "--max-price 240.00 --min-waterproofing 2000 --roomy-enough 2.8 --dry-enough 3000"
  list = header
    + "Dome,450,5.2,9,1500\n"
    + "Ridge,199.99,1.9,2.8,3000\n"
    + "Dome,240,2.4,3,3000\n"
    + "Dome,999,,4,2000\n"
    + "Dome,90,3,2.5,2000\n"
    + "Dome,210,1.9,2.7,8000\n"
  warning = "Dome (line 5) wasn't compared, because it has no weight"
  with_tool(() => {
    expect run_command("--why dome {needs}", input: list) == CommandResult {
      stdout: "Dome (line 2) doesn't fit:\n"
        + "  price          450 is over 240\n"
        + "  waterproofing  1500 is under 2000\n"
        + "Ridge (line 3) beats Dome (line 4):\n"
        + "  price          199.99 against 240\n"
        + "  weight         1.9 against 2.4\n"
        + "  space          2.8 against 3 (both enough)\n"
        + "  waterproofing  3000 for both\n"
        + "Dome (line 6) is on the shortlist: no tent beats it.\n"
        + "Ridge (line 3) beats Dome (line 7):\n"
        + "  price          199.99 against 210\n"
        + "  weight         1.9 for both\n"
        + "  space          2.8 against 2.7\n"
        + "  waterproofing  3000 against 8000 (both enough)\n"
        + "{warning}.\n",
      stderr: "tents: {warning}\n",
    }
  })
}

test "--why answers for each name, in the order given" with scenarios {
  options = "--why soggy\u{a0}2 --why 'Feather 1' --sold-out 'Feather 1' "
    + "--why 'Ridge  2\u{200b}' --why 'Mystery 3'"
  with_tool(() => {
    expect run_command(options, input: shops + mystery) == CommandResult {
      stdout: ridge_beats_soggy
        + "Feather 1 (line 5) is sold out.\n"
        + "Ridge 2 (line 4) is on the shortlist: no tent beats it.\n"
        + "{mystery_excuse}.\n",
      stderr: mystery_warning,
    }
  })
}

test "--why answers again for a name that's repeated" with scenarios {
  list = header + "Ridge  2,100,2,3,3000\nRidge 1,100,2,3,3000\nSoggy,120,2,3,1500\n"
  defeat = "Ridge 1 (line 3) beats Soggy (line 4):\n"
    + "  price          100 against 120\n"
    + "  weight         2 for both\n"
    + "  space          3 for both\n"
    + "  waterproofing  3000 against 1500\n"
  with_tool(() => {
    expect run_command("--why Soggy --why 'ridge 2' --why SOGGY", input: list) == CommandResult {
      stdout: defeat + "Ridge  2 (line 2) is on the shortlist: no tent beats it.\n" + defeat,
    }
  })
}

test "several names get the answers that each would get alone" (seed: u32, rows: u8)
    with scenarios {
  var rng = random.new(seed)
  list = samples.messy_list(edit rng, rows)
  needs = samples.some_needs(edit rng)
  gone = samples.pick(edit rng, samples.names)
  names = List.filled_by(2 + rng.below(3), _ => samples.pick(edit rng, samples.names))
  alone = names.map(name => plain.answer(list, name, needs, [gone]))
  expected = alone.first_where(answer => answer.exit_code != 0)
    else CommandResult { ..alone[0], stdout: alone.map(answer => copy answer.stdout).join("") }
  options = names.map(name => " --why '{name}'").join("") + samples.options(needs, [gone])
  with_tool(() => { expect run_command(options, input: list) == expected })
}

test "if any name is unknown, --why gives no answer, and names the first" with scenarios {
  options = "--why 'Soggy 2' --why Yurt --why {each("'Ridge 2'", "Igloo")}"
  with_tool(() => {
    expect run_command(options, input: shops + mystery) == CommandResult {
      exit_code: 1,
      stderr: mystery_warning + "tents: no tent is called \"Yurt\"\n",
    }
  })
}
