// Limits and levels, and the looser limits that are suggested when nothing fits.
import server/scenarios { CommandResult, run_command }
import ../main { with_tool }
import ../samples
import ./models { Model, Small, as_csv }
import ./shop {
  header, monsoon, mystery, mystery_warning, no_tent_fits, ridges, shops, shops_header,
  should_be_plain,
}

test "only tents that fit are shortlisted, and exactly at a limit fits" with scenarios {
  limits = "--max-price 240 --max-weight 2.4 --min-space 2.8 --min-waterproofing 1.5e3"
  with_tool(() => {
    expect run_command(limits, input: shops + mystery)
      == CommandResult { stdout: shops_header + ridges + monsoon, stderr: mystery_warning }
    expect run_command(
      "{limits} {each("--max-price 239.999999", "--max-weight 2.399999")}",
      input: shops + mystery,
    ).stdout == shops_header + ridges
    expect run_command(
      "{limits} {each("--min-space 2.800001", "--min-waterproofing 3000.000001")}",
      input: shops + mystery,
    ).stdout == shops_header + monsoon
  })
}

test "a tent doesn't stay for space or waterproofing that isn't needed" with scenarios {
  needs = "--max-weight 2.4 --min-space 2.5 --roomy-enough 2.8 --dry-enough 3000"
  with_tool(() => {
    expect run_command(needs, input: shops + mystery)
      == CommandResult { stdout: shops_header + ridges, stderr: mystery_warning }
  })
}

test "real amounts settle a tie on the counted ones, and give the order" with scenarios {
  (barn, tunnel) = ("Barn,100,2,3.2,5000\n", "Tunnel,100,2,4,3000\n")
  damp = "Damp,99,2,3,2999.999999\n"
  list = header + "Dome,100,2,3.5,3000\n" + barn + "Cave,100.01,2,9,9000\n" + tunnel + damp
  with_tool(() => {
    expect run_command("--roomy-enough 3 --dry-enough 3000", input: list)
      == CommandResult { stdout: header + damp + tunnel + barn }
  })
}

test "a limit goes by real amounts, and a tent that misses it knocks nothing off" with scenarios {
  (sound, roomy) = ("Sound,100,2,3,3000\n", "Roomy,150,2,4,3000\n")
  list = header + "Heavy,50,2.000001,9,9000\nCheap,60,1,3,2000\n{sound}Wisp,150,0.5,3,3000\n{roomy}"
  with_tool(() => {
    expect run_command("--max-weight 2 --light-enough 3 --cheap-enough 100", input: list)
      == CommandResult { stdout: header + sound + roomy }
  })
}

test "a mistake in a listing that misses a limit still stops the run" with scenarios {
  list = header + "Ridge,199.99,1.9,2.8,3000\nPalace,450,heavy,9,5000\n"
  with_tool(() => {
    expect run_command("--max-price 200", input: list) == CommandResult {
      exit_code: 1,
      stderr: "tents: line 3: weight is \"heavy\", but {should_be_plain}\n",
    }
  })
}

test "when nothing fits, each limit that could help alone is loosened" with scenarios {
  with_tool(() => {
    expect run_command("--max-price 150 --max-weight 2.5 --min-space 2.5", input: shops + mystery)
      == CommandResult {
        stdout: shops_header,
        stderr: mystery_warning
          + no_tent_fits
          + "tents: with --max-price 199.99, Ridge 2 (line 4) would fit\n"
          + "tents: with --max-weight 3, Bargain 2 (line 6) would fit\n",
      }

    expect run_command("shops.csv --max-price 1 --min-space 99")
      == CommandResult { stdout: shops_header, stderr: no_tent_fits }
  })
}

test "the tent that would fit is the first that the levels leave, and its name is safe"
    with scenarios {
  list = header + "Cheap,50,3,4,3000\nLight\u{1b}[2J,90,2,4.00,3000\n"
  with_tool(() => {
    expect run_command("--min-space 5", input: list).stderr
      == no_tent_fits + "tents: with --min-space 4, Cheap (line 2) would fit\n"
    expect run_command("--min-space 5 --cheap-enough 100", input: list).stderr
      == no_tent_fits + "tents: with --min-space 4, Light\u{fffd}[2J (line 3) would fit\n"
  })
}

test "nothing fits in an empty list, but that's only said if there's a limit" with scenarios {
  with_tool(() => {
    expect run_command("--max-price 1", input: header)
      == CommandResult { stdout: header, stderr: no_tent_fits }
    expect run_command("--cheap-enough 1", input: header) == CommandResult { stdout: header }
  })
}

test "running with a suggested limit shows its tent, and a tighter one shows none" (
  models: List<Model>,
  limits: [Small; 4],
  levels: [Small?; 4],
) with scenarios {
  var options = ""
  for at in 0..4 {
    options.add(" {samples.need_options[at]} {limits[at]}")
    if levels[at] is some(level) { options.add(" {samples.need_options[4 + at]} {level}") }
  }

  list = as_csv(models)
  with_tool(() => {
    for line in run_command(options, input: list).stderr.lines() {
      ["tents:", "with", option, limit_and_comma, _, "(line", place, ..] =
        line.words().list() else continue
      limit = limit_and_comma.trim_suffix(",").to_int() else panic("the amounts are whole")
      named = models[(place.trim_suffix(")").to_int() else panic("it's a line number")) - 2]
      shown = run_command("{options} {option} {limit}", input: list).stdout
      expect shown.starts_with(header + named.row())

      tighter = if option.starts_with("--max") { "{limit - 1}.999999" } else { "{limit}.000001" }
      expect run_command("{options} {option} {tighter}", input: list).stdout == header
    }
  })
}

test "a need is written as a number in a cell is" with scenarios {
  number = each("+240", "24e1", "0240.", "240.00000000", " 240\u{a0}")
  with_tool(() => {
    expect run_command("shops.csv --max-price '{number}'")
      == run_command("shops.csv --max-price 240")
  })
}

test "a blank, mistyped or negative need is refused, even if it's repeated" with scenarios {
  option = each(samples.need_options)
  refused = CommandResult {
    exit_code: 2,
    stderr: "tents: {option} {should_be_plain} (see --help)\n",
  }

  with_tool(() => {
    for number in [
      "",
      " ",
      "\u{200b}",
      "$200",
      "1,299",
      "-1",
      "NaN",
      "0.0000001",
      "9223372036855",
    ] {
      expect run_command("shops.csv {option} '{number}'") == refused
      expect run_command("shops.csv {option} '{number}' {option} 3") == refused
    }
  })
}

test "--help explains each need" with scenarios {
  with_tool(() => {
    help = run_command("--help").stdout
    for option in samples.need_options { expect help.contains("\n  {option} N") }
  })
}
