// What --sold-out leaves out, and which names it refuses.
import system
import server/scenarios { CommandResult, run_command }
import ../main { with_tool }
import ./shop {
  bargain, feather, green_ridge, header, monsoon, mystery, mystery_warning, no_tent_fits, palace,
  ridge_beats_soggy, ridges, shops, shops_header, should_be_plain, soggy,
}

test "a sold-out tent is left off the shortlist, with or without needs" with scenarios {
  needs = "--max-weight 3 --roomy-enough 2.8 --dry-enough 3000"
  with_tool(() => {
    expect run_command("--sold-out 'Feather 1'", input: shops + mystery) == CommandResult {
      stdout: shops_header + bargain + ridges + monsoon + palace,
      stderr: mystery_warning,
    }

    expect run_command("{needs} --sold-out 'Bargain 2'", input: shops + mystery)
      == CommandResult { stdout: shops_header + ridges + feather, stderr: mystery_warning }
  })
}

test "every sold-out name counts, but only for listings with that whole name" with scenarios {
  names = "--sold-out ' ridge 2 ' --sold-out 'PALACE 6' --sold-out Feather --sold-out 'Yurt 9'"
  with_tool(() => {
    expect run_command(names, input: shops + mystery) == CommandResult {
      stdout: shops_header + bargain + green_ridge + monsoon + feather,
      stderr: mystery_warning,
    }
  })
}

test "a sold-out tent knocks nothing off, and is never named as a winner" with scenarios {
  both = "shops.csv --sold-out 'Ridge 2' --sold-out 'Ridge 2 (green)'"
  with_tool(() => {
    expect run_command(both)
      == CommandResult { stdout: shops_header + bargain + soggy + monsoon + feather + palace }

    expect run_command("{both} --why 'Soggy 2'")
      == CommandResult { stdout: "Soggy 2 (line 3) is on the shortlist: no tent beats it.\n" }
    expect run_command("shops.csv --sold-out 'Ridge 2' --why 'Soggy 2'").stdout
      == ridge_beats_soggy.replace("Ridge 2 (line 4)", "Ridge 2 (green) (line 8)")
  })
}

test "--why says only that a complete listing is sold out" with scenarios {
  list = header
    + "Dome,450,5.2,9,1500\n"
    + "Ridge,199.99,1.9,2.8,3000\n"
    + "Dome,999,,4,2000\n"
    + "DOME,220,2.1,2.8,1500\n"
    + "Dome,90,3,2.5,2000\n"
  warning = "Dome (line 4) wasn't compared, because it has no weight"
  with_tool(() => {
    expect run_command("--max-price 240 --sold-out Dome --why dome", input: list) == CommandResult {
      stdout: "Dome (line 2) is sold out.\n"
        + "DOME (line 5) is sold out.\n"
        + "Dome (line 6) is sold out.\n"
        + "{warning}.\n",
      stderr: "tents: {warning}\n",
    }

    expect run_command("shops.csv --sold-out Yurt --why Yurt")
      == run_command("shops.csv --why Yurt")
  })
}

test "if all that would fit is sold out, the advice is for the other tents" with scenarios {
  domes = header + "Dome,90,3,2.5,2000\ndome,120,2,2.5,2000\n"
  with_tool(() => {
    expect run_command("--sold-out Dome", input: domes) == CommandResult { stdout: header }
    expect run_command("--max-price 100 --sold-out Dome", input: domes)
      == CommandResult { stdout: header, stderr: no_tent_fits }
    expect run_command(
      "--max-price 100 --sold-out Dome",
      input: domes + "Ridge,199.99,1.9,2.8,3000\n",
    )
      == CommandResult {
        stdout: header,
        stderr: no_tent_fits + "tents: with --max-price 199.99, Ridge (line 4) would fit\n",
      }
  })
}

test "a mistake in a sold-out row still stops the run" with scenarios {
  list = header + "Ridge,199.99,1.9,2.8,3000\nPalace,450,heavy,9,5000\n"
  with_tool(() => {
    expect run_command("--sold-out Palace", input: list) == CommandResult {
      exit_code: 1,
      stderr: "tents: line 3: weight is \"heavy\", but {should_be_plain}\n",
    }
  })
}

test "a blank sold-out name is refused" with scenarios {
  blank = each("", " ", "\u{a0}", "\u{200b}", "\u{ad} \u{200e}\u{200f}")
  with_tool(() => {
    expect run_command("shops.csv --sold-out '{blank}' --sold-out Ridge")
      == CommandResult { exit_code: 2, stderr: "tents: --sold-out: can't be blank (see --help)\n" }
  })
}

test "a sold-out name that isn't UTF-8 is refused" with scenarios {
  typed = system.decode_file_name(concat(["Caf", [each(u8(0xe9), 0xc3, 0x80, 0xff)]]))
  list = header + "Café,1,1,1,1\n"
  with_tool(() => {
    expect run_command("--sold-out Café", input: list) == CommandResult { stdout: header }
    expect run_command("--sold-out '{typed}' --sold-out Café", input: list) == CommandResult {
      exit_code: 2,
      stderr: "tents: --sold-out: has to be UTF-8 text (see --help)\n",
    }
  })
}

test "--help explains --sold-out" with scenarios {
  with_tool(() => {
    expect run_command("--help").stdout.contains("\n  --sold-out NAME")
  })
}
