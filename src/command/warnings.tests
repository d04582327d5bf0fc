// The warnings about incomplete listings and about zeros.
import server/scenarios { CommandResult, run_command }
import ../main { warnings_per_write, with_tool }
import ./shop { header, shops, shops_shortlist }

test "an incomplete listing gets a warning, and knocks nothing out" with scenarios {
  with_tool(() => {
    expect run_command("", input: shops + "Myth\u{1b}[2J,,,99,9000,Peak\n,1,1,99,9000,Peak\n")
      == CommandResult {
        stdout: shops_shortlist,
        stderr: "tents: Myth\u{fffd}[2J (line 9) wasn't compared, because it has no price or weight\n"
          + "tents: line 10 wasn't compared, because it has no name\n",
      }
  })
}

test "every incomplete listing gets its warning, however many there are" with scenarios {
  count = each(warnings_per_write, 2 * warnings_per_write + 1)
  warnings =
    List.filled_by(count, n => "tents: line {n + 2} wasn't compared, because it has no name\n")
  with_tool(() => {
    expect run_command("", input: header + ",1,1,1,1\n".repeat(count))
      == CommandResult { stdout: header, stderr: warnings.join("") }
  })
}

test "no name can control the terminal through a warning" with scenarios {
  var name = "x"
  for code in 0..0x2100 {
    if Char.of(u32(code)) is some(c) and c != '"' { name.push_char(c) }
  }

  with_tool(() => {
    warning = run_command("", input: "{header}\"{name}\",,1,1,1\n").stderr
    expect warning.ends_with("(line 2) wasn't compared, because it has no price\n")
    expect not warning.trim_end().char_list().any(c => c.is_unsafe_to_print())
  })
}

fn zero_warning(label: Str, amounts: Str) -> Text {
  "tents: {label} has {amounts} of 0, which may mean unknown\n"
}

test "a price or a weight of 0 is real, but gets a warning" with scenarios {
  free = "A,0.00,0,9,9000\n"
  with_tool(() => {
    expect run_command("", input: header + free + "B,10,1,2,2000\n") == CommandResult {
      stdout: header + free,
      stderr: "tents: A (line 2) has a price and a weight of 0, which may mean unknown\n",
    }
  })
}

test "zeros on the printed shortlist are warned of last, in its order, but not by --why"
    with scenarios {
  (air, lent, tarp) = ("Air\u{1b},50,0,2,2000\n", "Lent,-0,3,2,2000\n", "Tarp,1,0.000001,0,0\n")
  list = header + air + "Beaten,0,4,2,2000\n" + lent + "Myth,0,,9,9000\nGone,0,0,9,9000\n" + tarp
  excuse = "tents: Myth (line 5) wasn't compared, because it has no weight\n"
  (no_price, no_weight) =
    (zero_warning("Lent (line 4)", "a price"), zero_warning("Air\u{fffd} (line 2)", "a weight"))
  with_tool(() => {
    expect run_command("--sold-out Gone", input: list)
      == CommandResult { stdout: header + lent + tarp + air, stderr: excuse + no_price + no_weight }
    expect run_command("--sold-out Gone --max-price 9 --cheap-enough 5", input: list).stderr
      == excuse + no_price
    expect run_command("--why Gone", input: list).stderr == excuse
  })
}

test "every zero gets its warning, however many there are" with scenarios {
  count = each(warnings_per_write, 2 * warnings_per_write + 1)
  list = header + "Lent,0,1,1,1\n".repeat(count)
  warnings = List.filled_by(count, n => zero_warning("Lent (line {n + 2})", "a price"))
  with_tool(() => {
    expect run_command("", input: list) == CommandResult { stdout: list, stderr: warnings.join("") }
  })
}

test "a repeated limit, a sold-out tent and a zero work together" with scenarios {
  (anvil, air) = ("Anvil,470,7.5,6,4000\n", "Air,60,0,2,2000\n")
  list =
    header + "Palace,450,5.2,9,5000\n{anvil}{air}Tarp,70,1,2,2000\nCastle,500.000001,4,12,9000\n"
  with_tool(() => {
    expect run_command("--max-price 50 --sold-out Palace --max-price 500", input: list)
      == CommandResult {
        stdout: header + air + anvil,
        stderr: zero_warning("Air (line 4)", "a weight"),
      }
  })
}
