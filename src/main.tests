// These tests run the real main on a simulated machine, and so do those in command/, by topic.
import random
import server/scenarios { CommandResult, run_command, start_command, write_file }
import ./command/models { Model, as_csv, plain_shortlist }
import ./command/shop { header, shops, shops_shortlist }
import ./plain
import ./samples

// The machine starts with `shops` in the file shops.csv.
pub fn with_tool(scene: fn()) {
  scenarios.run(main, autostart: false, files: [("shops.csv", shops)], scene)
}

test "prints the shortlist of a file or of standard input" with scenarios {
  with_tool(() => {
    expect run_command("shops.csv") == CommandResult { stdout: shops_shortlist }
    expect run_command("", input: shops) == CommandResult { stdout: shops_shortlist }
    expect run_command("-", input: shops_shortlist) == CommandResult { stdout: shops_shortlist }
    expect run_command("", input: header) == CommandResult { stdout: header }
  })
}

test "prints the pair-by-pair shortlist, in any order of arrival" (models: List<Model>, seed: u32)
    with scenarios {
  var rng = random.new(seed), shuffled = copy models
  rng.shuffle(edit shuffled)
  stdout = as_csv(plain_shortlist(models))
  with_tool(() => {
    for list in [as_csv(models), as_csv(shuffled)] {
      expect run_command("", input: list)
        == CommandResult { stdout, stderr: plain.answer(list).stderr }
    }
  })
}

test "a messy list gets the plain version's whole answer, with any needs and tents sold out" (
  seed: u32,
  rows: u8,
) with scenarios {
  var rng = random.new(seed)
  list = samples.messy_list(edit rng, rows)
  name = samples.pick(edit rng, samples.names)
  (some_needs, some_names) = (samples.some_needs(edit rng), samples.some_names(edit rng))
  no_names = List<Text>()
  with_tool(() => {
    write_file("messy.csv", list)
    for (needs, sold_out) in [
      (Needs {}, no_names),
      (some_needs, no_names),
      (some_needs, some_names),
    ] {
      options = samples.options(needs, sold_out)
      expected = plain.answer(list, none, needs, sold_out)
      expect run_command("messy.csv{options}") == expected
      expect run_command(options, input: list) == expected
      expect run_command("--why '{name}'{options}", input: list)
        == plain.answer(list, name, needs, sold_out)
    }
  })
}

test "a reader that goes away ends the tool with 141" with scenarios {
  with_tool(() => {
    process = start_command("shops.csv")
    process.close_output()
    expect process.wait_for_exit(1m) == 141
  })
}
