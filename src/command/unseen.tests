// Spaces and invisible characters, in cells, in names and in options.
import random
import server/scenarios { CommandResult, run_command }
import ../main { with_tool }
import ../samples
import ./models { Model }
import ./shop { header, no_tent_fits, shops, shops_shortlist }

// An empty cell of a web page's table often holds one of these.
test "a cell that has only a no-break space is blank" with scenarios {
  with_tool(() => {
    expect run_command("", input: shops + "\u{a0},1,1,99,9000,Peak\nMyth,\u{a0},1,99,9000,Peak\n")
      == CommandResult {
        stdout: shops_shortlist,
        stderr: "tents: line 9 wasn't compared, because it has no name\n"
          + "tents: Myth (line 10) wasn't compared, because it has no price\n",
      }
  })
}

test "no-break spaces around a heading or a number are ignored" with scenarios {
  list = "name,price\u{a0},weight,space,waterproofing\nRidge,\u{a0}200\u{a0},1.9,2.8,3000\n"
  with_tool(() => {
    expect run_command("", input: list) == CommandResult { stdout: list }
  })
}

test "invisible characters in a heading, a number or an option are ignored" with scenarios {
  kept = "name,price\u{200b},weight,space,water\u{ad}proofing\n"
    + "Dome,300\u{200b},\u{200e}2,3,3\u{2060}000\n"
  list = kept + "Soggy,300,2,3,2999\nGhost,1,\u{200e},9,9000\nPalace,301,1,9,9000\n"
  with_tool(() => {
    expect run_command("--max-price 300\u{200b}", input: list) == CommandResult {
      stdout: kept,
      stderr: "tents: Ghost (line 4) wasn't compared, because it has no weight\n",
    }
  })
}

test "a name is found whatever its spaces and invisible characters" with scenarios {
  (ridge2, spaced) = ("Ridge2,300,1,3,3000\n", "Soggy  2,200,2,2,1000\n")
  list = header
    + "Ridge\u{a0}2,100,1,3,3000\n"
    + "Ridge 2\u{200b},101,1,3,3001\n"
    + "\u{200e} Ri\u{ad}dge \u{200b} 2,102,1,3,3002\n"
    + "Ridge\t2,103,1,3,3003\n"
    + ridge2
    + spaced
  with_tool(() => {
    expect run_command("--sold-out 'ridge  2'", input: list)
      == CommandResult { stdout: header + spaced + ridge2 }
    expect run_command("--sold-out 'ridge 2' --why 'soggy\r\n2\u{2060}'", input: list)
      == CommandResult { stdout: "Soggy  2 (line 7) is on the shortlist: no tent beats it.\n" }
  })
}

test "any other look-alike is another tent" with scenarios {
  (name, typed) = each(
    ("I\u{15f}\u{131}k", "I\u{15e}IK"),
    ("Ridge\u{200b}2", "Ridge 2"),
    ("Ridge\u{2061}", "Ridge"),
  )

  list = "{header}{name},1,1,1,1\n"
  with_tool(() => {
    expect run_command("--sold-out '{typed}'", input: list) == CommandResult { stdout: list }
  })
}

test "of tents that tie, an unseen character changes the order but not which is named"
    with scenarios {
  (first, second) = ("Ridge 1,1,1,1,1\n", "Ridge  2,1,1,1,1\n")
  list = header + first + second + "Soggy,2,2,1,1\n"
  with_tool(() => {
    expect run_command("", input: list) == CommandResult { stdout: header + second + first }
    expect run_command("--why Soggy", input: list).stdout.starts_with("Ridge 1 (line 2) beats")
    expect run_command("--min-space 2", input: list).stderr
      == no_tent_fits + "tents: with --min-space 1, Ridge 1 (line 2) would fit\n"
  })
}

// What a run says, without the spaces and invisible characters, or what a message shows for them.
fn gist(result: CommandResult) -> (Int, List<Text>) {
  var lines = List<Text>()
  for line in (result.stdout + result.stderr).lines() {
    var kept = ""
    for c in line.chars {
      if '!' <= c <= '~' and c != '"' { kept.push_char(c) }
    }

    lines.push(kept)
  }

  (result.exit_code, lines.sorted())
}

test "spaces and invisible characters never change which tents I'm shown or told about" (
  models: List<Model>,
  seed: u32,
) with scenarios {
  var rng = random.new(seed), names = List.filled_by(models.size + 2, n => "Big Ridge {n}")
  rng.shuffle(edit names)
  var clean = copy header, messy = samples.disguised(edit rng, header.trim_end()) + "\n"
  for at, model in models + [Model { name: 0, price: 2, weight: 2, space: 0, waterproofing: 0 }] {
    amounts = "{model.price},{model.weight},{model.space},{model.waterproofing}"
    clean.add("{names[at]},{amounts}\n")
    messy.add("{samples.disguised(edit rng, names[at])},{samples.disguised(edit rng, amounts)}\n")
  }

  (gone, asked) = (samples.pick(edit rng, names), names[rng.below(models.size + 1)])
  (typed_gone, typed_asked) =
    (samples.disguised(edit rng, gone), samples.disguised(edit rng, asked))
  with_tool(() => {
    for (options, typed) in [
      ("", ""),
      (" --min-space 3.0", " --min-space {samples.disguised(edit rng, "3.0")}"),
      (" --why '{asked}'", " --why '{typed_asked}'"),
    ] {
      expect gist(run_command("--sold-out '{typed_gone}'{typed}", input: messy))
        == gist(run_command("--sold-out '{gone}'{options}", input: clean))
    }
  })
}
