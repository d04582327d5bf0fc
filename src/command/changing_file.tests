// A file that's written to while the command reads it.
import random
import sim
import server/scenarios { CommandResult, run_command, write_file }
import ../main { with_tool }
import ../plain
import ./shop { header }

const refused_as_changed = CommandResult {
  exit_code: 2,
  stderr: "tents: \"list.csv\": it has changed since it was read\n",
}

// Early is the best tent before the save, and Late after it.
test "a list that's saved over while it's read isn't mixed with the new one" with scenarios {
  filler = "Dud,9,9,1,1\n".repeat(400)
  before = "{header}Early,1,1,1,1\n{filler}Late,3,3,1,1\n"
  after = "{header}Early,4,4,1,1\n{filler}Late,0,2,1,1\n"
  operation = each(1..=12)
  with_tool(() => {
    write_file("list.csv", before)
    (answer, saved) = sim.pause_at_file_operation(
      operation,
      1m,
      () => run_command("list.csv"),
      _ => write_file("list.csv", after),
    )

    if operation == 12 { expect saved is none }  // So no operation was left out.
    expect [plain.answer(before), plain.answer(after), refused_as_changed].has(answer)
  })
}

// Empty lines spread the rows over many reads, and over the cores if there are enough of them.
fn spread_out(edit rng: random.Rng, gap: Size) -> Text {
  var text = copy header
  for row in 0..7 + rng.below(3) {
    text.add("\n".repeat(gap + rng.below(2)))
    text.add("Tent {row},{rng.below(99)},{rng.below(99)},{rng.below(99)},{rng.below(99)}\n")
  }

  text
}

test "however and whenever a file changes, the answer is for one version of it" (seed: u32)
    with scenarios {
  var rng = random.new(seed)
  (gap, operations) = if rng.below(4) == 0 { (20_000, 150) } else { (1000, 14) }
  (before, other) = (spread_out(edit rng, gap), spread_out(edit rng, gap))
  after = match rng.below(4) {
    0 => other
    1 => other.first_bytes(rng.below(other.size))
    2 => (other + "\n".repeat(before.size)).first_bytes(before.size)
    else => before + "Best,0,0,99,99\n"
  }

  operation = 1 + rng.below(operations)
  with_tool(() => {
    write_file("list.csv", before)
    (answer, saved) = sim.pause_at_file_operation(
      operation,
      1m,
      () => run_command("list.csv"),
      _ => write_file("list.csv", after),
    )

    if saved is none { expect answer == plain.answer(before) }
    expect [plain.answer(before), plain.answer(after), refused_as_changed].has(answer)
  })
}
