// These tests run the real main on a simulated machine.
import random
import server/scenarios { CommandResult, run_command, start_command }

const header = "name,price,weight,space,waterproofing\n"

const shop = header
  + "Palace,450,5.2,9,5000\n"
  + "Soggy,220,2.1,2.8,1500\n"
  + "Ridge,200,1.9,2.8,3000\n"
  + "Bargain,40,3,2.5,1000\n"
  + "Ridge (green),200.00,1.90,2.8,3000\n"

const shop_shortlist = header
  + "Bargain,40,3,2.5,1000\n"
  + "Ridge,200,1.9,2.8,3000\n"
  + "Ridge (green),200.00,1.90,2.8,3000\n"
  + "Palace,450,5.2,9,5000\n"

fn with_tool(scene: fn()) {
  scenarios.run(main, autostart: false, files: [("shop.csv", shop)], scene)
}

test "prints the shortlist of a file or of standard input" with scenarios {
  with_tool(() => {
    expect run_command("shop.csv") == CommandResult { stdout: shop_shortlist }
    expect run_command("", input: shop) == CommandResult { stdout: shop_shortlist }
    expect run_command("-", input: shop_shortlist) == CommandResult { stdout: shop_shortlist }
    expect run_command("", input: header) == CommandResult { stdout: header }
  })
}

test "an incomplete listing gets a warning, and knocks nothing out" with scenarios {
  with_tool(() => {
    expect run_command("", input: shop + "Myth\u{1b}[2J,,,99,9000\n,1,1,99,9000\n")
      == CommandResult {
        stdout: shop_shortlist,
        stderr: "tents: Myth\u{fffd}[2J (line 7) wasn't compared, because it has no price or weight\n"
          + "tents: line 8 wasn't compared, because it has no name\n",
      }
  })
}

test "a mistake prints no shortlist" with scenarios {
  with_tool(() => {
    expect run_command("", input: shop + "Villa,1,299,2,3,4\n") == CommandResult {
      exit_code: 1,
      stderr: "tents: line 7: found 6 cells, but the header has 5\n",
    }

    expect run_command("x")
      == CommandResult { exit_code: 2, stderr: "tents: \"x\": no such file or folder\n" }
  })
}

// There are few values, so that ties and wins are common.
type Small = Int where 0 <= it <= 2
data Model { name: Small, price: Small, weight: Small, space: Small, waterproofing: Small }

fn Model.row(self) -> Text { "{@name},{@price},{@weight},{@space},{@waterproofing}\n" }

fn Model.beats(self, other: Model) -> Bool {
  edges = [
    other.price - @price,
    other.weight - @weight,
    @space - other.space,
    @waterproofing - other.waterproofing,
  ]

  edges.all(edge => edge >= 0) and edges.any(edge => edge > 0)
}

fn plain_shortlist(models: [Model]) -> List<Model> {
  models
    .filter(model => not models.any(rival => rival.beats(model)))
    .sorted_by(model => (model.price, model.weight, -model.space, model.name))
}

fn as_csv(models: [Model]) -> Text { header + models.map(model => model.row()).join("") }

test "prints the pair-by-pair shortlist, in any order of arrival" (models: List<Model>, seed: u32)
    with scenarios {
  var rng = random.new(seed), shuffled = copy models
  rng.shuffle(edit shuffled)
  expected = CommandResult { stdout: as_csv(plain_shortlist(models)) }
  with_tool(() => {
    expect run_command("", input: as_csv(models)) == expected
    expect run_command("", input: as_csv(shuffled)) == expected
  })
}

test "a reader that goes away ends the tool with 141" with scenarios {
  with_tool(() => {
    process = start_command("shop.csv")
    process.close_output()
    expect process.wait_for_exit(1m) == 141
  })
}
