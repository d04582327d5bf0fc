// How the command reads a list, and which lists it refuses.
import server/scenarios { CommandResult, run_command }
import ../main { with_tool }
import ./shop { header, shops, shops_header }

test "rows keep their cells and their repeats, but not their quoting or line endings"
    with scenarios {
  top = "Space, NAME ,shop,waterproofing,weight,price"
  list = "\u{feff}{top}\r\n\r\n,,,,,\r\n"
    + "2.8,Ridge,\"Peak\",3000,1.9,200\r\n"
    + "2.8,Soggy,Peak,1500,2.1,220\r\n"
    + "2.80,Ridge,\"Ames, Iowa\",3000,1.9,2e2\r\n"
    + "2.5,\"The \"\"Big\"\" One\",Peak,1000,3,40\r\n"
    + "2.8,Ridge,Peak,3000,1.9,200\r\n"
    + "2.8,Arch,\u{feff}Barn,3000,1.9,+200"
  stdout = "{top}\n"
    + "2.5,\"The \"\"Big\"\" One\",Peak,1000,3,40\n"
    + "2.8,Arch,\"\u{feff}Barn\",3000,1.9,+200\n"
    + "2.8,Ridge,Peak,3000,1.9,200\n".repeat(2)
    + "2.80,Ridge,\"Ames, Iowa\",3000,1.9,2e2\n"
  with_tool(() => {
    expect run_command("-", input: list) == CommandResult { stdout }
  })
}

test "a point is always a decimal point, and the largest amounts are exact" with scenarios {
  (haus, vast) = ("Haus,1.299,2,3,3000\n", "Vast,9223372036854.775807,1,9223372036854.775807,1\n")
  nearly = "Nearly,9223372036854.775807,1,9223372036854.775806,1\n"
  with_tool(() => {
    expect run_command("", input: header + haus + "Dome,450,2,3,3000\n" + vast + nearly)
      == CommandResult { stdout: header + haus + vast }
  })
}

test "a mistake prints no shortlist" with scenarios {
  with_tool(() => {
    expect run_command("", input: shops + "Villa,1,299,2,3,4,Peak\n") == CommandResult {
      exit_code: 1,
      stderr: "tents: line 9: found 7 cells, but the header has 6\n",
    }

    expect run_command("x")
      == CommandResult { exit_code: 2, stderr: "tents: \"x\": no such file or folder\n" }
  })
}

test "only the first mistake is reported, with its true line and no warning" with scenarios {
  list = header
    + "\"Two\nlines\",100,2,3,3000\n"
    + "Myth,,1,9,9000\n"
    + "Villa,1,299,2,3,4000\n"
    + "Palace,450,heavy,9,5000\n"
  with_tool(() => {
    expect run_command("", input: list) == CommandResult {
      exit_code: 1,
      stderr: "tents: line 5: found 6 cells, but the header has 5\n",
    }
  })
}

test "a heading that's repeated in another spelling is a mistake" with scenarios {
  list = "name,price,weight,space,waterproofing, PRICE\nRidge,200,1.9,2.8,3000,180\n"
  with_tool(() => {
    expect run_command("", input: list) == CommandResult {
      exit_code: 1,
      stderr: "tents: the header has more than one column called price\n",
    }
  })
}

fn refused_for_ditto(line: Size) -> CommandResult {
  CommandResult {
    exit_code: 1,
    stderr: "tents: line {line}: a quote by itself looks like a ditto mark, "
      + "so write out what it stands for\n",
  }
}

test "ditto marks are refused, and swallow no tent" with scenarios {
  shop_last = shops_header + "A,100,2,3,3000,Tent Barn\nB,200,3,2,1000,\"\nC,50,1,4,5000,\"\n"
  shop_second = "name,shop,price,weight,space,waterproofing\r\n"
    + "A,Tent Barn,100,2,3,3000\r\n"
    + "B,\",200,3,2,1000\r\n"
    + "M,Peak,300,1,2,1000\r\n"
    + "C,\",50,1,4,5000\r\n"
  with_tool(() => {
    expect run_command("", input: shop_last) == refused_for_ditto(3)
    expect run_command("--why A", input: shop_second) == refused_for_ditto(3)
  })
}

test "ditto marks in three columns, or in the header, are refused too" with scenarios {
  three_columns = "name,price,weight,space,waterproofing,shop,town,color\n"
    + "A,100,2,3,3000,Barn,Ames,green\n"
    + "B,200,3,2,1000,\",\",\"\n"
    + "C,50,1,4,5000,\",\",\"\n"
  in_header = "name,price,weight,space,waterproofing,\"\nA,100,2,3,3000,\"\nB,200,3,2,1000,Barn\n"
  with_tool(() => {
    expect run_command("", input: three_columns) == refused_for_ditto(3)
    expect run_command("", input: in_header) == refused_for_ditto(1)
  })
}

test "other quoted cells aren't taken for ditto marks" with scenarios {
  top = "name,price,weight,space,waterproofing,note\n"
  rows: List<Text> = [
    "A,100,2,3,3000,\"\nLight, roomy, dry, cheap, sturdy, green\n\"\n",
    "B,90,3,2,1000,\"Two doors\nPegs, poles, fly, bag, guys, patch\"\n",
    "C,80,4,2,1000,\"\"\"\"\n",
    "D,70,5,2,1000,\"\"\"\"\n",
  ]
  with_tool(() => {
    expect run_command("", input: top + rows.join(""))
      == CommandResult { stdout: top + rows.reversed().join("") }
  })
}
