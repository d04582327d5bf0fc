const header = "name,price,weight,space,waterproofing\n"

fn complaint(input: [u8]) -> Text {
  _ = parse(input) catch mistake { return mistake.message() }
  "accepted"
}

test "columns are found by name, and the others are carried along" {
  catalog = parse(
    "\u{feff}Space,shop, NAME ,waterproofing,weight,price\r\n\r\n,,,,,\r\n"
      + "2.8,\"Ames, Iowa\", Ridge 2 ,3000, 1.5 ,199.99\r\n"
  )

  expect catalog.header == "Space,shop, NAME ,waterproofing,weight,price\n"
  expect catalog.listings == [
    Listing {
      name: "Ridge 2",
      line: 4,
      tent: Tent { price: 199.99, weight: 1.5, space: 2.8, waterproofing: 3000 },
      row: "2.8,\"Ames, Iowa\", Ridge 2 ,3000, 1.5 ,199.99\n",
    },
  ]
}

test "any amounts are read exactly" (given: Tent) {
  row = "a,{given.price},{given.weight},{given.space},{given.waterproofing}"
  expect parse(header + row).listings.map(listing => listing.tent) == [given]
}

test "a number is never rounded or guessed at" {
  cell = each("-1", "$20", "2 kg", "1,299", "n/a", "NaN", "inf", "0.0000001", "9223372036855")
  expect complaint(header + "a,1,\"{cell}\",1,1")
    == "line 2: weight is \"{cell}\", but should be a plain number from 0 to "
      + "9223372036854.775807, with at most 6 decimal places"
}

test "a listing with any blank cell is set aside" {
  (row, name, blank_columns) = each(
    (" ,1,2,3,4", "", "name"),
    ("a,,2,3,4", "a", "price"),
    ("a,1, ,3,4", "a", "weight"),
    ("a,1,2,,", "a", "space waterproofing"),
  )

  catalog = parse(header + row)
  expect catalog.listings.is_empty()
  expect catalog.incomplete.map(found => (found.name, found.line, found.blank_columns.join(" ")))
    == [(name, 2, blank_columns)]
}

expect parse(header + "a,,heavy,3,4") fails :bad_amount(2, :weight, "heavy")

test complaint {
  header + "a,0,0,0,9223372036854.775807" => "accepted"
  header                                  => "accepted"
  ""                                      => "the list is empty, without even a header"
  [0xff]                                  => "the list isn't UTF-8 text"
  "name,price,weight,space"               => "the header has no column called waterproofing"
  "Price," + header                       => "the header has more than one column called price"
  header + "a,1,299,2,3,4"                => "line 2: found 6 cells, but the header has 5"
  header + "a"                            => "line 2: found 1 cell, but the header has 5"
  header + "\"a,1,2,3,4"                  => "line 2: a quote isn't closed"
}
