const ridge = Tent { price: 200, weight: 1.5, space: 2.8, waterproofing: 3000 }

test "the smallest edge on any one measure wins" {
  better = each(
    Tent { ..ridge, price: 199.999999 },
    Tent { ..ridge, weight: 1.499999 },
    Tent { ..ridge, space: 2.800001 },
    Tent { ..ridge, waterproofing: 3000.000001 },
  )

  expect better.beats(ridge)
  expect not ridge.beats(better)
}

test "neither side of a trade-off wins" {
  cheap_but_leaky = Tent { price: 20, weight: 1, space: 9, waterproofing: 2999 }
  expect not cheap_but_leaky.beats(ridge)
  expect not ridge.beats(cheap_but_leaky)
}

expect not ridge.beats(ridge)
