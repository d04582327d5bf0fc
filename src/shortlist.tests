import random
import ./tent { Amount, Decimal6 }

// The spec's pair-by-pair comparison, which shares nothing with the program.
fn plain_sift(tents: [Tent]) -> List<Bool> {
  tents.map(b => not tents.any(a => {
    as_good = a.price <= b.price
      and a.weight <= b.weight
      and a.space >= b.space
      and a.waterproofing >= b.waterproofing
    better = a.price < b.price
      or a.weight < b.weight
      or a.space > b.space
      or a.waterproofing > b.waterproofing
    as_good and better
  }))
}

fn amount(millionths: Int) -> Amount { Decimal6.units(millionths) }

// Better tents cost more, so many survive. There are few values, so many tie.
fn market(edit rng: random.Rng, size: Size) -> List<Tent> {
  var tents = List<Tent>()
  for _ in 0..size {
    (weight, space, waterproofing) = (rng.below(5), rng.below(5), rng.below(5))
    tents.push(Tent {
      price: amount(4 - weight + space + waterproofing + rng.below(3)),
      weight: amount(weight),
      space: amount(space),
      waterproofing: amount(waterproofing),
    })
  }

  tents
}

fn kept(tents: [Tent]) -> List<Tent> {
  stays = sift(tents)
  List.filled_by(tents.size, at => at).filter(at => stays[at]).map(at => tents[at])
}

test "any tents leave the pair-by-pair shortlist" (tents: List<Tent>) {
  expect sift(tents) == plain_sift(tents)
}

test "so does a crowded market" (seed: u32) {
  var rng = random.new(seed)
  tents = market(edit rng, 150)
  expect sift(tents) == plain_sift(tents)
}

test "every tent is on the shortlist with its twins, or is beaten by one that is" (seed: u32) {
  var rng = random.new(seed)
  tents = market(edit rng, 100)
  finalists = kept(tents)
  for listed in tents {
    if finalists.any(finalist => finalist.beats(listed)) {
      expect not finalists.has(listed)
    } else {
      expect finalists.count(twin => twin == listed) == tents.count(twin => twin == listed)
    }
  }
}

test "the order of arrival makes no difference" (seed: u32) {
  var rng = random.new(seed), tents = market(edit rng, 100)
  finalists = Set.of(kept(tents))
  rng.shuffle(edit tents)
  expect Set.of(kept(tents)) == finalists

  tents.sort_by_int(listed => -listed.price.units)  // Now winners come after those that they beat.
  expect Set.of(kept(tents)) == finalists
}

test "the largest and smallest amounts keep their order" {
  (most, next) = (amount(Int.max_value()), amount(Int.max_value() - 1))
  tents = [
    Tent { price: most, weight: 0, space: most, waterproofing: 0 },
    Tent { price: most, weight: 0, space: next, waterproofing: 0 },
    Tent { price: 0, weight: most, space: 0, waterproofing: most },
    Tent { price: 0, weight: next, space: 0, waterproofing: most },
  ]

  expect sift(tents) == [true, false, false, true]
}

expect sift([]) == []
