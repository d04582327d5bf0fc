import random
import ./tent { Decimal6 }

// These amounts are short enough to have exact keys.
fn any_tent(edit rng: random.Rng, values: Int) -> Tent {
  (weight, space, waterproofing) = (rng.below(values), rng.below(values), rng.below(values))
  Tent {
    price: Decimal6.units(10_000 * (values - weight + space + waterproofing + rng.below(values))),
    weight: Decimal6.units(250_000 * weight),
    space: Decimal6.units(250_000 * space),
    waterproofing: Decimal6.units(250_000_000 * waterproofing),
  }
}

fn Screen.rejects_tent(self, t: Tent) -> Bool {
  @rejects(key(t, :price), key(t, :weight), key(t, :space), key(t, :waterproofing))
}

test "a listing is rejected only if a survivor beats it" (seed: u32) {
  var rng = random.new(seed), survivors = List<Tent>()
  values = 1 + rng.below(60)
  for _ in 0..rng.below(100) { survivors.push(any_tent(edit rng, values)) }
  screen = Screen(survivors)
  for _ in 0..100 {
    listed = any_tent(edit rng, values)
    if screen.rejects_tent(listed) { expect survivors.any(survivor => survivor.beats(listed)) }
  }
}

test "with few values, it's rejected whenever a cheaper one beats it" (seed: u32) {
  var rng = random.new(seed), survivors = List<Tent>()
  for _ in 0..rng.below(40) { survivors.push(any_tent(edit rng, 9)) }
  screen = Screen(survivors)
  for _ in 0..100 {
    listed = any_tent(edit rng, 9)
    expect screen.rejects_tent(listed)
      == survivors.any(survivor => survivor.beats(listed) and survivor.price < listed.price)
  }
}

test "a listing with an unread cell is never rejected" {
  screen =
    Screen([Tent { price: 0, weight: 0, space: 9_000_000_000, waterproofing: 9_000_000_000 }])
  var row = [u64.max_value() - 1; 4]
  expect screen.rejects(row[0], row[1], row[2], row[3])
  row[each(0..4)] = keys.unread
  expect not screen.rejects(row[0], row[1], row[2], row[3])
}
