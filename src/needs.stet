// What a camper needs of a tent for one trip.
import ./tent { Amount, Measure, Tent }

// Both are in the order of `Measure.all`.
pub data Needs { limits: [Amount?; 4] = [none; 4], levels: [Amount?; 4] = [none; 4] }

pub fn Needs.limit(self, measure: Measure) -> Amount? { @limits[Int(measure)] }
pub fn Needs.level(self, measure: Measure) -> Amount? { @levels[Int(measure)] }

pub fn Needs.with_limit(self, measure: Measure, limit: Amount?) -> Needs {
  claim result.levels == @levels
  claim every other: Measure {
    result.limit(other) == if other == measure { limit } else { @limit(other) }
  }

  var limits = @limits
  limits[Int(measure)] = limit
  Needs { ..self, limits }
}

// Returns the limit on this measure, if the tent misses it.
pub fn Needs.missed_limit(self, listed: Tent, measure: Measure) -> Amount? {
  limit = try @limit(measure)
  if measure.is_worse(listed.amount(measure), limit) { limit } else { none }
}

pub fn Needs.fits(self, listed: Tent) -> Bool {
  claim result
    == ((if @limit(:price) is some(most) { listed.price <= most })
      and (if @limit(:weight) is some(most) { listed.weight <= most })
      and (if @limit(:space) is some(least) { listed.space >= least })
      and (if @limit(:waterproofing) is some(least) { listed.waterproofing >= least }))

  Measure.all.all(measure => @missed_limit(listed, measure) is none)
}

pub fn Needs.is_enough(self, amount: Amount, measure: Measure) -> Bool {
  claim result
    == (@level(measure) is some(level) and match measure {
      :price | :weight => amount <= level
      :space | :waterproofing => amount >= level
    })

  @level(measure) is some(level) and not measure.is_worse(amount, level)
}

// An amount that's enough counts as its level.
pub fn Needs.counted(self, listed: Tent) -> Tent {
  claim every measure: Measure {
    amount = listed.amount(measure)
    if @is_enough(amount, measure) {
      @level(measure) == result.amount(measure)
    } else {
      result.amount(measure) == amount
    }
  }

  Tent {
    price: max(listed.price, @level(:price) else listed.price),
    weight: max(listed.weight, @level(:weight) else listed.weight),
    space: min(listed.space, @level(:space) else listed.space),
    waterproofing: min(listed.waterproofing, @level(:waterproofing) else listed.waterproofing),
  }
}

// Whether the first tent beats the second, supposing that both fit.
pub fn Needs.prefers(self, first: Tent, second: Tent) -> Bool {
  claim result
    == (@counted(first).beats(@counted(second))
      or (@counted(first) == @counted(second) and first.beats(second)))

  (a, b) = (@counted(first), @counted(second))
  if a == b { first.beats(second) } else { a.beats(b) }
}

// Needs never turn a plain win around, or bring back its loser.
pub proof fn plain_wins_stand(needs: Needs, winner: Tent, loser: Tent) {
  claim if winner.beats(loser) { needs.prefers(winner, loser) }
  claim if winner.beats(loser) and needs.fits(loser) { needs.fits(winner) }
}

// Whatever the needs, no tents can knock each other off in a circle.
pub proof fn preferring_is_an_order(needs: Needs, a: Tent, b: Tent, c: Tent) {
  claim not needs.prefers(a, a)
  claim if needs.prefers(a, b) and needs.prefers(b, c) { needs.prefers(a, c) }
}

pub proof fn no_needs_change_nothing(a: Tent, b: Tent) {
  claim Needs {}.fits(a)
  claim Needs {}.prefers(a, b) == a.beats(b)
}
