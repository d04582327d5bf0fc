// What a camper needs of a tent for one trip.
import ./tent { Amount, Measure, Tent }

// Both are in the order of `Measure.all`.
pub data Needs { limits: [Amount?; 4] = [none; 4], levels: [Amount?; 4] = [none; 4] }

pub fn Needs.limit(self, measure: Measure) -> Amount? { @limits[Int(measure)] }
pub fn Needs.level(self, measure: Measure) -> Amount? { @levels[Int(measure)] }

pub fn Needs.with_limit(self, measure: Measure, limit: Amount?) -> Needs {
  var limits = @limits
  limits[Int(measure)] = limit
  Needs { ..self, limits }
}

// Returns the limit on this measure, if the tent misses it.
pub fn Needs.missed_limit(self, listed: Tent, measure: Measure) -> Amount? {
  limit = try @limit(measure)
  if measure.is_worse(listed.amount(measure), limit) { limit } else { none }
}

pub fn Needs.fits(self, listed: Tent) -> Bool {
  claim result
    == ((if @limit(:price) is some(most) { listed.price <= most })
      and (if @limit(:weight) is some(most) { listed.weight <= most })
      and (if @limit(:space) is some(least) { listed.space >= least })
      and (if @limit(:waterproofing) is some(least) { listed.waterproofing >= least }))

  Measure.all.all(measure => @missed_limit(listed, measure) is none)
}

pub fn Needs.is_enough(self, amount: Amount, measure: Measure) -> Bool {
  @level(measure) is some(level) and not measure.is_worse(amount, level)
}

// An amount that's enough counts as its level.
pub fn Needs.counted(self, listed: Tent) -> Tent {
  Tent {
    price: max(listed.price, @level(:price) else listed.price),
    weight: max(listed.weight, @level(:weight) else listed.weight),
    space: min(listed.space, @level(:space) else listed.space),
    waterproofing: min(listed.waterproofing, @level(:waterproofing) else listed.waterproofing),
  }
}

// Whether the first tent beats the second, supposing that both fit.
pub fn Needs.prefers(self, first: Tent, second: Tent) -> Bool {
  (a, b) = (@counted(first), @counted(second))
  if a == b { first.beats(second) } else { a.beats(b) }
}
