// What a camper needs of a tent for one trip.
import ./tent { Amount, Measure, Tent }

// The limits are in the order of `Measure.all`.
pub data Needs { limits: [Amount?; 4] = [none; 4] }

pub fn Needs.limit(self, measure: Measure) -> Amount? { @limits[Int(measure)] }

// Returns the limit on this measure, if the tent misses it.
pub fn Needs.missed_limit(self, listed: Tent, measure: Measure) -> Amount? {
  limit = try @limit(measure)
  if measure.is_worse(listed.amount(measure), limit) { limit } else { none }
}

pub fn Needs.fits(self, listed: Tent) -> Bool {
  claim result
    == ((if @limit(:price) is some(most) { listed.price <= most })
      and (if @limit(:weight) is some(most) { listed.weight <= most })
      and (if @limit(:space) is some(least) { listed.space >= least })
      and (if @limit(:waterproofing) is some(least) { listed.waterproofing >= least }))

  Measure.all.all(measure => @missed_limit(listed, measure) is none)
}
