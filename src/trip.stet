// Cuts the ordinary shortlist down to the one for a trip.
//
// A tent that's as good as another on every measure meets any need that the other does. So the
// list is read and sifted with no thought for the needs, and only its finalists are looked at here.
import ./catalog { Listing }
import ./needs { Needs }
import ./shortlist
import ./tent { Amount, Measure }

pub fn narrow(edit finalists: List<Listing>, needs: Needs) {
  finalists.retain(listing => needs.fits(listing.tent))
  if finalists.all(listing => needs.counted(listing.tent) == listing.tent) { return }

  // No finalist beats another on real amounts, so those whose counted amounts tie all stay.
  stays = shortlist.sift(finalists.map(listing => needs.counted(listing.tent)))
  for at, listing in take replace(edit finalists, []) {
    if stays[at] { finalists.push(listing) }
  }
}

// With this limit in place of the one that was given, `first` would head the shortlist.
pub data Loosening { measure: Measure, limit: Amount, first: Listing }

// Returns none if a tent fits, or if there's no limit to blame.
pub fn advice(finalists: [Listing], needs: Needs) -> List<Loosening>? {
  if needs.limits.all(limit => limit is none) { return none }
  if finalists.any(listing => needs.fits(listing.tent)) { return none }

  Measure.all.filter_map(measure => least_loosening(finalists, needs, measure))
}

fn least_loosening(finalists: [Listing], needs: Needs, measure: Measure) -> Loosening? {
  others = needs.with_limit(measure, none)
  var near_misses = finalists.filter(listing => others.fits(listing.tent))
  nearest = try near_misses.min_by(listing => listing.tent.penalty(measure))
  limit = nearest.tent.amount(measure)

  narrow(edit near_misses, needs.with_limit(measure, limit))
  Loosening { measure, limit, first: near_misses[0] }
}
