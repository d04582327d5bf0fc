// Cuts the ordinary shortlist down to the one for a trip.
//
// A tent that's as good as another on every measure meets any need that the other does. So the
// list is read and sifted with no thought for the needs, and only its finalists are looked at here.
import ./catalog { Listing }
import ./needs { Needs }
import ./shortlist { is_in_order, is_sifted, unbeaten }
import ./tent { Amount, Measure, Tent }

part proofs/trip

pub spec fn knocks_off(rival: Tent, listed: Tent, needs: Needs) -> Bool {
  needs.fits(rival) and needs.prefers(rival, listed)
}

pub spec fn is_knocked_off(listed: Tent, rivals: [Listing], needs: Needs) -> Bool {
  any rival in rivals { knocks_off(rival.tent, listed, needs) }
}

pub spec fn is_suited(listed: Tent, rivals: [Listing], needs: Needs) -> Bool {
  needs.fits(listed) and not is_knocked_off(listed, rivals, needs)
}

// The pair-by-pair comparison of the tents that fit.
pub spec fn suited(listings: [Listing], needs: Needs) -> [Listing] {
  listings.filter(listing => is_suited(listing.tent, listings, needs))
}

pub fn narrow(edit finalists: List<Listing>, needs: Needs) {
  proved require is_sifted(finalists)
  claim finalists == suited(old finalists, needs)

  spec given = finalists
  finalists.retain(listing => needs.fits(listing.tent))
  if finalists.all(listing => needs.counted(listing.tent) == listing.tent) { return }

  // No finalist beats another on real amounts, so those whose counted amounts tie all stay.
  stays = shortlist.sift(finalists.map(listing => needs.counted(listing.tent)))
  spec fitting = finalists
  for at, listing in take replace(edit finalists, []) {
    invariant finalists
      == fitting[..at].filter(earlier => not is_knocked_off(earlier.tent, given, needs))

    if stays[at] { finalists.push(listing) }
  }

  proof shortlist.filters_agree(
    given,
    listing => needs.fits(listing.tent),
    listing => not is_knocked_off(listing.tent, given, needs),
    listing => is_suited(listing.tent, given, needs),
  )
}

// With this limit in place of the one that was given, `shown` would be on the shortlist.
pub data Loosening { measure: Measure, limit: Amount, shown: Listing }

pub spec fn none_fits(listings: [Listing], needs: Needs) -> Bool {
  every listing in listings { not needs.fits(listing.tent) }
}

// Running with this limit shows the tent, first or tied with the first, and running with any
// tighter one shows none.
pub spec fn Loosening.is_least(self, finalists: [Listing], needs: Needs) -> Bool {
  loosened = suited(finalists, needs.with_limit(@measure, @limit))
  loosened.has(@shown) and loosened[0].tent == @shown.tent and every tighter: Amount {
    if @measure.is_worse(@limit, tighter) {
      none_fits(finalists, needs.with_limit(@measure, tighter))
    }
  }
}

// Returns none if a tent fits, or if there's no limit to blame.
pub fn advice(finalists: [Listing], needs: Needs) -> List<Loosening>? {
  proved require is_sifted(finalists)
  claim (result is not none)
    == (none_fits(finalists, needs) and any measure: Measure { needs.limit(measure) is not none })
  claim if result is some(given) {
    every loosening in given { loosening.is_least(finalists, needs) }
  }

  claim if result is some(given) {
    given.map(loosening => loosening.measure)
      == Measure.all.filter(measure => not none_fits(finalists, needs.with_limit(measure, none)))
  }

  if needs.limits.all(limit => limit is none) { return none }
  if finalists.any(listing => needs.fits(listing.tent)) { return none }

  var found = List<Loosening>()
  for at, measure in Measure.all {
    invariant found.map(loosening => loosening.measure) == Measure.all[..at].filter(
      earlier => not none_fits(finalists, needs.with_limit(earlier, none))
    )

    if least_loosening(finalists, needs, measure) is some(loosening) { found.push(loosening) }
  }

  found
}

fn least_loosening(finalists: [Listing], needs: Needs, measure: Measure) -> Loosening? {
  proved require is_sifted(finalists)
  claim (result is none) == none_fits(finalists, needs.with_limit(measure, none))
  claim if result is some(found) {
    found.measure == measure and found.is_least(finalists, needs)
  }

  others = needs.with_limit(measure, none)
  var near_misses = finalists.filter(listing => others.fits(listing.tent))
  nearest = try near_misses.min_by(listing => listing.tent.penalty(measure))
  limit = nearest.tent.amount(measure)

  proof leaving_out_misfits(
    finalists,
    listing => others.fits(listing.tent),
    needs.with_limit(measure, limit),
  )
  narrow(edit near_misses, needs.with_limit(measure, limit))
  Loosening { measure, limit, shown: near_misses[shortlist.one_to_name(near_misses, 0)] }
}
