// Why the ordinary finalists are all that a trip's shortlist needs.
part of trip

// A winner that's beaten on real amounts can give way to a finalist.
proof fn a_finalist_knocks_off(all: [Listing], loser: Tent, needs: Needs) {
  claim if is_knocked_off(loser, all, needs) { is_knocked_off(loser, unbeaten(all), needs) }

  if all.first_where(rival => needs.fits(rival.tent) and needs.prefers(rival.tent, loser))
      is some(rival) {
    shortlist.an_unbeaten_one_wins(all, rival.tent)
  }
}

// How far a tent is from the best that there could be.
spec fn shortfall(listed: Tent) -> Int {
  listed.price.units
    + listed.weight.units
    + 2 * Int.max_value()
    - listed.space.units
    - listed.waterproofing.units
}

// A chain of winners has to end, since each is better on counted amounts, or else on real ones.
proof fn a_suited_one_wins(all: [Listing], loser: Tent, needs: Needs) {
  decreases (shortfall(needs.counted(loser)), shortfall(loser))
  claim if is_knocked_off(loser, all, needs) { is_knocked_off(loser, suited(all, needs), needs) }

  if all.first_where(rival => needs.fits(rival.tent) and needs.prefers(rival.tent, loser))
      is some(rival) {
    a_suited_one_wins(all, rival.tent, needs)
  }
}

proof fn leaving_out_misfits(all: [Listing], is_kept: fn(Listing) -> Bool, needs: Needs) {
  require every listing in all { is_kept(listing) or not needs.fits(listing.tent) }
  claim suited(all.filter(is_kept), needs) == suited(all, needs)

  kept = all.filter(is_kept)

  shortlist.filters_agree(
    all,
    is_kept,
    listing => needs.fits(listing.tent) and not is_knocked_off(listing.tent, kept, needs),
    listing => needs.fits(listing.tent) and not is_knocked_off(listing.tent, all, needs),
  )
}

proof fn filtering_keeps_order(listings: [Listing], is_kept: fn(Listing) -> Bool) {
  require is_in_order(listings)
  claim is_in_order(listings.filter(is_kept))
}
