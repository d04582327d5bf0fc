// Why the ordinary finalists are all that a trip's shortlist needs.
part of trip

// Narrowing the ordinary shortlist gives what comparing all the listings would have, in order.
pub proof fn finalists_are_enough(all: [Listing], finalists: [Listing], needs: Needs) {
  require is_permutation(finalists, unbeaten(all)), is_in_order(finalists)
  claim is_permutation(suited(finalists, needs), suited(all, needs))
  claim is_in_order(suited(finalists, needs))
  claim none_fits(finalists, needs) == none_fits(all, needs)

  prove every listed: Tent {
    is_knocked_off(listed, finalists, needs) == is_knocked_off(listed, all, needs)
  } by {
    a_finalist_knocks_off(all, listed, needs)
  }

  shortlist.filters_agree(
    all,
    listing => not shortlist.is_beaten(listing.tent, all),
    listing => is_suited(listing.tent, all, needs),
    listing => is_suited(listing.tent, all, needs),
  )
  filtering_keeps_order(finalists, listing => is_suited(listing.tent, finalists, needs))
}

pub proof fn needs_only_remove(all: [Listing], needs: Needs) {
  claim every listing in suited(all, needs) { unbeaten(all).has(listing) }

  prove every listing in all {
    every rival in all {
      if rival.tent.beats(listing.tent) and needs.fits(listing.tent) {
        knocks_off(rival.tent, listing.tent, needs)
      }
    }
  }
}

// A tent that fits is on the list or is beaten by one that is, and never both.
pub proof fn no_tent_is_lost(all: [Listing], needs: Needs) {
  claim every listing in suited(all, needs) { needs.fits(listing.tent) }
  claim every listing in all {
    if needs.fits(listing.tent) {
      suited(all, needs).has(listing) != is_knocked_off(listing.tent, suited(all, needs), needs)
    }
  } by {
    a_suited_one_wins(all, listing.tent, needs)
  }
}

// A winner that's beaten on real amounts can give way to a finalist.
proof fn a_finalist_knocks_off(all: [Listing], loser: Tent, needs: Needs) {
  claim if is_knocked_off(loser, all, needs) { is_knocked_off(loser, unbeaten(all), needs) }

  if all.first_where(rival => knocks_off(rival.tent, loser, needs)) is some(rival) {
    shortlist.an_unbeaten_one_wins(all, rival.tent)
  }
}

// A chain of winners has to end, since each is better on counted amounts, or else on real ones.
proof fn a_suited_one_wins(all: [Listing], loser: Tent, needs: Needs) {
  decreases (shortlist.shortfall(needs.counted(loser)), shortlist.shortfall(loser))
  claim if is_knocked_off(loser, all, needs) { is_knocked_off(loser, suited(all, needs), needs) }

  if all.first_where(rival => knocks_off(rival.tent, loser, needs)) is some(rival) {
    a_suited_one_wins(all, rival.tent, needs)
  }
}

proof fn leaving_out_misfits(all: [Listing], is_kept: fn(Listing) -> Bool, needs: Needs) {
  require every listing in all { is_kept(listing) or not needs.fits(listing.tent) }
  claim suited(all.filter(is_kept), needs) == suited(all, needs)

  kept = all.filter(is_kept)

  shortlist.filters_agree(
    all,
    is_kept,
    listing => is_suited(listing.tent, kept, needs),
    listing => is_suited(listing.tent, all, needs),
  )
}

proof fn filtering_keeps_order(listings: [Listing], is_kept: fn(Listing) -> Bool) {
  require is_in_order(listings)
  claim is_in_order(listings.filter(is_kept))
}
