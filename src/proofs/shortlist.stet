// Why ties, the order of the list and dropping losers early make no difference to the shortlist.
part of shortlist

pub proof fn ties_stay_or_go_together(running: Shortlist, a: Listing, b: Listing) {
  require running.offered.has(a), running.offered.has(b), a.tent == b.tent
  claim running.finalists().has(a) == running.finalists().has(b)
}

// The same listings in another order give the same rows in the same order.
pub proof fn order_makes_no_difference(a: Shortlist, b: Shortlist) {
  require is_permutation(a.offered.map(content), b.offered.map(content))
  claim a.finalists().map(content) == b.finalists().map(content)

  (all_a, all_b) = (a.offered.map(content), b.offered.map(content))
  lines_make_no_difference(a.offered)
  lines_make_no_difference(b.offered)
  permutation_map(a.finalists(), unbeaten(a.offered), content)
  prove every listed: Tent { is_beaten(listed, all_a) == is_beaten(listed, all_b) }
  (kept_a, kept_b) = (a.finalists().map(content), b.finalists().map(content))
  prove is_permutation(kept_a, kept_b)

  only_one_order(kept_a, kept_b)
}

proof fn lines_make_no_difference(listings: [Listing]) {
  claim unbeaten(listings).map(content) == unbeaten(listings.map(content))

  prove every listed: Tent {
    is_beaten(listed, listings) == is_beaten(listed, listings.map(content))
  }
}

// Finalists that tie on the other three measures have the same waterproofing too.
proof fn only_one_order(a: [Listing], b: [Listing]) {
  require is_permutation(a, b), is_in_order(a), is_in_order(b)
  require every x in a {
    x.line == 0 and every y in a { not x.tent.beats(y.tent) }
  }

  claim a == b

  permutation_sorted(a, b, comes_before)
}

// It does no harm to drop a listing early, for any other in the list that beats it.
pub proof fn dropping_losers_is_safe(all: [Listing], is_kept: fn(Listing) -> Bool) {
  require every listing in all { is_kept(listing) or is_beaten(listing.tent, all) }
  claim unbeaten(all.filter(is_kept)) == unbeaten(all)

  kept = all.filter(is_kept)
  prove every listing in all {
    is_beaten(listing.tent, kept) == is_beaten(listing.tent, all)
  } by {
    an_unbeaten_one_wins(all, listing.tent)
  }

  filters_agree(
    all,
    is_kept,
    listing => not is_beaten(listing.tent, kept),
    listing => not is_beaten(listing.tent, all),
  )
}

pub proof fn filters_agree(
  all: [Listing],
  first: fn(Listing) -> Bool,
  second: fn(Listing) -> Bool,
  both: fn(Listing) -> Bool,
) {
  require every listing in all { both(listing) == (first(listing) and second(listing)) }
  claim all.filter(first).filter(second) == all.filter(both)
}

// How far a tent is from the best that there could be.
pub spec fn shortfall(listed: Tent) -> Int {
  listed.price.units
    + listed.weight.units
    + 2 * Int.max_value()
    - listed.space.units
    - listed.waterproofing.units
}

// A chain of winners has to end, since amounts are whole numbers of millionths and have limits.
pub proof fn an_unbeaten_one_wins(all: [Listing], loser: Tent) {
  decreases shortfall(loser)
  claim if is_beaten(loser, all) {
    any winner in all { winner.tent.beats(loser) and not is_beaten(winner.tent, all) }
  }

  if all.first_where(rival => rival.tent.beats(loser)) is some(rival) {
    an_unbeaten_one_wins(all, rival.tent)
  }
}
