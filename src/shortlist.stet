// Finds the tents that no other beats.
import ./catalog { Listing }
import ./spelling
import ./survivors { Survivors }
import ./tent { Tent }

part proofs/shortlist

// Says, for each tent, whether it stays on the shortlist.
pub fn sift(tents: [Tent]) -> List<Bool> {
  claim result.size == tents.size
  claim every at, stays in result {
    stays == every rival in tents { not rival.beats(tents[at]) }
  }

  var running = Survivors(), stays = List.filled(tents.size, false)
  for at, listed in tents {
    invariant running.offered == tents[..at].map(earlier => earlier.point())
    invariant every k in 0..at {
      stays[k] or any rival in tents { rival.beats(tents[k]) }
    }

    stays[at] = running.offer(listed.point())
  }

  standing = Set.of(running.points())
  for at, listed in tents { stays[at] = stays[at] and standing.has(listed.point()) }
  stays
}

pub spec fn is_beaten(listed: Tent, rivals: [Listing]) -> Bool {
  any rival in rivals { rival.tent.beats(listed) }
}

// The spec's pair-by-pair comparison.
pub spec fn unbeaten(listings: [Listing]) -> [Listing] {
  listings.filter(listing => not is_beaten(listing.tent, listings))
}

pub spec fn is_sifted(listings: [Listing]) -> Bool {
  every listing in listings { not is_beaten(listing.tent, listings) }
}

pub fn drop_beaten(edit listings: List<Listing>) {
  claim listings == unbeaten(old listings)

  spec given = listings
  stays = sift(listings.map(listing => listing.tent))
  for at, listing in take replace(edit listings, []) {
    invariant listings == given[..at].filter(earlier => not is_beaten(earlier.tent, given))

    if stays[at] { listings.push(listing) }
  }
}

// The running shortlist. `contenders` has each listing that stands, and some that have been beaten
// since the last time that it was pruned, when `pruned_size` were left. `offered` is every listing
// that has been offered, which only proofs can see.
pub type Shortlist {
  pub readonly survivors: Survivors = Survivors(),
  contenders: List<Listing> = [],
  pruned_size: Size = 0,
  pub readonly offered: ProofOnly<List<Listing>> = proof_only([]),
}
  claim @survivors.offered == @offered.map(listing => listing.tent.point())
  claim every listing in @contenders { @offered.has(listing) }
  claim every listing: Listing {
    is_beaten(listing.tent, @offered) or @contenders.count_of(listing) == @offered.count_of(listing)
  }

pub fn Shortlist.new() -> Shortlist {
  claim result.offered == []

  Shortlist {}
}

pub fn Shortlist.offer(edit self, take listing: Listing) {
  claim @offered == old @offered + [listing]

  @offered = proof_only(@offered + [listing])
  if not @survivors.offer(listing.tent.point()) { return }
  @contenders.push(listing)
  if @contenders.size > 2 * @pruned_size { @prune() }
}

// The listings that no other has beaten, cheapest first. The row's text settles ties, so the
// input's order never shows.
pub fn Shortlist.finalists(take self) -> List<Listing> {
  claim is_permutation(result, unbeaten(@offered))
  claim is_in_order(result)

  // Each listing is on the list or is beaten by one that is, and never both.
  claim every listing in @offered { result.has(listing) != is_beaten(listing.tent, result) }

  @prune()
  prove every listing in @offered {
    is_beaten(listing.tent, @offered) == is_beaten(listing.tent, @contenders)
  } by {
    an_unbeaten_one_wins(@offered, listing.tent)
  }

  @contenders.sort_by(
    listing => (
      listing.tent.penalty(:price),
      listing.tent.penalty(:weight),
      listing.tent.penalty(:space),
      listing.name[..],
      listing.row[..],
    )
  )

  take @contenders
}

pub spec fn is_in_order(listings: [Listing]) -> Bool {
  every at in 1..listings.size { not comes_before(listings[at], listings[at - 1]) }
}

pub spec fn comes_before(a: Listing, b: Listing) -> Bool {
  if a.tent.price != b.tent.price { return a.tent.price < b.tent.price }
  if a.tent.weight != b.tent.weight { return a.tent.weight < b.tent.weight }
  if a.tent.space != b.tent.space { return a.tent.space > b.tent.space }
  if a.name != b.name { a.name < b.name } else { a.row < b.row }
}

// Returns the position of the finalist that a message names, for the one at `first` and those after
// it that tie with it. Their order depends on spaces and invisible characters, and this doesn't.
pub fn one_to_name(finalists: [Listing], first: Size) -> Size {
  require first < finalists.size
  claim result < finalists.size and finalists[result].tent == finalists[first].tent

  var chosen = first, chosen_name = spelling.tidied(finalists[first].name)
  for at in first + 1..finalists.size {
    if finalists[at].tent != finalists[first].tent { break }
    name = spelling.tidied(finalists[at].name)
    if name < chosen_name { (chosen, chosen_name) = (at, name) }
  }

  chosen
}

fn Shortlist.prune(edit self) {
  claim @offered == old @offered
  claim every listing in @contenders { not is_beaten(listing.tent, @offered) }

  standing = Set.of(@survivors.points())
  @contenders.retain(listing => standing.has(listing.tent.point()))
  @pruned_size = @contenders.size
}

// All that there is to a listing but its line, which does depend on the order.
pub spec fn content(listing: Listing) -> Listing { Listing { ..listing, line: 0 } }
