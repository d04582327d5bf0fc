// Finds the tents that no other beats.
import ./catalog { Listing }
import ./survivors { Survivors }
import ./tent { Tent }

// Says, for each tent, whether it stays on the shortlist.
pub fn sift(tents: [Tent]) -> List<Bool> {
  claim result.size == tents.size
  claim every at, stays in result {
    stays == every rival in tents { not rival.beats(tents[at]) }
  }

  var running = Survivors(), stays = List.filled(tents.size, false)
  for at, listed in tents {
    invariant running.offered == tents[..at].map(earlier => earlier.point())
    invariant every k in 0..at {
      stays[k] or any rival in tents { rival.beats(tents[k]) }
    }

    stays[at] = running.offer(listed.point())
  }

  standing = Set.of(running.points())
  for at, listed in tents { stays[at] = stays[at] and standing.has(listed.point()) }
  stays
}

pub spec fn is_beaten(listed: Tent, rivals: [Listing]) -> Bool {
  any rival in rivals { rival.tent.beats(listed) }
}

// The spec's pair-by-pair comparison.
pub spec fn unbeaten(listings: [Listing]) -> [Listing] {
  listings.filter(listing => not is_beaten(listing.tent, listings))
}

pub fn drop_beaten(edit listings: List<Listing>) {
  claim listings == unbeaten(old listings)

  spec given = listings
  stays = sift(listings.map(listing => listing.tent))
  for at, listing in take replace(edit listings, []) {
    invariant listings == given[..at].filter(earlier => not is_beaten(earlier.tent, given))

    if stays[at] { listings.push(listing) }
  }
}

// The running shortlist. `contenders` has each listing that stands, and some that have been beaten
// since the last time that it was pruned, when `pruned_size` were left.
pub type Shortlist {
  pub readonly survivors: Survivors = Survivors(),
  contenders: List<Listing> = [],
  pruned_size: Size = 0,
}

pub fn Shortlist.new() -> Shortlist { Shortlist {} }

pub fn Shortlist.offer(edit self, take listing: Listing) {
  if not @survivors.offer(listing.tent.point()) { return }
  @contenders.push(listing)
  if @contenders.size > 2 * @pruned_size { @prune() }
}

// The listings that no other has beaten, cheapest first. The row's text settles ties, so the
// input's order never shows.
pub fn Shortlist.finalists(take self) -> List<Listing> {
  @prune()
  @contenders.sort_by(
    listing => (
      listing.tent.penalty(:price),
      listing.tent.penalty(:weight),
      listing.tent.penalty(:space),
      listing.name[..],
      listing.row[..],
    )
  )

  take @contenders
}

fn Shortlist.prune(edit self) {
  standing = Set.of(@survivors.points())
  @contenders.retain(listing => standing.has(listing.tent.point()))
  @pruned_size = @contenders.size
}
