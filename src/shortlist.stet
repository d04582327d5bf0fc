// Finds the tents that no other beats.
import ./catalog { Listing }
import ./survivors { Survivors }
import ./tent { Tent }

// Says, for each tent, whether it stays on the shortlist.
pub fn sift(tents: [Tent]) -> List<Bool> {
  claim result.size == tents.size
  tested claim every at, stays in result {
    stays == every rival in tents { not rival.beats(tents[at]) }
  }

  var running = Survivors()
  var stays = tents.map(listed => running.offer(listed.point()))
  standing = Set.of(running.points())
  for at, listed in tents { stays[at] = stays[at] and standing.has(listed.point()) }
  stays
}

pub fn drop_beaten(edit listings: List<Listing>) {
  stays = sift(listings.map(listing => listing.tent))
  for at, listing in take replace(edit listings, []) {
    if stays[at] { listings.push(listing) }
  }
}

// The running shortlist. `contenders` has each listing that stands, and some that have been beaten
// since the last time that it was pruned, when `pruned_size` were left.
pub type Shortlist {
  pub readonly survivors: Survivors = Survivors(),
  contenders: List<Listing> = [],
  pruned_size: Size = 0,
}

pub fn Shortlist.new() -> Shortlist { Shortlist {} }

pub fn Shortlist.offer(edit self, take listing: Listing) {
  if not @survivors.offer(listing.tent.point()) { return }
  @contenders.push(listing)
  if @contenders.size > 2 * @pruned_size { @prune() }
}

// The listings that no other has beaten, cheapest first. The row's text settles ties, so the
// input's order never shows.
pub fn Shortlist.finalists(take self) -> List<Listing> {
  @prune()
  @contenders.sort_by(
    listing => (
      listing.tent.penalty(:price),
      listing.tent.penalty(:weight),
      listing.tent.penalty(:space),
      listing.name[..],
      listing.row[..],
    )
  )

  take @contenders
}

fn Shortlist.prune(edit self) {
  standing = Set.of(@survivors.points())
  @contenders.retain(listing => standing.has(listing.tent.point()))
  @pruned_size = @contenders.size
}
