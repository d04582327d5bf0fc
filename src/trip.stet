// Cuts the ordinary shortlist down to the one for a trip.
//
// A tent that's as good as another on every measure meets any need that the other does. So the
// list is read and sifted with no thought for the needs, and only its finalists are looked at here.
import ./catalog { Listing }
import ./needs { Needs }
import ./shortlist

pub fn narrow(edit finalists: List<Listing>, needs: Needs) {
  finalists.retain(listing => needs.fits(listing.tent))
  if finalists.all(listing => needs.counted(listing.tent) == listing.tent) { return }

  // No finalist beats another on real amounts, so those whose counted amounts tie all stay.
  stays = shortlist.sift(finalists.map(listing => needs.counted(listing.tent)))
  for at, listing in take replace(edit finalists, []) {
    if stays[at] { finalists.push(listing) }
  }
}
