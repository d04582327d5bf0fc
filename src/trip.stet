// Cuts the ordinary shortlist down to the one for a trip.
//
// A tent that's as good as another on every measure meets any need that the other does. So the
// list is read and sifted with no thought for the needs, and only its finalists are looked at here.
import ./catalog { Listing }
import ./needs { Needs }

pub fn narrow(edit finalists: List<Listing>, needs: Needs) {
  finalists.retain(listing => needs.fits(listing.tent))
}
