// Puts the results into words.
import ./catalog { Catalog, Listing }
import ./shortlist

// The header and the surviving rows, as CSV that can be read again.
pub fn shortlist_csv(list: Catalog) -> Text {
  var output = copy list.header
  for listing in finalists(list.listings) { output.add(listing.row) }
  output
}

// The shortlist, cheapest first. The row's text settles ties, so the input's order never shows.
fn finalists(listings: [Listing]) -> List<Listing> {
  var kept = List<Listing>()
  for at, stays in shortlist.sift(listings.map(listing => listing.tent)) {
    if stays { kept.push(listings[at]) }
  }

  kept.sort_by(
    listing => (
      listing.tent.penalty(:price),
      listing.tent.penalty(:weight),
      listing.tent.penalty(:space),
      listing.name[..],
      listing.row[..],
    )
  )

  kept
}
