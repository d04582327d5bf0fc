// Puts the results into words.
import printf
import ./catalog { Catalog, Incomplete, Listing }
import ./shortlist

// The header and the surviving rows, as CSV that can be read again.
pub fn shortlist_csv(list: Catalog) -> Text {
  var output = copy list.header
  for listing in finalists(list.listings) { output.add(listing.row) }
  output
}

pub fn set_aside(listing: Incomplete) -> Text {
  "{label(listing.name, listing.line)} wasn't compared, because it has no "
    + listing.blank_columns.join(" or ")
}

// Names needn't be unique, so the line is given too. They come from strangers, and so mustn't be
// able to control the terminal.
fn label(name: Str, line: Size) -> Text {
  if name.is_empty() { "line {line}" } else { "{printf.replace_control_chars(name)} (line {line})" }
}

// The shortlist, cheapest first. The row's text settles ties, so the input's order never shows.
fn finalists(listings: [Listing]) -> List<Listing> {
  var kept = List<Listing>()
  for at, stays in shortlist.sift(listings.map(listing => listing.tent)) {
    if stays { kept.push(listings[at]) }
  }

  kept.sort_by(
    listing => (
      listing.tent.penalty(:price),
      listing.tent.penalty(:weight),
      listing.tent.penalty(:space),
      listing.name[..],
      listing.row[..],
    )
  )

  kept
}
