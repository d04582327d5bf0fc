// Puts the results into words.
import printf
import ./catalog { Catalog, Incomplete, Listing }
import ./needs { Needs }
import ./shortlist
import ./spelling
import ./stock { SoldOut }
import ./tent { Amount, Measure, Tent }
import ./trip { Loosening }

// The header and the surviving rows, as CSV that can be read again.
pub fn shortlist_csv(list: Catalog) -> Text {
  var output = copy list.header
  for listing in list.finalists { output.add(listing.row) }
  output
}

pub data UnknownTent { name: Text }

// Says what became of each listing with each of these names, which `list` has to have been read
// for. The finalists have to be those for these needs, with these tents sold out.
pub fn explain(list: Catalog, names: [Text], needs: Needs, sold_out: SoldOut) -> Text {
  kept = list.finalists
  standing = Set.of(kept.map(finalist => finalist.tent))
  var answers = Map<Text, Text>()
  for name in names { answers[spelling.key(name)] = "" }

  // This saves going through a winner's ties again for each listing that it beats.
  var named = Map<Size, Size>()
  for listing in list.asked {
    edit answer = answers.get(spelling.key(listing.name)) else panic("its name was asked about")
    if sold_out.has(listing.name) {
      answer.add("{label(listing.name, listing.line)} is sold out.\n")
    } else if not needs.fits(listing.tent) {
      answer.add(misfit(listing, needs))
    } else if standing.has(listing.tent) {
      answer.add("{label(listing.name, listing.line)} is on the shortlist: no tent beats it.\n")
    } else {
      at = find_winner(kept, listing.tent, needs) else panic("a finalist beats every dropped tent")
      winner = named.get_or_insert_by(at, () => shortlist.one_to_name(kept, at))
      answer.add(defeat(kept[winner], listing, needs))
    }
  }

  for listing in list.incomplete {
    edit answer = answers.get(spelling.key(listing.name)) else continue
    add_excuse(edit answer, listing)
    answer.add(".\n")
  }

  var output = ""
  for name in names {
    answer = answers[spelling.key(name)]
    if answer.is_empty() { fail UnknownTent { name } }
    output.add(answer)
  }

  output
}

// Returns the position of the first candidate that beats the loser.
fn find_winner(candidates: [Listing], loser: Tent, needs: Needs) -> Size? {
  claim (result is none)
    == every candidate in candidates { not needs.prefers(candidate.tent, loser) }
  claim if result is some(at) {
    at < candidates.size and needs.prefers(candidates[at].tent, loser)
  }

  claim if result is some(at) {
    every earlier in candidates[..at] { not needs.prefers(earlier.tent, loser) }
  }

  // A winner has to reach the loser's counted amounts, which is much quicker to test.
  bar = needs.counted(loser)
  candidates.find_where(
    candidate => candidate.tent.is_as_good_as(bar) and needs.prefers(candidate.tent, loser)
  )
}

fn misfit(listing: Listing, needs: Needs) -> Text {
  var text = "{label(listing.name, listing.line)} doesn't fit:\n"
  for measure in Measure.all {
    limit = needs.missed_limit(listing.tent, measure) else continue
    side = if measure.more_is_better { "under" } else { "over" }
    text.add(detail(measure, listing.tent.amount(measure), "is {side} {number(limit)}"))
  }

  text
}

fn defeat(winner: Listing, loser: Listing, needs: Needs) -> Text {
  var text = "{label(winner.name, winner.line)} beats {label(loser.name, loser.line)}:\n"
  for measure in Measure.all {
    (won, lost) = (winner.tent.amount(measure), loser.tent.amount(measure))
    are_enough = needs.is_enough(won, measure) and needs.is_enough(lost, measure)
    remark = if are_enough { " (both enough)" } else { "" }
    comparison = if won == lost { "for both" } else { "against {number(lost)}{remark}" }
    text.add(detail(measure, won, comparison))
  }

  text
}

fn detail(measure: Measure, amount: Amount, comparison: Str) -> Text {
  "  {measure.name.pad_end(13)}  {number(amount)} {comparison}\n"
}

fn number(amount: Amount) -> Text { amount.text().without_trailing_zeros() }

// Every line on standard error starts with this.
pub const prefix = "tents: "

pub fn incomplete_warnings(listings: [Incomplete]) -> Text {
  var text = ""
  for listing in listings {
    text.add(prefix)
    add_excuse(edit text, listing)
    text.add("\n")
  }

  text
}

// A shop may write 0 for an amount that it doesn't know, and that beats any real price or weight.
pub fn zero_warnings(finalists: [Listing]) -> Text {
  var text = ""
  for listing in finalists {
    zeros = match (listing.tent.price == 0, listing.tent.weight == 0) {
      (true, true) => "a price and a weight"
      (true, false) => "a price"
      (false, true) => "a weight"
      (false, false) => continue
    }

    text.add(
      "{prefix}{label(listing.name, listing.line)} has {zeros} of 0, which may mean unknown\n"
    )
  }

  text
}

pub fn nothing_fits(advice: [Loosening]) -> Text {
  var text = "{prefix}no tent fits\n"
  for loosening in advice {
    Loosening { measure, limit, shown } = loosening
    bound = if measure.more_is_better { "min" } else { "max" }
    option = "--{bound}-{measure.name} {number(limit)}"
    text.add("{prefix}with {option}, {label(shown.name, shown.line)} would fit\n")
  }

  text
}

fn add_excuse(edit text: Text, listing: Incomplete) {
  add_label(edit text, listing.name, listing.line)
  var lead = " wasn't compared, because it has no "
  for at, heading in catalog.headings {
    if listing.is_blank(at) {
      text.add("{lead}{heading}")
      lead = " or "
    }
  }
}

fn label(name: Str, line: Size) -> Text {
  var text = ""
  add_label(edit text, name, line)
  text
}

// Names needn't be unique, so the line is given too. They come from strangers, and so mustn't be
// able to control the terminal.
fn add_label(edit text: Text, name: Str, line: Size) {
  if name.is_empty() {
    text.add("line {line}")
  } else {
    text.add("{printf.replace_control_chars(name)} (line {line})")
  }
}
