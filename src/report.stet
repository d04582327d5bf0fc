// Puts the results into words.
import printf
import ./catalog { Catalog, Incomplete, Listing }
import ./name_set { NameSet }
import ./needs { Needs }
import ./spelling
import ./tent { Amount, Measure }
import ./trip { Loosening }
import ./verdicts { Judge, Verdict }

// The header and the surviving rows, as CSV that can be read again.
pub fn shortlist_csv(list: Catalog) -> Text {
  var output = copy list.header
  for listing in list.finalists { output.add(listing.row) }
  output
}

pub data UnknownTent { name: Text }

// Says what became of each listing with each of these names, which `list` has to have been read
// for. The finalists have to be those for these needs, with these tents sold out.
pub fn explain(list: Catalog, names: [Text], needs: Needs, sold_out: NameSet) -> Text {
  answers = answers_by_name(list, names, needs, sold_out)
  var output = ""
  for name in names {
    answer = answers[spelling.canonical(name)]
    if answer.is_empty() { fail UnknownTent { name } }
    output.add(answer)
  }

  output
}

// A name that no listing has gets an empty answer.
fn answers_by_name(
  list: Catalog,
  names: [Text],
  needs: Needs,
  sold_out: NameSet,
) -> Map<Text, Text> {
  var answers = Map<Text, Text>(), judge = Judge(list.finalists, needs, sold_out)
  for name in names { answers[spelling.canonical(name)] = "" }

  for listing in list.asked {
    edit answer =
      answers.get(spelling.canonical(listing.name)) else panic("its name was asked about")
    answer.add(in_words(judge.verdict(listing), listing, list.finalists, needs))
  }

  for listing in list.incomplete {
    edit answer = answers.get(spelling.canonical(listing.name)) else continue
    add_excuse(edit answer, listing)
    answer.add(".\n")
  }

  answers
}

fn in_words(verdict: Verdict, listing: Listing, finalists: [Listing], needs: Needs) -> Text {
  match verdict {
    :sold_out => "{label(listing.name, listing.line)} is sold out.\n"
    :misses_a_limit => misfit(listing, needs)
    :stands => "{label(listing.name, listing.line)} is on the shortlist: no tent beats it.\n"
    :beaten_by(at) => defeat(finalists[at], listing, needs)
  }
}

fn misfit(listing: Listing, needs: Needs) -> Text {
  var text = "{label(listing.name, listing.line)} doesn't fit:\n"
  for measure in Measure.all {
    limit = needs.missed_limit(listing.tent, measure) else continue
    side = if measure.more_is_better { "under" } else { "over" }
    text.add(detail(measure, listing.tent.amount(measure), "is {side} {number(limit)}"))
  }

  text
}

fn defeat(winner: Listing, loser: Listing, needs: Needs) -> Text {
  var text = "{label(winner.name, winner.line)} beats {label(loser.name, loser.line)}:\n"
  for measure in Measure.all {
    (won, lost) = (winner.tent.amount(measure), loser.tent.amount(measure))
    are_enough = needs.is_enough(won, measure) and needs.is_enough(lost, measure)
    remark = if are_enough { " (both enough)" } else { "" }
    comparison = if won == lost { "for both" } else { "against {number(lost)}{remark}" }
    text.add(detail(measure, won, comparison))
  }

  text
}

fn detail(measure: Measure, amount: Amount, comparison: Str) -> Text {
  "  {measure.name.pad_end(13)}  {number(amount)} {comparison}\n"
}

fn number(amount: Amount) -> Text { amount.text().without_trailing_zeros() }

// Every line on standard error starts with this.
pub const prefix = "tents: "

pub fn incomplete_warnings(listings: [Incomplete]) -> Text {
  var text = ""
  for listing in listings {
    text.add(prefix)
    add_excuse(edit text, listing)
    text.add("\n")
  }

  text
}

// A shop may write 0 for an amount that it doesn't know, and that beats any real price or weight.
pub fn zero_warnings(finalists: [Listing]) -> Text {
  var text = ""
  for listing in finalists {
    zeros = match (listing.tent.price == 0, listing.tent.weight == 0) {
      (true, true) => "a price and a weight"
      (true, false) => "a price"
      (false, true) => "a weight"
      (false, false) => continue
    }

    text.add(
      "{prefix}{label(listing.name, listing.line)} has {zeros} of 0, which may mean unknown\n"
    )
  }

  text
}

pub fn nothing_fits(advice: [Loosening]) -> Text {
  var text = "{prefix}no tent fits\n"
  for loosening in advice {
    Loosening { measure, limit, shown } = loosening
    bound = if measure.more_is_better { "min" } else { "max" }
    option = "--{bound}-{measure.name} {number(limit)}"
    text.add("{prefix}with {option}, {label(shown.name, shown.line)} would fit\n")
  }

  text
}

fn add_excuse(edit text: Text, listing: Incomplete) {
  add_label(edit text, listing.name, listing.line)
  var lead = " wasn't compared, because it has no "
  for at, heading in catalog.headings {
    if listing.lacks(at) {
      text.add("{lead}{heading}")
      lead = " or "
    }
  }
}

fn label(name: Str, line: Size) -> Text {
  var text = ""
  add_label(edit text, name, line)
  text
}

// Names needn't be unique, so the line is given too. They come from strangers, and so mustn't be
// able to control the terminal.
fn add_label(edit text: Text, name: Str, line: Size) {
  if name.is_empty() {
    text.add("line {line}")
  } else {
    text.add("{printf.replace_control_chars(name)} (line {line})")
  }
}
