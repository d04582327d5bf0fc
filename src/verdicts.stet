// Decides what became of a complete listing, for --why.
import ./catalog { Listing }
import ./name_set { NameSet }
import ./needs { Needs }
import ./shortlist
import ./tent { Tent }

// A winner is given by its position among the finalists.
pub type Verdict = sold_out | misses_a_limit | stands | beaten_by(Size)

// `standing` has the finalists' tents. `named` saves going through a winner's ties again for each
// listing that it beats, by keeping the position of the one to name under that of the first.
pub type Judge {
  finalists: [Listing],
  needs: Needs,
  sold_out: read NameSet,
  standing: Set<Tent>,
  named: Map<Size, Size> = Map(),
}

// The finalists have to be those for these needs, with these tents sold out.
pub fn Judge.new(finalists: [Listing], needs: Needs, sold_out: NameSet) -> Judge {
  Judge { finalists, needs, sold_out, standing: Set.of(finalists.map(finalist => finalist.tent)) }
}

pub fn Judge.verdict(edit self, listing: Listing) -> Verdict {
  if @sold_out.has(listing.name) { return :sold_out }
  if not @needs.fits(listing.tent) { return :misses_a_limit }
  if @standing.has(listing.tent) { return :stands }
  :beaten_by(@winner_to_name(listing.tent))
}

fn Judge.winner_to_name(edit self, loser: Tent) -> Size {
  first = find_winner(@finalists, loser, @needs) else panic("a finalist beats every dropped tent")
  @named.get_or_insert_by(first, () => shortlist.one_to_name(@finalists, first))
}

// Returns the position of the first candidate that beats the loser.
fn find_winner(candidates: [Listing], loser: Tent, needs: Needs) -> Size? {
  claim (result is none)
    == every candidate in candidates { not needs.prefers(candidate.tent, loser) }
  claim if result is some(at) {
    at < candidates.size and needs.prefers(candidates[at].tent, loser)
  }

  claim if result is some(at) {
    every earlier in candidates[..at] { not needs.prefers(earlier.tent, loser) }
  }

  // A winner has to reach the loser's counted amounts, which is much quicker to test.
  bar = needs.counted(loser)
  candidates.find_where(
    candidate => candidate.tent.is_as_good_as(bar) and needs.prefers(candidate.tent, loser)
  )
}
