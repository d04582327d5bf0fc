// What's kept of a list once it has been read.
import ./tent { Tent }

// The columns that are needed: the name, and then `Measure.all`.
pub const headings: [Str; 5] = ["name", "price", "weight", "space", "waterproofing"]

// `row` is the listing as a line of CSV, with the columns that aren't compared too.
pub data Listing { name: Text, line: Size, tent: Tent, row: Text }

// A listing with blank cells can't be compared, so it neither wins nor loses. `blanks` has a bit
// for each of `headings`.
pub data Incomplete { name: Text, line: Size, blanks: u8 }

// Whether the cell under `headings[at]` was blank.
pub fn Incomplete.lacks(self, at: Size) -> Bool { (@blanks >> at) & 1 == 1 }

// All that's kept of a list. The finalists are in the shortlist's order, and the others in the
// list's. `asked` has the complete listings with a name that --why gave.
pub data Catalog {
  header: Text,
  finalists: List<Listing>,
  asked: List<Listing>,
  incomplete: List<Incomplete>,
}
