// The names that --sold-out gave.
import ./catalog { Listing }
import ./spelling

pub type SoldOut { keys: Set<Text> }

pub fn SoldOut.new(names: [Text]) -> SoldOut {
  claim every name: Str {
    result.has(name) == any given in names { spelling.key(given) == spelling.key(name) }
  }

  SoldOut { keys: Set.of(names.map(name => spelling.key(name))) }
}

// With no names, this doesn't spend time on making a key.
pub fn SoldOut.has(self, name: Str) -> Bool {
  not @keys.is_empty() and @keys.has(spelling.key(name))
}

pub spec fn SoldOut.has_none_of(self, listings: [Listing]) -> Bool {
  every listing in listings { not @keys.has(spelling.key(listing.name)) }
}
