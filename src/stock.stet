// The names that --sold-out gave.
import unicode
import ./catalog { Listing }

pub type SoldOut { keys: Set<Text> }

pub fn SoldOut.new(names: [Text]) -> SoldOut {
  claim every name: Str {
    result.has(name) == any given in names { unicode.name_key(given) == unicode.name_key(name) }
  }

  SoldOut { keys: Set.of(names.map(name => unicode.name_key(name))) }
}

// With no names, this doesn't spend time on making a key.
pub fn SoldOut.has(self, name: Str) -> Bool {
  not @keys.is_empty() and @keys.has(unicode.name_key(name))
}

pub spec fn SoldOut.has_none_of(self, listings: [Listing]) -> Bool {
  every listing in listings { not @keys.has(unicode.name_key(listing.name)) }
}
