// The names that --sold-out gave.
import ./catalog { Listing }
import ./spelling

pub type SoldOut { forms: Set<Text> }

pub fn SoldOut.new(names: [Text]) -> SoldOut {
  claim every name: Str {
    result.has(name) == any given in names { spelling.canonical(given) == spelling.canonical(name) }
  }

  SoldOut { forms: Set.of(names.map(name => spelling.canonical(name))) }
}

// With no names, this doesn't spend time on making a form.
pub fn SoldOut.has(self, name: Str) -> Bool {
  not @forms.is_empty() and @forms.has(spelling.canonical(name))
}

pub spec fn SoldOut.has_none_of(self, listings: [Listing]) -> Bool {
  every listing in listings { not @forms.has(spelling.canonical(listing.name)) }
}
