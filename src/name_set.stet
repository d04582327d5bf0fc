// The names that an option gave, whether --sold-out or --why.
import ./catalog { Listing }
import ./spelling

pub type NameSet { pub readonly forms: Set<Text> }

pub fn NameSet.new(names: [Text]) -> NameSet {
  claim every name: Str {
    result.has(name) == any given in names { spelling.canonical(given) == spelling.canonical(name) }
  }

  NameSet { forms: Set.of(names.map(name => spelling.canonical(name))) }
}

// With no names, this doesn't spend time on making a canonical form.
pub fn NameSet.has(self, name: Str) -> Bool {
  not @forms.is_empty() and @forms.has(spelling.canonical(name))
}

pub spec fn NameSet.has_none_of(self, listings: [Listing]) -> Bool {
  every listing in listings { not @forms.has(spelling.canonical(listing.name)) }
}
