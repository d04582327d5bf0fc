// The names that --sold-out gave.
import unicode

pub type SoldOut { keys: Set<Text> }

pub fn SoldOut.new(names: [Text]) -> SoldOut {
  SoldOut { keys: Set.of(names.map(name => unicode.name_key(name))) }
}

// With no names, this doesn't spend time on making a key.
pub fn SoldOut.has(self, name: Str) -> Bool {
  not @keys.is_empty() and @keys.has(unicode.name_key(name))
}
