// The name that --why gave, in a form that lets vector code rule out most rows.
//
// If a name starts with ASCII, its key starts with the same bytes in lower case, except that the
// last may combine with what follows. So any other difference there rules the name out. CSV doubles
// a quote, so only the bytes before one are compared.
import unicode

// A probe compares up to seven bytes of a word, and the eighth shows whether those can be trusted.
const probe_size = 7

const top_bits: u64 = 0x8080_8080_8080_8080

// Setting these makes capitals small. It confuses some other bytes too, which only rules out less.
const case_bits: u64 = 0x2020_2020_2020_2020

// `mask` covers the key's bytes from `offset` on. `next_byte` covers the one after the key's last,
// if that's in this probe, and `comma` has a comma there.
pub data Probe { offset: Size, bytes: u64, mask: u64, next_byte: u64, comma: u64 }

pub type Wanted { key: Text, pub readonly probes: List<Probe> }

pub fn Wanted.new(name: Str) -> Wanted {
  key = unicode.name_key(name)
  (known, _) = key.bytes.cut('"')
  var probes = List<Probe>()
  for offset in 0..=known.size by probe_size {
    part = known[offset..].first_items(probe_size)
    past_part = u64(1) << (8 * part.size)
    past_key = if part.size < probe_size { past_part } else { 0 }
    probes.push(Probe {
      offset,
      bytes: part.load_le64_padded() | case_bits,
      mask: past_part - 1,
      next_byte: 0xff * past_key,
      comma: ',' * past_key,
    })
  }

  Wanted { key, probes }
}

pub fn Wanted.matches(self, name: Str) -> Bool { unicode.name_key(name) == @key }

// If this is false of a name's word, neither that one nor a later one can rule the name out.
pub inline fn is_ascii(word: u64) -> Bool { word & top_bits == 0 }

// `word` has the eight bytes from `offset`, in a name that doesn't start with a space. After the
// key, the name can only have a space, a quote or its end, and none of those is above the comma.
pub inline fn Probe.allows(self, word: u64) -> Bool {
  (((word | case_bits) ^ @bytes) & @mask == 0) & (word & @next_byte <= @comma)
}
