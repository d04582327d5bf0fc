// The names that --why gave, with probes that let vector code rule out most rows.
//
// If a name starts with ASCII, its canonical form starts with the same bytes in lower case, except
// that the last may combine with what follows, and that a run of spaces becomes one. So any other
// difference there rules the name out. CSV doubles a quote, so only the bytes before one are
// compared.
import ./name_set { NameSet }

// A probe compares up to seven bytes of a word, and the eighth shows whether those can be trusted.
const probe_size = 7

const each_byte: u64 = 0x0101_0101_0101_0101
const top_bits: u64 = 0x80 * each_byte

// `mask` covers the form's bytes from `offset` on. `next_byte` covers the one after the form's
// last, if that's in this probe, and `comma` has a comma there.
//
// Setting `case_bits` makes capitals small where the form has letters. `gaps` has the top bit of
// each of the form's spaces, and of each byte that follows one.
pub data Probe {
  offset: Size,
  bytes: u64,
  mask: u64,
  next_byte: u64,
  comma: u64,
  case_bits: u64,
  gaps: u64,
}

// A row is read closely if all the probes in any one of the lists allow it.
pub type AskedNames { pub readonly set: NameSet, pub readonly probes: List<List<Probe>> }

// With more names than this, it's quicker to read every row closely than to probe for each name.
const max_probed_names = 128

pub fn AskedNames.new(names: [Text]) -> AskedNames {
  set = NameSet(names)
  if set.forms.size > max_probed_names { return AskedNames { set, probes: [[]] } }
  AskedNames { probes: set.forms.map(form => probes_for(form)), set }
}

fn probes_for(form: Str) -> List<Probe> {
  (known, _) = form.bytes.cut('"')
  var probes = List<Probe>()
  for offset in 0..=known.size by probe_size {
    part = known[offset..].first_items(probe_size)
    past_part = u64(1) << (8 * part.size)
    past_form = if part.size < probe_size { past_part } else { 0 }
    var case_bits: u64 = 0, gaps: u64 = 0
    for at, byte in part {
      if byte.is_letter() { case_bits |= u64(0x20) << (8 * at) }
      if byte == ' ' or known[..offset + at].ends_with(" ") { gaps |= u64(0x80) << (8 * at) }
    }

    probes.push(Probe {
      offset,
      bytes: part.load_le64_padded() | case_bits,
      mask: past_part - 1,
      next_byte: 0xff * past_form,
      comma: ',' * past_form,
      case_bits,
      gaps,
    })
  }

  probes
}

// `word` has the eight bytes from `offset`, in a name that doesn't start with a space. After the
// form, the name can only have a space, a quote or its end, and none of those is above the comma.
pub inline fn Probe.allows(self, word: u64) -> Bool {
  (@differences(word) == 0) & (word & @next_byte <= @comma)
}

// If this is true of a name's word, neither that one nor a later one can rule the name out. Either
// it isn't ASCII, or its first difference from the form may be a tab or a second space.
pub inline fn Probe.cannot_tell(self, word: u64) -> Bool {
  differences = @differences(word)
  differing = (differences | (differences +% 0x7f * each_byte)) & top_bits
  first_differing = differing & (0 -% differing)
  above_space = word +% (0x7f - ' ') * each_byte
  (word & top_bits) | (first_differing & @gaps & ~above_space) != 0
}

inline fn Probe.differences(self, word: u64) -> u64 { ((word | @case_bits) ^ @bytes) & @mask }
