// Sees past the differences in text that a reader can't see.
import unicode

pub inline fn is_invisible(c: Char) -> Bool {
  c is '\u{ad}' | '\u{200b}'..='\u{200f}' | '\u{2060}' | '\u{feff}'
}

// Unlike `Str.is_blank`, this knows all of the invisible characters. The first byte usually tells.
pub inline fn is_blank(cell: Str) -> Bool {
  cell.get(0) is not some('!'..='~') and is_all_unseen(cell)
}

fn is_all_unseen(cell: Str) -> Bool { cell.chars.all(c => is_unseen(c)) }

// The cell without its invisible characters, and with one plain space between its words.
pub fn tidied(cell: Str) -> Text {
  var text = "", is_after_gap = false
  text.reserve(cell.size)
  for c in cell.chars {
    if c.is_space() {
      is_after_gap = not text.is_empty()
    } else if not is_invisible(c) {
      if is_after_gap { text.push(' ') }
      text.push_char(c)
      is_after_gap = false
    }
  }

  text
}

// Two names are the same tent's if they have the same canonical form.
pub fn canonical(name: Str) -> Text {
  if is_tidy(name) { unicode.name_key(name) } else { unicode.name_key(tidied(name)) }
}

// Most names are, and needn't be copied. A space at the end is left to `name_key`.
fn is_tidy(name: Str) -> Bool {
  var previous: Char = ' '
  for c in name.chars {
    if is_unseen(c) and (c != ' ' or previous == ' ') { return false }
    previous = c
  }

  true
}

// The ranges rule out most letters quickly.
inline fn is_unseen(c: Char) -> Bool {
  c is not '!'..='~' | '\u{3001}'..='\u{fefe}' and (c.is_space() or is_invisible(c))
}
