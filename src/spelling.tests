import ./samples

test "just the listed characters are invisible, and any space parts two words" {
  for code in 0..0x1_0000 {
    c = Char.of(u32(code)) else continue
    expected = if samples.invisibles.has("{c}") {
      "ab"
    } else if c.is_space() {
      "a b"
    } else {
      "{c}a{c}{c}b{c}"
    }

    expect tidied("{c}a{c}{c}b{c}") == expected
    expect is_blank("{c}{c}") == (c.is_space() or samples.invisibles.has("{c}"))
    expect canonical("a{c}b") == unicode.name_key(tidied("a{c}b"))
  }
}

// An invisible character doesn't come between a letter and its accent.
expect canonical("Cafe\u{200b}\u{301}") == canonical("CAF\u{c9}")
