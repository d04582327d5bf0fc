// The probes rely on this.
test "a key changes only the case of ASCII, and the spaces at its ends" {
  for byte in 0..128 {
    c = Char(u8(byte))
    expect unicode.name_key("x{c}{c}x") == "x{c}{c}x".lower_ascii()
    if byte > ' ' {
      expect unicode.name_key("{c}x{c}") == "{c}x{c}".lower_ascii()
    }
  }
}
