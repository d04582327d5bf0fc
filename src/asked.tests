import ./spelling

// The probes rely on this.
test "a canonical form changes only the case of ASCII, and its spaces" {
  for byte in 0..128 {
    c = Char(u8(byte))
    if c.is_space() {
      expect byte <= ' ' and spelling.canonical("{c}x{c}{c}x{c}") == "x x"
    } else {
      expect spelling.canonical("{c}x{c}{c}x{c}") == "{c}x{c}{c}x{c}".lower_ascii()
    }
  }
}
