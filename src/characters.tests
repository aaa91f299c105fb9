test "just the letters and the marks are alphabetic" {
  set_time_limit(120s)
  for code in 0..=0x10ffff {
    c = Char.of(u32(code)) else continue
    expect is_alphabetic(c) == (unicode.category(c).label[0] is 'L' | 'M')
  }
}
