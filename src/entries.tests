// Unicode's White_Space characters, and the three spaces that have no width.
fn is_listed_space(c: Char) -> Bool {
  Int(c) is 0x09..=0x0d | 0x20 | 0x85 | 0xa0 | 0x1680 | 0x2000..=0x200a | 0x2028 | 0x2029 | 0x202f
    | 0x205f | 0x3000 | 0x200b | 0x2060 | 0xfeff
}

test "a name can begin or end with any character but a space, and have any inside it" {
  for code in 0..=0x10ffff {
    c = Char.of(u32(code)) else continue
    expect is_name("{c}A") == not is_listed_space(c)
    expect is_name("A{c}") == not is_listed_space(c)
    expect is_name("A{c}A")
  }
}
