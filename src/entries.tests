// Unicode's White_Space characters.
fn is_listed_space(c: Char) -> Bool {
  Int(c) is 0x09..=0x0d | 0x20 | 0x85 | 0xa0 | 0x1680 | 0x2000..=0x200a | 0x2028 | 0x2029 | 0x202f
    | 0x205f | 0x3000
}

// Category Cf, as of Unicode 17.
fn is_listed_format(c: Char) -> Bool {
  Int(c) is 0xad | 0x600..=0x605 | 0x61c | 0x6dd | 0x70f | 0x890 | 0x891 | 0x8e2 | 0x180e
    | 0x200b..=0x200f | 0x202a..=0x202e | 0x2060..=0x2064 | 0x2066..=0x206f | 0xfeff
    | 0xfff9..=0xfffb | 0x110bd | 0x110cd | 0x13430..=0x1343f | 0x1bca0..=0x1bca3
    | 0x1d173..=0x1d17a | 0xe0001 | 0xe0020..=0xe007f
}

fn expect_every_kind_of_name(name: Str, is_allowed: Bool) {
  expect (Design.of(name) is not none) == is_allowed
  expect (ShopId.of(name) is not none) == is_allowed
  expect (SeasonId.of(name) is not none) == is_allowed
  expect (InvoiceId.of(name) is not none) == is_allowed
  expect (ReportId.of(name) is not none) == is_allowed
  expect (OrderId.of(name) is not none) == is_allowed
}

test "a name can't be empty, or just a space" { expect_every_kind_of_name(each("", " "), false) }

test "a name can have any character but a formatting one, or a space at either end" {
  set_time_limit(120s)
  for code in 0..=0x10ffff {
    c = Char.of(u32(code)) else continue
    can_be_at_an_end = not is_listed_format(c) and not is_listed_space(c)
    expect_every_kind_of_name("{c}A", can_be_at_an_end)
    expect_every_kind_of_name("A{c}", can_be_at_an_end)
    expect_every_kind_of_name("A{c}A", not is_listed_format(c))
  }
}
