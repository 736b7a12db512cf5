test "only direction marks and spaces of no width are invisible" {
  var codes = List<Text>()
  for code in 0..=0x10ffff {
    c = Char.of(u32(code)) else continue
    if visible("a{c}b") != "a{c}b" {
      expect visible("a{c}b") == "ab"
      codes.push(code.hex(4))
    }
  }

  expect codes.join(" ")
    == "061c 200b 200e 200f 202a 202b 202c 202d 202e 2060 2066 2067 2068 2069 feff"
}
