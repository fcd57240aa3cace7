test "one odd word, in each place of two groups and the records after them" {
  for bits in [u16(0x0001), 0x83ff, 0x7c00, 0xffff] {
    for place in 0..33 {
      var body = List.filled(11 * 6 + 5, u8(0x3c))
      body.store_le16(2 * place, bits)
      expect classify(body) == List.filled_by(11, i => i == place / 3 and place % 3 != 2)
    }
  }
}

test "the patterns beside the rejected ones are kept" {
  for bits in [u16(0x0000), 0x8000, 0x0400, 0x8400, 0x7bff, 0xfbff] {
    expect classify(bits.le_bytes().repeat(3 * 5)) == List.filled(5, false)
  }
}
