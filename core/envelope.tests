// Changes one byte, and mends the checksum.
fn forged(take receipt: List<u8>, at: Size, byte: u8) -> List<u8> {
  receipt[at] = byte
  receipt.truncate(receipt.size - checksum_size)
  receipt.put_le64(crc.crc64(0, receipt))
  receipt
}

test "any contents come back" (contents: List<u8>) { expect unwrap(wrap(contents)) == contents }

test "an envelope that's cut short or lengthened is refused" (contents: List<u8>, extra: u8) {
  receipt = wrap(contents)
  for size in 0..receipt.size { expect unwrap(receipt[..size]) fails :damaged }
  expect unwrap(receipt + [extra]) fails :damaged
  expect unwrap(receipt + receipt) fails :damaged
}

test "any change to one byte is damage, even in the version" {
  receipt = wrap("abc")
  for at in 0..receipt.size {
    for bits in 1..256 {
      var changed = copy receipt
      changed[at] ^= u8(bits)
      expect unwrap(changed) fails :damaged
    }
  }
}

test "a right checksum doesn't make up for a wrong start or size" {
  expect unwrap(forged(wrap("abc"), each(0..version_at), 0xff)) fails :damaged
}

test "an older or a newer version is told from damage" {
  (at, byte) = each((0, u8(version - 1)), (0, u8(version + 1)), (3, u8(1)))
  expect unwrap(forged(wrap("abc"), version_at + at, byte)) fails :other_version
}
