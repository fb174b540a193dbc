test "any receipt reads back" (receipt: Receipt) { expect Receipt.read(receipt.write()) == receipt }

test "contents that end too soon or go on too long are damaged" (receipt: Receipt, cut: Size) {
  contents = copy envelope.unwrap(receipt.write())
  expect Receipt.read(envelope.wrap(contents[..cut % contents.size])) fails :damaged
  expect Receipt.read(envelope.wrap(contents + [0])) fails :damaged
}
