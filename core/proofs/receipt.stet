// The bytes of each part of a receipt. Its writer claims to append those, and its reader claims
// that if they come next, it returns the same value and moves past them.
part of receipt

// Whether some bytes are this receipt's.
pub spec fn spells(written: [u8], receipt: Receipt) -> Bool {
  opaque

  claim if result { envelope.is_intact(written) }

  envelope.holds(written, receipt_bytes(receipt))
}

spec fn receipt_bytes(receipt: Receipt) -> [u8] {
  int_bytes(Int(receipt.kind))
    + text_bytes(receipt.stage)
    + int_bytes(Int(receipt.configuration))
    + word_bytes(receipt.seed)
    + int_bytes(receipt.worker)
    + int_bytes(receipt.workers)
    + side_bytes(receipt.entered)
    + side_bytes(receipt.left)
    + outline_bytes(receipt.output)
    + shares_bytes(receipt.shares)
}

spec fn shares_bytes(shares: [Share]) -> [u8] {
  opaque

  int_bytes(shares.size) + shares.flat_map(share_bytes)
}

spec fn share_bytes(share: Share) -> [u8] { int_bytes(share.run) + outline_bytes(share.outline) }

spec fn outline_bytes(outline: Outline) -> [u8] {
  opaque

  spans_bytes(outline.spans)
    + optional_bytes(outline.reused_at)
    + optional_bytes(outline.misplaced_at)
}

spec fn spans_bytes(spans: [Span]) -> [u8] { int_bytes(spans.size) + spans.flat_map(span_bytes) }

spec fn span_bytes(span: Span) -> [u8] {
  int_bytes(span.start) + int_bytes(span.end) + int_bytes(span.first_key) + int_bytes(span.last_key)
}

spec fn side_bytes(side: Side) -> [u8] {
  opaque

  int_bytes(Int(side.count >> 64)) + word_bytes(u64.wrap(side.count)) + layers_bytes(side.buckets)
}

spec fn layers_bytes(layers: [[u64; 4]]) -> [u8] {
  int_bytes(layers.size) + layers.flat_map(layer_bytes)
}

spec fn layer_bytes(layer: [u64; 4]) -> [u8] {
  word_bytes(layer[0]) + word_bytes(layer[1]) + word_bytes(layer[2]) + word_bytes(layer[3])
}

spec fn text_bytes(text: Str) -> [u8] {
  opaque

  int_bytes(text.size) + text.bytes
}

spec fn optional_bytes(optional: Int?) -> [u8] {
  if optional is some(number) { int_bytes(1) + int_bytes(number) } else { int_bytes(0) }
}

spec fn int_bytes(number: Int) -> [u8] {
  opaque

  word_bytes(u64.wrap(number))
}

spec fn word_bytes(word: u64) -> [u8] {
  opaque

  big_endian_bytes(Int(word), 8)
}
