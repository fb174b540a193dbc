// What a receipt holds, and its bytes. A change to either needs a new version in envelope.stet.
//
// Fields are written in order. A number takes 8 bytes, big-endian, and a count of records takes 16.
// A case is its index, a list or a text starts with its size, and an optional with 0 or 1.
//
// The bytes module would be shorter. But it only promises the same bytes within one build, and each
// program that imports this package would have to `stet accept` these types before a release.
part proofs/receipt

import cursor { Cursor }
import ./configuration { Configuration }
import ./envelope
import ./order { Outline }
import ./refusal { Refusal }
import ./runs { Share }
import ./spans { Position, Span }
import ./workers { Worker, WorkerCount }

pub type Kind = grouping | sort | merge

pub data Receipt {
  kind: Kind,
  stage: Text,
  configuration: Configuration,
  seed: u64,
  worker: Worker,
  workers: WorkerCount,
  entered: Side,
  left: Side,
  output: Outline,
  // A merge's worker has a share of each run that it saw.
  shares: List<Share>,
}

// The moduli are left out, since they follow from the plan.
pub data Side { count: i128, buckets: List<[u64; 4]> }

pub fn Receipt.write(self) -> List<u8> {
  claim spells(result, self)

  var out = List<u8>()
  put_int(edit out, Int(@kind))
  put_text(edit out, @stage)
  put_int(edit out, Int(@configuration))
  out.put_be64(@seed)
  put_int(edit out, @worker)
  put_int(edit out, @workers)
  put_side(edit out, @entered)
  put_side(edit out, @left)
  put_outline(edit out, @output)
  put_shares(edit out, @shares)
  envelope.wrap(out)
}

// No list is given room for the size that it's said to have, since that may be forged.
pub fn Receipt.read(written: [u8]) -> Receipt fails Refusal {
  claim never panics
  claim if not envelope.is_intact(written) { fails :damaged }
  claim every receipt: Receipt {
    if spells(written, receipt) { succeeds and result == receipt }
  }

  var input = cursor.new(envelope.unwrap(written))
  kind = Kind.all.get(read_int(edit input)) else fail :damaged
  stage = read_text(edit input)
  configuration = Configuration.all.get(read_int(edit input)) else fail :damaged
  seed = read_word(edit input)
  worker = Worker.of(read_int(edit input)) else fail :damaged
  workers = WorkerCount.of(read_int(edit input)) else fail :damaged
  entered = read_side(edit input)
  left = read_side(edit input)
  output = read_outline(edit input)
  shares = read_shares(edit input)
  if not input.is_at_end() { fail :damaged }
  Receipt { kind, stage, configuration, seed, worker, workers, entered, left, output, shares }
}

fn put_shares(edit out: List<u8>, shares: [Share]) {
  claim out == old out + shares_bytes(shares)

  put_int(edit out, shares.size)
  for at, share in shares {
    invariant out == old out + int_bytes(shares.size) + shares[..at].flat_map(share_bytes)

    put_share(edit out, share)
  }
}

fn read_shares(edit input: Cursor) -> List<Share> fails Refusal {
  claim every shares: List<Share> {
    if (old input.rest).starts_with(shares_bytes(shares)) {
      succeeds and result == shares and old input.rest == shares_bytes(shares) + input.rest
    }
  }

  size = read_size(edit input)
  var found = List<Share>()
  for at in 0..size {
    invariant every shares: List<Share> {
      if (old input.rest).starts_with(shares_bytes(shares)) {
        size == shares.size
          and found == shares[..at]
          and old input.rest == int_bytes(size) + shares[..at].flat_map(share_bytes) + input.rest
      }
    }

    found.push(read_share(edit input))
  }

  found
}

fn put_share(edit out: List<u8>, share: Share) {
  claim out == old out + share_bytes(share)

  put_int(edit out, share.run)
  put_outline(edit out, share.outline)
}

fn read_share(edit input: Cursor) -> Share fails Refusal {
  claim every share: Share {
    if (old input.rest).starts_with(share_bytes(share)) {
      succeeds and result == share and old input.rest == share_bytes(share) + input.rest
    }
  }

  Share { run: read_int(edit input), outline: read_outline(edit input) }
}

fn put_outline(edit out: List<u8>, outline: Outline) {
  claim out == old out + outline_bytes(outline)

  put_spans(edit out, outline.spans)
  put_optional(edit out, outline.reused_at)
  put_optional(edit out, outline.misplaced_at)
}

fn read_outline(edit input: Cursor) -> Outline fails Refusal {
  claim every outline: Outline {
    if (old input.rest).starts_with(outline_bytes(outline)) {
      succeeds and result == outline and old input.rest == outline_bytes(outline) + input.rest
    }
  }

  Outline {
    spans: read_spans(edit input),
    reused_at: read_optional(edit input),
    misplaced_at: read_optional(edit input),
  }
}

fn put_spans(edit out: List<u8>, spans: [Span]) {
  claim out == old out + spans_bytes(spans)

  put_int(edit out, spans.size)
  for at, span in spans {
    invariant out == old out + int_bytes(spans.size) + spans[..at].flat_map(span_bytes)

    put_span(edit out, span)
  }
}

fn read_spans(edit input: Cursor) -> List<Span> fails Refusal {
  claim every spans: List<Span> {
    if (old input.rest).starts_with(spans_bytes(spans)) {
      succeeds and result == spans and old input.rest == spans_bytes(spans) + input.rest
    }
  }

  size = read_size(edit input)
  var found = List<Span>()
  for at in 0..size {
    invariant every spans: List<Span> {
      if (old input.rest).starts_with(spans_bytes(spans)) {
        size == spans.size
          and found == spans[..at]
          and old input.rest == int_bytes(size) + spans[..at].flat_map(span_bytes) + input.rest
      }
    }

    found.push(read_span(edit input))
  }

  found
}

fn put_span(edit out: List<u8>, span: Span) {
  claim out == old out + span_bytes(span)

  put_int(edit out, span.start)
  put_int(edit out, span.end)
  put_int(edit out, span.first_key)
  put_int(edit out, span.last_key)
}

fn read_span(edit input: Cursor) -> Span fails Refusal {
  claim every span: Span {
    if (old input.rest).starts_with(span_bytes(span)) {
      succeeds and result == span and old input.rest == span_bytes(span) + input.rest
    }
  }

  Span {
    start: Position.of(read_int(edit input)) else fail :damaged,
    end: read_int(edit input),
    first_key: read_int(edit input),
    last_key: read_int(edit input),
  }
}

fn put_side(edit out: List<u8>, side: Side) {
  claim out == old out + side_bytes(side)

  put_int(edit out, Int(side.count >> 64))
  out.put_be64(u64.wrap(side.count))
  put_layers(edit out, side.buckets)
}

fn read_side(edit input: Cursor) -> Side fails Refusal {
  claim every side: Side {
    if (old input.rest).starts_with(side_bytes(side)) {
      succeeds and result == side and old input.rest == side_bytes(side) + input.rest
    }
  }

  count = (i128(read_int(edit input)) << 64) + read_word(edit input)
  Side { count, buckets: read_layers(edit input) }
}

fn put_layers(edit out: List<u8>, layers: [[u64; 4]]) {
  claim out == old out + layers_bytes(layers)

  put_int(edit out, layers.size)
  for at, layer in layers {
    invariant out == old out + int_bytes(layers.size) + layers[..at].flat_map(layer_bytes)

    put_layer(edit out, layer)
  }
}

fn read_layers(edit input: Cursor) -> List<[u64; 4]> fails Refusal {
  claim every layers: List<[u64; 4]> {
    if (old input.rest).starts_with(layers_bytes(layers)) {
      succeeds and result == layers and old input.rest == layers_bytes(layers) + input.rest
    }
  }

  size = read_size(edit input)
  var found = List<[u64; 4]>()
  for at in 0..size {
    invariant every layers: List<[u64; 4]> {
      if (old input.rest).starts_with(layers_bytes(layers)) {
        size == layers.size
          and found == layers[..at]
          and old input.rest == int_bytes(size) + layers[..at].flat_map(layer_bytes) + input.rest
      }
    }

    found.push(read_layer(edit input))
  }

  found
}

fn put_layer(edit out: List<u8>, layer: [u64; 4]) {
  claim out == old out + layer_bytes(layer)

  for word in layer { out.put_be64(word) }
}

fn read_layer(edit input: Cursor) -> [u64; 4] fails Refusal {
  claim every layer: [u64; 4] {
    if (old input.rest).starts_with(layer_bytes(layer)) {
      succeeds and result == layer and old input.rest == layer_bytes(layer) + input.rest
    }
  }

  [read_word(edit input), read_word(edit input), read_word(edit input), read_word(edit input)]
}

fn put_text(edit out: List<u8>, text: Str) {
  claim out == old out + text_bytes(text)

  put_int(edit out, text.size)
  out.extend(text)
}

fn read_text(edit input: Cursor) -> Text fails Refusal {
  claim every text: Text {
    if (old input.rest).starts_with(text_bytes(text)) {
      succeeds and result == text and old input.rest == text_bytes(text) + input.rest
    }
  }

  size = read_size(edit input)
  bytes = input.bytes(size) catch _ { fail :damaged }
  copy (bytes.utf8() else fail :damaged)
}

fn put_optional(edit out: List<u8>, optional: Int?) {
  claim out == old out + optional_bytes(optional)

  put_int(edit out, if optional is none { 0 } else { 1 })
  if optional is some(number) { put_int(edit out, number) }
}

fn read_optional(edit input: Cursor) -> Int? fails Refusal {
  claim every optional: Int? {
    if (old input.rest).starts_with(optional_bytes(optional)) {
      succeeds and result == optional and old input.rest == optional_bytes(optional) + input.rest
    }
  }

  match read_int(edit input) {
    0 => none
    1 => read_int(edit input)
    else => fail :damaged
  }
}

fn put_int(edit out: List<u8>, number: Int) {
  claim out == old out + int_bytes(number)

  out.put_be64(u64.wrap(number))
}

fn read_int(edit input: Cursor) -> Int fails Refusal {
  claim every number: Int {
    if (old input.rest).starts_with(int_bytes(number)) {
      succeeds and result == number and old input.rest == int_bytes(number) + input.rest
    }
  }

  Int.wrap(read_word(edit input))
}

fn read_size(edit input: Cursor) -> Size fails Refusal {
  Size.of(read_int(edit input)) else fail :damaged
}

fn read_word(edit input: Cursor) -> u64 fails Refusal {
  claim every word: u64 {
    if (old input.rest).starts_with(word_bytes(word)) {
      succeeds and result == word and old input.rest == word_bytes(word) + input.rest
    }
  }

  input.be64() catch _ { fail :damaged }
}
