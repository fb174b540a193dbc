// What a receipt holds, and its bytes. A change to either needs a new version in envelope.stet.
//
// Fields are written in order. A number takes 8 bytes, big-endian, and a count of records takes 16.
// A case is its index, a list or a text starts with its size, and an optional with 0 or 1.
//
// The bytes module would be shorter. But it only promises the same bytes within one build, and each
// program that imports this package would have to `stet accept` these types before a release.
import cursor { Cursor }
import ./configuration { Configuration }
import ./envelope
import ./order { Outline }
import ./refusal { Refusal }
import ./runs { Run }
import ./spans { Position, Span }
import ./workers { Worker, WorkerCount }

pub type Kind = grouping | sort | merge

pub data Receipt {
  kind: Kind,
  stage: Text,
  configuration: Configuration,
  seed: u64,
  worker: Worker,
  workers: WorkerCount,
  entered: Side,
  left: Side,
  output: Outline,
  runs: List<Run>,
}

// The moduli are left out, since they follow from the plan.
pub data Side { count: i128, buckets: List<[u64; 4]> }

pub fn Receipt.write(self) -> List<u8> {
  var out = List<u8>()
  put_int(edit out, Int(@kind))
  put_text(edit out, @stage)
  put_int(edit out, Int(@configuration))
  out.put_be64(@seed)
  put_int(edit out, @worker)
  put_int(edit out, @workers)
  put_side(edit out, @entered)
  put_side(edit out, @left)
  put_outline(edit out, @output)
  put_runs(edit out, @runs)
  envelope.wrap(out)
}

// No list is given room for the size that it's said to have, since that may be forged.
pub fn Receipt.read(written: [u8]) -> Receipt fails Refusal {
  var input = cursor.new(envelope.unwrap(written))
  kind = Kind.all.get(read_int(edit input)) else fail :damaged
  stage = read_text(edit input)
  configuration = Configuration.all.get(read_int(edit input)) else fail :damaged
  seed = read_word(edit input)
  worker = Worker.of(read_int(edit input)) else fail :damaged
  workers = WorkerCount.of(read_int(edit input)) else fail :damaged
  entered = read_side(edit input)
  left = read_side(edit input)
  output = read_outline(edit input)
  runs = read_runs(edit input)
  if not input.is_at_end() { fail :damaged }
  Receipt { kind, stage, configuration, seed, worker, workers, entered, left, output, runs }
}

fn put_runs(edit out: List<u8>, runs: [Run]) {
  put_int(edit out, runs.size)
  for run in runs {
    put_int(edit out, run.number)
    put_outline(edit out, run.outline)
  }
}

fn read_runs(edit input: Cursor) -> List<Run> fails Refusal {
  var runs = List<Run>()
  for _ in 0..read_size(edit input) {
    runs.push(Run { number: read_int(edit input), outline: read_outline(edit input) })
  }

  runs
}

fn put_outline(edit out: List<u8>, outline: Outline) {
  put_int(edit out, outline.spans.size)
  for span in outline.spans { put_span(edit out, span) }
  put_optional(edit out, outline.reused_at)
  put_optional(edit out, outline.misplaced_at)
}

fn read_outline(edit input: Cursor) -> Outline fails Refusal {
  var spans = List<Span>()
  for _ in 0..read_size(edit input) { spans.push(read_span(edit input)) }
  Outline { spans, reused_at: read_optional(edit input), misplaced_at: read_optional(edit input) }
}

fn put_span(edit out: List<u8>, span: Span) {
  put_int(edit out, span.start)
  put_int(edit out, span.end)
  put_int(edit out, span.first_key)
  put_int(edit out, span.last_key)
}

fn read_span(edit input: Cursor) -> Span fails Refusal {
  Span {
    start: Position.of(read_int(edit input)) else fail :damaged,
    end: read_int(edit input),
    first_key: read_int(edit input),
    last_key: read_int(edit input),
  }
}

fn put_side(edit out: List<u8>, side: Side) {
  put_int(edit out, Int(side.count >> 64))
  out.put_be64(u64.wrap(side.count))
  put_int(edit out, side.buckets.size)
  for layer in side.buckets {
    for word in layer { out.put_be64(word) }
  }
}

fn read_side(edit input: Cursor) -> Side fails Refusal {
  count = (i128(read_int(edit input)) << 64) + read_word(edit input)
  var buckets = List<[u64; 4]>()
  for _ in 0..read_size(edit input) {
    var layer = [u64(0); 4]
    for edit word in layer { word = read_word(edit input) }
    buckets.push(layer)
  }

  Side { count, buckets }
}

fn put_text(edit out: List<u8>, text: Str) {
  put_int(edit out, text.size)
  out.extend(text)
}

fn read_text(edit input: Cursor) -> Text fails Refusal {
  size = read_size(edit input)
  bytes = input.bytes(size) catch _ { fail :damaged }
  copy (bytes.utf8() else fail :damaged)
}

fn put_optional(edit out: List<u8>, optional: Int?) {
  put_int(edit out, if optional is none { 0 } else { 1 })
  if optional is some(number) { put_int(edit out, number) }
}

fn read_optional(edit input: Cursor) -> Int? fails Refusal {
  match read_int(edit input) {
    0 => none
    1 => read_int(edit input)
    else => fail :damaged
  }
}

fn put_int(edit out: List<u8>, number: Int) { out.put_be64(u64.wrap(number)) }

fn read_int(edit input: Cursor) -> Int fails Refusal { Int.wrap(read_word(edit input)) }

fn read_size(edit input: Cursor) -> Size fails Refusal {
  Size.of(read_int(edit input)) else fail :damaged
}

fn read_word(edit input: Cursor) -> u64 fails Refusal {
  input.be64() catch _ { fail :damaged }
}
