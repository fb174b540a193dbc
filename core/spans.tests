import random

test "every span is visited once, in order of its start" (seed: u64) {
  var rng = random.new(seed), all = Spans.new(), plain = List<(Int, Int)>()
  limit = [10, 1 << 20, 1 << 56][rng.below(3)]
  for _ in 0..rng.below(4) {
    var part = Spans.new()
    for _ in 0..rng.below(3 * page_size) {
      span = Span { start: rng.below(limit), end: plain.size, first_key: 0, last_key: 0 }
      if rng.chance(0.3) { all.push(span) } else { part.push(span) }
      plain.push((span.start, span.end))
    }

    all.extend(part)
  }

  var visited = List<(Int, Int)>()
  var log: ProofOnly<List<Span>> = proof_only([])
  all.by_start(edit log, span => visited.push((span.start, span.end)))
  expect all.size == plain.size and visited.is_sorted_by(pair => pair.0)
  expect visited.sorted() == plain.sorted()
}
