// Why a pass over an order's spans, lowest first, finds the lowest position that was used twice.
part of order

spec fn lowered(reused_at: Int?, position: Int) -> Int? { min(reused_at else position, position) }

// What `fault` keeps true. It only learns at the end that the spans were sorted.
spec fn has_swept(was_reused_at: Int?, reused_at: Int?, end: Int, visited: [Span]) -> Bool {
  opaque

  if not none_is_empty(visited) or not are_by_start(visited) { return true }
  start = if visited.last() is some(last) { last.start } else { 0 }
  (every at: Int { at < start or (covering(visited, at) > 0) == (at < end) }) and every at: Int {
    not is_known(reused_at, at)
      or (is_known(was_reused_at, at)
        and (times_used(was_reused_at, visited, at) > 1) == (reused_at == at))
  }
}

proof fn sweeps_next(was_reused_at: Int?, reused_at: Int?, end: Int, visited: [Span], span: Span) {
  require has_swept(was_reused_at, reused_at, end, visited)

  claim has_swept(
    was_reused_at,
    if span.start < end { lowered(reused_at, span.start) } else { reused_at },
    max(end, span.end),
    visited + [span],
  )
}

proof fn follows_the_rest(visited: [Span], span: Span) {
  require none_is_empty(visited + [span]), are_by_start(visited + [span])

  claim none_is_empty(visited) and are_by_start(visited) and span.start < span.end
  claim if visited.last() is some(last) { last.start <= span.start }
}

// Whether some spans and a note say what those that they were joined from did.
spec fn keeps_uses(was_reused_at: Int?, unjoined: [Span], reused_at: Int?, spans: [Span]) -> Bool {
  none_is_empty(spans) and every at: Int {
    not is_known(reused_at, at)
      or (is_known(was_reused_at, at)
        and count_alike(times_used(reused_at, spans, at), times_used(was_reused_at, unjoined, at)))
  }
}

// What `join` keeps true.
spec fn has_kept_uses(
  was_reused_at: Int?,
  reused_at: Int?,
  done: [Span],
  open: Span?,
  visited: [Span],
) -> Bool {
  opaque

  last = open else return reused_at == was_reused_at and done.size == 0 and visited.size == 0
  if visited.size == 0 { return false }
  if not none_is_empty(visited) or not are_by_start(visited) { return true }
  last.start <= visited[visited.size - 1].start
    and (every at: Int { at < last.start or covering(done, at) == 0 })
    and keeps_uses(was_reused_at, visited, reused_at, done + [last])
}

proof fn keeps_next(
  was_reused_at: Int?,
  reused_at: Int?,
  done: [Span],
  open: Span?,
  visited: [Span],
  span: Span,
) {
  require has_kept_uses(was_reused_at, reused_at, done, open, visited)

  claim if open is some(last) and span.start <= last.end {
    has_kept_uses(
      was_reused_at,
      if span.start < last.end { lowered(reused_at, span.start) } else { reused_at },
      done,
      joined_with(last, span),
      visited + [span],
    )
  } else {
    has_kept_uses(was_reused_at, reused_at, done + listed(open), span, visited + [span])
  }

  prove every at: Int {
    covering(visited + [span], at) == covering(visited, at) + Int(covers(span, at))
  }

  if none_is_empty(visited + [span]) and are_by_start(visited + [span]) {
    follows_the_rest(visited, span)
  }
}

proof fn arrival_keeps_uses(visited: [Span], spans: [Span]) {
  require is_permutation(visited, spans)

  claim none_is_empty(visited) == none_is_empty(spans)
  claim every at: Int { covering(visited, at) == covering(spans, at) }
}

proof fn chain_has_no_reuse(spans: [Span], ties: Bool) {
  require are_sound(spans), is_chain(spans, ties)

  claim every at: Int {
    covering(spans, at) <= Int(spans.last() is some(last) and at < last.end)
  }

  if spans.size > 0 { chain_has_no_reuse(spans[..spans.size - 1], ties) }
}
