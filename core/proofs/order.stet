// Why an order's spans go on standing for all that it has seen.
part of order

proof fn adds_a_batch(order: Order, span: Span, position: Size, keys: [Int]) {
  require order.is_trusted
  require 0 < keys.size <= 1 << 56, every key in keys { Int.min_value() <= key <= Int.max_value() }
  require span.start == position,
    span.end == position + keys.size,
    span.first_key == keys[0],
    span.last_key == keys[keys.size - 1]

  (ties, was_clean, items) =
    (order.allows_ties, is_clean(order.reused_at, order.misplaced_at), placed(position, keys))
  claim stand_for(
    was_clean and keys_rise(keys, ties),
    order.spans.all() + [span],
    order.seen + items,
    ties,
  )

  sequence.ends_stand_for(span, items, ties)

  sequence.combine(
    was_clean,
    order.spans.all(),
    order.seen,
    keys_rise(keys, ties),
    [span],
    items,
    ties,
  )
}

proof fn adds_another(a: Order, b: Order) {
  require a.is_trusted, b.is_trusted, a.allows_ties == b.allows_ties

  (a_is_clean, b_is_clean) =
    (is_clean(a.reused_at, a.misplaced_at), is_clean(b.reused_at, b.misplaced_at))
  claim stand_for(
    a_is_clean and b_is_clean,
    a.spans.all() + b.spans.all(),
    a.seen + b.seen,
    a.allows_ties,
  )

  sequence.combine(
    a_is_clean,
    a.spans.all(),
    a.seen,
    b_is_clean,
    b.spans.all(),
    b.seen,
    a.allows_ties,
  )
}

proof fn chain_gives_verdict(order: Order, visited: [Span]) {
  require order.is_trusted, is_permutation(visited, order.spans.all()), are_by_start(visited)

  (ties, was_clean) = (order.allows_ties, is_clean(order.reused_at, order.misplaced_at))
  claim if was_clean { are_sound(visited) }
  claim is_in_order(order.seen, ties) == (was_clean and is_chain(visited, ties))

  sequence.gives_verdict(was_clean, order.spans.all(), order.seen, ties)
  if was_clean { sequence.neighbors_decide(visited, ties) }
}

spec fn listed(open: Span?) -> [Span] {
  if open is some(span) { [span] } else { [] }
}

// What `join` keeps true. It only learns at the end that the spans were sound and sorted.
spec fn has_joined(
  was_clean: Bool,
  is_clean_now: Bool,
  done: [Span],
  open: Span?,
  visited: [Span],
  ties: Bool,
) -> Bool {
  if not was_clean { return not is_clean_now }
  last = open else return is_clean_now and done.size == 0 and visited.size == 0
  if visited.size == 0 { return false }
  if not are_sound(visited) or not are_by_start(visited) { return true }
  last.start <= visited[visited.size - 1].start
    and stand_for(is_clean_now, done + [last], visited, ties)
}

spec fn joined_with(last: Span, span: Span) -> Span {
  if span.end > last.end { Span { ..last, end: span.end, last_key: span.last_key } } else { last }
}

proof fn takes_next(
  was_clean: Bool,
  is_clean_now: Bool,
  done: [Span],
  open: Span?,
  visited: [Span],
  span: Span,
  ties: Bool,
) {
  require has_joined(was_clean, is_clean_now, done, open, visited, ties)

  claim if open is some(last) and span.start <= last.end {
    has_joined(
      was_clean,
      is_clean_now and precedes(last, span, ties),
      done,
      joined_with(last, span),
      visited + [span],
      ties,
    )
  } else {
    has_joined(was_clean, is_clean_now, done + listed(open), span, visited + [span], ties)
  }

  if open is some(last) and span.start <= last.end {
    joins_next(was_clean, is_clean_now, done, last, visited, span, ties)
  }
}

proof fn joins_next(
  was_clean: Bool,
  is_clean_now: Bool,
  done: [Span],
  last: Span,
  visited: [Span],
  span: Span,
  ties: Bool,
) {
  require has_joined(was_clean, is_clean_now, done, last, visited, ties), span.start <= last.end

  joined = joined_with(last, span)
  fits = precedes(last, span, ties)
  claim has_joined(was_clean, is_clean_now and fits, done, joined, visited + [span], ties)

  if was_clean and are_sound(visited + [span]) and are_by_start(visited + [span]) {
    sequence.combine(is_clean_now, done + [last], visited, true, [span], [span], ties)
    if is_clean_now {
      sequence.combine(true, done, done, fits, [joined], [last, span], ties)
    }
  }
}

proof fn has_joined_all(
  order: Order,
  is_clean_now: Bool,
  done: [Span],
  open: Span?,
  visited: [Span],
) {
  (ties, was_clean) = (order.allows_ties, is_clean(order.reused_at, order.misplaced_at))

  require order.is_trusted, is_permutation(visited, order.spans.all()), are_by_start(visited)
  require has_joined(was_clean, is_clean_now, done, open, visited, ties)

  claim stand_for(is_clean_now, done + listed(open), order.seen, ties)

  if was_clean {
    sequence.arrival_is_ignored(visited, order.spans.all(), ties)
  }
}
