// Why an order's spans go on standing for all that it has seen.
part of order

proof fn adds_a_batch(order: Order, span: Span, position: Size, keys: [Int]) {
  require order.is_trusted
  require 0 < keys.size <= 1 << 56, every key in keys { Int.min_value() <= key <= Int.max_value() }
  require span.start == position,
    span.end == position + keys.size,
    span.first_key == keys[0],
    span.last_key == keys[keys.size - 1]

  (ties, was_clean, items) =
    (order.allows_ties, is_clean(order.reused_at, order.misplaced_at), placed(position, keys))
  claim stand_for(
    was_clean and keys_rise(keys, ties),
    order.spans.all() + [span],
    order.seen + items,
    ties,
  )

  sequence.ends_stand_for(span, items, ties)
  prove every at in 1..keys.size {
    precedes(items[at - 1], items[at], ties) == may_follow(keys[at - 1], keys[at], ties)
  }

  prove is_chain(items, ties) == keys_rise(keys, ties)
  sequence.combine(
    was_clean,
    order.spans.all(),
    order.seen,
    keys_rise(keys, ties),
    [span],
    items,
    ties,
  )
}

proof fn adds_another(a: Order, b: Order) {
  require a.is_trusted, b.is_trusted, a.allows_ties == b.allows_ties

  (a_is_clean, b_is_clean) =
    (is_clean(a.reused_at, a.misplaced_at), is_clean(b.reused_at, b.misplaced_at))
  claim stand_for(
    a_is_clean and b_is_clean,
    a.spans.all() + b.spans.all(),
    a.seen + b.seen,
    a.allows_ties,
  )

  sequence.combine(
    a_is_clean,
    a.spans.all(),
    a.seen,
    b_is_clean,
    b.spans.all(),
    b.seen,
    a.allows_ties,
  )
}

proof fn extends_chain(spans: [Span], next: Span, ties: Bool) {
  claim are_sound(spans + [next]) == (are_sound(spans) and is_sound(next))
  claim is_chain(spans + [next], ties)
    == (is_chain(spans, ties) and (spans.size == 0 or precedes(spans[spans.size - 1], next, ties)))
  claim are_by_start(spans + [next])
    == (are_by_start(spans) and (spans.size == 0 or spans[spans.size - 1].start <= next.start))

  prove every at in 0..spans.size { spans[at] == (spans + [next])[at] }
  prove next == (spans + [next])[spans.size]
}

proof fn chain_gives_verdict(order: Order, visited: [Span]) {
  require order.is_trusted, is_permutation(visited, order.spans.all()), are_by_start(visited)

  (ties, was_clean) = (order.allows_ties, is_clean(order.reused_at, order.misplaced_at))
  claim if was_clean { are_sound(visited) }
  claim is_in_order(order.seen, ties) == (was_clean and is_chain(visited, ties))

  sequence.gives_verdict(was_clean, order.spans.all(), order.seen, ties)
  sequence.arrival_is_ignored(visited, order.spans.all(), ties)
  if was_clean { sequence.neighbors_decide(visited, ties) }
}

spec fn listed(open: Span?) -> [Span] {
  if open is some(span) { [span] } else { [] }
}

// What `join` keeps true. It only learns at the end that the spans were sound and sorted.
spec fn has_joined(
  was_clean: Bool,
  is_clean_now: Bool,
  done: [Span],
  open: Span?,
  visited: [Span],
  ties: Bool,
) -> Bool {
  if not was_clean { return not is_clean_now }
  last = open else return is_clean_now and done.size == 0 and visited.size == 0
  if visited.size == 0 { return false }
  if not are_sound(visited) or not are_by_start(visited) { return true }
  last.start <= visited[visited.size - 1].start
    and stand_for(is_clean_now, done + [last], visited, ties)
}

spec fn joined_with(last: Span, span: Span) -> Span {
  if span.end > last.end { Span { ..last, end: span.end, last_key: span.last_key } } else { last }
}

proof fn takes_next(
  was_clean: Bool,
  is_clean_now: Bool,
  done: [Span],
  open: Span?,
  visited: [Span],
  span: Span,
  ties: Bool,
) {
  require has_joined(was_clean, is_clean_now, done, open, visited, ties)

  claim if open is some(last) and span.start <= last.end {
    has_joined(
      was_clean,
      is_clean_now and precedes(last, span, ties),
      done,
      joined_with(last, span),
      visited + [span],
      ties,
    )
  } else {
    has_joined(was_clean, is_clean_now, done + listed(open), span, visited + [span], ties)
  }

  opens_next(was_clean, is_clean_now, done, open, visited, span, ties)
  if open is some(last) and span.start <= last.end {
    joins_next(was_clean, is_clean_now, done, last, visited, span, ties)
  }
}

proof fn opens_next(
  was_clean: Bool,
  is_clean_now: Bool,
  done: [Span],
  open: Span?,
  visited: [Span],
  span: Span,
  ties: Bool,
) {
  require has_joined(was_clean, is_clean_now, done, open, visited, ties)

  claim has_joined(was_clean, is_clean_now, done + listed(open), span, visited + [span], ties)

  extends_chain(visited, span, ties)
  if was_clean and are_sound(visited + [span]) and are_by_start(visited + [span]) {
    sequence.stand_for_themselves([span], ties)
    if open is some(last) {
      sequence.combine(is_clean_now, done + [last], visited, true, [span], [span], ties)
    }
  }
}

proof fn joins_next(
  was_clean: Bool,
  is_clean_now: Bool,
  done: [Span],
  last: Span,
  visited: [Span],
  span: Span,
  ties: Bool,
) {
  require has_joined(was_clean, is_clean_now, done, last, visited, ties), span.start <= last.end

  joined = joined_with(last, span)
  fits = precedes(last, span, ties)
  claim has_joined(was_clean, is_clean_now and fits, done, joined, visited + [span], ties)

  extends_chain(visited, span, ties)
  if was_clean and are_sound(visited + [span]) and are_by_start(visited + [span]) {
    sequence.stand_for_themselves([span], ties)
    sequence.combine(is_clean_now, done + [last], visited, true, [span], [span], ties)
    if is_clean_now {
      sequence.gives_verdict(true, done + [last], visited, ties)
      extends_chain(done, last, ties)
      prove is_chain([last, span], ties) == fits
      if fits {
        sequence.ends_stand_for(joined, [last, span], ties)
      } else {
        sequence.neighbors_decide([last, span], ties)
        sequence.fault_stands_for([joined], [last, span], ties)
      }

      sequence.stand_for_themselves(done, ties)
      sequence.combine(true, done, done, fits, [joined], [last, span], ties)
      prove done + [last, span] == done + [last] + [span]
    }

    sequence.is_transitive(
      is_clean_now and fits,
      done + [joined],
      is_clean_now,
      done + [last] + [span],
      visited + [span],
      ties,
    )
  }
}

proof fn has_joined_all(
  order: Order,
  is_clean_now: Bool,
  done: [Span],
  open: Span?,
  visited: [Span],
) {
  (ties, was_clean) = (order.allows_ties, is_clean(order.reused_at, order.misplaced_at))

  require order.is_trusted, is_permutation(visited, order.spans.all()), are_by_start(visited)
  require has_joined(was_clean, is_clean_now, done, open, visited, ties)

  claim stand_for(is_clean_now, done + listed(open), order.seen, ties)

  if was_clean {
    sequence.gives_verdict(true, order.spans.all(), order.seen, ties)
    sequence.arrival_is_ignored(visited, order.spans.all(), ties)
    sequence.stand_for_themselves(visited, ties)
    sequence.is_transitive(
      is_clean_now,
      done + listed(open),
      true,
      visited,
      order.spans.all(),
      ties,
    )
  }

  sequence.is_transitive(
    is_clean_now,
    done + listed(open),
    was_clean,
    order.spans.all(),
    order.seen,
    ties,
  )
}

spec fn rises_before(records: [Record], end: Int) -> Bool {
  require end <= records.size

  every at in 1..end { records[at - 1].key <= records[at].key }
}

proof fn checks_a_row(records: [Record], done: Int, start: Int, keys: [Int; 8], before: [Int; 8]) {
  require 1 <= start <= done <= start + 8 <= records.size
  require every k in 0..8 {
    keys[k] == records[start + k].key and before[k] == records[start + k - 1].key
  }

  claim rises_before(records, start + 8)
    == (rises_before(records, done) and every k in 0..8 { before[k] <= keys[k] })

  prove every at in start..start + 8 {
    records[at].key == keys[at - start] and records[at - 1].key == before[at - start]
  }
}
