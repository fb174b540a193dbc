// What it means for a sequence to be in order, and why a few spans can stand for all its items.
// Nothing here runs.
import ../spans { Span, are_by_start }

// A batch's items, each as a span of one position.
pub spec fn placed(position: Size, keys: [Int]) -> [Span] {
  opaque

  require keys.size <= 1 << 56, every key in keys { Int.min_value() <= key <= Int.max_value() }

  claim result.size == keys.size
  claim every at, item in result {
    item.start == position + at
      and item.end == position + at + 1
      and item.first_key == keys[at]
      and item.last_key == keys[at]
  }

  last = keys.last() else return []
  at = position + keys.size - 1
  placed(position, keys[..keys.size - 1])
    + [Span { start: at, end: at + 1, first_key: last, last_key: last }]
}

pub spec fn keys_rise(keys: [Int], allows_ties: Bool) -> Bool {
  every at in 1..keys.size {
    if allows_ties { keys[at - 1] <= keys[at] } else { keys[at - 1] < keys[at] }
  }
}

// Whether, of any two, one comes wholly before the other in both its positions and its keys.
pub spec fn is_in_order(items: [Span], allows_ties: Bool) -> Bool {
  opaque

  claim if items.size <= 1 { result }

  every i in 0..items.size {
    every j in 0..items.size { i == j or fit(items[i], items[j], allows_ties) }
  }
}

pub spec fn fit(a: Span, b: Span, allows_ties: Bool) -> Bool {
  precedes(a, b, allows_ties) or precedes(b, a, allows_ties)
}

pub spec fn precedes(a: Span, b: Span, allows_ties: Bool) -> Bool {
  a.end <= b.start
    and if allows_ties { a.last_key <= b.first_key } else { a.last_key < b.first_key }
}

pub spec fn is_sound(span: Span) -> Bool {
  span.start < span.end and span.first_key <= span.last_key
}

pub spec fn are_sound(spans: [Span]) -> Bool {
  every span in spans { is_sound(span) }
}

spec fn fits_all(spans: [Span], other: Span, allows_ties: Bool) -> Bool {
  opaque

  every span in spans { fit(span, other, allows_ties) }
}

// Whether some spans, and a note of whether a fault has been found, say all that matters about
// some items: whether they're in order, and what could be added to them.
pub spec fn stand_for(is_clean: Bool, spans: [Span], items: [Span], allows_ties: Bool) -> Bool {
  opaque

  are_sound(items)
    and (if is_clean { are_sound(spans) } else { true })
    and is_in_order(items, allows_ties) == (is_clean and is_in_order(spans, allows_ties))
    and (not is_in_order(items, allows_ties) or every other: Span {
      not is_sound(other)
        or fits_all(spans, other, allows_ties) == fits_all(items, other, allows_ties)
    })
}

pub proof fn gives_verdict(is_clean: Bool, spans: [Span], items: [Span], allows_ties: Bool) {
  require stand_for(is_clean, spans, items, allows_ties)

  claim is_in_order(items, allows_ties) == (is_clean and is_in_order(spans, allows_ties))
  claim if is_clean { are_sound(spans) }
}

spec fn all_fit(a: [Span], b: [Span], allows_ties: Bool) -> Bool {
  opaque

  every span in b { fits_all(a, span, allows_ties) }
}

proof fn fit_either_way(a: [Span], b: [Span], allows_ties: Bool) {
  claim all_fit(a, b, allows_ties) == all_fit(b, a, allows_ties)
  claim all_fit(a, b, allows_ties) == every i in 0..a.size {
    every j in 0..b.size { fit(a[i], b[j], allows_ties) }
  }
}

proof fn order_of_both(a: [Span], b: [Span], allows_ties: Bool) {
  claim is_in_order(a + b, allows_ties)
    == (is_in_order(a, allows_ties) and is_in_order(b, allows_ties) and all_fit(a, b, allows_ties))
}

proof fn fit_as_their_items(spans: [Span], items: [Span], others: [Span], allows_ties: Bool) {
  require stand_for(true, spans, items, allows_ties),
    is_in_order(items, allows_ties),
    are_sound(others)

  claim all_fit(spans, others, allows_ties) == all_fit(items, others, allows_ties)
}

pub proof fn combine(
  a_is_clean: Bool,
  a: [Span],
  a_items: [Span],
  b_is_clean: Bool,
  b: [Span],
  b_items: [Span],
  allows_ties: Bool,
) {
  require stand_for(a_is_clean, a, a_items, allows_ties),
    stand_for(b_is_clean, b, b_items, allows_ties)

  claim stand_for(a_is_clean and b_is_clean, a + b, a_items + b_items, allows_ties)

  order_of_both(a, b, allows_ties)
  order_of_both(a_items, b_items, allows_ties)
  if is_in_order(a_items, allows_ties) and is_in_order(b_items, allows_ties) {
    fit_either_way(a_items, b, allows_ties)
    fit_as_their_items(b, b_items, a_items, allows_ties)
  }
}

pub proof fn arrival_is_ignored(a: [Span], b: [Span], allows_ties: Bool) {
  require is_permutation(a, b)

  claim is_in_order(a, allows_ties) == is_in_order(b, allows_ties)
  claim if are_sound(b) { stand_for(true, a, b, allows_ties) }
}

pub spec fn is_chain(spans: [Span], allows_ties: Bool) -> Bool {
  every at in 1..spans.size { precedes(spans[at - 1], spans[at], allows_ties) }
}

// Once spans are sorted, only neighbors need to be compared.
pub proof fn neighbors_decide(spans: [Span], allows_ties: Bool) {
  require are_sound(spans), are_by_start(spans)

  claim is_in_order(spans, allows_ties) == is_chain(spans, allows_ties)
}

// Items that leave no gaps can be replaced by their two ends.
pub proof fn ends_stand_for(whole: Span, items: [Span], allows_ties: Bool) {
  require items.size > 0,
    are_sound(items),
    every at in 1..items.size { items[at - 1].end == items[at].start }
  require whole.start == items[0].start and whole.first_key == items[0].first_key
  require whole.end == items[items.size - 1].end
    and whole.last_key == items[items.size - 1].last_key

  claim stand_for(is_chain(items, allows_ties), [whole], items, allows_ties)

  neighbors_decide(items, allows_ties)
  if is_chain(items, allows_ties) {
    prove every other: Span {
      not is_sound(other)
        or fits_all([whole], other, allows_ties) == fits_all(items, other, allows_ties)
    } by {
      if is_sound(other)
          and fits_all(items, other, allows_ties)
          and precedes(items[0], other, allows_ties) {
        prove every at in 0..items.size { precedes(items[at], other, allows_ties) }
      }
    }
  }
}
