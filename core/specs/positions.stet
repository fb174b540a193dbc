// What it means for a position to be used twice, whatever the keys. Nothing here runs.
import ../spans { Span }

pub spec fn covers(span: Span, position: Int) -> Bool { span.start <= position < span.end }

pub spec fn covering(spans: [Span], position: Int) -> Int {
  spans.count(span => covers(span, position))
}

pub spec fn none_is_empty(spans: [Span]) -> Bool {
  every span in spans { span.start < span.end }
}

// How often some spans, and a note of the lowest reuse that's been found, show a position used.
pub spec fn times_used(reused_at: Int?, spans: [Span], position: Int) -> Int {
  covering(spans, position) + if reused_at is some(reused) and reused == position { 2 } else { 0 }
}

// Whether that count can be believed. Above a reuse, others may have been joined away.
pub spec fn is_known(reused_at: Int?, position: Int) -> Bool {
  if reused_at is some(reused) { position <= reused } else { true }
}

// Whether two counts agree that a position was used never, once or more often.
pub spec fn count_alike(a: Int, b: Int) -> Bool { min(a, 2) == min(b, 2) }
