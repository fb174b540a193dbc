// Why sorting packed numbers sorts the spans that they name.
part of spans

spec fn Spans.found_at(self, address: Int) -> Span {
  opaque

  if address >= 0 and @pages.get(address / page_size)?.get(address % page_size) is some(span) {
    span
  } else {
    Span { start: 0, end: 0, first_key: 0, last_key: 0 }
  }
}

spec fn Spans.named(self, numbers: [Int], address_mask: Int) -> [Span] {
  numbers.map(number => @found_at(number & address_mask))
}

// Whether each number has its span's start above its address.
spec fn Spans.are_packed(self, numbers: [Int], bits: Int) -> Bool {
  require 0 <= bits < 63

  every number in numbers {
    number >> bits == @found_at(number & ((1 << bits) - 1)).start
  }
}

proof fn packs(start: Int, address: Int, bits: Int) {
  require 0 <= bits < 63, 0 <= address < 1 << bits, 0 <= start <= Int.max_value() >> bits

  number = (start << bits) | address
  claim number & ((1 << bits) - 1) == address and number >> bits == start
  claim address & ((1 << bits) - 1) == address
}

proof fn packed_numbers_sort_by_start(spans: Spans, unsorted: [Int], sorted: [Int], bits: Int) {
  require 0 <= bits < 63, spans.are_packed(unsorted, bits), is_permutation(sorted, unsorted)
  require every at in 1..sorted.size { sorted[at - 1] <= sorted[at] }

  named = spans.named(sorted, (1 << bits) - 1)
  claim are_by_start(named)

  prove spans.are_packed(sorted, bits)
}
