// The stretches of a sequence that have been seen, in no particular order.
part proofs/spans

import sorted/numbers { sort_ints }

// The positions from `start` up to but not including `end`, all of which have been seen.
pub data Span { start: Position, end: Int, first_key: Int, last_key: Int }

// A batch's start and its size are each a Size.
pub type Position = Int where 0 <= it <= 1 << 57

const page_size = 64

// One long list would be copied each time that it grew, and leave blocks of every size in the heap.
// Any page may be short. A span's address is its page's number times `page_size`, plus its index.
pub type Spans { pages: List<List<Span>> = [], pub readonly size: Size = 0 }
  claim every page in @pages { page.size <= page_size }

pub spec fn Spans.all(self) -> [Span] { @pages.flat_map(page => page) }

pub spec fn are_by_start(spans: [Span]) -> Bool {
  every at in 1..spans.size { spans[at - 1].start <= spans[at].start }
}

pub fn Spans.new() -> Spans {
  claim result.all() == []

  Spans {}
}

pub inline fn Spans.push(edit self, span: Span) {
  claim @all() == (old self).all() + [span]

  if edit @pages.last() is some(page) and page.size < page_size {
    page.push(span)
  } else {
    @start_page(span)
  }

  @size += 1
}

fn Spans.start_page(edit self, span: Span) {
  // The first page grows as it's needed, since most sequences never fill it.
  var page = List<Span>()
  if not @pages.is_empty() { page.reserve_exact(page_size) }
  page.push(span)
  @pages.push(page)
}

pub fn Spans.extend(edit self, other: Spans) {
  claim @all() == (old self).all() + other.all()

  @pages.extend(other.pages)
  @size = Size.of(@size + other.size) else panic("more spans than memory holds")
}

pub fn Spans.is_single(self) -> Bool {
  claim if result { @all().size == 1 }

  @pages.size == 1 and @pages[0].size == 1
}

pub fn Spans.list(self) -> List<Span> {
  claim result == @all()

  @pages.flat_map(page => page)
}

// Visits the spans in order of their starts. For the caller's proofs, it adds each to `visited`
// after its visit.
pub inline fn Spans.by_start(self, edit visited: ProofOnly<List<Span>>, visit: fn(Span)) {
  claim is_permutation(visited, @all()) and are_by_start(visited)

  visited = proof_only([])
  (numbers, address_mask) = @sorted_addresses()
  for at, number in numbers {
    invariant visited == @named(numbers, address_mask)[..at]

    if numbers.get(at + 16) is some(later) { @prefetch(later & address_mask) }
    span = @at(number & address_mask)
    visit(span)
    visited = proof_only(visited + [span])
  }
}

inline fn Spans.at(self, address: Size) -> Span {
  claim result == @found_at(address)

  @pages.get(address / page_size)?.get(address % page_size) else panic("no span has this address")
}

inline fn Spans.prefetch(self, address: Size) {
  if @pages.get(address / page_size) is some(page) { page.prefetch(address % page_size) }
}

// Returns a number for each span, in order of their starts, and the mask that leaves its address.
fn Spans.sorted_addresses(self) -> (List<Int>, Int) {
  claim is_permutation(@named(result.0, result.1), @all())
  claim are_by_start(@named(result.0, result.1))

  // Plain numbers sort several times faster, so each start is packed above its address if it fits.
  address_bits = (@pages.size * page_size).bit_width()
  address_mask = (1 << address_bits) - 1
  max_start = Int.max_value() >> address_bits
  var numbers = List<Int>(), all_fit = true
  numbers.reserve_exact(@size)
  for page_number, page in @pages {
    invariant @named(numbers, address_mask) == @pages[..page_number].flat_map(each => each)

    for index, span in page {
      invariant @named(numbers, address_mask)
        == @pages[..page_number].flat_map(each => each) + page[..index]
      invariant if all_fit { @are_packed(numbers, address_bits) }

      address = page_number * page_size + index
      fits = span.start <= max_start
      proof packs(if fits { span.start } else { 0 }, address, address_bits)
      numbers.push(if fits { (span.start << address_bits) | address } else { address })
      all_fit &= fits
    }
  }

  spec unsorted = numbers
  if all_fit {
    sort_ints(edit numbers)
    proof packed_numbers_sort_by_start(self, unsorted, numbers, address_bits)
  } else {
    numbers.sort_by_int(number => @at(number & address_mask).start)
  }

  (numbers, address_mask)
}
