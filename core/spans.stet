// The stretches of a sequence that have been seen, in no particular order.
import sorted/numbers { sort_ints }

// The positions from `start` up to but not including `end`, all of which have been seen.
pub data Span { start: Size, end: Int, first_key: Int, last_key: Int }

const page_size = 64

// One long list would be copied each time that it grew, and leave blocks of every size in the heap.
// Any page may be short. A span's address is its page's number times `page_size`, plus its index.
pub type Spans { pages: List<List<Span>> = [], pub readonly size: Size = 0 }

pub fn Spans.new() -> Spans { Spans {} }

pub inline fn Spans.push(edit self, span: Span) {
  if edit @pages.last() is some(page) and page.size < page_size {
    page.push(span)
  } else {
    @start_page(span)
  }

  @size += 1
}

fn Spans.start_page(edit self, span: Span) {
  // The first page grows as it's needed, since most sequences never fill it.
  var page = List<Span>()
  if not @pages.is_empty() { page.reserve_exact(page_size) }
  page.push(span)
  @pages.push(page)
}

pub fn Spans.extend(edit self, other: Spans) {
  @pages.extend(other.pages)
  @size = Size.of(@size + other.size) else panic("more spans than memory holds")
}

// Visits the spans in order of their starts.
pub inline fn Spans.by_start(self, visit: fn(Span)) {
  (numbers, address_mask) = @sorted_addresses()
  for at, number in numbers {
    if numbers.get(at + 16) is some(later) { @prefetch(later & address_mask) }
    visit(@at(number & address_mask))
  }
}

inline fn Spans.at(self, address: Size) -> Span {
  @pages.get(address / page_size)?.get(address % page_size) else panic("no span has this address")
}

inline fn Spans.prefetch(self, address: Size) {
  if @pages.get(address / page_size) is some(page) { page.prefetch(address % page_size) }
}

// Returns a number for each span, in order of their starts, and the mask that leaves its address.
fn Spans.sorted_addresses(self) -> (List<Int>, Int) {
  // Plain numbers sort several times faster, so each start is packed above its address if it fits.
  address_bits = (@pages.size * page_size).bit_width()
  address_mask = (1 << address_bits) - 1
  max_start = Int.max_value() >> address_bits
  var numbers = List<Int>(), all_fit = true
  numbers.reserve_exact(@size)
  for page_number, page in @pages {
    for index, span in page {
      address = page_number * page_size + index
      fits = span.start <= max_start
      numbers.push(if fits { (span.start << address_bits) | address } else { address })
      all_fit &= fits
    }
  }

  if all_fit {
    sort_ints(edit numbers)
  } else {
    numbers.sort_by_int(number => @at(number & address_mask).start)
  }

  (numbers, address_mask)
}
