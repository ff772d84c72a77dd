// The checks that a call makes on the pages that it names, before it changes anything.

part of regionmap

fn RegionMap.pages(self, start: u64, size: u64) -> Span fails Error {
  claim succeeds == @are_pages(start, size)
  claim if fails error { @is_flaw_of(error, start, size) }
  claim if succeeds {
    result.first == start
      and result.last == start + size - 1
      and is_aligned(start, result.last, @page_size)
  }

  if start & (@page_size - 1) != 0 { fail :unaligned(start) }
  if size & (@page_size - 1) != 0 { fail :unaligned(size) }
  if size == 0 { fail :empty }
  Span { first: start, last: start.checked_add(size - 1) else fail :address_overflow }
}

fn RegionMap.region_before(self, at: Cursor) -> Region? {
  proved require @tree.owns(at)

  claim if result is some(below) {
    @has(below)
      and below.last < @tree.key_at(at)
      and @tree.none_end_in(below.last + 1, @tree.key_at(at))
  } else {
    @tree.none_end_in(0, @tree.key_at(at))
  }

  @tree.get(try @tree.before(at))
}

fn RegionMap.check_free(self, at: Cursor, span: Span) fails Error {
  proved require @tree.is_first_from(at, span.first)

  claim succeeds == @is_free(span.first, span.last + 1)
  claim if succeeds { @tree.is_clear(span.first, span.last) }
  claim if fails error {
    error is :occupied(address) and @is_lowest_mapped(address, span.first, span.last + 1)
  }

  if @tree.get(at) is some(region) and region.first <= span.last {
    prove @byte_at(max(region.first, span.first)) is not none
    fail :occupied(max(region.first, span.first))
  }
}

fn RegionMap.check_mapped(self, from: Cursor, span: Span) fails Error {
  proved require @tree.is_first_from(from, span.first)

  claim succeeds == @is_mapped(span.first, span.last + 1)
  claim if fails error {
    error is :unmapped(address) and @is_lowest_free(address, span.first, span.last + 1)
  }

  var at = from, needed = span.first
  while @tree.get(at) is some(region) and region.has(needed) {
    invariant span.first <= needed <= span.last and @tree.is_first_from(at, needed)
    invariant @is_mapped(span.first, needed)
    decreases span.last - needed

    if region.last >= span.last { return }
    needed = region.last + 1
    at = @tree.after(at)
  }

  prove @byte_at(needed) is none
  fail :unmapped(needed)
}

// Whether any of a span's pages belongs to a stack.
fn RegionMap.has_stack_in(self, from: Cursor, span: Span) -> Bool {
  proved require @tree.is_first_from(from, span.first)

  claim result == @has_stack(span.first, span.last + 1)

  var at = from, rest = span
  while @tree.get(at) is some(region) and region.first <= span.last {
    // It has passed the regions that end below `rest`, and none of them is a stack.
    invariant span.first <= rest.first
      and rest.last == span.last
      and @tree.is_first_from(at, rest.first)
    invariant every lower: Region {
      if @has(lower) and span.first <= lower.last < rest.first { lower.source is not :stack(_) }
    }

    decreases rest.last - rest.first

    if region.source is :stack(_) { return true }
    rest = rest.above(region.last) else break
    at = @tree.after(at)
  }

  false
}
