// The changes that calls are made of. One that takes a cursor needs what `seek` returns for the
// first address of its span or region.

part of regionmap

// Unmaps a span, keeping the parts of regions that stick out of it. Returns the hole's cursor.
fn RegionMap.clear(edit self, from: Cursor, span: Span) -> Cursor {
  proved require @tree.is_first_from(from, span.first)
    and is_aligned(span.first, span.last, @page_size)

  claim @tree.is_first_from(result, span.first) and @tree.is_clear(span.first, span.last)
  claim @is_removed(old self, span.first, span.last + 1)

  var at = from, rest = span
  while @tree.get(at) is some(region) and region.first <= span.last {
    invariant @tree.is_first_from(at, span.first)
    invariant rest.first <= @tree.key_at(at) and rest.last == span.last
    invariant has_whole_pages(@tree, @page_size) and is_fully_joined(@tree)
    invariant every address: u64 {
      span.first <= address <= span.last or @byte_at(address) == (old self).byte_at(address)
    }

    decreases rest.last - rest.first

    spec was = @tree
    if region.last > span.last {
      @tree.set(at, region.part(span.last + 1, region.last))
      prove every address: u64 {
        region.first <= address <= span.last or byte_in(@tree, address) == byte_in(was, address)
      }

      if region.first >= span.first { return at }
      at = @tree.insert(at, region.part(region.first, span.first - 1))
      prove @tree.is_clear(span.first, span.last)
      return @tree.after(at)
    }

    if region.first < span.first {
      @tree.set(at, region.part(region.first, span.first - 1))
      at = @tree.after(at)
      proof finds_a_region(@tree, at)
    } else {
      at = @tree.remove(at)
    }

    prove @tree.is_clear(span.first, region.last)
    rest = rest.above(region.last) else break
  }

  at
}

// Puts a region in a hole, joined to each neighbor that it continues. Returns where it ended up.
// Every page is mapped through here, so no two regions that should join are ever left apart.
fn RegionMap.fill(edit self, hole: Cursor, region: Region) -> Cursor {
  proved require @tree.is_first_from(hole, region.first)
    and @tree.is_clear(region.first, region.last)
  proved require is_aligned(region.first, region.last, @page_size)

  claim every address: u64 {
    @byte_at(address)
      == if region.has(address) { region.byte_at(address) } else { (old self).byte_at(address) }
  }

  claim @is_at(result, region.last)

  with_upper = if @tree.get(hole) is some(upper) { region.joined_to(upper) } else { none }
  if @tree.before(hole) is some(below)
      and @tree.get(below) is some(lower)
      and lower.joined_to(with_upper else region) is some(whole) {
    at = if with_upper is none { below } else { @tree.remove(below) }
    @tree.set(at, whole)
    return at
  }

  joined = with_upper else return @tree.insert(hole, region)
  @tree.set(hole, joined)
  hole
}

// Changes the permissions of a part of one region. Returns where that part ended up.
fn RegionMap.protect_part(edit self, at: Cursor, part: Region, permissions: Permissions) -> Cursor {
  proved require @tree.is_first_from(at, part.first)
    and is_aligned(part.first, part.last, @page_size)
  proved require @is_at(at, part.last) and @shows_all_of(part, 0)

  claim @is_protected(old self, part.first, part.last + 1, permissions)
    and @is_at(result, part.last)
  claim every address: u64 {
    if part.last <= address <= @tree.key_at(result) {
      @byte_at(address) is some(byte) and byte.permissions == permissions
    }
  }

  prove @byte_at(part.last) == part.byte_at(part.last)
  if part.permissions == permissions { return at }
  hole = @clear(at, Span { first: part.first, last: part.last })
  @fill(hole, with_permissions(part, permissions))
}

fn with_permissions(region: Region, permissions: Permissions) -> Region {
  claim result.first == region.first
    and result.last == region.last
    and result.permissions == permissions
  claim every address: u64 {
    if region.byte_at(address) is some(byte) {
      result.byte_at(address) == Byte { ..byte, permissions }
    }
  }

  Region { ..region, permissions }
}

// Continues the region that ends just below a span, to the end of that span.
fn RegionMap.grow_into(edit self, span: Span) fails Error {
  spec was = old self
  spec end = span.last + 1
  spec is_guarded = was.is_guarded_stack(span.first) or was.crowds_stack(span.first, end)
  spec runs_out = span.first > 0 and was.runs_out(span.first, end - span.first)

  proved require is_aligned(span.first, span.last, @page_size)
    and @byte_at(span.first - 1) is not none

  claim succeeds == (was.is_free(span.first, end) and not is_guarded and not runs_out)
  claim if fails error {
    match error {
      :occupied(address) => was.is_lowest_mapped(address, span.first, end)
      :guard_gap => is_guarded
      :offset_overflow => runs_out
      else => false
    }
  }

  claim if fails { identical(self, was) } else { @is_continued(was, span.first, end) }
  claim if succeeds and was.byte_at(span.first - 1) is some(byte) and byte.source is :stack(_) {
    every other: Region {
      if was.has(other) and other.last < end and other.last != span.first - 1 {
        span.first - other.last > @guard_gap
      }
    }
  }

  hole = @tree.seek(span.first)
  @check_free(hole, span)
  top = @tree.seek(span.first - 1)
  region = @tree.get(top) else never
  prove region.last == span.first - 1 and @byte_at(region.last) == region.byte_at(region.last)
  if region.source is :stack(_) {
    below = @region_before(top)
    proof if below is some(neighbor) { prove @byte_at(neighbor.last) is not none }

    // If anything lower is within the guard gap, then so is the nearest region.
    prove @is_free(span.first - @guard_gap, region.first)
      != faults.is_guarded(span.first, below, @guard_gap)
    if faults.is_guarded(span.first, below, @guard_gap) { fail :guard_gap }
  }

  if @is_near_other_stack(hole, span, region) { fail :guard_gap }
  _ = @fill(hole, region.continued_to(span.last) else fail :offset_overflow)
}

// The same for a span that's spare, which takes nothing from any stack.
fn RegionMap.grow_into_spare(edit self, span: Span) fails Error {
  spec was = old self
  spec end = span.last + 1
  spec is_guarded = was.is_guarded_stack(span.first)
  spec runs_out = span.first > 0 and was.runs_out(span.first, end - span.first)

  proved require is_aligned(span.first, span.last, @page_size)
  proved require @byte_at(span.first - 1) is not none and @is_spare(span.first, end)

  claim succeeds == (not is_guarded and not runs_out)
  claim if fails error {
    (error is :guard_gap and is_guarded) or (error is :offset_overflow and runs_out)
  }

  claim if fails { identical(self, was) } else { @is_continued(was, span.first, end) }
  claim if succeeds {
    @keeps_room_of_stacks(was) and @keeps_gaps_beneath_stacks(was)
  }

  // Spare pages are free and clear of the gap beneath a stack, so neither can make this fail.
  proof spare_is_not_crowding(self, span.first, end)
  @grow_into(span)
  proof spare_pages_are_harmless(was, self, span.first, end, gone: none)
}

// Whether a free span reaches into the guard gap beneath a stack that `growing` is no part of.
fn RegionMap.is_near_other_stack(self, hole: Cursor, span: Span, growing: Region) -> Bool {
  proved require @tree.is_first_from(hole, span.first) and @tree.is_clear(span.first, span.last)
  proved require @has(growing) and growing.last + 1 == span.first

  claim result == @crowds_stack(span.first, span.last + 1)

  above = @tree.get(hole) else return false
  prove @byte_at(growing.last) == growing.byte_at(growing.last)
  prove @is_free(span.first, above.first) and @byte_at(above.first) is not none
  above.source is :stack(_)
    and above.first - span.last <= @guard_gap
    and not is_same_stack(growing, above)
}

// Two regions are pieces of one stack if they have the same limit, which may be below address 0.
fn is_same_stack(a: Region, b: Region) -> Bool {
  a.source is :stack(a_room)
    and b.source is :stack(b_room)
    and i128(a.first) - a_room == i128(b.first) - b_room
}

// Moves mapped pages to where `new_size` bytes are spare, and continues them to that size.
fn RegionMap.move_and_grow(edit self, start: u64, size: u64, to: u64, new_size: u64) fails Error {
  spec was = old self
  spec end = start + size

  proved require @are_pages(start, size) and @are_pages(to, new_size) and size < new_size
  proved require @is_mapped(start, end) and not @has_stack(start, end)
  proved require @is_spare_without(to, to + new_size, span_of(start, size))

  claim fails == was.runs_out(end, new_size - size)
  claim if fails error { error is :offset_overflow and identical(self, was) }
  claim if succeeds { @is_moved_and_grown(was, start, size, to, new_size) }
  claim if succeeds {
    @keeps_room_of_stacks(was) and @keeps_gaps_beneath_stacks(was)
  }

  proof {
    multiples_add(to, size, @page_size)
    multiples_add(size, new_size - size, @page_size)
  }

  last = start + (size - 1)
  top = @region_at(last) else never
  source = top.source_at(last)

  // Nothing after this can fail, so the pages are never left moved but not grown.
  if not source.reaches(new_size - size) { fail :offset_overflow }
  @move(start, size, to)
  @place(to + size, new_size - size, top.permissions, source.advanced(1))
  proof spare_pages_are_harmless(was, self, to, to + new_size, span_of(start, size))
}

// The regions that a move will put in its target.
fn RegionMap.moved_parts(self, from: Cursor, origin: Span, target: Span) -> List<Region> {
  spec distance = target.first - origin.first

  proved require @tree.is_first_from(from, origin.first)
    and @is_mapped(origin.first, origin.last + 1)
  proved require is_aligned(origin.first, origin.last, @page_size)
  proved require is_multiple(target.first, @page_size) and target.last == origin.last + distance

  claim tiles(result, target.first, target.last + 1, @page_size)
  claim every part in result { @shows_all_of(part, distance) }

  var parts = List<Region>(), at = from, rest = origin
  loop {
    spec next = rest.first

    invariant origin.first <= next and rest.last == origin.last and @tree.is_first_from(at, next)
    invariant next == origin.first or any lower: Region { @has(lower) and lower.last + 1 == next }
    invariant tiles(parts, target.first, next + distance, @page_size)
    decreases rest.last - rest.first

    prove @byte_at(next) is not none
    part = origin.part_of(@tree.get(at) else never)
    prove part.first == next and @shows_all_of(part, 0)
    moved = part.moved_to(target.first + (part.first - origin.first))
    prove is_aligned(moved.first, moved.last, @page_size) by {
      multiple_moves(part.first, origin.first, target.first, @page_size)
      multiple_moves(part.last + 1, origin.first, target.first, @page_size)
    }

    parts.push(moved)
    rest = rest.above(part.last) else return parts
    at = @tree.after(at)
  }
}

// Fills a free span with regions that cover it.
fn RegionMap.fill_with(edit self, from: Cursor, span: Span, parts: [Region]) {
  spec was = old self

  proved require @tree.is_first_from(from, span.first) and @is_free(span.first, span.last + 1)
  proved require tiles(parts, span.first, span.last + 1, @page_size)

  claim every address: u64 {
    if span.first <= address <= span.last {
      any part in parts {
        part.has(address) and @byte_at(address) == part.byte_at(address)
      }
    } else {
      @byte_at(address) == was.byte_at(address)
    }
  }

  var hole = from
  for i, part in parts {
    spec next = end_of(parts, i, span.first)

    invariant next > span.last or @tree.is_first_from(hole, next)
    invariant every address: u64 {
      if span.first <= address < next {
        any done in parts {
          done.has(address) and @byte_at(address) == done.byte_at(address)
        }
      } else {
        @byte_at(address) == was.byte_at(address)
      }
    }

    proof free_is_clear(self, part.first, part.last)
    at = @fill(hole, part)
    prove part.last == span.last or @byte_at(part.last + 1) is none
    hole = @tree.after(at)
  }
}

// Whether these are whole pages that lie end to end, from `start` up to `end`.
spec fn tiles(parts: [Region], start: Int, end: Int, page_size: PageSize) -> Bool {
  opaque
  start <= end and end_of(parts, parts.size, start) == end and every i, part in parts {
    start <= part.first == end_of(parts, i, start)
      and part.last < end
      and is_aligned(part.first, part.last, page_size)
  }
}

// Where the first `count` parts end.
spec fn end_of(parts: [Region], count: Int, start: Int) -> Int {
  if 0 < count <= parts.size { parts[count - 1].last + 1 } else { start }
}

// Whether a cursor is at the region that has an address.
spec fn RegionMap.is_at(self, at: Cursor, address: u64) -> Bool {
  @tree.is_at_region(at) and any region: Region {
    @has(region) and region.has(address) and region.last == @tree.key_at(at)
  }
}

// Whether the map shows each byte of `part`, at an address that's lower by `distance`.
spec fn RegionMap.shows_all_of(self, part: Region, distance: Int) -> Bool {
  every address: u64 {
    if part.has(address) { @byte_at(address - distance) == part.byte_at(address) }
  }
}
