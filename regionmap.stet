// A map of a process's memory regions, which decides what each faulting address ought to mean.
//
// A call names a run of whole pages by its start and size, and needn't know where the regions
// begin and end: they are split and joined as needed. A call that fails changes nothing.

pub module

import ./core/faults
import ./core/regions as core { last_address }
import ./core/tree { Cursor, Tree }

pub type Access = core.Access
pub type Permissions = core.Permissions
pub type Source = core.Source
pub type Region = core.Region
pub type PageSize = faults.PageSize
pub type Page = faults.Page
pub type Refusal = faults.Refusal
pub type Fault = faults.Fault

pub const no_access: Permissions = Permissions {}
pub const read_only: Permissions = Permissions { can_load: true }
pub const read_write: Permissions = Permissions { can_load: true, can_store: true }
pub const read_execute: Permissions = Permissions { can_load: true, can_fetch: true }

// What to do about regions that are in the way.
pub type IfOccupied = reject | replace

// Why a call was rejected.
pub type Error =
  // This address or size isn't a multiple of the page size.
  | unaligned(u64)
  | empty
  // The pages would run past the top of the address space.
  | address_overflow
  // The offset of the last byte in its source wouldn't fit in 64 bits.
  | offset_overflow
  // This is the lowest address that had to be free, and isn't.
  | occupied(u64)
  // This is the lowest address that had to be mapped, and isn't.
  | unmapped(u64)
  // A stack would grow into the guard gap above another region.
  | guard_gap

Error is Shown {
  fn text(self) -> Text {
    match self {
      :unaligned(number) => "0x{number.hex(1)} isn't a multiple of the page size"
      :empty => "the size is zero"
      :address_overflow => "the pages run past the top of the address space"
      :offset_overflow => "the source's offsets don't fit in 64 bits"
      :occupied(address) => "0x{address.hex(1)} is already mapped"
      :unmapped(address) => "0x{address.hex(1)} isn't mapped"
      :guard_gap => "the stack would grow into the guard gap above another region"
    }
  }
}

pub type RegionMap { tree: Tree, pub readonly page_size: PageSize, pub readonly guard_gap: u64 }

// The guard gap is how many bytes above each region no stack may grow into. Its default is Linux's.
pub fn RegionMap.new(page_size: PageSize = 4096, guard_gap: u64 = 1 << 20) -> RegionMap {
  RegionMap { tree: Tree.new(), page_size, guard_gap }
}

pub fn RegionMap.region_count(self) -> Int { @tree.size() }

pub fn RegionMap.region_at(self, address: u64) -> Region? {
  region = try @tree.get(@tree.seek(address))
  if region.has(address) { region } else { none }
}

// The regions in order, starting with the first that ends at or above `from`.
pub fn RegionMap.regions(self, from: u64 = 0) -> Regions {
  Regions { tree: @tree, at: @tree.seek(from) }
}

pub type Regions { tree: read Tree, at: Cursor }

pub Regions is Iterator {
  fn next(edit self) -> Region? {
    region = try @tree.get(@at)
    @at = @tree.after(@at)
    region
  }
}

// Says what a fault means, and if it extends a stack, adds the new pages to the map.
pub fn RegionMap.fault(edit self, address: u64, access: Access) -> Fault {
  claim result == (old self).decide(address, access)
  claim result is :extend_stack(_) or identical(self, old self)

  fault = @decide(address, access)
  if fault is :extend_stack(added) { _ = @fill(@tree.seek(added.first), added) }
  fault
}

// Says what `fault` would, and changes nothing.
pub fn RegionMap.decide(self, address: u64, access: Access) -> Fault {
  claim never allocates

  page = faults.page_start(address, @page_size)
  at = @tree.seek(page)
  region = @tree.get(at) else return :refuse(:unmapped)
  if region.first <= page { return faults.in_region(region, page, access) }
  faults.in_hole(@region_before(at), region, page, access, @page_size, @guard_gap)
}

// Maps pages to a source, whose given byte appears at `start`.
pub fn RegionMap.place(
  edit self,
  start: u64,
  size: u64,
  permissions: Permissions,
  source: Source,
  if_occupied: IfOccupied = :reject,
) fails Error {
  claim if fails { identical(self, old self) }

  span = @pages(start, size)
  if not source.reaches(size - 1) { fail :offset_overflow }
  at = @tree.seek(start)
  if if_occupied is :reject { @check_free(at, span) }
  _ = @fill(@clear(at, span), Region { first: start, last: span.last, permissions, source })
}

// Unmaps pages. It's fine if some or all of them weren't mapped.
pub fn RegionMap.remove(edit self, start: u64, size: u64) fails Error {
  claim if fails { identical(self, old self) }

  span = @pages(start, size)
  _ = @clear(@tree.seek(start), span)
}

// Changes the permissions of pages, which all have to be mapped.
pub fn RegionMap.protect(edit self, start: u64, size: u64, permissions: Permissions) fails Error {
  claim if fails { identical(self, old self) }

  span = @pages(start, size)
  var at = @tree.seek(start)
  @check_mapped(at, span)
  while @tree.get(at) is some(region) and region.first <= span.last {
    if region.permissions == permissions {
      at = @tree.after(at)
    } else {
      part = span.part_of(region)
      hole = @clear(at, Span { first: part.first, last: part.last })
      at = @fill(hole, Region { ..part, permissions })
    }
  }
}

// Changes the size of a run of pages, which all have to be mapped, and keeps its start. New pages
// have to be free, and continue the last old one. To grow where there's no room, move it first.
pub fn RegionMap.resize(edit self, start: u64, size: u64, new_size: u64) fails Error {
  claim if fails { identical(self, old self) }

  span = @pages(start, size)
  last = @pages(start, new_size).last
  @check_mapped(@tree.seek(start), span)
  if new_size < size { @remove(start + new_size, size - new_size) }
  if new_size <= size { return }

  added = Span { first: span.last + 1, last }
  hole = @tree.seek(added.first)
  @check_free(hole, added)
  top = @tree.seek(span.last)
  region = @tree.get(top) else panic("the old pages are mapped")
  if region.source is :stack(_)
      and faults.is_guarded(added.first, @region_before(top), @guard_gap) {
    fail :guard_gap
  }

  _ = @fill(hole, region.continued_to(last) else fail :offset_overflow)
}

// Moves pages, which all have to be mapped, with their permissions and the bytes that they show.
// They may belong to several regions, and may land partly where they were.
pub fn RegionMap.move(edit self, start: u64, size: u64, to: u64, if_occupied: IfOccupied = :reject)
    fails Error {
  claim if fails { identical(self, old self) }

  origin = @pages(start, size)
  target = @pages(to, size)
  from = @tree.seek(start)
  @check_mapped(from, origin)
  if if_occupied is :reject and target.outside(origin) is some(claimed) {
    @check_free(@tree.seek(claimed.first), claimed)
  }

  var parts = List<Region>()
  for region in (Regions { tree: @tree, at: from }) {
    part = origin.part_of(region)
    parts.push(part.moved_to(to + (part.first - start)))
    if part.last == origin.last { break }
  }

  _ = @clear(from, origin)
  var hole = @clear(@tree.seek(to), target)
  for part in parts {
    at = @fill(hole, part)
    hole = @tree.after(at)
  }
}

// A run of addresses, including `last`.
type Span { first: u64, last: u64 } where first <= last

fn Span.part_of(self, region: Region) -> Region {
  region.part(max(region.first, @first), min(region.last, @last))
}

// What's left of this span without another of the same size, which can only cover one end of it.
fn Span.outside(self, other: Span) -> Span? {
  require @last - @first == other.last - other.first

  claim every address: u64 {
    (result is some(rest) and rest.first <= address <= rest.last)
      == (@first <= address <= @last and not other.first <= address <= other.last)
  }

  if @first < other.first {
    return Span { first: @first, last: min(@last, other.first - 1) }
  }

  if @last > other.last {
    return Span { first: max(@first, other.last + 1), last: @last }
  }

  none
}

fn RegionMap.pages(self, start: u64, size: u64) -> Span fails Error {
  if start & (@page_size - 1) != 0 { fail :unaligned(start) }
  if size & (@page_size - 1) != 0 { fail :unaligned(size) }
  if size == 0 { fail :empty }
  Span { first: start, last: start.checked_add(size - 1) else fail :address_overflow }
}

fn RegionMap.region_before(self, at: Cursor) -> Region? { @tree.get(try @tree.before(at)) }

// Each function below that takes a cursor expects the one that `seek` returns for the first address
// of its span or region.

fn RegionMap.check_free(self, at: Cursor, span: Span) fails Error {
  if @tree.get(at) is some(region) and region.first <= span.last {
    fail :occupied(max(region.first, span.first))
  }
}

fn RegionMap.check_mapped(self, from: Cursor, span: Span) fails Error {
  var at = from, needed = span.first
  while @tree.get(at) is some(region) and region.first <= needed {
    if region.last >= span.last { return }
    needed = region.last + 1
    at = @tree.after(at)
  }

  fail :unmapped(needed)
}

// Unmaps a span, keeping the parts of regions that stick out of it. Returns the hole's cursor.
fn RegionMap.clear(edit self, from: Cursor, span: Span) -> Cursor {
  var at = from
  while @tree.get(at) is some(region) and region.first <= span.last {
    if region.last > span.last {
      @tree.set(at, region.part(span.last + 1, region.last))
      if region.first >= span.first { return at }
      at = @tree.insert(at, region.part(region.first, span.first - 1))
      return @tree.after(at)
    }

    if region.first < span.first {
      @tree.set(at, region.part(region.first, span.first - 1))
      at = @tree.after(at)
    } else {
      at = @tree.remove(at)
    }
  }

  at
}

// Puts a region in a hole, joined to each neighbor that it continues. Returns where it ended up.
// Every page is mapped through here, so no two regions that should join are ever left apart.
fn RegionMap.fill(edit self, hole: Cursor, region: Region) -> Cursor {
  with_upper = if @tree.get(hole) is some(upper) { region.joined_to(upper) } else { none }
  if @tree.before(hole) is some(below)
      and @tree.get(below) is some(lower)
      and lower.joined_to(with_upper else region) is some(whole) {
    at = if with_upper is none { below } else { @tree.remove(below) }
    @tree.set(at, whole)
    return at
  }

  joined = with_upper else return @tree.insert(hole, region)
  @tree.set(hole, joined)
  hole
}
