// Which bytes of a hole are spare, and where a search would put pages in them.

import ./faults { PageSize, page_start }
import ./regions { Region }

// From the top, a search gives the highest start that fits, and from the bottom the lowest.
pub type Direction = from_top | from_bottom

// Whether going this way from one address reaches another, or is already there.
pub fn Direction.leads(self, from: u64, to: u64) -> Bool {
  if self is :from_top { to <= from } else { from <= to }
}

// A sum or difference of a few addresses and sizes, which may lie outside the address space.
pub type Wide = i128 where -0x4_0000_0000_0000_0000 <= it <= 0x4_0000_0000_0000_0000

// The spare bytes from `start` up to, but not including, `end`. There are none unless `end` is the
// higher, and it needn't be at the edge of a page.
pub data Hole { start: Wide, end: Wide }

// Where the spare bytes beneath a region end. A stack keeps its room, and a guard gap below that.
pub fn spare_end(region: Region, guard_gap: u64) -> Wide {
  claim result == ceiling_beneath(region, guard_gap)

  :stack(room) = region.source else return region.first
  i128(region.first) - room - guard_gap
}

// How many bytes are spare in a hole that runs from `start` up to a region.
pub fn spare_size(start: i128, above: Region, guard_gap: u64) -> u64 {
  require start >= 0

  claim result == size_of_spare(start, above, guard_gap)

  end = spare_end(above, guard_gap)
  if end > start { u64(end - start) } else { 0 }
}

// What a search is looking for. Its alignment is at least a page, and its sizes are whole pages.
pub data Need {
  size: u64,
  // How many bytes below the start have to be spare too.
  beneath: Wide,
  alignment: PageSize,
  direction: Direction,
}

pub fn Need.total(self) -> i128 { @beneath + @size }

// The best start in a hole, using only the addresses from `lowest` to `highest`.
pub fn Need.fit_in(self, hole: Hole, lowest: u64, highest: u64) -> u64? {
  require @size > 0 and @beneath >= 0

  claim if result is some(best) { @fits(best, hole, lowest, highest) }
  claim every start: u64 {
    if @fits(start, hole, lowest, highest) {
      result is some(best) and @direction.leads(best, start)
    }
  }

  bottom = try u64.of(max(hole.start, lowest) + @beneath)
  top = page_start(try u64.of(min(hole.end, i128(highest) + 1) - @size), @alignment)
  if top < bottom { return none }
  if @direction is :from_top { return top }
  slack = page_start(top - bottom, @alignment)
  top - slack
}

pub spec fn ceiling_beneath(region: Region, guard_gap: u64) -> Int {
  if region.source is :stack(room) { region.first - room - guard_gap } else { region.first }
}

pub spec fn size_of_spare(start: Int, above: Region, guard_gap: u64) -> u64 {
  opaque
  u64(max(ceiling_beneath(above, guard_gap) - max(start, 0), 0))
}

pub spec fn Need.fits(self, start: u64, hole: Hole, lowest: u64, highest: u64) -> Bool {
  is_multiple(start, @alignment)
    and max(hole.start, lowest) <= start - @beneath
    and start + @size <= hole.end
    and start + @size - 1 <= highest
}

pub spec fn is_multiple(number: u64, of: u64) -> Bool {
  opaque
  of > 0 and number % of == 0
}
