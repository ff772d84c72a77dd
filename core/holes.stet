// Which bytes of a hole are spare, and where a search would put pages in them.
//
// Here and in the tree, a spec function named `f_spec` says what the code `f` works out. They are
// written apart, so that one slip can't change both.

import ./alignment { Alignment, align_down, is_multiple }
import ./regions { Region }
import ../spans { Span }

// From the top, a search gives the highest start that fits, and from the bottom the lowest.
pub type Direction = from_top | from_bottom

// Whether going this way from one address reaches another, or is already there.
pub fn Direction.leads(self, from: u64, to: u64) -> Bool {
  if self is :from_top { to <= from } else { from <= to }
}

// Whether an address is on the way from one to another, or is one of them.
pub fn Direction.passes(self, address: u64, from: u64, to: u64) -> Bool {
  @leads(from, address) and @leads(address, to)
}

// A sum or difference of a few addresses and sizes, which may lie outside the address space.
pub type Wide = i128 where -0x4_0000_0000_0000_0000 <= it <= 0x4_0000_0000_0000_0000

// The spare bytes from `start` up to, but not including, `end`. There are none unless `end` is the
// higher, and it needn't be at the edge of a page.
pub data Hole { start: Wide, end: Wide }

// Where the spare bytes beneath a region end. A stack keeps its room, and a guard gap below that.
pub fn spare_end_beneath(region: Region, guard_gap: u64) -> Wide {
  claim result == spare_end_beneath_spec(region, guard_gap)

  :stack(room) = region.source else return region.first
  i128(region.first) - room - guard_gap
}

// What the tree records of a hole's spare bytes. For several holes, it has the most of each number,
// and those may be from different holes.
pub data Spare {
  size: u64 = 0,
  // How many of the alignments 1, 2, 4 and so on have a multiple among the bytes' addresses.
  alignments: u8 = 0,
}

// Measures a hole that runs from `start` up to a region.
pub fn measure_spare(start: i128, above: Region, guard_gap: u64) -> Spare {
  require start >= 0

  claim result == measure_spare_spec(start, above, guard_gap)

  end = spare_end_beneath(above, guard_gap)
  if end <= start { return Spare {} }
  Spare { size: u64(end - start), alignments: count_alignments(u64(start), u64(end - 1)) }
}

// Counting up to a multiple of 2^n carries into bit n, so the highest bit that changes on the way
// to `last` gives the largest alignment.
fn count_alignments(first: u64, last: u64) -> u8 {
  if first == 0 { 64 } else { u8(((first - 1) ^ last).bit_width()) }
}

// What a search is looking for. Its alignment is at least a page, and its sizes are whole pages.
pub data Need {
  size: u64,
  // How many bytes below the start have to be spare too.
  beneath: Wide,
  alignment: Alignment,
  direction: Direction,
}

// Whether a hole is large enough and has an aligned address. It may still be too small from there.
pub fn Spare.may_hold(self, need: Need) -> Bool {
  @size >= need.beneath + need.size and @alignments >= need.alignment.bit_width()
}

// The best start in the part of a hole that's inside a window.
pub fn Need.best_start_in(self, hole: Hole, window: Span) -> u64? {
  require @size > 0 and @beneath >= 0

  claim if result is some(best) { @fits_in_hole(best, hole, window) }
  claim every start: u64 {
    if @fits_in_hole(start, hole, window) { result is some(best) and @direction.leads(best, start) }
  }

  bottom = try u64.of(max(hole.start, window.first) + @beneath)
  top = align_down(try u64.of(min(hole.end, i128(window.last) + 1) - @size), @alignment)
  if top < bottom { return none }
  if @direction is :from_top { return top }

  // `top` is aligned and `bottom` may not be. So the lowest start is found by stepping down from
  // `top`, by as many whole alignments as lie between the two.
  top - align_down(top - bottom, @alignment)
}

pub spec fn spare_end_beneath_spec(region: Region, guard_gap: u64) -> Int {
  if region.source is :stack(room) { region.first - room - guard_gap } else { region.first }
}

pub spec fn measure_spare_spec(start: Int, above: Region, guard_gap: u64) -> Spare {
  opaque
  end = spare_end_beneath_spec(above, guard_gap)
  if not 0 <= start < end { return Spare {} }
  Spare { size: u64(end - start), alignments: count_alignments(u64(start), u64(end - 1)) }
}

pub spec fn Spare.is_within(self, other: Spare) -> Bool {
  @size <= other.size and @alignments <= other.alignments
}

// Whether a start fits in this one hole. core/searching.stet says how the kinds of fit differ.
pub spec fn Need.fits_in_hole(self, start: u64, hole: Hole, window: Span) -> Bool {
  is_multiple(start, @alignment)
    and max(hole.start, window.first) <= start - @beneath
    and start + @size <= hole.end
    and start + @size - 1 <= window.last
}

// So a search loses nothing by passing over a hole whose spare can't hold what's needed.
pub proof fn may_hold_what_fits(from: Int, above: Region, guard_gap: u64, start: u64, need: Need) {
  spec end = spare_end_beneath_spec(above, guard_gap)

  require need.size > 0 and need.beneath >= 0 and is_multiple(start, need.alignment)
  require 0 <= from <= start - need.beneath and start + need.size <= end

  claim measure_spare_spec(from, above, guard_gap).may_hold(need)

  counts_each_alignment(u64(from), u64(end - 1), start, need.alignment)
}

proof fn counts_each_alignment(first: u64, last: u64, address: u64, alignment: Alignment) {
  require first <= address <= last and address % alignment == 0

  claim count_alignments(first, last) >= alignment.bit_width()

  prove address & (alignment - 1) == 0

  if first > 0 {
    changed = (first - 1) ^ last
    prove changed >= alignment by bits
    prove changed.bit_width() >= alignment.bit_width()
  }
}
