// Checks that aligned placements stay quick, though each leaves a hole that the next can't use. No
// claim would notice a search that tried them all, since its answer would be the same. Each fill
// takes a few hundredths of a second, and would take minutes with such a search.

import random { Rng }
import regionmap { Direction, RegionMap, Search, read_write }
import ./support/checks { check, check_quick }

const wide: Search = Search { lowest: 0x1_0000, highest: 0x7fff_ffff_ffff }

fn fill_with_pages(direction: Direction) {
  search = Search { ..wide, alignment: 0x1_0000, direction }
  var map = RegionMap.new(guard_gap: 0x1_0000)
  check_quick("single pages, {direction}", rounds: 65_536, time_limit: 1s, i => {
    distance = u64(i) * 0x1_0000
    expected = if direction is :from_top {
      0x7fff_ffff_0000 - distance
    } else {
      0x1_0000 + distance
    }

    check(map.place_anywhere(0x1000, read_write, :zeros, search) == expected, "each page is next")
  })
}

// Draws a page size, a larger alignment and a window, and then sizes up to a few times that
// alignment. Only the hole at the window's top edge can be left with an aligned address, so any
// other start is just past the last one.
fn fill_with_any_sizes(edit rng: Rng, direction: Direction) {
  page_bits = [0, 12, 16][rng.below(3)]
  (page, alignment) = (u64(1) << page_bits, u64(2) << (page_bits + rng.below(40 - page_bits)))
  most_pages = 1 + rng.below(Int(alignment / page) * [1, 4][rng.below(2)])
  search = Search { lowest: rng.next() >> 2, highest: ~(rng.next() >> 2), alignment, direction }
  edge = search.highest.round_down(alignment)
  var map = RegionMap.new(page), low = search.lowest, high = search.highest
  calls = "{search}, up to {most_pages} pages of {page} bytes"
  check_quick(calls, rounds: 100_000, time_limit: 2s, _ => {
    size = u64(1 + rng.below(most_pages)) * page
    fits_at_edge = edge + (size - 1) <= search.highest and map.region_at(edge) is none
    start = map.place_anywhere(size, read_write, :zeros, search)
    if direction is :from_top and fits_at_edge {
      check(start == edge, "the last aligned address is used once a size fits there")
      high = min(high, start - 1)
    } else if direction is :from_top {
      check(start == (high - (size - 1)).round_down(alignment), "the start is the highest")
      high = start - 1
    } else {
      check(start == low.round_up(alignment), "the start is the lowest")
      low = start + size
    }
  })
}

fn main() {
  var rng = random.new(1)
  for direction in Direction.all {
    for _ in 0..30 { fill_with_any_sizes(edit rng, direction) }
    fill_with_pages(direction)
  }
}
