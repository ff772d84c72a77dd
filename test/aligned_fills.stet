// Checks that aligned placements stay quick, though each leaves a hole that the next can't use. No
// claim would notice a search that tried them all, since its answer would be the same.

import regionmap { Direction, RegionMap, Search, read_write }

const wide: Search = Search { lowest: 0x1_0000, highest: 0x7fff_ffff_ffff }

fn check(is_true: Bool, what: Str) {
  if not is_true { panic("expected that {what}") }
}

// This takes a few hundredths of a second, and would take minutes with a scan in each call.
fn fill_with_pages(direction: Direction) {
  search = Search { ..wide, alignment: 0x1_0000, direction }
  var map = RegionMap.new(guard_gap: 0x1_0000)
  began = Clock.monotonic()
  for i in 0..65_536 {
    distance = u64(i) * 0x1_0000
    expected = if direction is :from_top {
      0x7fff_ffff_0000 - distance
    } else {
      0x1_0000 + distance
    }

    check(map.place_anywhere(0x1000, read_write, :zeros, search) == expected, "each page is next")
    if Clock.monotonic() - began > 1s { panic("{direction}: only {i} pages were placed in 1s") }
  }
}

fn main() {
  for direction in Direction.all { fill_with_pages(direction) }
}
