// Examples of the calls that take a hint.

import regionmap { Fault, Search, Source, read_only, read_write }
import ./fixtures { empty_map, everywhere, from_bottom, from_top, map_with_stack, top_page }

test "a hint is rounded down to its page, and is the answer in either direction" {
  map = empty_map()
  expect map.find(0x2000, each(from_top, from_bottom), hint: u64(each(0x30_0000, 0x30_0fff)))
    == 0x30_0000
  expect map.find(0x2000, from_top) == 0x7f_e000
  expect map.region_count() == 0
}

test "a hint is passed over if any of its pages is mapped" {
  var map = empty_map()
  map.place(0x30_1000, 0x1000, read_write, :zeros)
  expect map.find(0x1000, from_top, hint: 0x30_0000) == 0x30_0000
  expect map.find(0x2000, from_top, hint: 0x30_0000) == 0x7f_e000
  expect map.find(0x2000, from_bottom, hint: 0x30_0000) == 0x10_0000
}

test "a hint's pages have to be wholly inside the window" {
  map = empty_map()
  expect map.find(0x2000, from_bottom, hint: 0x7f_e000) == 0x7f_e000
  expect map.find(0x2000, from_bottom, hint: 0x7f_f000) == 0x10_0000
  expect map.find(0x2000, from_top, hint: 0xf_f000) == 0x7f_e000
  expect map.find(0x1000, Search { ..from_top, lowest: 0x10_0001 }, hint: 0x10_0800) == 0x7f_f000
}

test "a hint's page has to be aligned, and isn't rounded to the alignment" {
  (map, aligned) = (empty_map(), Search { ..from_top, alignment: 0x20_0000 })
  expect map.find(0x1000, aligned, hint: 0x40_0fff) == 0x40_0000
  expect map.find(0x1000, aligned, hint: 0x40_1000) == 0x60_0000
}

test "a usable hint doesn't hide a bad size or alignment" {
  (map, misaligned) = (empty_map(), Search { ..from_top, alignment: 0x3000 })
  expect map.find(0x1000, misaligned, hint: 0x30_0000) fails :bad_alignment(0x3000)
  expect map.find(0, misaligned, hint: 0x30_0000) fails :empty
  expect map.find(0x800, misaligned, hint: 0x30_0000) fails :unaligned(0x800)
}

test "a hint may be at either end of the address space, and is no error past the top" {
  (map, upward) = (empty_map(), Search { ..everywhere, direction: :from_bottom })
  expect map.find(0x1000, everywhere, hint: 0) == 0
  expect map.find(0x1000, upward, hint: u64.max_value()) == top_page
  expect map.find(0x2000, upward, hint: u64.max_value()) == 0
}

test "find passes over a hint in a stack's room, or in the gap beneath that" {
  map = map_with_stack()
  expect map.find(0x1000, from_top, hint: u64(each(0x7f_e000, 0x78_0000, 0x70_0000, 0x6f_0000)))
    == 0x6e_f000
  expect map.find(0x2000, from_bottom, hint: 0x6e_e000) == 0x6e_e000
  expect map.find(0x2000, from_bottom, hint: 0x6e_f000) == 0x10_0000
}

test "a hint finds no space beneath a stack with no limit" {
  var map = map_with_stack(room: 0x7f_f000)
  expect map.find(0x1000, from_top, hint: 0x30_0000) fails :no_space
  map.place(0x10_0000, 0x1000, read_write, :zeros)
  expect map.find(0x1000, from_top, hint: 0x40_0000) fails :no_space
  expect map.place_anywhere(0x1000, read_write, :zeros, from_top, hint: 0x40_0000) fails :no_space
}

test "placing anywhere never replaces the page at its hint" {
  var map = empty_map()
  map.place(0x30_1000, 0x1000, read_write, :zeros)
  expect map.place_anywhere(0x1000, read_only, :zeros, from_top, hint: 0x30_1000) == 0x7f_f000
  expect map.fault(0x30_1000, :store) is :supply(_)
}

test "pages join at a hint, and are still rejected if their offsets overflow" {
  var map = empty_map()
  map.place(0x20_0000, 0x1000, read_only, :file(3, 0))
  expect map.place_anywhere(0x1000, read_only, :file(3, 0x1000), from_top, hint: 0x20_1000)
    == 0x20_1000
  before = map.regions().list()
  expect before.size == 1
  source = Source.file(3, top_page)
  expect map.place_anywhere(
    0x2000,
    read_write,
    source,
    from_top,
    hint: 0x30_0000,
  ) fails :offset_overflow
  expect map.regions().list() == before
}

test "a stack may be placed at a hint, and a page just above it" {
  var map = empty_map()
  expect map.place_anywhere(0x1000, read_write, :stack(0x2_0000), from_top, hint: 0x40_0000)
    == 0x40_0000
  expect map.place_anywhere(0x1000, read_write, :zeros, from_top, hint: 0x40_1000) == 0x40_1000
  expect map.region_count() == 2
}

test "a call that passes over its hint finds space, or doesn't, as it would with none" {
  var map = empty_map()
  search = Search { lowest: 0x10_0000, highest: 0x10_1fff }
  map.place(0x10_1000, 0x1000, read_write, :zeros)
  before = map.regions().list()
  expect map.place_anywhere(0x2000, read_write, :zeros, search, hint: 0x10_0000) fails :no_space
  expect map.regions().list() == before
  expect map.place_anywhere(0x1000, read_write, :zeros, search, hint: 0x50_0000) == 0x10_0000
}

test "placing anywhere passes over a hint in a stack's room, or in the gap beneath that" {
  var map = map_with_stack()
  hint = u64(each(0x7f_d000, 0x70_0000, 0x6f_0000, 0x6e_f000))
  expect map.place_anywhere(0x2000, read_write, :zeros, from_bottom, hint) == 0x10_0000
  expect map.place_anywhere(0x2000, read_write, :zeros, from_bottom, hint: 0x6e_e000) == 0x6e_e000
  expect map.fault(0x70_0000, :store) is :extend_stack(_)
}

test "a stack that has reached its limit keeps the gap beneath it from a hint" {
  var map = map_with_stack(room: 0)
  expect map.place_anywhere(0x1000, read_write, :zeros, from_bottom, hint: 0x7f_e000) == 0x10_0000
}

test "a stack is placed at a hint only if it can grow to its limit there" {
  var map = empty_map()
  map.place(0x3c_f000, 0x1000, read_write, :zeros)
  stack = Source.stack(0x2_0000)
  expect map.place_anywhere(0x1000, read_write, stack, from_top, hint: 0x3f_f000) == 0x7f_f000
  expect map.place_anywhere(0x1000, read_write, stack, from_top, hint: 0x40_0000) == 0x40_0000
  expect map.fault(0x3e_0000, :store) is :extend_stack(_)
}

// Where a page of stack goes in an empty map, and what a store to a null pointer then means.
fn hinted_stack(search: Search, hint: u64, room: u64 = 0x10_0000) -> (u64, Fault) {
  var map = empty_map()
  start = map.place_anywhere(0x1000, read_write, :stack(room), search, hint)
  (start, map.fault(0, :store))
}

test "a hinted stack's room and gap have to be inside the window, so it can't grow to address 0" {
  expect hinted_stack(from_top, hint: u64(each(0x10_0000, 0x20_f000)))
    == (0x7f_f000, :refuse(:unmapped))
  expect hinted_stack(from_top, hint: 0x21_0000) == (0x21_0000, :refuse(:unmapped))
  expect hinted_stack(from_top, hint: 0x21_0000, room: 0x10_0001) == (0x7f_f000, :refuse(:unmapped))
}

test "a hinted stack's room and gap can't be cut off by address 0" {
  search = Search { ..from_top, lowest: 0 }
  expect hinted_stack(search, hint: 0x10_0000, room: 0x10_0001) == (0x7f_f000, :refuse(:unmapped))
  expect hinted_stack(search, hint: 0x10_f000) == (0x7f_f000, :refuse(:unmapped))

  // This stack only just fits, so address 0 is in the guard gap beneath its limit.
  expect hinted_stack(search, hint: 0x11_0000) == (0x11_0000, :refuse(:stack_overflow))
}

test "a heap of 6 GB goes at the low address that was hinted" {
  var map = empty_map()
  expect map.place_anywhere(6 << 30, read_write, :zeros, everywhere, hint: 1 << 31) == 1 << 31
  expect map.region_at(1 << 31)?.last == (8 << 30) - 1
}
