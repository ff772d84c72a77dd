// Examples of the calls that take a hint.

import regionmap { Direction, Search, read_only, read_write }
import ./choosing { empty_map, everywhere, from_bottom, from_top, map_with_stack, top_page }

test "a hint is rounded down to its page, and is the answer in either direction" {
  map = empty_map()
  expect map.find(0x2000, each(from_top, from_bottom), hint: u64(each(0x30_0000, 0x30_0fff)))
    == 0x30_0000
  expect map.find(0x2000, from_top) == 0x7f_e000
  expect map.region_count() == 0
}

test "a hint is passed over if any of its pages is mapped" {
  var map = empty_map()
  map.place(0x30_1000, 0x1000, read_write, :zeros)
  expect map.find(0x1000, from_top, hint: 0x30_0000) == 0x30_0000
  expect map.find(0x2000, from_top, hint: 0x30_0000) == 0x7f_e000
  expect map.find(0x2000, from_bottom, hint: 0x30_0000) == 0x10_0000
}

test "a hint's pages have to be wholly inside the window" {
  map = empty_map()
  expect map.find(0x2000, from_bottom, hint: 0x7f_e000) == 0x7f_e000
  expect map.find(0x2000, from_bottom, hint: 0x7f_f000) == 0x10_0000
  expect map.find(0x2000, from_top, hint: 0xf_f000) == 0x7f_e000
  expect map.find(0x1000, Search { ..from_top, lowest: 0x10_0001 }, hint: 0x10_0800) == 0x7f_f000
}

test "a hint's page has to be aligned, and isn't rounded to the alignment" {
  (map, aligned) = (empty_map(), Search { ..from_top, alignment: 0x20_0000 })
  expect map.find(0x1000, aligned, hint: 0x40_0fff) == 0x40_0000
  expect map.find(0x1000, aligned, hint: 0x40_1000) == 0x60_0000
}

test "a usable hint doesn't hide a bad size or alignment" {
  (map, misaligned) = (empty_map(), Search { ..from_top, alignment: 0x3000 })
  expect map.find(0x1000, misaligned, hint: 0x30_0000) fails :bad_alignment(0x3000)
  expect map.find(0, misaligned, hint: 0x30_0000) fails :empty
  expect map.find(0x800, misaligned, hint: 0x30_0000) fails :unaligned(0x800)
}

test "a hint may be at either end of the address space, and is no error past the top" {
  (map, upward) = (empty_map(), Search { ..everywhere, direction: :from_bottom })
  expect map.find(0x1000, everywhere, hint: 0) == 0
  expect map.find(0x1000, upward, hint: u64.max_value()) == top_page
  expect map.find(0x2000, upward, hint: u64.max_value()) == 0
}

test "find gives a free hint even in a stack's room, and even if no page is spare" {
  expect map_with_stack().find(0x1000, from_top, hint: 0x78_0000) == 0x78_0000
  expect map_with_stack(room: 0x7f_f000).find(0x1000, from_top, hint: 0x30_0000) == 0x30_0000
}
